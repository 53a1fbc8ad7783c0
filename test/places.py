#!/usr/bin/env python3
# Tries every way of giving the script with every pair of places for the sound and the score, by
# their names, through links and through the standard streams. If all three are different files,
# each has to end up with just what it should. If not, the run has to be refused and change nothing.
import itertools, os, subprocess, tempfile
from multiprocessing.pool import ThreadPool
from pathlib import Path

PROGRAM = os.environ["PROGRAM"]
SCRIPT = b"# A sale.\nLots: bed.\n"
MADE = {
    option: subprocess.run([PROGRAM, "-", option, "-"], input=SCRIPT, capture_output=True).stdout
    for option in ["--wav", "--svg"]
}
assert MADE["--wav"].startswith(b"RIFF") and MADE["--svg"].startswith(b"<svg")

# The script's operand, how standard input is opened on it, and how much of that is read already.
SOURCES = [("script", "rb", 0), ("-", "rb", 0), ("-", "r+b", 0), ("-", "rb", len("# A sale.\n"))]

# Each name for an output, and the file that it leads to.
NAMES = {"script": "script", "a": "a", "link_to_a": "a", "b": "b"}
STDOUT_NAMES = ["-", "/dev/stdout"]


def check(folder, source, stdout, outputs):
    before = {"script": SCRIPT, "a": b"", "b": b""}
    for name, contents in before.items():
        (folder / name).write_bytes(contents)
    (folder / "link_to_a").symlink_to("a")

    operand, mode, skipped = source
    with open(folder / "script", mode, buffering=0) as stdin, open(folder / stdout, "ab") as out:
        stdin.read(skipped)
        run = subprocess.run(
            [PROGRAM, operand, *itertools.chain(*outputs.items())],
            cwd=folder, stdin=stdin, stdout=subprocess.PIPE if stdout == "pipe" else out,
            stderr=subprocess.PIPE,
        )

    before["pipe"] = b""
    after = {name: (folder / name).read_bytes() for name in ["script", "a", "b"]}
    after["pipe"] = run.stdout or b""
    wanted = {NAMES.get(name, stdout): MADE[option] for option, name in outputs.items()}
    if len(wanted) == len(outputs) and "script" not in wanted:
        return run.returncode == 0 and after == before | wanted
    return run.returncode == 2 and after == before


def goes_wrong(source, stdout, wav, svg):
    outputs = {option: name for option, name in [("--wav", wav), ("--svg", svg)] if name}
    with tempfile.TemporaryDirectory(dir=".") as folder:
        return outputs and not check(Path(folder), source, stdout, outputs)


names = [None, *NAMES, *STDOUT_NAMES]
cases = list(itertools.product(SOURCES, ["pipe", "script", "a"], names, names))
with ThreadPool(4) as pool:
    failures = list(itertools.compress(cases, pool.starmap(goes_wrong, cases)))
assert not failures, f"{len(failures)} runs went wrong, such as {failures[:3]}"

# However a place is unusable, and wherever that's found out, it's a failure to save.
Path("script").write_bytes(SCRIPT)
Path("loop").symlink_to("loop")
for place in ["missing/a", "script/a", ".", "loop", "loop/a", "a" * 300]:
    for operand, (wav, svg) in itertools.product(["script", "-"], [(place, "b"), ("b", place)]):
        command = [PROGRAM, operand, "--wav", wav, "--svg", svg]
        run = subprocess.run(command, input=SCRIPT, capture_output=True)
        assert run.returncode == 3, f"{command[1:]} exits with {run.returncode}"

# What's typed at a terminal isn't kept there, so the score can be printed on the same one.
keyboard, terminal = os.openpty()
with subprocess.Popen([PROGRAM, "-", "--svg", "-"], stdin=terminal, stdout=terminal) as typed:
    os.close(terminal)
    os.write(keyboard, SCRIPT + b"\x04")
    shown = b""
    while b"</svg>" not in shown:
        shown += os.read(keyboard, 65536)
assert typed.returncode == 0
