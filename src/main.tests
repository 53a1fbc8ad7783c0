// These tests run the real main on a simulated machine.
import server/scenarios { CommandResult, read_file, read_file_bytes, run_command }

const script = "Lots: bed, lamp.\nlamp bed\n"

fn with_tool(scene: fn()) {
  scenarios.run(main, autostart: false, files: [("in", script)], scene)
}

fn failure(exit_code: u8, message: Str) -> CommandResult {
  CommandResult { exit_code, stderr: "everything-must-go: {message}\n" }
}

fn saved(path: Str) -> List<u8> { read_file_bytes(path) else panic("{path} wasn't saved") }

test "it saves a WAV, from a file or from standard input" with scenarios {
  with_tool(() => {
    expect run_command("in --wav a.wav") == CommandResult {}
    expect run_command("- --wav b.wav", input: script) == CommandResult {}
    expect saved("a.wav").starts_with("RIFF")
    expect saved("a.wav") == saved("b.wav")
  })
}

test "a mistake in the script names its line, and nothing is saved" with scenarios {
  with_tool(() => {
    expect run_command("- --wav a.wav", input: "{script}sofa")
      == failure(1, "line 3: there's no sofa among the lots")
    expect read_file_bytes("a.wav") is none
  })
}

test "files that can't be used" with scenarios {
  with_tool(() => {
    expect run_command("x --wav a.wav") == failure(2, "\"x\": no such file or folder")
    expect run_command("in --wav x/a.wav") == failure(3, "\"x/a.wav\": no such file or folder")
    expect run_command("in --wav ./in") == failure(2, "that would overwrite the script")
    expect read_file("in") == script
  })
}

test "it saves both files unless it's asked for just one" with scenarios {
  with_tool(() => {
    printed = run_command("in --svg -").stdout
    expect printed.starts_with("<svg ") and printed.ends_with("</svg>\n")
    expect read_file_bytes("sale.wav") is none
    expect run_command("in") == CommandResult {}
    expect read_file("sale.svg") == printed
    expect saved("sale.wav").starts_with("RIFF")
  })
}

test "the score doesn't overwrite the sound" with scenarios {
  with_tool(() => {
    refused = failure(2, "the sound and the score can't go to the same place")
    expect run_command("in --wav - --svg -") == refused
    expect run_command("in --wav a --svg ./a") == refused
    expect saved("a").starts_with("RIFF")
  })
}
