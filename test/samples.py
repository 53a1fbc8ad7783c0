# Loads a sample for the agree_ scripts, with Python's own WAV reader and XML parser.
import array, os, subprocess, wave
from pathlib import Path
from xml.etree import ElementTree


# Runs the program on a sample. Returns the WAV's levels, and the score's groups that have a time.
def perform(name):
    script = Path(__file__).resolve().parent.parent / "samples" / name
    subprocess.run([os.environ["PROGRAM"], script], check=True)
    with wave.open("sale.wav") as wav:
        assert (wav.getnchannels(), wav.getsampwidth(), wav.getframerate()) == (1, 2, 44100)
        levels = array.array("h", wav.readframes(wav.getnframes()))
    assert max(map(abs, levels)) < 32000, "the sound is distorted"

    drawn = [g for g in ElementTree.parse("sale.svg").iter() if "data-start" in g.attrib]
    end = int(drawn[-1].get("data-start")) + int(drawn[-1].get("data-length"))
    assert end == len(levels), "the score and the sound end at different times"
    return levels, drawn
