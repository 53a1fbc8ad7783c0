#!/usr/bin/env python3
# Checks that the waltz's score and sound agree in both hands: the pitch of each note that's drawn is
# in the WAV at its time, and the pitch of each hole isn't.
import cmath, math
from samples import perform

LOTS = "wardrobe bed sofa table piano trunk harp mirror clock vase kettle lamp".split()
SEMITONES = [0, 2, 3, 5, 7, 8, 11, 12, 14, 15, 17, 19]
PITCHES = {lot: 220 * 2 ** (above / 12) for lot, above in zip(LOTS, SEMITONES)}
WINDOW = [math.sin(math.pi * i / 10000) ** 2 for i in range(10000)]

samples, drawn = perform("last-waltz.txt")


def strength(start, hertz):
    turn = 2j * cmath.pi * hertz / 44100
    total = sum(samples[start + i] * weight * cmath.exp(turn * i) for i, weight in enumerate(WINDOW))
    return abs(total) / len(WINDOW)


def is_overtone(high, low):
    return any(abs(PITCHES[high] / (n * PITCHES[low]) - 1) < 0.02 for n in [2, 3])


sold, notes, holes = set(), [], []
for group in drawn:
    kind, start = group.get("class"), int(group.get("data-start"))
    if kind == "gavel":
        looks = [use.get("href") for use in group.findall("{*}use") if "-" in use.get("href")]
        sold = {lot for lot, look in zip(LOTS, looks) if look.endswith("-patch")}
    elif kind in ["note", "hole"]:
        name = group.find("{*}text").text
        assert (kind == "hole") == (name in sold), f"the {name} at sample {start}"
        if kind == "note":
            notes.append((strength(start, PITCHES[name]), name, start))
        elif not any(is_overtone(name, other) for other in set(LOTS) - sold):
            holes.append((strength(start, PITCHES[name]), name, start))

assert (len(notes), len(holes)) == (171, 35)
assert min(notes)[0] > 10 * max(holes)[0], f"note {min(notes)} is too like hole {max(holes)}"
assert sold == set(LOTS)
