#!/usr/bin/env python3
# Checks that the house clearance's score and sound agree: what is drawn is what is heard.
import cmath
from samples import perform

PITCHES = {"wardrobe": 220.0, "bed": 246.9, "clock": 261.6, "chair": 293.7, "lamp": 329.6}

samples, drawn = perform("house-clearance.txt")


def strength(levels, hertz):
    return abs(sum(x * cmath.exp(2j * cmath.pi * hertz * i / 44100) for i, x in enumerate(levels)))


def peak(levels):
    return max(map(abs, levels))


sold = set()
for group in drawn:
    kind, start = group.get("class"), int(group.get("data-start"))
    end = start + int(group.get("data-length"))
    heard = samples[start:end]
    shapes = [use.get("href")[1:].partition("-") for use in group.findall("{*}use")]
    name, _, look = shapes[0]
    where = f"the {kind} at sample {start}"
    if kind == "note":
        assert look == "ink" and name not in sold, where
        assert max(PITCHES, key=lambda lot: strength(heard[:6000], PITCHES[lot])) == name, where
        assert peak(heard[:2000]) > 8000, where
    elif kind == "hole":
        assert look == "patch" and name in sold, where
        assert peak(heard) < 8000, where
    elif kind == "gavel":
        sold = {name for name, _, look in shapes if look == "patch"}
        assert peak(heard) > 20000, where
    elif kind == "key":
        assert peak(heard) > 10000, where

assert sold == set(PITCHES)
assert [group.get("class") for group in drawn[-4:]] == ["hole", "gavel", "key", "end"]
