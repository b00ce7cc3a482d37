#!/usr/bin/env python3
"""Plays twelve-hour nights with no silence in them, and checks how `--breath` cuts each."""
import itertools
import os
import random
import subprocess
import time

rng = random.Random(1)
NIGHT = 12 * 3600
PENTATONIC = [55, 57, 60, 62, 64, 67, 69, 72, 74, 76]
NAMES = dict(zip(PENTATONIC, "G3 A3 C4 D4 E4 G4 A4 C5 D5 E5".split()))


def invent(size):
    """Returns a tune as (key, beats) pairs."""
    return [(rng.choice(PENTATONIC), rng.choice([0.5, 1, 1, 1.5, 2])) for _ in range(size)]


def rising_motif():
    return sorted(zip(rng.sample(PENTATONIC, 3), rng.choices([0.5, 1, 1.5], k=3)))


def play(tunes):
    """Returns a night's events, with a breath after each tune, and how many tunes it had room for."""
    events, now = [], 1.0
    for count, tune in enumerate(tunes):
        if now > NIGHT:
            return events, count
        for key, beats in tune:
            length = beats * 0.3 * rng.gauss(1, 0.05)
            events += [(now, f"on {key}"), (now + length * 0.9, f"off {key}")]
            now += length
        now += 0.5


def run(name, events, *options):
    log = "".join(f"{at:.3f} {words}\n" for at, words in sorted(events))
    started = time.monotonic()
    command = [os.environ["PROGRAM"], "--breath", "400ms", *options]
    output = subprocess.run(command, input=log, check=True, capture_output=True, text=True).stdout
    print(f"{name}: {time.monotonic() - started:.1f} s")
    return output


def summary(name, events):
    return run(name, events).split("\n\n")[0]


events, count = play(itertools.repeat(invent(30)))
assert summary("one tune all night", events) == (
    f"1 idea in {count:,} phrases, from {count * 30:,} notes.\nCut at {count - 1:,} breaths.")

# The pedal never comes up, but logs its position four times a second.
positions = [(at / 4, f"pedal {rng.randint(100, 127)}") for at in range(NIGHT * 4)]
assert summary("under the pedal", events + positions) == (
    f"1 idea in 1 phrase, from {count * 30:,} notes.\n"
    "The pedal never came up after 0:00:00, so it counts as held to the end.")

# That night is one take, so it's the longest that can be printed. Its first press is at 1 s.
keys = [(float(f"{at:.3f}") - 1, *words.split()) for at, words in sorted(events)]
assert run("printed as one take", events + positions, "--take", "1.1").splitlines() == [
    "0.000 pedal down",
    *(f"{at:.3f} {word} {NAMES[int(key)]}" for at, word, key in keys),
    f"{keys[-1][0]:.3f} pedal up"]

# Each motif is played twice. Neighbors take different steps, so each only matches its own repeat.
motifs = (rising_motif()[::direction] for direction in itertools.cycle([1, -1]))
events, count = play(motif for motif in motifs for _ in range(2))
phrases = count // 2 * 2  # A last motif that's played just once stays in the take before.
assert summary("short motifs", events).endswith(
    f" in {phrases:,} phrases, from {count * 3:,} notes.\nCut at {phrases - 1:,} breaths.")
