#!/usr/bin/env python3
"""Plays a made-up night, whose ideas are known, and checks how the built program files them.

The tunes are all pentatonic and mostly stepwise, so many are alike by chance. Each take has its own
key, tempo, uneven timing, ornaments and slips. SHARE is the chance that a take has a sweep, and that
it has tremolos. Usage: night.py [HOURS [SEED [SHARE]]]
"""
import collections
import os
import random
import re
import subprocess
import sys
import time

hours = float(sys.argv[1]) if len(sys.argv) > 1 else 12
rng = random.Random(int(sys.argv[2]) if len(sys.argv) > 2 else 1)
plucked_share = float(sys.argv[3]) if len(sys.argv) > 3 else 0
plucking = random.Random(0)
RHYTHMS = [[1], [1], [0.5, 0.5], [0.5, 0.5], [1.5, 0.5], [2], [0.75, 0.25], [0.5, 0.25, 0.25]]


def key_of(degree):
    return 60 + 12 * (degree // 5) + [0, 2, 4, 7, 9][degree % 5]


def invent():
    """Returns a tune as (degree, beats) pairs."""
    tune, degree, size = [], rng.randint(0, 7), rng.randint(8, 24)
    while len(tune) < size:
        for beats in rng.choice(RHYTHMS):
            tune.append((degree, beats))
            degree = min(max(degree + rng.choice([-3, -2, -1, -1, -1, 0, 1, 1, 1, 2, 3]), -2), 12)
    return tune


def vary(tune, slip):
    varied, ornateness = [], rng.choice([0, 0, 0.1, 0.2, 0.4])
    for at, (degree, beats) in enumerate(tune):
        degree += at == slip
        if beats < 0.5 or rng.random() >= ornateness:
            varied.append((degree, beats))
        elif beats >= 1 and rng.random() < 0.3:  # a trill
            varied += [(degree + n % 2, 1 / 6) for n in range(int(beats * 6))]
        else:  # a passing note, or a grace note before the next beat
            share = rng.choice([beats / 2, 0.12])
            varied += [(degree, beats - share), (degree + rng.choice([-1, 1]), share)]
    return varied


def pluck(tune, beat):
    """Adds tremolos and a sweep, which take the same seconds a note at any tempo."""
    share = plucking.choice([0.3, 1]) if plucking.random() < plucked_share else 0
    plucked = []
    if plucking.random() < plucked_share:
        sweep = [(degree, 0.06 / beat) for degree in range(-5, plucking.randint(0, 20))]
        plucked += sweep[::plucking.choice([1, -1])]
    for degree, beats in tune:
        strokes = max(int(beats * beat * 10), 1) if plucking.random() < share else 1
        plucked += [(degree, beats / strokes)] * strokes
    return plucked


def play(events, tune, now, shift, beat, idea, is_take):
    has_pedal, has_bass = rng.random() < 0.3, rng.random() < 0.2
    if has_pedal:
        events.append((now - 0.1, "pedal down", None))
    for at, (degree, beats) in enumerate(tune):
        length = beats * beat * rng.gauss(1, 0.05)
        keys = [key_of(degree) + shift] + ([key_of(degree - 10) + shift] if has_bass and at % 4 == 0 else [])
        for key in keys:
            events.append((now + rng.random() * 0.01, f"on {key}", (idea, is_take)))
            if rng.random() > 0.002:
                events.append((now + max(length * rng.uniform(0.7, 0.95), 0.015), f"off {key}", None))
        now += max(length, 0.03) + (rng.uniform(2, 9) if has_pedal and rng.random() < 0.01 else 0)
    if has_pedal:
        events.append((now, "pedal up", None))
    return now + rng.uniform(2.5, 6)


def make_night():
    events, tunes, now = [], [], 1.0
    while now < hours * 3600:
        if not tunes or rng.random() < 0.7:
            tunes.append(invent())
            idea = len(tunes) - 1
        else:
            idea = rng.randrange(len(tunes))
        for _ in range(rng.randint(1, 5)):
            shift, beat = rng.choice([0, 0, 0, 2, -2, 5, 7]), rng.uniform(0.35, 0.8)
            opening = rng.randint(3, 5) if rng.random() < 0.15 else 0
            if opening:
                now = play(events, tunes[idea][:opening], now, shift, beat, idea, False)
            # A slip comes later, or the false start wouldn't be this take's opening at all.
            slip = rng.randrange(opening, len(tunes[idea])) if rng.random() < 0.3 else None
            now = play(events, pluck(vary(tunes[idea], slip), beat), now, shift, beat, idea, True)
    return sorted(events, key=lambda event: event[0])


def run(*arguments):
    return subprocess.run([os.environ["PROGRAM"], *arguments], check=True, capture_output=True, text=True).stdout


def share_right(pairs):
    """Returns the share of pairs whose second part is the commonest one for their first."""
    counts = collections.defaultdict(collections.Counter)
    for first, second in pairs:
        counts[first][second] += 1
    return sum(max(count.values()) for count in counts.values()) / len(pairs)


events = make_night()
with open("night.log", "w") as log:
    log.writelines(f"{at:.3f} {words}\n" for at, words, _ in events)
started = time.monotonic()
index = run("night.log")
seconds = time.monotonic() - started

takes, false_starts, listed_notes, idea = [], [], 0, None
for line in index.splitlines():
    if not line.startswith(" "):
        idea = line
    elif entry := re.search(r"(\d+) notes? from line (\d+)$", line):
        listed_notes += int(entry[1])
        true_idea, is_take = events[int(entry[2]) - 1][2]
        if is_take:
            takes.append((true_idea, idea))
        else:
            false_starts.append("false start" in line)

presses = [at + 1 for at, event in enumerate(events) if event[2]]
releases = sum(event[1].startswith("off") for event in events)
together, apart = share_right(takes), share_right([(found, true) for true, found in takes])
spotted = sum(false_starts) / len(false_starts)
print(f"{len(presses)} notes and {len(takes)} takes in {seconds:.1f} s: {together:.1%} with their own "
      f"idea, {1 - apart:.1%} under another, {spotted:.1%} of false starts spotted")

assert [int(line) for line in re.findall(r"line (\d+)", run("--notes", "night.log"))] == presses
assert listed_notes == len(presses)
assert index.count("ending guessed") == len(presses) - releases
assert together >= 0.97 and apart >= 0.97 and spotted >= 0.95
