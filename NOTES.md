# Notes

## Rules that must always hold
1. Every key I pressed becomes exactly one note.
2. An ending that was guessed is marked, in a printed take too, and an ending that was logged is
   never changed.
3. A pause under a held pedal never splits my phrase, with `--breath` or without, or when a printed
   take is read back.
4. The same phrase, played uniformly higher or faster, stays in the same group, and its
   accompaniment isn't said to have changed. This is about phrases as they're cut.
5. Nothing that I played is missing from the index, or is in it twice.
6. Ornaments, and an opening played alone, leave my tunes under the ideas that they'd have without.
   So a sweep, a tremolo, a flourish, grace notes or another ornament doesn't make a new idea, and
   nor do notes that I fit between a tune's own, within README.md's limit. Different tunes aren't
   filed as one, even if they share an ornament or an opening.
7. The differences listed for a take are the real ones from the take before. If it's that take with
   only its opening left out, or only an opening put before it, that's its one difference, apart
   from key and tempo.
8. Each note that I played is in its phrase's melody or its accompaniment, exactly once.
9. A take is never called "same notes and rhythm" when its accompaniment has moved, by README.md's
   rule.
10. If all that I play between two silences is one tune, over and over, uniformly higher or faster,
    with three or more melody notes each time, a breath between playings and none inside, then
    `--breath` makes each playing one phrase, and all are under one idea.
11. `--breath` only adds cuts, and only at breaths. My notes and their endings are unchanged.
12. The log that `--take` prints has every note of that take exactly once, with its key and its
    timing, and no note of any other phrase. It leaves no key or pedal down.
13. Breaking off in a tune's quick run leaves my attempt under that tune, by README.md's rule.

## Other rules
These are the ones that neither SPEC.md nor README.md gives.

### Notes and breaths
- A guessed note is as long as the median of the logged notes among the four presses on each side,
  or half a second if there are none. It ends sooner if its key is pressed again, or if any key is
  pressed more than 50 ms after it.
- Two stretches are matched at the times that they were played. So the earlier is only a false start
  of the later if it ends at most 30 s before it, whatever lies between them.

### Voices and ornaments
- A note isn't in the top voice if it's below another in a chord, or under a higher key that's held.
  It's under that key if they're down together for two thirds of the shorter one, unless the higher
  comes in late. If it's over an octave below, a third of its own length is enough, and it doesn't
  matter which came first. A held key is only set aside if a note is under it in this sense, so a
  legato overlap isn't enough.
- A sweep's keys may overlap, but if each is still down four notes later, it's a rolled chord. A
  lower key that's held through a tremolo's strokes is accompaniment.
- The usual note that a sweep is measured against is the phrase's median time between notes, with
  each tremolo, quick run and trill counted once.
- A flourish's notes are even if none is half as long again as the median of the fast notes in its
  row. Fewer than one in five of them may repeat the key before.
- Graces are taken to come all on the beat or all before it, whichever gives a phrase the simpler
  rhythm.

### Ideas
- A phrase joins the earlier one that it's most like, so an idea can drift over a night. It takes
  less to match one of the last three phrases than an earlier one. False starts and other openings
  don't use up those three.
- A take may begin anywhere in its idea's first half, if its first five notes are right and it's
  over half as long.
- Two melodies don't match if notes come or go in three or more places, and what's left is worth
  under 40% of an exact repeat. Ornaments don't count towards that, by rule 6. Those are notes that
  fit into the time that was there, where two notes in five keep one tempo, or any notes that are
  added to a melody that keeps nine in ten of its own.
- A take begins a tune again if its next five notes have the steps and rhythm of the tune's first
  five, or if what follows is like the tune, apart from slips and ornaments.
- A false start is the opening of its idea's last take, or has at most seven notes and opens one of
  the next three phrases, with no gap over 30 s. It has at most two thirds of the notes of each
  earlier take of its idea.
  - Its notes are counted without sweeps, flourishes, tremolos and trills. Graces count, though they
    don't among the seven of an opening that stands as a take.
  - If it breaks off in a take's run, or after it, it's counted by that take's notes without the
    run, and may be of any of its idea's last three takes. With up to seven such notes, it also goes
    with a take that comes too late for a false start, so long as nothing comes between but up to
    eleven more tries at it.
  - If it breaks off in an opening ornament, its notes have to be quick where that is, or at least
    half as fast. A slow tune on the same keys is a take.
  - If it's an exact replay of one idea's false start and leads into another idea, it stays in its
    group, by rule 4, and is listed as "false start of idea N".

### Differences
- Where a take can be described in several ways, the index gives one difference if that's enough, or
  else about the fewest notes, and then the smallest change of key. So new keys in the same rhythm
  are changed notes, unless fewer notes came and went.
- Differences leave out loudness, pedaling, how long keys are held, a change of tempo under 5%, and
  a change of under about 35% in the time from one note of the melody to the next.
- Breaking off and starting again with no silence is one take, unless `--breath` cuts it, and shows
  among its differences. After more than 24 notes, it's listed as notes added at the start.
- A take that starts partway through a tremolo is listed as leaving out an opening if the rest is
  timed the same, to within 5%. So an opening tremolo that only has more or fewer strokes is one
  difference, by rule 7. Otherwise it's listed as dropping some strokes, and its time is judged.
- An opening's accompaniment goes with it, apart from a key that's held on into the rest and is in
  the other take too.
- An accompaniment's keys are in the same order unless two have changed places, and aren't within a
  chord's 50 ms in either take. So a chord that's spread out is a change of rhythm.
- For its accompaniment, a take is the same phrase played higher or faster if its logged releases
  are in proportion too, since how long a key is held can decide which voice it's in.

### What's printed
- The index lists and numbers every note of a melody, ornaments too. A list of notes stops after
  twelve, and says how many more there are.
- A phrase that begins at a breath has "after a breath" as its first line of detail, even if it's a
  false start. The summary's second line counts those cuts, if there are any.
- In a printed take, a guessed release comes before the lines that were logged at its time, unless
  its own press is one of them. Then it comes straight after that press.
- A pedal change at the very time of a take's first press or last release is only during the take if
  it's logged after that press, or before that release.
- The numbers of `--take` may have leading zeros, so `02.010` is `2.10`.
