// How the index files and lists sweeps, tremolos, trills, flourishes and graces.
import server/scenarios
import /src/logs { detached_log, log_of_notes }
import /src/main { index_for, with_tool }
import /src/playing { detached_notes, falling, jasmine, stepping, tremolo, trill }

const two_octaves = "C2:.1 D2:.1 E2:.1 G2:.1 A2:.1 C3:.1 D3:.1 E3:.1 G3:.1 A3:.1"
const three_octaves = "{two_octaves} C4:.1 D4:.1 E4:.1 G4:.1 A4:.1"

test "two tunes after the same sweep are two ideas" with scenarios {
  input = detached_log([(1000, "{two_octaves} {jasmine}"), (11_200, "{two_octaves} {falling}")])
  with_tool(() => {
    expect index_for(input) == """
      2 ideas in 2 phrases, from 40 notes.

      Idea 1: C2 D2 E2 G2 A2 C3 D3 E3 G3 A3 E4 E4 and 9 more
        0:00:01  take 1, 21 notes from line 1

      Idea 2: C2 D2 E2 G2 A2 C3 D3 E3 G3 A3 D5 C5 and 7 more
        0:00:11  take 1, 19 notes from line 43

      """
  })
}

test "a sweep into a tune is an ornament" with scenarios {
  input = detached_log([(1000, falling), (10_400, "{three_octaves} {falling}")])
  with_tool(() => {
    expect index_for(input) == """
      1 idea in 2 phrases, from 33 notes.

      Idea 1: D5 C5 A4 G4 E4 G4 D4 C4 D4
        0:00:01  take 1, 9 notes from line 1
        0:00:10  take 2, 24 notes from line 19
                   same key, same tempo
                   adds an ornament at the start: C2 D2 E2 G2 A2 C3 D3 E3 G3 A3 C4 D4 and 3 more

      """
  })
}

test "a phrase that's only a quick run is an idea" with scenarios {
  uneven = "D2:.1 E2:.1 F#2:.11 A2:.1 B2:.1 D3:.1 E3:.1 F#3:.1 A3:.09 B3:.1 "
    + "D4:.1 E4:.1 F#4:.1 A4:.1 B4:.1"
  input = detached_log([(1000, three_octaves), (5200, uneven)])
  with_tool(() => {
    expect index_for(input) == """
      1 idea in 2 phrases, from 30 notes.

      Idea 1: C2 D2 E2 G2 A2 C3 D3 E3 G3 A3 C4 D4 and 3 more
        0:00:01  take 1, 15 notes from line 1
        0:00:05  take 2, 15 notes from line 31
                   up 2 semitones, same tempo, same notes and rhythm

      """
  })
}

test "a long tremolo is an ornament" with scenarios {
  input = detached_log([
    (1000, "A4 C5 D5:4 E5 D5:.5 C5:.5 A4:2"),
    (12_000, "A4 C5 {tremolo("D5", 32)} E5 D5:.5 C5:.5 A4:2"),
  ])
  with_tool(() => {
    expect index_for(input) == """
      1 idea in 2 phrases, from 45 notes.

      Idea 1: A4 C5 D5 E5 D5 C5 A4
        0:00:01  take 1, 7 notes from line 1
        0:00:12  take 2, 38 notes from line 15
                   same key, same tempo
                   adds an ornament after note 3: D5 D5 D5 D5 D5 D5 D5 D5 D5 D5 D5 D5 and 19 more

      """
  })
}

test "a tremolo on the first note is no restart" with scenarios {
  trembling = "{tremolo("D5", 12)} C5:.5 {tremolo("A4", 8)} G4:.5 E4:.5 "
    + "{tremolo("G4", 8)} D4:.5 C4:.5 {tremolo("D4", 16)}"
  input = detached_log([(1000, falling), (10_400, trembling)])
  with_tool(() => {
    expect index_for(input) == """
      1 idea in 2 phrases, from 58 notes.

      Idea 1: D5 C5 A4 G4 E4 G4 D4 C4 D4
        0:00:01  take 1, 9 notes from line 1
        0:00:10  take 2, 49 notes from line 19
                   same key, same tempo
                   adds an ornament after note 1: D5 D5 D5 D5 D5 D5 D5 D5 D5 D5 D5
                   adds an ornament after note 14: A4 A4 A4 A4 A4 A4 A4
                   adds an ornament after note 24: G4 G4 G4 G4 G4 G4 G4
                   adds an ornament at the end: D4 D4 D4 D4 D4 D4 D4 D4 D4 D4 D4 D4 and 3 more

      """
  })
}

test "a rest after a tremolo lingers on its first stroke" with scenarios {
  playings = [(1000, 0), (10_000, 1250), (20_000, 0)].flat_map(((start, rest)) => {
    detached_notes("E4 G4 {"A4:.2 ".repeat(10)}", start)
      + detached_notes("C5 D5 E5:2", start + 2000 + rest)
  })

  with_tool(() => {
    expect index_for(log_of_notes(playings)) == """
      1 idea in 3 phrases, from 45 notes.

      Idea 1: E4 G4 A4 A4 A4 A4 A4 A4 A4 A4 A4 A4 and 3 more
        0:00:01  take 1, 15 notes from line 1
        0:00:10  take 2, 15 notes from line 31
                   same key, same tempo
                   lingers on note 3
        0:00:20  take 3, 15 notes from line 61
                   same key, same tempo
                   hurries note 3

      """
  })
}

test "a long trill is an ornament" with scenarios {
  input = detached_log([
    (1000, "A4 C5 D5:4 E5 D5:.5 C5:.5 A4:2"),
    (12_000, "A4 C5 {trill("D5", "E5", 16)} E5 D5:.5 C5:.5 A4:2"),
  ])
  with_tool(() => {
    expect index_for(input) == """
      1 idea in 2 phrases, from 45 notes.

      Idea 1: A4 C5 D5 E5 D5 C5 A4
        0:00:01  take 1, 7 notes from line 1
        0:00:12  take 2, 38 notes from line 15
                   same key, same tempo
                   adds an ornament after note 3: E5 D5 E5 D5 E5 D5 E5 D5 E5 D5 E5 D5 and 19 more

      """
  })
}

test "a trill of eight notes on one note of a short tune is an ornament" with scenarios {
  trilled = "E4 G4 A4 {"C5:.25 D5:.25 ".repeat(4)} G4 E4 D4:2"
  input = detached_log([(1000, "E4 G4 A4 C5:2 G4 E4 D4:2"), (10_000, trilled)], beat: 500)
  with_tool(() => {
    expect index_for(input) == """
      1 idea in 2 phrases, from 21 notes.

      Idea 1: E4 G4 A4 C5 G4 E4 D4
        0:00:01  take 1, 7 notes from line 1
        0:00:10  take 2, 14 notes from line 15
                   same key, same tempo
                   adds an ornament after note 4: D5 C5 D5 C5 D5 C5 D5

      """
  })
}

test "a trill on the first note is no restart" with scenarios {
  trilled = "{trill("D5", "E5", 6)} {falling.trim_prefix("D5:1.5")}"
  with_tool(() => {
    expect index_for(detached_log([(1000, falling), (10_400, trilled)])) == """
      1 idea in 2 phrases, from 29 notes.

      Idea 1: D5 C5 A4 G4 E4 G4 D4 C4 D4
        0:00:01  take 1, 9 notes from line 1
        0:00:10  take 2, 20 notes from line 19
                   same key, same tempo
                   adds an ornament after note 1: E5 D5 E5 D5 E5 D5 E5 D5 E5 D5 E5

      """
  })
}

const flourish = "C4:.16 G4:.16 E4:.16 C5:.16 G4:.16 E5:.16 C5:.16 G5:.16"

test "two tunes after the same flourish are two ideas" with scenarios {
  first = "E4 G4 A4 C5:.5 D5:.5 E5:2 D5 C5:2"
  second = "A5:1.5 G5:.5 D5:2 E5:.5 A4:.5 G4:1.5 D4:.5 A3:2"
  tunes: List<(Int, Str)> = [
    (1000, "{flourish} {first}"),
    (15_000, "{flourish} {second}"),
    (30_000, second),
    (45_000, first),
  ]
  with_tool(() => {
    expect index_for(detached_log(tunes, beat: 500)) == """
      2 ideas in 4 phrases, from 48 notes.

      Idea 1: C4 G4 E4 C5 G4 E5 C5 G5 E4 G4 A4 C5 and 4 more
        0:00:01  take 1, 16 notes from line 1
        0:00:45  take 2, 8 notes from line 81
                   a return, 0:00:44 after the last take
                   same key, same tempo
                   drops an ornament at the start: C4 G4 E4 C5 G4 E5 C5 G5

      Idea 2: C4 G4 E4 C5 G4 E5 C5 G5 A5 G5 D5 E5 and 4 more
        0:00:15  take 1, 16 notes from line 33
        0:00:30  take 2, 8 notes from line 65
                   same key, same tempo
                   drops an ornament at the start: C4 G4 E4 C5 G4 E5 C5 G5

      """
  })
}

test "two tunes with the same flourish in the middle are two ideas" with scenarios {
  first = "E4 G4 A4 {flourish} C5:.5 D5:.5 E5:2 D5 C5:2"
  second = "A5:1.5 G5:.5 D5:2 {flourish} E5:.5 A4:.5 G4:1.5 D4:.5 A3:2"
  with_tool(() => {
    expect index_for(detached_log([(1000, first), (15_000, second)], beat: 500)) == """
      2 ideas in 2 phrases, from 32 notes.

      Idea 1: E4 G4 A4 C4 G4 E4 C5 G4 E5 C5 G5 C5 and 4 more
        0:00:01  take 1, 16 notes from line 1

      Idea 2: A5 G5 D5 C4 G4 E4 C5 G4 E5 C5 G5 E5 and 4 more
        0:00:15  take 1, 16 notes from line 33

      """
  })
}

test "a phrase that's only a flourish is an idea" with scenarios {
  input = log_of_notes(detached_notes(flourish, 1000) + detached_notes(flourish, 5000, shift: 2))
  with_tool(() => {
    expect index_for(input) == """
      1 idea in 2 phrases, from 16 notes.

      Idea 1: C4 G4 E4 C5 G4 E5 C5 G5
        0:00:01  take 1, 8 notes from line 1
        0:00:05  take 2, 8 notes from line 17
                   up 2 semitones, same tempo, same notes and rhythm

      """
  })
}

test "grace notes don't make a return a new idea" with scenarios {
  plain = "D5:1.5 G5:.5 D5 D5 A5:2 G5:1.5 C5:.5 A4:.5"
  graced = "E5:.14 D5:1.36 A5:.14 G5:.36 E5:.14 D5:.86 E5:.14 D5:.86 C6:.14 A5:1.86 "
    + "A5:.14 G5:1.36 D5:.14 C5:.36 C5:.14 A4:.36"
  tunes: List<(Int, Str)> = [
    (1000, plain),
    (10_000, stepping),
    (20_000, stepping),
    (30_000, stepping),
    (40_000, graced),
  ]
  with_tool(() => {
    expect index_for(detached_log(tunes, beat: 500)) == """
      2 ideas in 5 phrases, from 48 notes.

      Idea 1: D5 G5 D5 D5 A5 G5 C5 A4
        0:00:01  take 1, 8 notes from line 1
        0:00:40  take 2, 16 notes from line 65
                   a return, 0:00:39 after the last take
                   same key, same tempo
                   adds an ornament at the start: E5
                   adds an ornament after note 2: A5
                   adds an ornament after note 4: E5
                   adds an ornament after note 6: E5
                   adds an ornament after note 8: C6
                   adds an ornament after note 10: A5
                   adds an ornament after note 12: D5
                   adds an ornament after note 14: C5

      Idea 2: D5 C5 A4 G4 E4 G4 D4 C4
        0:00:10  take 1, 8 notes from line 17
        0:00:20  take 2, 8 notes from line 33
                   same key, same tempo, same notes and rhythm
        0:00:30  take 3, 8 notes from line 49
                   same key, same tempo, same notes and rhythm

      """
  })
}
