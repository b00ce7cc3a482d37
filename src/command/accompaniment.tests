// How the index tells a melody from its accompaniment, and lists a change in that.
import server/scenarios
import /src/logs { log_of_notes }
import /src/main { index_for, with_tool }
import /src/playing { detached_notes, held_keys }

const sketch = "E4 G4 A4 C5 A4 G4 D4 E4"

test "a tune under a held high key is a take of that tune" with scenarios {
  played = detached_notes(sketch, 1000)
    + held_keys([("E6", 10_000, 14_000)])
    + detached_notes(sketch, 10_000)
    + detached_notes(sketch, 20_000, shift: 2)
  with_tool(() => {
    expect index_for(log_of_notes(played)) == """
      1 idea in 3 phrases, from 25 notes.

      Idea 1: E4 G4 A4 C5 A4 G4 D4 E4
        0:00:01  take 1, 8 notes from line 1
        0:00:10  take 2, 9 notes from line 17
                   same key, same tempo
                   different notes in the accompaniment
        0:00:20  take 3, 8 notes from line 35
                   up 2 semitones, same tempo
                   different notes in the accompaniment

      """
  })
}

test "two tunes under the same held keys are two ideas" with scenarios {
  played = held_keys([("E6", 1000, 3000), ("D6", 3000, 5000)])
    + detached_notes(sketch, 1000)
    + held_keys([("E6", 10_000, 12_000), ("D6", 12_000, 14_000)])
    + detached_notes("D5:1.5 C5:.5 A4:2 G4:.5 E4:.5 G4 C4:2", 10_000)
    + held_keys([("G6", 20_000, 21_600), ("F6", 21_600, 23_200)])
    + detached_notes(sketch, 20_000, shift: 3, beat: 400)
  with_tool(() => {
    expect index_for(log_of_notes(played)) == """
      2 ideas in 3 phrases, from 29 notes.

      Idea 1: E4 G4 A4 C5 A4 G4 D4 E4
        0:00:01  take 1, 10 notes from line 1
        0:00:20  take 2, 10 notes from line 39
                   a return, 0:00:19 after the last take
                   up 3 semitones, 25% faster, same notes and rhythm

      Idea 2: D5 C5 A4 G4 E4 G4 C4
        0:00:10  take 1, 9 notes from line 21

      """
  })
}

test "it takes three notes under a held key to make a tune" with scenarios {
  played = ["C4", "E4", "G4", "C5"].flat_map(key => held_keys([(key, 1000, 1900)]))
    + held_keys([("E6", 5000, 6500), ("E6", 10_000, 11_500)])
    + detached_notes("C4 D4", 5000)
    + detached_notes("A4 G4 D4", 10_000)
  with_tool(() => {
    expect index_for(log_of_notes(played)) == """
      1 idea in 3 phrases, from 11 notes.

      Idea 1: A4 G4 D4
        0:00:10  take 1, 4 notes from line 15

      Fragments, too short to compare
        0:00:01  fragment, 4 notes from line 1
                   C5
        0:00:05  fragment, 3 notes from line 9
                   E6

      """
  })
}

test "a last note that outlasts the held key stays in the tune" with scenarios {
  played = detached_notes(sketch, 1000)
    + held_keys([("E6", 10_000, 13_450)])
    + detached_notes(sketch, 10_000)
  with_tool(() => {
    expect index_for(log_of_notes(played)) == """
      1 idea in 2 phrases, from 17 notes.

      Idea 1: E4 G4 A4 C5 A4 G4 D4 E4
        0:00:01  take 1, 8 notes from line 1
        0:00:10  take 2, 9 notes from line 17
                   same key, same tempo
                   different notes in the accompaniment

      """
  })
}

test "a bass on other beats is a different rhythm" with scenarios {
  played = detached_notes(sketch, 1000)
    + held_keys([("C3", 1000, 1100), ("G2", 3000, 3100)])
    + detached_notes(sketch, 10_000)
    + held_keys([("C3", 10_500, 10_600), ("G2", 12_500, 12_600)])
    + detached_notes(sketch, 20_000, shift: 2, beat: 400)
    + held_keys([("D3", 20_400, 20_500), ("A2", 22_000, 22_100)])
    + detached_notes(sketch, 30_000, shift: 2, beat: 400)
    + held_keys([("D3", 30_000, 30_100), ("B2", 31_600, 31_700)])
  with_tool(() => {
    expect index_for(log_of_notes(played)) == """
      1 idea in 4 phrases, from 40 notes.

      Idea 1: E4 G4 A4 C5 A4 G4 D4 E4
        0:00:01  take 1, 10 notes from line 1
        0:00:10  take 2, 10 notes from line 21
                   same key, same tempo
                   different rhythm in the accompaniment
        0:00:20  take 3, 10 notes from line 41
                   up 2 semitones, 25% faster, same notes and rhythm
        0:00:30  take 4, 10 notes from line 61
                   same key, same tempo
                   different notes in the accompaniment

      """
  })
}

test "a bass note has to move by more than 0.15 s" with scenarios {
  played = [(1000, 3000), (10_000, 12_150), (20_000, 22_301)].flat_map(((start, late)) => {
    detached_notes(sketch, start)
      + held_keys([("C3", start, start + 100), ("G2", late, late + 100)])
  })

  with_tool(() => {
    expect index_for(log_of_notes(played)) == """
      1 idea in 3 phrases, from 30 notes.

      Idea 1: E4 G4 A4 C5 A4 G4 D4 E4
        0:00:01  take 1, 10 notes from line 1
        0:00:10  take 2, 10 notes from line 21
                   same key, same tempo, same notes and rhythm
        0:00:20  take 3, 10 notes from line 41
                   same key, same tempo
                   different rhythm in the accompaniment

      """
  })
}

test "a bass note keeps its place by its share of a lingering note" with scenarios {
  played = detached_notes(sketch, 1000)
    + held_keys([("C3", 2750, 2850), ("G2", 4000, 4100)])
    + detached_notes("E4 G4 A4 C5:3 A4 G4 D4 E4", 10_000)
    + held_keys([("C3", 12_250, 12_350), ("G2", 14_000, 14_100)])
    + detached_notes(sketch, 20_000)
    + held_keys([("C3", 21_750, 21_850), ("G2", 22_500, 22_600)])
  with_tool(() => {
    expect index_for(log_of_notes(played)) == """
      1 idea in 3 phrases, from 30 notes.

      Idea 1: E4 G4 A4 C5 A4 G4 D4 E4
        0:00:01  take 1, 10 notes from line 1
        0:00:10  take 2, 10 notes from line 21
                   same key, same tempo
                   lingers on note 4
        0:00:20  take 3, 10 notes from line 41
                   same key, same tempo
                   hurries note 4
                   different rhythm in the accompaniment

      """
  })
}
