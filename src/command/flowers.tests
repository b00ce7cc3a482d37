// How the index files and lists a take that has notes fitted between its tune's own.
import server/scenarios
import /src/logs { detached_log, log_of_notes }
import /src/main { index_for, with_tool }
import /src/playing { detached_notes }

const arching = "E4 G4 A4 C5 D5 C5 A4 G4:2"

const arching_flowers =
  "E4 D4 C4 D4 G4 E4 D4 E4 A4 G4 E4 G4 C5 A4 G4 A4 D5 E5 G5 E5 C5 D5 E5 D5 A4 C5 D5 C5"

test "a take with each beat divided into four adds an ornament to each" with scenarios {
  input = log_of_notes(
    detached_notes(arching, 1000, beat: 800)
      + detached_notes("{arching_flowers} G4:8", 12_000, beat: 200)
  )
  with_tool(() => {
    expect index_for(input) == """
      1 idea in 2 phrases, from 37 notes.

      Idea 1: E4 G4 A4 C5 D5 C5 A4 G4
        0:00:01  take 1, 8 notes from line 1
        0:00:12  take 2, 29 notes from line 17
                   same key, same tempo
                   adds an ornament after note 1: D4 C4 D4
                   adds an ornament after note 5: E4 D4 E4
                   adds an ornament after note 9: G4 E4 G4
                   adds an ornament after note 13: A4 G4 A4
                   adds an ornament after note 17: E5 G5 E5
                   adds an ornament after note 21: D5 E5 D5
                   adds an ornament after note 25: C5 D5 C5

      """
  })
}

test "a decorated take may come before the plain one, in another key and tempo" with scenarios {
  flowers = "{arching_flowers} G4 A4 C5 A4 E4 G4 A4 G4 D4 C4 A3 C4 E4 D4 C4 G4 A4 C5 D5 C5 "
    + "G4 A4 C5 A4 E4 G4 A4 G4 C4:8"
  plain = "E4 G4 A4 C5 D5 C5 A4 G4 E4 D4 E4 A4 G4 E4 C4:2"
  input =
    log_of_notes(detached_notes(flowers, 1000, beat: 250) + detached_notes(plain, 20_000, shift: 2))
  with_tool(() => {
    expect index_for(input) == """
      1 idea in 2 phrases, from 72 notes.

      Idea 1: E4 D4 C4 D4 G4 E4 D4 E4 A4 G4 E4 G4 and 45 more
        0:00:01  take 1, 57 notes from line 1
        0:00:20  take 2, 15 notes from line 115
                   up 2 semitones, 100% faster
                   drops an ornament after note 1: E4 D4 E4
                   drops an ornament after note 2: F#4 E4 F#4
                   drops an ornament after note 3: A4 F#4 A4
                   drops an ornament after note 4: B4 A4 B4
                   drops an ornament after note 5: F#5 A5 F#5
                   drops an ornament after note 6: E5 F#5 E5
                   drops an ornament after note 7: D5 E5 D5
                   drops an ornament after note 8: B4 D5 B4
                   drops an ornament after note 9: A4 B4 A4
                   drops an ornament after note 10: D4 B3 D4
                   drops an ornament after note 11: E4 D4 A4
                   drops an ornament after note 12: D5 E5 D5
                   drops an ornament after note 13: B4 D5 B4
                   drops an ornament after note 14: A4 B4 A4

      """
  })
}

test "a tune of seven notes can return with each beat divided into four" with scenarios {
  other = "C3 A3:.5 F3:.5 B3:1.5 D3:.5 G3 C#3:2"
  flowers = "E4 D4 C4 D4 G4 E4 D4 E4 C5 D5 E5 D5 A4 G4 E4 G4 E5 G5 A5 G5 D5 C5 A4 C5 G4:8"
  played = detached_notes("E4 G4 C5 A4 E5 D5 G4:2", 1000, beat: 1200)
    + [15_000, 22_000, 29_000].flat_map(start => detached_notes(other, start))
    + detached_notes(flowers, 40_000, beat: 300)
  with_tool(() => {
    expect index_for(log_of_notes(played)) == """
      2 ideas in 5 phrases, from 53 notes.

      Idea 1: E4 G4 C5 A4 E5 D5 G4
        0:00:01  take 1, 7 notes from line 1
        0:00:40  take 2, 25 notes from line 57
                   a return, 0:00:39 after the last take
                   same key, same tempo
                   adds an ornament after note 1: D4 C4 D4
                   adds an ornament after note 5: E4 D4 E4
                   adds an ornament after note 9: D5 E5 D5
                   adds an ornament after note 13: G4 E4 G4
                   adds an ornament after note 17: G5 A5 G5
                   adds an ornament after note 21: C5 A4 C5

      Idea 2: C3 A3 F3 B3 D3 G3 C#3
        0:00:15  take 1, 7 notes from line 15
        0:00:22  take 2, 7 notes from line 29
                   same key, same tempo, same notes and rhythm
        0:00:29  take 3, 7 notes from line 43
                   same key, same tempo, same notes and rhythm

      """
  })
}

test "a tune that's decorated in two ways is one idea" with scenarios {
  first = "E4 D4 G4:2 A4 G4 C5:2 D5 E5 C5:2 A4 C5 G4:2 E4 G4 D4:2 E4 G4 A4:2 G4:2 E4:2 C4:4"
  second = "E4 A4 G4:2 A4 D5 C5:2 D5 A4 C5:2 A4 E4 G4:2 E4:2 D4:2 E4:2 A4:2 G4 A4 E4 D4 C4:4"
  input = detached_log([(1000, first), (20_000, second)], beat: 400)
  with_tool(() => {
    expect index_for(input) == """
      1 idea in 2 phrases, from 42 notes.

      Idea 1: E4 D4 G4 A4 G4 C5 D5 E5 C5 A4 C5 G4 and 9 more
        0:00:01  take 1, 21 notes from line 1
        0:00:20  take 2, 21 notes from line 43
                   same key, same tempo
                   note 2 is A4, not D4
                   note 5 is D5, not G4
                   note 8 is A4, not E5
                   note 11 is E4, not C5
                   drops an ornament after note 13: G4
                   drops an ornament after note 15: G4
                   adds an ornament after note 17: A4
                   adds an ornament after note 19: D4

      """
  })
}

test "another tune that's decorated in the same way is another idea" with scenarios {
  other = "A4 G4 E4 G4 D4 C4 A3 C4 G4 E4 D4 E4 E4 G4 A4 G4 C5 D5 E5 D5 G4 A4 C5 A4 D5 C5 A4 C5 E5:8"
  input = log_of_notes(
    detached_notes(arching, 1000, beat: 800) + detached_notes(other, 12_000, beat: 200)
  )
  with_tool(() => {
    expect index_for(input) == """
      2 ideas in 2 phrases, from 37 notes.

      Idea 1: E4 G4 A4 C5 D5 C5 A4 G4
        0:00:01  take 1, 8 notes from line 1

      Idea 2: A4 G4 E4 G4 D4 C4 A3 C4 G4 E4 D4 E4 and 17 more
        0:00:12  take 1, 29 notes from line 17

      """
  })
}
