// How the index lists an idea's takes, and what changed from one to the next.
import server/scenarios { run_command }
import /src/logs { detached_log, log_of_notes, log_of_phrases }
import /src/main { index_for, with_tool }
import /src/playing { detached_notes, jasmine, march, phrase_of, stepping }

test "prints each idea, with its takes and their differences" with scenarios {
  input = log_of_phrases([
    phrase_of(march),
    phrase_of(march, shift: 2, beat: 400),
    phrase_of("G4 C5 C5 D5:.9 G5:.1 E5:2 D5 G5 E5 D5 C5:2", shift: 2, beat: 400),
    phrase_of(jasmine),
  ])
  with_tool(() => {
    expect run_command("", input: input).stdout == """
      2 ideas in 4 phrases, from 42 notes.

      Idea 1: G4 C5 C5 D5 E5 D5 G5 E5 D5 C5
        0:00:00  take 1, 10 notes from line 1
        0:00:30  take 2, 10 notes from line 21
                   up 2 semitones, 25% faster, same notes and rhythm
        0:01:00  take 3, 11 notes from line 41
                   same key, same tempo
                   adds an ornament after note 4: A5

      Idea 2: E4 E4 G4 A4 C5 C5 A4 G4 G4 A4 G4
        0:01:30  take 1, 11 notes from line 63

      """
  })
}

test "starting later is one difference" with scenarios {
  later = "G4 G4:.5 A4:.5 G4:2 G4 G4 G4 E4:.5 G4:.5 A4 A4 G4:2 "
    + "E4 D4:.5 E4:.5 G4 E4:.5 D4:.5 C4 C4:.5 D4:.5 C4:2"
  whole = "E4 E4:.5 G4:.5 A4:.5 C5:.5 C5:.5 A4:.5 {later}"
  input = detached_log([(1000, whole), (23_200, later), (42_200, whole)])
  with_tool(() => {
    expect index_for(input) == """
      1 idea in 3 phrases, from 80 notes.

      Idea 1: E4 E4 G4 A4 C5 C5 A4 G4 G4 A4 G4 G4 and 17 more
        0:00:01  take 1, 29 notes from line 1
        0:00:23  take 2, 22 notes from line 59
                   same key, same tempo
                   leaves out E4 E4 G4 A4 C5 C5 A4 at the start
        0:00:42  take 3, 29 notes from line 103
                   same key, same tempo
                   adds E4 E4 G4 A4 C5 C5 A4 at the start

      """
  })
}

test "a restart comes and goes, and changed notes are named in the new key" with scenarios {
  tune = "{stepping} D4 E4 A4 G4:2"
  played = detached_notes(tune, 1000)
    + detached_notes("D5 C5 A4 {tune}", 10_000)
    + detached_notes(tune, 20_000)
    + detached_notes("D5 C5 A4 G4 B4 F5 D4 C4 D4 E4 A4 G4:2", 30_000, shift: -2, beat: 625)
  with_tool(() => {
    expect index_for(log_of_notes(played)) == """
      1 idea in 4 phrases, from 51 notes.

      Idea 1: D5 C5 A4 G4 E4 G4 D4 C4 D4 E4 A4 G4
        0:00:01  take 1, 12 notes from line 1
        0:00:10  take 2, 15 notes from line 25
                   same key, same tempo
                   breaks off and starts again after D5 C5 A4
        0:00:20  take 3, 12 notes from line 55
                   same key, same tempo
                   doesn't break off after D5 C5 A4
        0:00:30  take 4, 12 notes from line 79
                   down 2 semitones, 20% slower
                   notes 5-6 are A4 Eb5, not D4 F4

      """
  })
}
