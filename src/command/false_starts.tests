// How the index lists false starts, openings and attempts that break off in a run.
import server/scenarios { run_command }
import /src/logs { detached_log, log_of_notes, log_of_phrases }
import /src/main { all_after, index_for, take_from, with_tool }
import /src/playing { detached_notes, jasmine, march, phrase_of, stepping }

test "shows false starts, returns and fragments" with scenarios {
  tunes = ["G4 C5 C5", march, "C3", "E4 E4", jasmine, march]
  with_tool(() => {
    expect run_command("", input: log_of_phrases(tunes.map(tune => phrase_of(tune)))).stdout == """
      2 ideas in 6 phrases, from 37 notes.

      Idea 1: G4 C5 C5 D5 E5 D5 G5 E5 D5 C5
        0:00:00  false start, 3 notes from line 1
                   G4 C5 C5
        0:00:30  take 1, 10 notes from line 7
        0:02:30  take 2, 10 notes from line 55
                   a return, 0:02:00 after the last take
                   same key, same tempo, same notes and rhythm

      Idea 2: E4 E4 G4 A4 C5 C5 A4 G4 G4 A4 G4
        0:02:00  take 1, 11 notes from line 33

      Fragments, too short to compare
        0:01:00  fragment, 1 note from line 27
                   C3
        0:01:30  false start of idea 2, 2 notes from line 29
                   E4 E4

      """
  })
}

test "a replayed false start names the other idea that it leads into" with scenarios {
  other = "G4 C5 C5 D5 A4:.5 F4:.5 F#4:3 B3:.5 Eb4:.5 Bb4 Ab3"
  input = log_of_phrases(["G4 C5 C5 D5", march, "G4 C5 C5 D5", other].map(tune => phrase_of(tune)))
  with_tool(() => {
    expect all_after("false start", index_for(input))
      == [", 4 notes from line 1", " of idea 2, 4 notes from line 29"]
  })
}

const climbing = "E4 G4 A4 C5:.5 D5:.5 E5:2 G5 E5:.5 D5:.5 C5 D5 C5:2"
const sinking = "E4 G4 A4 D4:2 C4:.5 A3:.5 G3 A3:1.5 C4:.5 G3 E3 G3:2"

test "an opening on its own stays with the first tune that carries it on" with scenarios {
  tunes: List<(Int, Str)> = [
    (1000, "E4 G4 A4"),
    (34_000, climbing),
    (45_000, sinking),
    (56_000, climbing),
    (67_000, sinking),
  ]
  with_tool(() => {
    expect index_for(detached_log(tunes, beat: 500)) == """
      2 ideas in 5 phrases, from 51 notes.

      Idea 1: E4 G4 A4
        0:00:01  take 1, 3 notes from line 1
        0:00:34  take 2, 12 notes from line 7
                   same key, same tempo
                   adds C5 D5 E5 G5 E5 D5 C5 D5 C5 at the end
        0:00:56  take 3, 12 notes from line 55
                   a return, 0:00:22 after the last take
                   same key, same tempo, same notes and rhythm

      Idea 2: E4 G4 A4 D4 C4 A3 G3 A3 C4 G3 E3 G3
        0:00:45  take 1, 12 notes from line 31
        0:01:07  take 2, 12 notes from line 79
                   a return, 0:00:22 after the last take
                   same key, same tempo, same notes and rhythm

      """
  })
}

test "an opening that's tried four times running doesn't join two tunes" with scenarios {
  tries = List.filled_by(4, n => detached_notes("E4 G4 A4", 18_000 + n * 4000)).flatten()
  input = log_of_notes(tries + detached_notes(climbing, 34_000) + detached_notes(sinking, 45_000))
  with_tool(() => {
    expect take_from(input, "2.1") == log_of_notes(detached_notes(sinking, 0))
  })
}

test "a single playing is a take, after one that played the tune twice" with scenarios {
  input = log_of_notes(
    detached_notes("{stepping} {stepping}", 1000)
      + detached_notes(stepping, 12_000)
      + detached_notes("D5 C5 A4 G4", 19_000)
      + detached_notes(stepping, 24_000, shift: 2)
  )
  with_tool(() => {
    expect index_for(input) == """
      1 idea in 4 phrases, from 36 notes.

      Idea 1: D5 C5 A4 G4 E4 G4 D4 C4 D5 C5 A4 G4 and 4 more
        0:00:01  take 1, 16 notes from line 1
        0:00:12  take 2, 8 notes from line 33
                   same key, same tempo
                   leaves out D5 C5 A4 G4 E4 G4 D4 C4 at the start
        0:00:19  false start, 4 notes from line 49
                   D5 C5 A4 G4
        0:00:24  take 3, 8 notes from line 57
                   up 2 semitones, same tempo, same notes and rhythm

      """
    expect take_from(input, "1.2") == log_of_notes(detached_notes(stepping, 0))
  })
}

const sixteenths = "C5:.25 A4:.25 D5:.25 C5:.25 E5:.25 D5:.25 G5:.25 E5:.25"
const after_run = "D5:2 C5 A4 G4 A4 E4 D4 E4 G4 C4:2"

test "breaking off in the tune's run is a false start" with scenarios {
  input = log_of_notes(
    detached_notes("E4 G4 {sixteenths} {after_run}", 1000)
      + detached_notes("E4 G4 C5:.25 A4:.25 D5:.25 C5:.25", 12_000, shift: 2, beat: 450)
  )
  with_tool(() => {
    expect index_for(input) == """
      1 idea in 2 phrases, from 26 notes.

      Idea 1: E4 G4 C5 A4 D5 C5 E5 D5 G5 E5 D5 C5 and 8 more
        0:00:01  take 1, 20 notes from line 1
        0:00:12  false start, 6 notes from line 41
                   F#4 A4 D5 B4 E5 D5

      """
  })
}

test "stopping at the run's end is a false start, and the next take is no return" with scenarios {
  tune = "G4:2 {sixteenths} {after_run}"
  input = detached_log([(1000, tune), (12_000, "G4:2 {sixteenths}"), (18_000, tune)], beat: 500)
  with_tool(() => {
    expect index_for(input) == """
      1 idea in 3 phrases, from 47 notes.

      Idea 1: G4 C5 A4 D5 C5 E5 D5 G5 E5 D5 C5 A4 and 7 more
        0:00:01  take 1, 19 notes from line 1
        0:00:12  false start, 9 notes from line 39
                   G4 C5 A4 D5 C5 E5 D5 G5 E5
        0:00:18  take 2, 19 notes from line 57
                   same key, same tempo, same notes and rhythm

      """
  })
}

test "stopping a note after the run is a false start" with scenarios {
  input = log_of_notes(
    detached_notes("E4 G4 {sixteenths} {after_run}", 1000)
      + detached_notes("E4 G4 {sixteenths} D5:2", 12_000, shift: 2, beat: 450)
  )
  with_tool(() => {
    expect index_for(input) == """
      1 idea in 2 phrases, from 31 notes.

      Idea 1: E4 G4 C5 A4 D5 C5 E5 D5 G5 E5 D5 C5 and 8 more
        0:00:01  take 1, 20 notes from line 1
        0:00:12  false start, 11 notes from line 41
                   F#4 A4 D5 B4 E5 D5 F#5 E5 A5 F#5 E5

      """
  })
}

test "breaking off in the run before the first take is a false start" with scenarios {
  opening = "D4 E4 G4 C5:.25 A4:.25 D5:.25 C5:.25"
  tune = "D4 E4 G4 {sixteenths} E5:2 G5 E5 G4 A4 E4 D4 E4 C4:2"
  input = detached_log([(1000, opening), (6000, tune)], beat: 500)
  with_tool(() => {
    expect index_for(input) == """
      1 idea in 2 phrases, from 27 notes.

      Idea 1: D4 E4 G4 C5 A4 D5 C5 E5 D5 G5 E5 E5 and 8 more
        0:00:01  false start, 7 notes from line 1
                   D4 E4 G4 C5 A4 D5 C5
        0:00:06  take 1, 20 notes from line 15

      """
  })
}

test "a stumble is a take if it's too early or too long for a false start" with scenarios {
  played = detached_notes("E4 G4 C5:.25 A4:.25 D5:.25 C5:.25", 1000)
    + detached_notes("E4 G4 {sixteenths} {after_run}", 40_000)
    + detached_notes("E4 G4 {sixteenths} D5:2 C5 A4 G4", 52_000, shift: 2)
  with_tool(() => {
    expect index_for(log_of_notes(played)) == """
      1 idea in 3 phrases, from 40 notes.

      Idea 1: E4 G4 C5 A4 D5 C5
        0:00:01  take 1, 6 notes from line 1
        0:00:40  take 2, 20 notes from line 13
                   same key, same tempo
                   adds E5 D5 G5 E5 D5 C5 A4 G4 A4 E4 D4 E4 and 2 more at the end
        0:00:52  take 3, 14 notes from line 53
                   up 2 semitones, same tempo
                   leaves out B4 F#4 E4 F#4 A4 D4 at the end

      """
  })
}
