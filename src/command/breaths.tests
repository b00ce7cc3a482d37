// Where `--breath` cuts.
import server/scenarios { CommandResult, run_command }
import /src/logs { log_of_notes }
import /src/main { index_for, with_tool }
import /src/notes { Note }
import /src/playing { detached_notes, falling, held_keys, jasmine, march }

fn with_breath(input: Str, options: Str = "") -> Text {
  outcome = run_command("--breath 400ms {options}", input: input)
  expect outcome.exit_code == 0
  outcome.stdout
}

test "--breath is read and refused as --pause is" with scenarios {
  with_tool(() => {
    time = each("0ms", "999us", "soon", "400")
    refusal = run_command("--pause {time} night.log")
    expect refusal.exit_code == 2
    expect run_command("--breath {time} night.log")
      == CommandResult { exit_code: 2, stderr: refusal.stderr.replace("--pause", "--breath") }
    expect run_command("--breath 0ms night.log").stderr.contains("at least 1ms")
    expect run_command("--breath 1m night.log") == run_command("night.log")
  })
}

test "--breath parts a false start and three takes" with scenarios {
  played = detached_notes("E4 E4:.5 G4:.5 A4:.5", 1000)
    + detached_notes(jasmine, 2950)
    + detached_notes(jasmine, 7650, shift: 2)
    + detached_notes(jasmine, 12_350, shift: 2, beat: 400)
  with_tool(() => {
    expect index_for(log_of_notes(played)).starts_with("1 idea in 1 phrase, from 37 notes.\n\n")
    expect with_breath(log_of_notes(played)) == """
      1 idea in 4 phrases, from 37 notes.
      Cut at 3 breaths.

      Idea 1: E4 E4 G4 A4 C5 C5 A4 G4 G4 A4 G4
        0:00:01  false start, 4 notes from line 1
                   E4 E4 G4 A4
        0:00:02  take 1, 11 notes from line 9
                   after a breath
        0:00:07  take 2, 11 notes from line 31
                   after a breath
                   up 2 semitones, same tempo, same notes and rhythm
        0:00:12  take 3, 11 notes from line 53
                   after a breath
                   same key, 25% faster, same notes and rhythm

      """
  })
}

test "with --breath, a tune keeps its own rests" with scenarios {
  second_line = "G4 G4 G4 E4:.5 G4:.5 A4 A4 G4:2"
  played = detached_notes(jasmine, 1000)
    + detached_notes(second_line, 6000)
    + detached_notes(jasmine, 10_500, shift: 5)
    + detached_notes(second_line, 15_500, shift: 5)
    + detached_notes(falling, 20_000)
    + detached_notes(falling, 24_500)
  with_tool(() => {
    expect with_breath(log_of_notes(played)) == """
      2 ideas in 4 phrases, from 56 notes.
      Cut at 3 breaths.

      Idea 1: E4 E4 G4 A4 C5 C5 A4 G4 G4 A4 G4 G4 and 7 more
        0:00:01  take 1, 19 notes from line 1
        0:00:10  take 2, 19 notes from line 39
                   after a breath
                   up 5 semitones, same tempo, same notes and rhythm

      Idea 2: D5 C5 A4 G4 E4 G4 D4 C4 D4
        0:00:20  take 1, 9 notes from line 77
                   after a breath
        0:00:24  take 2, 9 notes from line 95
                   after a breath
                   same key, same tempo, same notes and rhythm

      """
  })
}

test "a sweep or a held key doesn't hide that the tune starts again" with scenarios {
  played = detached_notes(jasmine, 1000)
    + detached_notes("C3 D3 E3 G3 A3 C4", 5600, beat: 80)
    + detached_notes(jasmine, 6080)
    + detached_notes(jasmine, 10_700)
    + held_keys([("E6", 10_700, 14_700)])
  with_tool(() => {
    expect with_breath(log_of_notes(played)) == """
      1 idea in 3 phrases, from 40 notes.
      Cut at 2 breaths.

      Idea 1: E4 E4 G4 A4 C5 C5 A4 G4 G4 A4 G4
        0:00:01  take 1, 11 notes from line 1
        0:00:05  take 2, 17 notes from line 23
                   after a breath
                   same key, same tempo
                   adds an ornament at the start: C3 D3 E3 G3 A3 C4
        0:00:10  take 3, 12 notes from line 57
                   after a breath
                   same key, same tempo
                   drops an ornament at the start: C3 D3 E3 G3 A3 C4
                   different notes in the accompaniment

      """
  })
}

test "a breath can follow a guessed ending, and a return can come before one" with scenarios {
  played = detached_notes(jasmine, 1000)
    + detached_notes(falling, 9000)
    + detached_notes(falling, 13_600)
    + detached_notes(jasmine, 22_000)
    + detached_notes(jasmine, 26_600, shift: -2)
  input = log_of_notes(played).replace("12.900 off D4\n", "")
  with_tool(() => {
    expect with_breath(input) == """
      2 ideas in 5 phrases, from 51 notes.
      Cut at 2 breaths.
      Guessed 1 ending where the log has no release.

      Idea 1: E4 E4 G4 A4 C5 C5 A4 G4 G4 A4 G4
        0:00:01  take 1, 11 notes from line 1
        0:00:22  take 2, 11 notes from line 58
                   a return, 0:00:21 after the last take
                   same key, same tempo, same notes and rhythm
        0:00:26  take 3, 11 notes from line 80
                   after a breath
                   down 2 semitones, same tempo, same notes and rhythm

      Idea 2: D5 C5 A4 G4 E4 G4 D4 C4 D4
        0:00:09  take 1, 9 notes from line 23
                   ending guessed for D4 on line 39
        0:00:13  take 2, 9 notes from line 40
                   after a breath
                   same key, same tempo, same notes and rhythm

      """
  })
}

test "a false start can come after a breath" with scenarios {
  played = detached_notes(march, 1000) + detached_notes("G4 C5 C5 D5", 7500)
  with_tool(() => {
    expect with_breath(log_of_notes(played)) == """
      1 idea in 2 phrases, from 14 notes.
      Cut at 1 breath.

      Idea 1: G4 C5 C5 D5 E5 D5 G5 E5 D5 C5
        0:00:01  take 1, 10 notes from line 1
        0:00:07  false start, 4 notes from line 21
                   after a breath
                   G4 C5 C5 D5

      """
  })
}

// Returns how many notes `--notes` lists in each phrase. Only blank lines may differ from usual.
fn sizes_with_breath(input: Str) -> List<Int> {
  listing = with_breath(input, "--notes")
  usual = run_command("--notes", input: input).stdout
  expect listing.replace("\n\n", "\n") == usual.replace("\n\n", "\n")
  listing.split_text("\n\n").map(block => block.count("line"))
}

fn motifs(starts: [Int]) -> List<Note> {
  starts.flat_map(start => detached_notes("C4 D4 G4 E4", start))
}

test "changing the pedal is a breath, but holding it or lifting it with the next note isn't"
    with scenarios {
  input = "0.900 pedal down\n{log_of_notes(motifs([1000]))}5.900 pedal up\n5.901 pedal down\n"
    + log_of_notes(motifs([6000, 11_000, 16_000]))
      .replace("11.000 on C4\n", "11.000 on C4\n11.000 pedal up\n11.100 pedal down\n")
    + "18.000 pedal up\n"
  with_tool(() => { expect sizes_with_breath(input) == [4, 12] })
}

test "a breath lasts the whole time, with no key down" with scenarios {
  played = motifs([1000, 3350, 5699, 10_000, 12_700]) + held_keys([("C2", 10_000, 12_400)])
  with_tool(() => { expect sizes_with_breath(log_of_notes(played)) == [4, 8, 9] })
}

// Plays a tune twice, with some single notes between that are each a stretch.
fn twice_around(single_notes: Int, start: Int) -> List<Note> {
  detached_notes("C4 D4 G4", start)
    + List.filled_by(single_notes, n => detached_notes("A3", start + 2000 + n * 1000)).flatten()
    + detached_notes("C4 D4 G4", start + 2000 + single_notes * 1000)
}

test "a tune is heard to start again after seven other stretches, but not eight" with scenarios {
  with_tool(() => {
    expect sizes_with_breath(log_of_notes(twice_around(7, 1000) + twice_around(8, 15_000)))
      == [10, 3, 14]
  })
}
