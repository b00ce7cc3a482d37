// These tests run the real main on a simulated machine. They cover how it reads a log, and how it
// fails. Those in command/ use the same helpers, and have a file for each other subject.
import server/scenarios { CommandResult, run_command, start_command }
import ./logs {
  Move, Wait, detached_log, log_of_events, log_of_lines, log_of_moves, log_of_notes, log_of_phrases,
  seconds,
}
import ./pitch
import ./playing { detached_notes, held_keys, jasmine, march, phrase_of, stepping }

pub fn with_tool(scene: fn()) {
  scenarios.run(main, autostart: false, files: [("night.log", "1 on C4\r\n2 off C4\r\n")], scene)
}

pub fn index_for(input: Str) -> Text {
  outcome = run_command("", input: input)
  expect outcome.exit_code == 0
  outcome.stdout
}

pub fn take_from(input: Str, options: Str) -> Text {
  outcome = run_command("--take {options}", input: input)
  expect outcome.exit_code == 0 and outcome.stderr == ""
  outcome.stdout
}

// Returns what follows the mark in each line that has it.
pub fn all_after(mark: Str, text: Str) -> List<Text> {
  text.lines().filter_map(line => "{try line.cut_text(mark).1}")
}

test "reads a file or standard input" with scenarios {
  with_tool(() => {
    expect run_command("--notes night.log")
      == CommandResult { stdout: "0:00:01.000  0:00:02.000  C4    line 1\n" }
    expect run_command(each("", "-"), input: "1 on C4\n2 off C4") == run_command("night.log")
  })
}

test "--notes marks a guessed ending" with scenarios {
  with_tool(() => {
    expect run_command("--notes", input: "1 on F#4\n").stdout
      == "0:00:01.000  0:00:01.500  F#4   line 1  ending guessed\n"
  })
}

test "--pause sets the silence that ends a phrase" with scenarios {
  input = "1 on C4\n2 off C4\n4 on D4\n5 off D4\n"
  first = "0:00:01.000  0:00:02.000  C4    line 1\n"
  second = "0:00:04.000  0:00:05.000  D4    line 3\n"
  with_tool(() => {
    expect run_command("--notes", input: input).stdout == "{first}\n{second}"
    expect run_command("--notes --pause 2.5s", input: input).stdout == "{first}{second}"
    expect run_command("--pause 0s", input: input).exit_code == 2
  })
}

test "prints each idea, with its takes and their differences" with scenarios {
  input = log_of_phrases([
    phrase_of(march),
    phrase_of(march, shift: 2, beat: 400),
    phrase_of("G4 C5 C5 D5:.9 G5:.1 E5:2 D5 G5 E5 D5 C5:2", shift: 2, beat: 400),
    phrase_of(jasmine),
  ])
  with_tool(() => {
    expect run_command("", input: input).stdout == """
      2 ideas in 4 phrases, from 42 notes.

      Idea 1: G4 C5 C5 D5 E5 D5 G5 E5 D5 C5
        0:00:00  take 1, 10 notes from line 1
        0:00:30  take 2, 10 notes from line 21
                   up 2 semitones, 25% faster, same notes and rhythm
        0:01:00  take 3, 11 notes from line 41
                   same key, same tempo
                   adds an ornament after note 4: A5

      Idea 2: E4 E4 G4 A4 C5 C5 A4 G4 G4 A4 G4
        0:01:30  take 1, 11 notes from line 63

      """
  })
}

test "shows false starts, returns and fragments" with scenarios {
  tunes = ["G4 C5 C5", march, "C3", "E4 E4", jasmine, march]
  with_tool(() => {
    expect run_command("", input: log_of_phrases(tunes.map(tune => phrase_of(tune)))).stdout == """
      2 ideas in 6 phrases, from 37 notes.

      Idea 1: G4 C5 C5 D5 E5 D5 G5 E5 D5 C5
        0:00:00  false start, 3 notes from line 1
                   G4 C5 C5
        0:00:30  take 1, 10 notes from line 7
        0:02:30  take 2, 10 notes from line 55
                   a return, 0:02:00 after the last take
                   same key, same tempo, same notes and rhythm

      Idea 2: E4 E4 G4 A4 C5 C5 A4 G4 G4 A4 G4
        0:02:00  take 1, 11 notes from line 33

      Fragments, too short to compare
        0:01:00  fragment, 1 note from line 27
                   C3
        0:01:30  false start of idea 2, 2 notes from line 29
                   E4 E4

      """
  })
}

test "a replayed false start names the other idea that it leads into" with scenarios {
  other = "G4 C5 C5 D5 A4:.5 F4:.5 F#4:3 B3:.5 Eb4:.5 Bb4 Ab3"
  input = log_of_phrases(["G4 C5 C5 D5", march, "G4 C5 C5 D5", other].map(tune => phrase_of(tune)))
  with_tool(() => {
    expect all_after("false start", index_for(input))
      == [", 4 notes from line 1", " of idea 2, 4 notes from line 29"]
  })
}

test "the index owns up to every repair" with scenarios {
  input = "0 off B3\n1 on C4\n2 on D4\n2.5 pedal down\n3 off D4\n9 on G4\n"
  with_tool(() => {
    expect run_command("", input: input).stdout == """
      1 idea in 1 phrase, from 3 notes.
      Guessed 2 endings where the log has no release.
      Ignored 1 release with no press.
      The pedal never came up after 0:00:02, so it counts as held to the end.

      Idea 1: C4 D4 G4
        0:00:01  take 1, 3 notes from line 2
                   ending guessed for C4 on line 2
                   ending guessed for G4 on line 6

      """
    expect run_command("", input: "")
      == CommandResult { stdout: "0 ideas in 0 phrases, from 0 notes.\n" }
  })
}

test "each failure has its message and exit code" with scenarios {
  with_tool(() => {
    expect run_command("", input: "# start\n2 on 60\n1 off 60\n") == CommandResult {
      exit_code: 1,
      stderr: "takes: line 3: the time is earlier than the event before it\n",
    }

    expect run_command("x")
      == CommandResult { exit_code: 2, stderr: "takes: \"x\": no such file or folder\n" }
    expect run_command("--loud").exit_code == 2
  })
}

test "a comment doesn't swallow a log whose lines end in carriage returns" with scenarios {
  with_tool(() => {
    expect run_command("", input: "# night one\r1 on C4\r2 off C4\r") == CommandResult {
      exit_code: 1,
      stderr: "takes: line 1: expected a line feed after the carriage return\n",
    }
  })
}

table LineEnd | text: Str {
  unix        | "\n"
  windows     | "\r\n"
  doubled     | "\r\r\n"
  swapped     | "\n\r"
  bare        | "\r"
}

table Line  | text: Str        | presses: Int {
  blank     | ""               | 0
  comment   | "# again"        | 0
  press     | "1 on C4"        | 1
  annotated | "1 on C4 # soft" | 1
}

test "however its lines end, every press is read or the log is refused" (
  lines: List<(Line, LineEnd)>,
) with scenarios {
  input = lines.map(((line, end)) => "{line.text}{end.text}").join("")
  with_tool(() => {
    outcome = run_command("--notes", input: input)
    if outcome.exit_code == 0 {
      expect outcome.stdout.count("C4") == lines.sum(entry => entry.0.presses)
    } else {
      expect outcome.exit_code == 1 and lines.any(entry => entry.1 == :bare)
    }
  })
}

test "a reader that goes away ends the tool with 141" with scenarios {
  with_tool(() => {
    process = start_command("night.log")
    process.close_output()
    expect process.wait_for_exit(1m) == 141
  })
}

test "any log's notes are printed once each, and its guesses are marked" (moves: List<(Wait, Move)>)
    with scenarios {
  night = log_of_moves(moves)
  expected = passages.phrases_of(night, 1500).map(phrase => {
    phrase.notes.map(note => "{note.line}{if note.is_guessed { "  ending guessed" } else { "" }}")
  })

  with_tool(() => {
    listing = run_command("--notes", input: log_of_events(night)).stdout
    blocks = listing.split_text("\n\n").filter(block => not block.is_empty())
    expect blocks.map(block => all_after("  line ", block)) == expected
  })
}

test "any log's phrases are printed under their own headings, with their guesses" (
  moves: List<(Wait, Move)>,
) with scenarios {
  night = log_of_moves(moves)
  found = index.build(passages.phrases_of(night, 1500))
  expected = (found.ideas + [found.fragments]).filter(entries => entries.size > 0)
  with_tool(() => {
    printed = index_for(log_of_events(night))
    sections = printed.split_text("\n\n").map(section => "{section}")
    expect sections.size == 1 + expected.size
    for at, entries in expected {
      section = sections[at + 1]
      expect section.starts_with("Idea {at + 1}:") == (at < found.ideas.size)
      expect all_after(" from line ", section)
        == entries.map(entry => "{entry.phrase.notes[0].line}")
      guessed = entries.flat_map(entry => entry.phrase.notes.filter(note => note.is_guessed))
      expect all_after("ending guessed for ", section)
        == guessed.map(note => "{pitch.name(note.key)} on line {note.line}")
    }
  })
}

test "a faster replay stays whole, but a slower one is cut where its rest becomes a pause"
    with scenarios {
  (percent, count) = each((10, 2), (100, 2), (107, 2), (108, 3))
  var input = ""
  for (start, scale) in [(0, 100), (60_000, percent)] {
    for (time, key) in [(0, 60), (500, 64), (1000, 67), (2900, 69), (3400, 62), (3900, 72)] {
      input.add("{seconds(start + time * scale / 100)} on {key}\n")
      input.add("{seconds(start + (time + 500) * scale / 100)} off {key}\n")
    }
  }

  with_tool(() => {
    expect index_for(input).contains(" in {count} phrases")
    expect index_for(input).starts_with("1 idea ") == (count == 2)
  })
}

test "starting later is one difference" with scenarios {
  later = "G4 G4:.5 A4:.5 G4:2 G4 G4 G4 E4:.5 G4:.5 A4 A4 G4:2 "
    + "E4 D4:.5 E4:.5 G4 E4:.5 D4:.5 C4 C4:.5 D4:.5 C4:2"
  whole = "E4 E4:.5 G4:.5 A4:.5 C5:.5 C5:.5 A4:.5 {later}"
  input = detached_log([(1000, whole), (23_200, later), (42_200, whole)])
  with_tool(() => {
    expect index_for(input) == """
      1 idea in 3 phrases, from 80 notes.

      Idea 1: E4 E4 G4 A4 C5 C5 A4 G4 G4 A4 G4 G4 and 17 more
        0:00:01  take 1, 29 notes from line 1
        0:00:23  take 2, 22 notes from line 59
                   same key, same tempo
                   leaves out E4 E4 G4 A4 C5 C5 A4 at the start
        0:00:42  take 3, 29 notes from line 103
                   same key, same tempo
                   adds E4 E4 G4 A4 C5 C5 A4 at the start

      """
  })
}

const sketch = "E4 G4 A4 C5 A4 G4 D4 E4"

test "a tune under a held high key is a take of that tune" with scenarios {
  played = detached_notes(sketch, 1000)
    + held_keys([("E6", 10_000, 14_000)])
    + detached_notes(sketch, 10_000)
    + detached_notes(sketch, 20_000, shift: 2)
  with_tool(() => {
    expect index_for(log_of_notes(played)) == """
      1 idea in 3 phrases, from 25 notes.

      Idea 1: E4 G4 A4 C5 A4 G4 D4 E4
        0:00:01  take 1, 8 notes from line 1
        0:00:10  take 2, 9 notes from line 17
                   same key, same tempo
                   different notes in the accompaniment
        0:00:20  take 3, 8 notes from line 35
                   up 2 semitones, same tempo
                   different notes in the accompaniment

      """
  })
}

test "two tunes under the same held keys are two ideas" with scenarios {
  played = held_keys([("E6", 1000, 3000), ("D6", 3000, 5000)])
    + detached_notes(sketch, 1000)
    + held_keys([("E6", 10_000, 12_000), ("D6", 12_000, 14_000)])
    + detached_notes("D5:1.5 C5:.5 A4:2 G4:.5 E4:.5 G4 C4:2", 10_000)
    + held_keys([("G6", 20_000, 21_600), ("F6", 21_600, 23_200)])
    + detached_notes(sketch, 20_000, shift: 3, beat: 400)
  with_tool(() => {
    expect index_for(log_of_notes(played)) == """
      2 ideas in 3 phrases, from 29 notes.

      Idea 1: E4 G4 A4 C5 A4 G4 D4 E4
        0:00:01  take 1, 10 notes from line 1
        0:00:20  take 2, 10 notes from line 39
                   a return, 0:00:19 after the last take
                   up 3 semitones, 25% faster, same notes and rhythm

      Idea 2: D5 C5 A4 G4 E4 G4 C4
        0:00:10  take 1, 9 notes from line 21

      """
  })
}

test "it takes three notes under a held key to make a tune" with scenarios {
  played = ["C4", "E4", "G4", "C5"].flat_map(key => held_keys([(key, 1000, 1900)]))
    + held_keys([("E6", 5000, 6500), ("E6", 10_000, 11_500)])
    + detached_notes("C4 D4", 5000)
    + detached_notes("A4 G4 D4", 10_000)
  with_tool(() => {
    expect index_for(log_of_notes(played)) == """
      1 idea in 3 phrases, from 11 notes.

      Idea 1: A4 G4 D4
        0:00:10  take 1, 4 notes from line 15

      Fragments, too short to compare
        0:00:01  fragment, 4 notes from line 1
                   C5
        0:00:05  fragment, 3 notes from line 9
                   E6

      """
  })
}

test "a last note that outlasts the held key stays in the tune" with scenarios {
  played = detached_notes(sketch, 1000)
    + held_keys([("E6", 10_000, 13_450)])
    + detached_notes(sketch, 10_000)
  with_tool(() => {
    expect index_for(log_of_notes(played)) == """
      1 idea in 2 phrases, from 17 notes.

      Idea 1: E4 G4 A4 C5 A4 G4 D4 E4
        0:00:01  take 1, 8 notes from line 1
        0:00:10  take 2, 9 notes from line 17
                   same key, same tempo
                   different notes in the accompaniment

      """
  })
}

test "a bass on other beats is a different rhythm" with scenarios {
  played = detached_notes(sketch, 1000)
    + held_keys([("C3", 1000, 1100), ("G2", 3000, 3100)])
    + detached_notes(sketch, 10_000)
    + held_keys([("C3", 10_500, 10_600), ("G2", 12_500, 12_600)])
    + detached_notes(sketch, 20_000, shift: 2, beat: 400)
    + held_keys([("D3", 20_400, 20_500), ("A2", 22_000, 22_100)])
    + detached_notes(sketch, 30_000, shift: 2, beat: 400)
    + held_keys([("D3", 30_000, 30_100), ("B2", 31_600, 31_700)])
  with_tool(() => {
    expect index_for(log_of_notes(played)) == """
      1 idea in 4 phrases, from 40 notes.

      Idea 1: E4 G4 A4 C5 A4 G4 D4 E4
        0:00:01  take 1, 10 notes from line 1
        0:00:10  take 2, 10 notes from line 21
                   same key, same tempo
                   different rhythm in the accompaniment
        0:00:20  take 3, 10 notes from line 41
                   up 2 semitones, 25% faster, same notes and rhythm
        0:00:30  take 4, 10 notes from line 61
                   same key, same tempo
                   different notes in the accompaniment

      """
  })
}

test "a bass note has to move by more than 0.15 s" with scenarios {
  played = [(1000, 3000), (10_000, 12_150), (20_000, 22_301)].flat_map(((start, late)) => {
    detached_notes(sketch, start)
      + held_keys([("C3", start, start + 100), ("G2", late, late + 100)])
  })

  with_tool(() => {
    expect index_for(log_of_notes(played)) == """
      1 idea in 3 phrases, from 30 notes.

      Idea 1: E4 G4 A4 C5 A4 G4 D4 E4
        0:00:01  take 1, 10 notes from line 1
        0:00:10  take 2, 10 notes from line 21
                   same key, same tempo, same notes and rhythm
        0:00:20  take 3, 10 notes from line 41
                   same key, same tempo
                   different rhythm in the accompaniment

      """
  })
}

test "a bass note keeps its place by its share of a lingering note" with scenarios {
  played = detached_notes(sketch, 1000)
    + held_keys([("C3", 2750, 2850), ("G2", 4000, 4100)])
    + detached_notes("E4 G4 A4 C5:3 A4 G4 D4 E4", 10_000)
    + held_keys([("C3", 12_250, 12_350), ("G2", 14_000, 14_100)])
    + detached_notes(sketch, 20_000)
    + held_keys([("C3", 21_750, 21_850), ("G2", 22_500, 22_600)])
  with_tool(() => {
    expect index_for(log_of_notes(played)) == """
      1 idea in 3 phrases, from 30 notes.

      Idea 1: E4 G4 A4 C5 A4 G4 D4 E4
        0:00:01  take 1, 10 notes from line 1
        0:00:10  take 2, 10 notes from line 21
                   same key, same tempo
                   lingers on note 4
        0:00:20  take 3, 10 notes from line 41
                   same key, same tempo
                   hurries note 4
                   different rhythm in the accompaniment

      """
  })
}

const climbing = "E4 G4 A4 C5:.5 D5:.5 E5:2 G5 E5:.5 D5:.5 C5 D5 C5:2"
const sinking = "E4 G4 A4 D4:2 C4:.5 A3:.5 G3 A3:1.5 C4:.5 G3 E3 G3:2"

test "an opening on its own stays with the first tune that carries it on" with scenarios {
  tunes: List<(Int, Str)> = [
    (1000, "E4 G4 A4"),
    (34_000, climbing),
    (45_000, sinking),
    (56_000, climbing),
    (67_000, sinking),
  ]
  with_tool(() => {
    expect index_for(detached_log(tunes, beat: 500)) == """
      2 ideas in 5 phrases, from 51 notes.

      Idea 1: E4 G4 A4
        0:00:01  take 1, 3 notes from line 1
        0:00:34  take 2, 12 notes from line 7
                   same key, same tempo
                   adds C5 D5 E5 G5 E5 D5 C5 D5 C5 at the end
        0:00:56  take 3, 12 notes from line 55
                   a return, 0:00:22 after the last take
                   same key, same tempo, same notes and rhythm

      Idea 2: E4 G4 A4 D4 C4 A3 G3 A3 C4 G3 E3 G3
        0:00:45  take 1, 12 notes from line 31
        0:01:07  take 2, 12 notes from line 79
                   a return, 0:00:22 after the last take
                   same key, same tempo, same notes and rhythm

      """
  })
}

test "an opening that's tried four times running doesn't join two tunes" with scenarios {
  tries = List.filled_by(4, n => detached_notes("E4 G4 A4", 18_000 + n * 4000)).flatten()
  input = log_of_notes(tries + detached_notes(climbing, 34_000) + detached_notes(sinking, 45_000))
  with_tool(() => {
    expect take_from(input, "2.1") == log_of_notes(detached_notes(sinking, 0))
  })
}

test "a single playing is a take, after one that played the tune twice" with scenarios {
  input = log_of_notes(
    detached_notes("{stepping} {stepping}", 1000)
      + detached_notes(stepping, 12_000)
      + detached_notes("D5 C5 A4 G4", 19_000)
      + detached_notes(stepping, 24_000, shift: 2)
  )
  with_tool(() => {
    expect index_for(input) == """
      1 idea in 4 phrases, from 36 notes.

      Idea 1: D5 C5 A4 G4 E4 G4 D4 C4 D5 C5 A4 G4 and 4 more
        0:00:01  take 1, 16 notes from line 1
        0:00:12  take 2, 8 notes from line 33
                   same key, same tempo
                   leaves out D5 C5 A4 G4 E4 G4 D4 C4 at the start
        0:00:19  false start, 4 notes from line 49
                   D5 C5 A4 G4
        0:00:24  take 3, 8 notes from line 57
                   up 2 semitones, same tempo, same notes and rhythm

      """
    expect take_from(input, "1.2") == log_of_notes(detached_notes(stepping, 0))
  })
}

const sixteenths = "C5:.25 A4:.25 D5:.25 C5:.25 E5:.25 D5:.25 G5:.25 E5:.25"
const after_run = "D5:2 C5 A4 G4 A4 E4 D4 E4 G4 C4:2"

test "breaking off in the tune's run is a false start" with scenarios {
  input = log_of_notes(
    detached_notes("E4 G4 {sixteenths} {after_run}", 1000)
      + detached_notes("E4 G4 C5:.25 A4:.25 D5:.25 C5:.25", 12_000, shift: 2, beat: 450)
  )
  with_tool(() => {
    expect index_for(input) == """
      1 idea in 2 phrases, from 26 notes.

      Idea 1: E4 G4 C5 A4 D5 C5 E5 D5 G5 E5 D5 C5 and 8 more
        0:00:01  take 1, 20 notes from line 1
        0:00:12  false start, 6 notes from line 41
                   F#4 A4 D5 B4 E5 D5

      """
  })
}

test "stopping at the run's end is a false start, and the next take is no return" with scenarios {
  tune = "G4:2 {sixteenths} {after_run}"
  input = detached_log([(1000, tune), (12_000, "G4:2 {sixteenths}"), (18_000, tune)], beat: 500)
  with_tool(() => {
    expect index_for(input) == """
      1 idea in 3 phrases, from 47 notes.

      Idea 1: G4 C5 A4 D5 C5 E5 D5 G5 E5 D5 C5 A4 and 7 more
        0:00:01  take 1, 19 notes from line 1
        0:00:12  false start, 9 notes from line 39
                   G4 C5 A4 D5 C5 E5 D5 G5 E5
        0:00:18  take 2, 19 notes from line 57
                   same key, same tempo, same notes and rhythm

      """
  })
}

test "stopping a note after the run is a false start" with scenarios {
  input = log_of_notes(
    detached_notes("E4 G4 {sixteenths} {after_run}", 1000)
      + detached_notes("E4 G4 {sixteenths} D5:2", 12_000, shift: 2, beat: 450)
  )
  with_tool(() => {
    expect index_for(input) == """
      1 idea in 2 phrases, from 31 notes.

      Idea 1: E4 G4 C5 A4 D5 C5 E5 D5 G5 E5 D5 C5 and 8 more
        0:00:01  take 1, 20 notes from line 1
        0:00:12  false start, 11 notes from line 41
                   F#4 A4 D5 B4 E5 D5 F#5 E5 A5 F#5 E5

      """
  })
}

test "breaking off in the run before the first take is a false start" with scenarios {
  opening = "D4 E4 G4 C5:.25 A4:.25 D5:.25 C5:.25"
  tune = "D4 E4 G4 {sixteenths} E5:2 G5 E5 G4 A4 E4 D4 E4 C4:2"
  input = detached_log([(1000, opening), (6000, tune)], beat: 500)
  with_tool(() => {
    expect index_for(input) == """
      1 idea in 2 phrases, from 27 notes.

      Idea 1: D4 E4 G4 C5 A4 D5 C5 E5 D5 G5 E5 E5 and 8 more
        0:00:01  false start, 7 notes from line 1
                   D4 E4 G4 C5 A4 D5 C5
        0:00:06  take 1, 20 notes from line 15

      """
  })
}

test "a log with comments, clock times and every repair gets its index" with scenarios {
  night = log_of_lines("""
    # warming up; 0:59 off C4; 1:00 on 64 80; 1:00.45 on 64 0; 1:00.5 on G#4  # its release is lost
    1:01 on Bb4; 1:01.45 off A#4; 1:01.5 pedal 64; 1:01.5 on Db5; 1:02.4 off C#5; 1:00:00 on E4
    1:00:00.5 off E4
    """)
  with_tool(() => {
    scenarios.write_file("night.log", night.replace("\n", "\r\n"))
    expect run_command("night.log").stdout == """
      1 idea in 1 phrase, from 5 notes.
      Guessed 1 ending where the log has no release.
      Ignored 1 release with no press.
      The pedal never came up after 0:01:01, so it counts as held to the end.

      Idea 1: E4 Ab4 Bb4 C#5 E4
        0:01:00  take 1, 5 notes from line 3
                   ending guessed for Ab4 on line 5

      """
  })
}

test "a time that goes back by a millisecond stops the run" with scenarios {
  with_tool(() => {
    expect run_command("", input: "1 on C4\n2 off C4\n1.999 on D4\n") == CommandResult {
      exit_code: 1,
      stderr: "takes: line 3: the time is earlier than the event before it\n",
    }
  })
}

test "a silence has to last the whole --pause, after the pedal comes up" with scenarios {
  input = log_of_lines("""
    1 on C4; 1.5 off C4; 4.499 on D4; 4.6 pedal down; 5 off D4; 20 on E4; 20.5 off E4; 21 pedal up
    24 on G4; 24.5 off G4
    """)
  with_tool(() => {
    expect run_command("--pause 3s --notes", input: input).stdout == """
      0:00:01.000  0:00:01.500  C4    line 1
      0:00:04.499  0:00:05.000  D4    line 3
      0:00:20.000  0:00:20.500  E4    line 6

      0:00:24.000  0:00:24.500  G4    line 9

      """
  })
}

test "a restart comes and goes, and changed notes are named in the new key" with scenarios {
  tune = "{stepping} D4 E4 A4 G4:2"
  played = detached_notes(tune, 1000)
    + detached_notes("D5 C5 A4 {tune}", 10_000)
    + detached_notes(tune, 20_000)
    + detached_notes("D5 C5 A4 G4 B4 F5 D4 C4 D4 E4 A4 G4:2", 30_000, shift: -2, beat: 625)
  with_tool(() => {
    expect index_for(log_of_notes(played)) == """
      1 idea in 4 phrases, from 51 notes.

      Idea 1: D5 C5 A4 G4 E4 G4 D4 C4 D4 E4 A4 G4
        0:00:01  take 1, 12 notes from line 1
        0:00:10  take 2, 15 notes from line 25
                   same key, same tempo
                   breaks off and starts again after D5 C5 A4
        0:00:20  take 3, 12 notes from line 55
                   same key, same tempo
                   doesn't break off after D5 C5 A4
        0:00:30  take 4, 12 notes from line 79
                   down 2 semitones, 20% slower
                   notes 5-6 are A4 Eb5, not D4 F4

      """
  })
}

test "a stumble is a take if it's too early or too long for a false start" with scenarios {
  played = detached_notes("E4 G4 C5:.25 A4:.25 D5:.25 C5:.25", 1000)
    + detached_notes("E4 G4 {sixteenths} {after_run}", 40_000)
    + detached_notes("E4 G4 {sixteenths} D5:2 C5 A4 G4", 52_000, shift: 2)
  with_tool(() => {
    expect index_for(log_of_notes(played)) == """
      1 idea in 3 phrases, from 40 notes.

      Idea 1: E4 G4 C5 A4 D5 C5
        0:00:01  take 1, 6 notes from line 1
        0:00:40  take 2, 20 notes from line 13
                   same key, same tempo
                   adds E5 D5 G5 E5 D5 C5 A4 G4 A4 E4 D4 E4 and 2 more at the end
        0:00:52  take 3, 14 notes from line 53
                   up 2 semitones, same tempo
                   leaves out B4 F#4 E4 F#4 A4 D4 at the end

      """
  })
}
