// These tests run the real main on a simulated machine. They cover how it reads a log, and how it
// fails. Those in command/ use the same helpers, and have a file for each other subject.
import server/scenarios { CommandResult, run_command, start_command }
import ./logs { Move, Wait, log_of_events, log_of_lines, log_of_moves, seconds }
import ./pitch

pub fn with_tool(scene: fn()) {
  scenarios.run(main, autostart: false, files: [("night.log", "1 on C4\r\n2 off C4\r\n")], scene)
}

pub fn index_for(input: Str) -> Text {
  outcome = run_command("", input: input)
  expect outcome.exit_code == 0
  outcome.stdout
}

pub fn take_from(input: Str, options: Str) -> Text {
  outcome = run_command("--take {options}", input: input)
  expect outcome.exit_code == 0 and outcome.stderr == ""
  outcome.stdout
}

// Returns what follows the mark in each line that has it.
pub fn all_after(mark: Str, text: Str) -> List<Text> {
  text.lines().filter_map(line => "{try line.cut_text(mark).1}")
}

test "reads a file or standard input" with scenarios {
  with_tool(() => {
    expect run_command("--notes night.log")
      == CommandResult { stdout: "0:00:01.000  0:00:02.000  C4    line 1\n" }
    expect run_command(each("", "-"), input: "1 on C4\n2 off C4") == run_command("night.log")
  })
}

test "a log with comments, clock times and every repair gets its index" with scenarios {
  night = log_of_lines("""
    # warming up; 0:59 off C4; 1:00 on 64 80; 1:00.45 on 64 0; 1:00.5 on G#4  # its release is lost
    1:01 on Bb4; 1:01.45 off A#4; 1:01.5 pedal 64; 1:01.5 on Db5; 1:02.4 off C#5; 1:00:00 on E4
    1:00:00.5 off E4
    """)
  with_tool(() => {
    scenarios.write_file("night.log", night.replace("\n", "\r\n"))
    expect run_command("night.log").stdout == """
      1 idea in 1 phrase, from 5 notes.
      Guessed 1 ending where the log has no release.
      Ignored 1 release with no press.
      The pedal never came up after 0:01:01, so it counts as held to the end.

      Idea 1: E4 Ab4 Bb4 C#5 E4
        0:01:00  take 1, 5 notes from line 3
                   ending guessed for Ab4 on line 5

      """
  })
}

test "a comment doesn't swallow a log whose lines end in carriage returns" with scenarios {
  with_tool(() => {
    expect run_command("", input: "# night one\r1 on C4\r2 off C4\r") == CommandResult {
      exit_code: 1,
      stderr: "takes: line 1: expected a line feed after the carriage return\n",
    }
  })
}

table LineEnd | text: Str {
  unix        | "\n"
  windows     | "\r\n"
  doubled     | "\r\r\n"
  swapped     | "\n\r"
  bare        | "\r"
}

table Line  | text: Str        | presses: Int {
  blank     | ""               | 0
  comment   | "# again"        | 0
  press     | "1 on C4"        | 1
  annotated | "1 on C4 # soft" | 1
}

test "however its lines end, every press is read or the log is refused" (
  lines: List<(Line, LineEnd)>,
) with scenarios {
  input = lines.map(((line, end)) => "{line.text}{end.text}").join("")
  with_tool(() => {
    outcome = run_command("--notes", input: input)
    if outcome.exit_code == 0 {
      expect outcome.stdout.count("C4") == lines.sum(entry => entry.0.presses)
    } else {
      expect outcome.exit_code == 1 and lines.any(entry => entry.1 == :bare)
    }
  })
}

test "--notes marks a guessed ending" with scenarios {
  with_tool(() => {
    expect run_command("--notes", input: "1 on F#4\n").stdout
      == "0:00:01.000  0:00:01.500  F#4   line 1  ending guessed\n"
  })
}

test "any log's notes are printed once each, and its guesses are marked" (moves: List<(Wait, Move)>)
    with scenarios {
  night = log_of_moves(moves)
  expected = phrases.of_log(night, 1500).map(phrase => {
    phrase.notes.map(note => "{note.line}{if note.is_guessed { "  ending guessed" } else { "" }}")
  })

  with_tool(() => {
    listing = run_command("--notes", input: log_of_events(night)).stdout
    blocks = listing.split_text("\n\n").filter(block => not block.is_empty())
    expect blocks.map(block => all_after("  line ", block)) == expected
  })
}

test "the index owns up to every repair" with scenarios {
  input = "0 off B3\n1 on C4\n2 on D4\n2.5 pedal down\n3 off D4\n9 on G4\n"
  with_tool(() => {
    expect run_command("", input: input).stdout == """
      1 idea in 1 phrase, from 3 notes.
      Guessed 2 endings where the log has no release.
      Ignored 1 release with no press.
      The pedal never came up after 0:00:02, so it counts as held to the end.

      Idea 1: C4 D4 G4
        0:00:01  take 1, 3 notes from line 2
                   ending guessed for C4 on line 2
                   ending guessed for G4 on line 6

      """
    expect run_command("", input: "")
      == CommandResult { stdout: "0 ideas in 0 phrases, from 0 notes.\n" }
  })
}

test "any log's phrases are printed under their own headings, with their guesses" (
  moves: List<(Wait, Move)>,
) with scenarios {
  night = log_of_moves(moves)
  found = index.build(phrases.of_log(night, 1500))
  expected = (found.ideas + [found.fragments]).filter(entries => entries.size > 0)
  with_tool(() => {
    printed = index_for(log_of_events(night))
    sections = printed.split_text("\n\n").map(section => "{section}")
    expect sections.size == 1 + expected.size
    for at, entries in expected {
      section = sections[at + 1]
      expect section.starts_with("Idea {at + 1}:") == (at < found.ideas.size)
      expect all_after(" from line ", section)
        == entries.map(entry => "{entry.phrase.notes[0].line}")
      guessed = entries.flat_map(entry => entry.phrase.notes.filter(note => note.is_guessed))
      expect all_after("ending guessed for ", section)
        == guessed.map(note => "{pitch.name(note.key)} on line {note.line}")
    }
  })
}

test "--pause sets the silence that ends a phrase" with scenarios {
  input = "1 on C4\n2 off C4\n4 on D4\n5 off D4\n"
  first = "0:00:01.000  0:00:02.000  C4    line 1\n"
  second = "0:00:04.000  0:00:05.000  D4    line 3\n"
  with_tool(() => {
    expect run_command("--notes", input: input).stdout == "{first}\n{second}"
    expect run_command("--notes --pause 2.5s", input: input).stdout == "{first}{second}"
    expect run_command("--pause 0s", input: input).exit_code == 2
  })
}

test "a silence has to last the whole --pause, after the pedal comes up" with scenarios {
  input = log_of_lines("""
    1 on C4; 1.5 off C4; 4.499 on D4; 4.6 pedal down; 5 off D4; 20 on E4; 20.5 off E4; 21 pedal up
    24 on G4; 24.5 off G4
    """)
  with_tool(() => {
    expect run_command("--pause 3s --notes", input: input).stdout == """
      0:00:01.000  0:00:01.500  C4    line 1
      0:00:04.499  0:00:05.000  D4    line 3
      0:00:20.000  0:00:20.500  E4    line 6

      0:00:24.000  0:00:24.500  G4    line 9

      """
  })
}

test "a faster replay stays whole, but a slower one is cut where its rest becomes a pause"
    with scenarios {
  (percent, count) = each((10, 2), (100, 2), (107, 2), (108, 3))
  var input = ""
  for (start, scale) in [(0, 100), (60_000, percent)] {
    for (time, key) in [(0, 60), (500, 64), (1000, 67), (2900, 69), (3400, 62), (3900, 72)] {
      input.add("{seconds(start + time * scale / 100)} on {key}\n")
      input.add("{seconds(start + (time + 500) * scale / 100)} off {key}\n")
    }
  }

  with_tool(() => {
    expect index_for(input).contains(" in {count} phrases")
    expect index_for(input).starts_with("1 idea ") == (count == 2)
  })
}

test "each failure has its message and exit code" with scenarios {
  with_tool(() => {
    expect run_command("", input: "# start\n2 on 60\n1 off 60\n") == CommandResult {
      exit_code: 1,
      stderr: "takes: line 3: the time is earlier than the event before it\n",
    }

    expect run_command("x")
      == CommandResult { exit_code: 2, stderr: "takes: \"x\": no such file or folder\n" }
    expect run_command("--loud").exit_code == 2
  })
}

test "a time that goes back by a millisecond stops the run" with scenarios {
  with_tool(() => {
    expect run_command("", input: "1 on C4\n2 off C4\n1.999 on D4\n") == CommandResult {
      exit_code: 1,
      stderr: "takes: line 3: the time is earlier than the event before it\n",
    }
  })
}

test "a reader that goes away ends the tool with 141" with scenarios {
  with_tool(() => {
    process = start_command("night.log")
    process.close_output()
    expect process.wait_for_exit(1m) == 141
  })
}
