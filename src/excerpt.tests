import ./log { Log }
import ./passages
import ./playing { Move, Wait, log_of, log_of_moves }
import ./report

fn text_of(phrase: Phrase) -> Text { report.take_log(lines_of(phrase), phrase.start()) }

// Prints each of the log's phrases, with semicolons between lines as `log_of` takes them.
fn printed(text: Str) -> List<Text> {
  passages.phrases_of(log_of(text), 1500).map(phrase => text_of(phrase).lines().join("; "))
}

test "times count from the first press, and only the notes' own lines are kept" {
  expect printed("1 on 61 80 # soft; 1.2 off C2; 1.45 on 61 0; 1.5 off 61; 9 on D4; 1:20.5 off D4")
    == ["0.000 on C#4; 0.450 off C#4", "0.000 on D4; 71.500 off D4"]
}

test "lines with equal times are as logged" {
  expect printed("1 on E4; 1 on C4; 2 off C4; 2 on C4; 2 off E4; 2 off C4")
    == ["0.000 on E4; 0.000 on C4; 1.000 off C4; 1.000 on C4; 1.000 off E4; 1.000 off C4"]
}

test "a guessed release is marked, and comes before its key's next press" {
  expect printed("1 on C4; 1.2 on C4; 2 off C4")
    == ["0.000 on C4; 0.200 off C4 # ending guessed; 0.200 on C4; 1.000 off C4"]
}

test "a guess with no length comes straight after its own press" {
  expect printed("1 on C4; 1 on C4; 2 off C4")
    == ["0.000 on C4; 0.000 off C4 # ending guessed; 0.000 on C4; 1.000 off C4"]
}

fn read_back(text: Str) -> Log { log_of(text.replace("\n", ";")) }

test "any phrase reads back as the same notes, with its guesses marked" (
  moves: List<(Wait, Move)>,
) {
  for phrase in passages.phrases_of(log_of_moves(moves), 1500) {
    text = text_of(phrase)
    lines = text.lines()
    copied = notes.pair(read_back(text))
    expect lines.size == 2 * phrase.notes.size and copied.size == phrase.notes.size
    for at, note in phrase.notes {
      again = copied[at]
      expect (again.key, again.start + phrase.start(), again.length())
        == (note.key, note.start, note.length())
      release = again.release_line else panic("a key was left hanging")
      expect lines[release - 1].ends_with(" # ending guessed") == note.is_guessed
    }
  }
}
