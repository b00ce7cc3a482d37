import ./log { Event }
import ./logs { Move, Wait, log_of, log_of_moves }
import ./report

fn take_log(night: Log, phrase: Phrase) -> Text {
  report.take_log(lines_of(night, phrase), phrase.start())
}

// Prints each of the log's phrases, with semicolons between lines as `log_of` takes them.
fn printed(text: Str) -> List<Text> {
  night = log_of(text)
  phrases.of_log(night, 1500).map(phrase => take_log(night, phrase).lines().join("; "))
}

test "times count from the first press, and only the notes' own lines are kept" {
  expect printed("1 on 61 80 # soft; 1.2 off C2; 1.45 on 61 0; 1.5 off 61; 9 on D4; 1:20.5 off D4")
    == ["0.000 on C#4; 0.450 off C#4", "0.000 on D4; 71.500 off D4"]
}

test "lines with equal times are as logged" {
  expect printed("1 on E4; 1 on C4; 2 off C4; 2 on C4; 2 off E4; 2 off C4")
    == ["0.000 on E4; 0.000 on C4; 1.000 off C4; 1.000 on C4; 1.000 off E4; 1.000 off C4"]
}

test "a guessed release is marked, and comes before its key's next press" {
  expect printed("1 on C4; 1.2 on C4; 2 off C4")
    == ["0.000 on C4; 0.200 off C4 # ending guessed; 0.200 on C4; 1.000 off C4"]
}

test "a guess with no length comes straight after its own press" {
  expect printed("1 on C4; 1 on C4; 2 off C4")
    == ["0.000 on C4; 0.000 off C4 # ending guessed; 0.000 on C4; 1.000 off C4"]
}

test "a pedal that's already down is pressed at the start, and lifted at the end" {
  expect printed(
    "{each("0.5", "1")} pedal down; 1 on C4; 2 off C4; 9 on D4; 10 off D4; 11 pedal up"
  ) == ["0.000 pedal down; 0.000 on C4; 1.000 off C4; 8.000 on D4; 9.000 off D4; 9.000 pedal up"]
}

test "a pedal position that changes nothing is left out" {
  expect printed("0 pedal 127; 1 on C4; 1.1 pedal 90; 1.2 pedal 10; 1.3 pedal 0; 2 off C4")
    == ["0.000 pedal down; 0.000 on C4; 0.200 pedal up; 1.000 off C4"]
}

test "a change at the time of the first press or the last release goes by its line" {
  expect printed("0 pedal down; 1 pedal up; 1 on C4; 2 off C4; 2 pedal down")
    == ["0.000 on C4; 1.000 off C4"]
  expect printed("1 on C4; 1 pedal down; 2 pedal up; 2 off C4")
    == ["0.000 on C4; 0.000 pedal down; 1.000 pedal up; 1.000 off C4"]
}

test "the pedal is followed up to a guessed last release, and its lift isn't marked" {
  expect printed("1 on C4; 1.2 pedal down; 1.6 pedal up")
    == ["0.000 on C4; 0.200 pedal down; 0.500 off C4 # ending guessed; 0.500 pedal up"]
}

fn read_back(text: Str) -> Log { log_of(text.replace("\n", ";")) }

test "any phrase reads back as one phrase of the same notes, with its guesses marked" (
  moves: List<(Wait, Move)>,
) {
  night = log_of_moves(moves)
  pause = each(1, 1500)
  for phrase in phrases.of_log(night, pause) {
    text = take_log(night, phrase)
    lines = text.lines()
    [copied] = phrases.of_log(read_back(text), pause) else panic("the phrase was split")
    expect lines.count(line => not line.contains("pedal")) == 2 * phrase.notes.size
    expect copied.notes.size == phrase.notes.size
    for at, note in phrase.notes {
      again = copied.notes[at]
      expect (again.key, again.start + phrase.start(), again.length())
        == (note.key, note.start, note.length())
      release = again.release_line else panic("a key was left hanging")
      expect lines[release - 1].ends_with(" # ending guessed") == note.is_guessed
    }
  }
}

// Writes the guessed releases into the log, where NOTES.md puts them.
fn with_guesses(night: Log, phrase: Phrase) -> List<Event> {
  var events = copy night.events
  for note in phrase.notes.filter(note => note.is_guessed) {
    at = events.find_where(event => {
      event.time > note.end or (event.time == note.end and event.line > note.line)
    })

    guess = Event { time: note.end, action: :release(note.key), line: 0 }
    events.insert(at else events.size, guess)
  }

  events
}

// Goes through the log line by line, as the composer did by hand.
fn cut_by_hand(night: Log, phrase: Phrase) -> List<(Int, Action)> {
  var kept = List<(Int, Action)>(), keys_down = Set<Int>(), is_down = false, ended = 0
  for event in with_guesses(night, phrase) {
    match event.action {
      :press(key) => {
        if not phrase.notes.any(note => note.line == event.line) { continue }
        if kept.is_empty() and is_down { kept.push((event.time, :pedal_down)) }
        keys_down.add(key)
      }
      :release(key) => {
        if not keys_down.has(key) { continue }
        keys_down.retain(other => other != key)
        ended += 1
      }
      :pedal_down | :pedal_up => {
        was_down = replace(edit is_down, event.action is :pedal_down)
        if kept.is_empty() or is_down == was_down { continue }
      }
    }

    kept.push((event.time, event.action))
    if ended == phrase.notes.size {
      if is_down { kept.push((event.time, :pedal_up)) }
      break
    }
  }

  kept
}

test "a take's lines agree with cutting the log by hand" (moves: List<(Wait, Move)>) {
  night = log_of_moves(moves)
  for phrase in phrases.of_log(night, 1500) {
    expect lines_of(night, phrase).map(line => (line.time, line.action))
      == cut_by_hand(night, phrase)
  }
}
