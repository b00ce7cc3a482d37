// Cuts one phrase out of the night, as a log of its own.
import ./log { Action, Log }
import ./notes { Note }
import ./phrases { Phrase }
import ./pitch { Key }

// `time` is on the night's clock. `source` is the line of the night's log that this one goes by,
// among those with the same time.
pub data Line { time: Int, source: Size, action: Action, is_guessed: Bool = false }

fn Line.place(self) -> (Int, Size) { (@time, @source) }

// Each note has one press and one release, at its own times, and no other key moves. A release is
// marked just when it was guessed.
pub spec fn has_just_the_notes(lines: [Line], phrase: Phrase) -> Bool {
  every key: Key, time: Int, is_guessed: Bool {
    agree_at(lines, phrase.notes, key, time, is_guessed)
  }
}

spec fn agree_at(lines: [Line], played: [Note], key: Key, time: Int, is_guessed: Bool) -> Bool {
  presses = lines.count(line => line.action == :press(key) and line.time == time)
  releases = lines.count(line => {
    line.action == :release(key) and line.time == time and line.is_guessed == is_guessed
  })

  starts = played.count(note => note.key == key and note.start == time)
  ends = played.count(note => {
    note.key == key and note.end == time and note.is_guessed == is_guessed
  })

  presses == starts and releases == ends
}

pub fn lines_of(night: Log, phrase: Phrase) -> List<Line> {
  claim has_just_the_notes(result, phrase)
  claim every n in 1..result.size { result[n - 1].time <= result[n].time }

  presses = phrase.notes.map(press_line)
  releases = phrase.notes.map(release_line)
  last = releases.max_by(line => line.place()) else panic("a phrase has a note")
  pedaling = pedal_lines(night, presses[0], last)
  spec pedal_moves = pedaling
  lines = (presses + releases + pedaling).sorted_by(line => line.place())
  prove every key: Key, time: Int, is_guessed: Bool {
    agree_at(lines, phrase.notes, key, time, is_guessed)
  } by {
    sorting_keeps_the_notes(lines, phrase.notes, pedal_moves, key, time, is_guessed)
  }

  lines
}

fn press_line(note: Note) -> Line {
  Line { time: note.start, source: note.line, action: :press(note.key) }
}

// A guess goes by its own press, so it can't fall after the key's next press and end that note too.
fn release_line(note: Note) -> Line {
  source = note.release_line else note.line
  Line { time: note.end, source, action: :release(note.key), is_guessed: note.is_guessed }
}

// Returns the pedal's changes from the first press to the last release, and leaves it up.
fn pedal_lines(night: Log, first: Line, last: Line) -> List<Line> {
  claim every line in result { line.action is :pedal_down | :pedal_up }

  moves = night.events.filter(event => {
    event.action is :pedal_down | :pedal_up and (event.time, event.line) < last.place()
  })

  // The move before the first press counts too, or a pause under that pedal would be a silence.
  from = moves.find_last_where(event => (event.time, event.line) < first.place()) else 0
  var lines = List<Line>(), is_down = false
  for move in moves[from..] {
    if (move.action is :pedal_down) == is_down { continue }
    is_down = not is_down
    lines.push(Line { time: max(move.time, first.time), source: move.line, action: move.action })
  }

  if is_down {
    lines.push(Line { time: last.time, source: last.source, action: :pedal_up })
  }

  lines
}

proof fn sorting_keeps_the_notes(
  lines: [Line],
  played: [Note],
  pedaling: [Line],
  key: Key,
  time: Int,
  is_guessed: Bool,
) {
  require is_permutation(lines, played.map(press_line) + played.map(release_line) + pedaling)
  require every line in pedaling { line.action is :pedal_down | :pedal_up }
  claim agree_at(lines, played, key, time, is_guessed)

  presses = played.map(press_line)
  releases = played.map(release_line)
  prove agree_at(pedaling, [], key, time, is_guessed)
  prove agree_at(presses + releases, played, key, time, is_guessed)
}
