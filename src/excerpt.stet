// Cuts one phrase out of the night, as a log of its own.
import ./log { Action, Log }
import ./notes { Note }
import ./phrases { Phrase }

// `time` is on the night's clock. `source` is the line of the night's log that this one goes by,
// among those with the same time.
pub data Line { time: Int, source: Size, action: Action, is_guessed: Bool = false }

fn Line.place(self) -> (Int, Size) { (@time, @source) }

pub fn lines_of(night: Log, phrase: Phrase) -> List<Line> {
  presses = phrase.notes.map(press_line)
  releases = phrase.notes.map(release_line)
  last = releases.max_by(line => line.place()) else panic("a phrase has a note")
  lines = presses + releases + pedal_lines(night, presses[0], last)
  lines.sorted_by(line => line.place())
}

fn press_line(note: Note) -> Line {
  Line { time: note.start, source: note.line, action: :press(note.key) }
}

// A guess goes by its own press, so it can't fall after the key's next press and end that note too.
fn release_line(note: Note) -> Line {
  source = note.release_line else note.line
  Line { time: note.end, source, action: :release(note.key), is_guessed: note.is_guessed }
}

// Returns the pedal's changes from the first press to the last release, and leaves it up.
fn pedal_lines(night: Log, first: Line, last: Line) -> List<Line> {
  moves = night.events.filter(event => {
    event.action is :pedal_down | :pedal_up and (event.time, event.line) < last.place()
  })

  // The move before the first press counts too, or a pause under that pedal would be a silence.
  from = moves.find_last_where(event => (event.time, event.line) < first.place()) else 0
  var lines = List<Line>(), is_down = false
  for move in moves[from..] {
    if (move.action is :pedal_down) == is_down { continue }
    is_down = not is_down
    lines.push(Line { time: max(move.time, first.time), source: move.line, action: move.action })
  }

  if is_down {
    lines.push(Line { time: last.time, source: last.source, action: :pedal_up })
  }

  lines
}
