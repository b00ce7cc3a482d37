// Cuts one phrase out of the night, as a log of its own.
import ./log { Action }
import ./notes { Note }
import ./phrases { Phrase }

// `time` is on the night's clock. `source` is the line of the night's log that this one goes by,
// among those with the same time.
pub data Line { time: Int, source: Size, action: Action, is_guessed: Bool = false }

fn Line.place(self) -> (Int, Size) { (@time, @source) }

pub fn lines_of(phrase: Phrase) -> List<Line> {
  keys = phrase.notes.map(press_line) + phrase.notes.map(release_line)
  keys.sorted_by(line => line.place())
}

fn press_line(note: Note) -> Line {
  Line { time: note.start, source: note.line, action: :press(note.key) }
}

// A guess goes by its own press, so it can't fall after the key's next press and end that note too.
fn release_line(note: Note) -> Line {
  source = note.release_line else note.line
  Line { time: note.end, source, action: :release(note.key), is_guessed: note.is_guessed }
}
