// Words what was found, for the composer to read.
import ./notes { Note }
import ./phrases { Phrase }
import ./pitch

// Lists each note on one line, with a blank line between phrases.
pub fn note_list(played: [Phrase]) -> Text {
  played.map(phrase => phrase.notes.map(note_line).join("")).join("\n")
}

fn note_line(note: Note) -> Text {
  mark = if note.is_guessed { "  ending guessed" } else { "" }
  key = pitch.name(note.key).pad_end(4)
  "{exact_time(note.start)}  {exact_time(note.end)}  {key}  line {note.line}{mark}\n"
}

fn exact_time(milliseconds: Int) -> Text {
  "{clock_time(milliseconds)}.{(milliseconds % 1000).zero_pad(3)}"
}

fn clock_time(milliseconds: Int) -> Text {
  seconds = milliseconds / 1000
  "{seconds / 3600}:{(seconds / 60 % 60).zero_pad(2)}:{(seconds % 60).zero_pad(2)}"
}

expect exact_time(0) == "0:00:00.000" and exact_time(90_061_005) == "25:01:01.005"
