// Words what was found, for the composer to read.
import ./notes { Note }
import ./pitch

// Lists each note on one line: its start, its end, its key and its line in the log.
pub fn note_list(played: [Note]) -> Text {
  var text = ""
  for note in played {
    mark = if note.is_guessed { "  ending guessed" } else { "" }
    key = pitch.name(note.key).pad_end(4)
    text.add("{exact_time(note.start)}  {exact_time(note.end)}  {key}  line {note.line}{mark}\n")
  }

  text
}

fn exact_time(milliseconds: Int) -> Text {
  "{clock_time(milliseconds)}.{(milliseconds % 1000).zero_pad(3)}"
}

fn clock_time(milliseconds: Int) -> Text {
  seconds = milliseconds / 1000
  "{seconds / 3600}:{(seconds / 60 % 60).zero_pad(2)}:{(seconds % 60).zero_pad(2)}"
}

expect exact_time(0) == "0:00:00.000" and exact_time(90_061_005) == "25:01:01.005"
