// Helpers that make logs for the tests, either as events or as the text that the tool reads.
import ./log { Action, Event, Log }
import ./notes { Note }
import ./phrases { Phrase }
import ./pitch
import ./playing { detached_notes }

// Reads a log whose lines end in semicolons.
pub fn log_of(text: Str) -> Log {
  var night = Log()
  for at, line in text.split(';').list() { night.add_line(line, at + 1) }
  night
}

// There are few keys, so that the same one is often pressed twice, or released while it's up.
pub type FewKeys = Int where 60 <= it <= 62
pub type Move = press(FewKeys) | release(FewKeys) | pedal_down | pedal_up

pub table Wait | milliseconds: Int {
  at_once      | 0
  in_a_chord   | 20
  a_beat       | 500
  almost_pause | 1499
  a_pause      | 1500
  a_minute     | 60_000
}

pub fn log_of_moves(moves: [(Wait, Move)]) -> Log {
  var night = Log(), time = 0
  for at, (wait, move) in moves {
    time += wait.milliseconds
    action: Action = match move {
      :press(key) => :press(key)
      :release(key) => :release(key)
      :pedal_down => :pedal_down
      :pedal_up => :pedal_up
    }

    night.add(Event { time, action, line: at + 1 })
  }

  night
}

// Writes the log that has these events.
pub fn log_of_events(night: Log) -> Text {
  lines = night.events.map(event => {
    words = match event.action {
      :press(key) => "on {key}"
      :release(key) => "off {key}"
      :pedal_down => "pedal down"
      :pedal_up => "pedal up"
    }

    "{seconds(event.time)} {words}\n"
  })

  lines.join("")
}

// Writes the log of these phrases, with one starting every half minute.
pub fn log_of_phrases(played: [Phrase]) -> Text {
  var text = ""
  for at, phrase in played {
    for note in phrase.notes {
      text.add("{seconds(at * 30_000 + note.start)} on {note.key}\n")
      text.add("{seconds(at * 30_000 + note.end)} off {note.key}\n")
    }
  }

  text
}

// Writes the log of tunes that start at these times, with a little air after each note.
pub fn detached_log(tunes: [(Int, Str)], beat: Int = 800) -> Text {
  log_of_notes(tunes.flat_map(((start, tune)) => detached_notes(tune, start, beat: beat)))
}

// Writes the log of these notes, which may overlap.
pub fn log_of_notes(played: [Note]) -> Text {
  events = played.flat_map(note => [(note.start, "on", note.key), (note.end, "off", note.key)])
  events
    .sorted_by(event => event.0)
    .map(((time, word, key)) => "{seconds(time)} {word} {pitch.name(key)}\n")
    .join("")
}

pub fn seconds(milliseconds: Int) -> Text {
  "{milliseconds / 1000}.{(milliseconds % 1000).zero_pad(3)}"
}

// Makes a log from its lines, where a semicolon ends one too.
pub fn log_of_lines(text: Str) -> Text { "{text.replace("; ", "\n")}\n" }
