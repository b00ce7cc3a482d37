// Helpers that make logs for the tests.
import ./log { Action, Event, Log }
import ./notes { Note }
import ./phrases { Phrase }
import ./pitch

pub fn log_of(text: Str) -> Log {
  var night = Log()
  for at, line in text.split(';').list() { night.add_line(line, at + 1) }
  night
}

// There are few keys, so that the same one is often pressed twice, or released while it's up.
pub type FewKeys = Int where 60 <= it <= 62
pub type Move = press(FewKeys) | release(FewKeys) | pedal_down | pedal_up

pub table Wait | milliseconds: Int {
  at_once      | 0
  in_a_chord   | 20
  a_beat       | 500
  almost_pause | 1499
  a_pause      | 1500
  a_minute     | 60_000
}

pub fn log_of_moves(moves: [(Wait, Move)]) -> Log {
  var night = Log(), time = 0
  for at, (wait, move) in moves {
    time += wait.milliseconds
    action: Action = match move {
      :press(key) => :press(key)
      :release(key) => :release(key)
      :pedal_down => :pedal_down
      :pedal_up => :pedal_up
    }

    night.add(Event { time, action, line: at + 1 })
  }

  night
}

// Plays a tune such as "D4 E4:0.5 G4:2", where a note lasts one beat unless it says otherwise.
pub fn phrase_of(tune: Str, shift: Int = 0, beat: Int = 500, start: Int = 0) -> Phrase {
  var played = List<Note>(), beats = 0.0
  for word in tune.words() {
    (name, length) = word.cut(':')
    key = (pitch.parse(name) else panic("not a key")) + shift
    from = start + to_milliseconds(beats, beat)
    beats += (length else "1").to_float() else panic("not a length")
    end = start + to_milliseconds(beats, beat)
    played.push(Note { key, start: from, end, is_guessed: false, line: played.size + 1 })
  }

  Phrase { notes: played }
}

// Adds a low C, 400 ms long, at each of these times.
pub fn over_bass(phrase: Phrase, times: [Int]) -> Phrase {
  bass = times.map(start => Note { key: 24, start, end: start + 400, is_guessed: false, line: 1 })
  Phrase { notes: (phrase.notes + bass).sorted_by(note => note.start) }
}

pub fn pressed(key: Int, start: Int, end: Int) -> Note {
  Note { key, start, end, is_guessed: false, line: 1 }
}

// Plays a tune with a little air after each note.
pub fn detached_notes(tune: Str, start: Int, shift: Int = 0, beat: Int = 500) -> List<Note> {
  phrase_of(tune, shift, beat, start).notes
    .map(note => Note { ..note, end: note.start + (note.length() * 9 + 5) / 10 })
}

// Plays the notes of both hands as one phrase.
pub fn together(played: [Note]) -> Phrase { Phrase { notes: played.sorted_by(note => note.start) } }

fn to_milliseconds(beats: F64, beat: Int) -> Int {
  (beats * F64(beat)).round().to_int() else panic("too long")
}

// The opening of "Jasmine Flower", and two other tunes on the same five notes.
pub const jasmine = "E4 E4:.5 G4:.5 A4:.5 C5:.5 C5:.5 A4:.5 G4 G4:.5 A4:.5 G4:2"
pub const river = "D5:1.5 C5:.5 A4 G4 E4:.5 G4:.5 D4 C4 D4:2"
pub const march = "G4 C5 C5 D5 E5:2 D5 G5 E5 D5 C5:2"

pub type Degree = Int where 0 <= it <= 12
pub type Beats = Int where 1 <= it <= 4
pub type Tones = List<(Degree, Beats)> where it.size > 0

pub fn tune_of(tones: [(Degree, Beats)]) -> Text {
  tones.map(((degree, beats)) => "{60 + degree}:{beats}").join(" ")
}

// Writes the log of these phrases, with one starting every half minute.
pub fn log_text(played: [Phrase]) -> Text {
  var text = ""
  for at, phrase in played {
    for note in phrase.notes {
      text.add("{seconds(at * 30_000 + note.start)} on {note.key}\n")
      text.add("{seconds(at * 30_000 + note.end)} off {note.key}\n")
    }
  }

  text
}

// Writes the log of tunes that start at these times, with a little air after each note.
pub fn detached_log(tunes: [(Int, Str)], beat: Int = 800) -> Text {
  log_of_notes(tunes.flat_map(((start, tune)) => detached_notes(tune, start, beat: beat)))
}

// Writes the log of these notes, which may overlap.
pub fn log_of_notes(played: [Note]) -> Text {
  events = played.flat_map(note => [(note.start, "on", note.key), (note.end, "off", note.key)])
  events
    .sorted_by(event => event.0)
    .map(((time, word, key)) => "{seconds(time)} {word} {pitch.name(key)}\n")
    .join("")
}

pub fn seconds(milliseconds: Int) -> Text {
  "{milliseconds / 1000}.{(milliseconds % 1000).zero_pad(3)}"
}
