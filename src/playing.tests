// The tests' kit for making tunes, playing them as phrases, and putting those together as nights.
// A tune can be written out, drawn as a test's parameter or made up from a seed.
import random
import ./alignment
import ./melody { Melody }
import ./notes { Note }
import ./phrases { Phrase }
import ./pitch

// `length` is the milliseconds until the next note.
pub data Tone { key: Int, length: Int }

// The opening of "Jasmine Flower", and some other tunes on the same five notes.
pub const jasmine = "E4 E4:.5 G4:.5 A4:.5 C5:.5 C5:.5 A4:.5 G4 G4:.5 A4:.5 G4:2"
pub const river = "D5:1.5 C5:.5 A4 G4 E4:.5 G4:.5 D4 C4 D4:2"
pub const march = "G4 C5 C5 D5 E5:2 D5 G5 E5 D5 C5:2"
pub const falling = "D5:1.5 C5:.5 A4 G4:.5 E4:.5 G4 D4:.5 C4:.5 D4:2"
pub const stepping = "D5 C5 A4 G4 E4 G4 D4 C4"

// Reads a tune such as "D4 E4:0.5 G4:2", where a note lasts one beat unless it says otherwise.
fn tones_of(tune: Str, beat: Int) -> List<Tone> {
  var tones = List<Tone>(), beats = 0.0
  for word in tune.words() {
    (name, length) = word.cut(':')
    key = pitch.parse(name) else panic("not a key")
    from = to_milliseconds(beats, beat)
    beats += (length else "1").to_float() else panic("not a length")
    tones.push(Tone { key, length: to_milliseconds(beats, beat) - from })
  }

  tones
}

fn to_milliseconds(beats: F64, beat: Int) -> Int {
  (beats * F64(beat)).round().to_int() else panic("too long")
}

// Writes out a key that's struck eight times a beat.
pub fn tremolo(key: Str, strokes: Int) -> Text { "{key}:.125 ".repeat(strokes) }

// Writes out two keys that are struck in turn, at the same speed.
pub fn trill(first: Str, second: Str, pairs: Int) -> Text {
  "{first}:.125 {second}:.125 ".repeat(pairs)
}

pub type Degree = Int where 0 <= it <= 12
pub type Beats = Int where 1 <= it <= 4
pub type AnyTune = List<(Degree, Beats)> where it.size > 0

// Writes out a tune that was drawn.
pub fn tune_of(tones: [(Degree, Beats)]) -> Text {
  tones.map(((degree, beats)) => "{60 + degree}:{beats}").join(" ")
}

pub const pentatonic = [55, 57, 60, 62, 64, 67, 69, 72, 74, 76, 79]

// The tune wanders over a pentatonic scale, at 500 ms a beat. It never plays a key twice running.
pub fn invent(edit rng: random.Rng, size: Int) -> List<Tone> {
  var tune = List<Tone>(), degree = rng.below(pentatonic.size)
  for _ in 0..size {
    tune.push(Tone {
      key: pentatonic[degree],
      length: [250, 250, 500, 500, 750, 1000][rng.below(6)],
    })

    step = [-3, -2, -1, -1, 1, 1, 2, 3][rng.below(8)]
    degree += if 0 <= degree + step < pentatonic.size { step } else { -step }
  }

  tune
}

// No key is played twice running, and the tune never rocks between two.
pub fn plain_tune(edit rng: random.Rng, size: Int) -> List<Tone> {
  loop {
    tune = invent(edit rng, size)
    keys = tune.map(tone => tone.key)
    rocks = List.filled_by(size - 3, at => keys[at..at + 2] == keys[at + 2..at + 4]).has(true)
    if not rocks { return moved(tune, 0, 160) }
  }
}

// No other tune in the tests is like this one.
pub fn other_tune() -> List<Tone> {
  [40, 91, 45, 86, 38, 97, 51, 80, 33].map(key => Tone { key, length: 400 })
}

// An ornament leaves some doubt about the time of the notes beside it. That can tip two tunes that
// all but match by chance, and these don't.
pub fn are_unlike(a: [Tone], b: [Tone]) -> Bool {
  alignment.align(Melody(performed(a)).voice.plain, Melody(performed(b)).voice.plain).score < 2.0
}

pub fn unlike_tunes(edit rng: random.Rng, count: Int, size: Int) -> List<List<Tone>> {
  var tunes = List<List<Tone>>()
  while tunes.size < count {
    tune = invent(edit rng, size)
    if tunes.all(other => are_unlike(other, tune)) { tunes.push(tune) }
  }

  tunes
}

// Plays the tune `shift` semitones higher, in `percent` of its time.
pub fn moved(tune: [Tone], shift: Int, percent: Int = 100) -> List<Tone> {
  tune.map(tone => Tone { key: tone.key + shift, length: tone.length * percent / 100 })
}

// Each note is up to 4% longer, so this is no exact replay.
pub fn uneven(edit rng: random.Rng, tune: [Tone]) -> List<Tone> {
  tune.map(tone => Tone { ..tone, length: tone.length * (1000 + rng.below(41)) / 1000 })
}

pub fn with_slip(edit rng: random.Rng, tune: [Tone]) -> List<Tone> {
  var slipped = copy tune
  slipped[rng.below(tune.size)].key += 1
  slipped
}

// Each key is held for this percentage of its note.
pub fn performed(tune: [Tone], from: Int = 0, percent: Int = 90) -> Phrase {
  var played = List<Note>(), start = from
  for at, Tone { key, length } in tune {
    played.push(Note { ..pressed(key, start, start + (length * percent + 50) / 100), line: at + 1 })
    start += length
  }

  Phrase { notes: played }
}

// Plays a written tune, with each key held until the next.
pub fn phrase_of(tune: Str, shift: Int = 0, beat: Int = 500, start: Int = 0) -> Phrase {
  performed(moved(tones_of(tune, beat), shift), start, percent: 100)
}

// Plays a written tune, with a little air after each note.
pub fn detached_notes(tune: Str, start: Int, shift: Int = 0, beat: Int = 500) -> List<Note> {
  performed(moved(tones_of(tune, beat), shift), start).notes
}

pub fn pressed(key: Int, start: Int, end: Int) -> Note {
  Note { key, start, end, is_guessed: false, line: 1 }
}

// Holds each of the keys from one time to another.
pub fn held_keys(keys: [(Str, Int, Int)]) -> List<Note> {
  keys.map(((key, start, end)) => pressed(pitch.parse(key) else panic("not a key"), start, end))
}

// Plays the notes of both hands as one phrase.
pub fn together(played: [Note]) -> Phrase { Phrase { notes: played.sorted_by(note => note.start) } }

// Adds a low C, 400 ms long, at each of these times.
pub fn over_bass(phrase: Phrase, times: [Int]) -> Phrase {
  bass = times.map(start => Note { key: 24, start, end: start + 400, is_guessed: false, line: 1 })
  Phrase { notes: (phrase.notes + bass).sorted_by(note => note.start) }
}

// Plays the tunes in turn, with `gap` milliseconds between them.
pub fn night_of(tunes: [List<Tone>], gap: Int = 3000) -> List<Phrase> {
  var played = List<Phrase>(), start = 0
  for tune in tunes {
    played.push(performed(tune, start))
    start += tune.sum(tone => tone.length) + gap
  }

  played
}

// Plays the written tunes, with one starting every `interval` milliseconds.
pub fn spaced_night(tunes: [Str], interval: Int = 20_000) -> List<Phrase> {
  List.filled_by(tunes.size, at => phrase_of(tunes[at], start: at * interval))
}
