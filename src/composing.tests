// Helpers that make up tunes and nights, for the tests that draw their cases.
import random
import ./alignment
import ./index
import ./melody { Melody }
import ./notes { Note }
import ./phrases { Phrase }

// `length` is the milliseconds until the next note.
pub data Tone { key: Int, length: Int }

pub const pentatonic = [55, 57, 60, 62, 64, 67, 69, 72, 74, 76, 79]

// The tune wanders over a pentatonic scale, at 500 ms a beat. It never plays a key twice running.
pub fn invent(edit rng: random.Rng, size: Int) -> List<Tone> {
  var tune = List<Tone>(), degree = rng.below(pentatonic.size)
  for _ in 0..size {
    tune.push(Tone {
      key: pentatonic[degree],
      length: [250, 250, 500, 500, 750, 1000][rng.below(6)],
    })

    step = [-3, -2, -1, -1, 1, 1, 2, 3][rng.below(8)]
    degree += if 0 <= degree + step < pentatonic.size { step } else { -step }
  }

  tune
}

// An ornament leaves some doubt about the time of the notes beside it. That can tip two tunes that
// all but match by chance, and these don't.
pub fn are_unlike(a: [Tone], b: [Tone]) -> Bool {
  alignment.align(Melody(performed(a)).plain, Melody(performed(b)).plain).score < 2.0
}

pub fn unlike_tunes(edit rng: random.Rng, count: Int, size: Int) -> List<List<Tone>> {
  var tunes = List<List<Tone>>()
  while tunes.size < count {
    tune = invent(edit rng, size)
    if tunes.all(other => are_unlike(other, tune)) { tunes.push(tune) }
  }

  tunes
}

// Plays the tune `shift` semitones higher, in `percent` of its time.
pub fn moved(tune: [Tone], shift: Int, percent: Int = 100) -> List<Tone> {
  tune.map(tone => Tone { key: tone.key + shift, length: tone.length * percent / 100 })
}

// Each note is up to 4% longer, so this is no exact replay.
pub fn uneven(edit rng: random.Rng, tune: [Tone]) -> List<Tone> {
  tune.map(tone => Tone { ..tone, length: tone.length * (1000 + rng.below(41)) / 1000 })
}

pub fn with_slip(edit rng: random.Rng, tune: [Tone]) -> List<Tone> {
  var slipped = copy tune
  slipped[rng.below(tune.size)].key += 1
  slipped
}

// Each key is held for 90% of its note.
pub fn performed(tune: [Tone], from: Int = 0) -> Phrase {
  var played = List<Note>(), start = from
  for Tone { key, length } in tune {
    played.push(Note { key, start, end: start + length * 9 / 10, is_guessed: false, line: 1 })
    start += length
  }

  Phrase { notes: played }
}

// Plays the tunes in turn, with `gap` milliseconds between them.
pub fn night_of(tunes: [List<Tone>], gap: Int = 3000) -> List<Phrase> {
  var played = List<Phrase>(), start = 0
  for tune in tunes {
    played.push(performed(tune, start))
    start += tune.sum(tone => tone.length) + gap
  }

  played
}

// For each of the phrases at these positions, returns the first of them that's under its idea.
pub fn ideas_of(played: [Phrase], positions: [Int]) -> List<Int?> {
  found = index.build(played).ideas.map(entries => entries.map(entry => entry.position))
  positions.map(at => {
    members = try found.first_where(idea => idea.has(at))
    positions.find_where(other => members.has(other))
  })
}

pub fn filed(tunes: [List<Tone>]) -> List<Int?> {
  ideas_of(night_of(tunes), List.filled_by(tunes.size, at => at))
}
