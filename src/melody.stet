// Picks out a phrase's top voice, which is what phrases are compared by.
import ./notes { Note, chord_spread }
import ./phrases { Phrase }
import ./pitch { Key }

// A note that only carries on a trill or a tremolo says this much about the tune. Others say 1.
const repetition_weight = 0.1

// The top voice has one note at a time.
pub type Melody {
  pub readonly notes: List<Note>,
  pub readonly accompaniment: List<Note>,  // all the other notes
  pub readonly pulse: F64,  // the usual time from one note to the next, in milliseconds
  weight_before: List<F64>,  // a running total, with one more item than `notes`
} where notes.size > 0

pub fn Melody.new(phrase: Phrase) -> Melody {
  is_hidden = find_hidden(phrase.notes)
  var top = List<Note>(), accompaniment = List<Note>()
  for at, note in phrase.notes {
    if is_hidden[at] { accompaniment.push(note) } else { top.push(note) }
  }

  Melody { notes: top, accompaniment, pulse: pulse_of(top), weight_before: running_weights(top) }
}

fn running_weights(top: [Note]) -> List<F64> {
  var totals: List<F64> = [0.0]
  for at, note in top {
    is_repetition = at >= 3 and note.key == top[at - 2].key and top[at - 1].key == top[at - 3].key
    totals.push(totals[at] + if is_repetition { repetition_weight } else { 1.0 })
  }

  totals
}

// This is a median, so a long pause under the pedal doesn't move it. It's never 0.
fn pulse_of(top: [Note]) -> F64 {
  gaps = List.filled_by(top.size - 1, at => top[at + 1].start - top[at].start).sorted()
  F64(max(gaps.get(gaps.size / 2) else 1, 1))
}

pub fn Melody.size(self) -> Int { @notes.size }
pub fn Melody.start(self) -> Int { @notes[0].start }
pub fn Melody.key(self, at: Int) -> Key { @notes[at].key }

// How much the notes in `from..to` say about the tune.
pub fn Melody.weight(self, from: Int, to: Int) -> F64 { @weight_before[to] - @weight_before[from] }
pub fn Melody.total_weight(self) -> F64 { @weight(0, @size()) }

// The milliseconds from one note's start to another's.
pub fn Melody.time_between(self, from: Int, to: Int) -> Int {
  @notes[to].start - @notes[from].start
}

// Only a higher note can hide another, so the highest is always left.
fn find_hidden(played: [Note]) -> List<Bool> {
  var is_hidden = List.filled(played.size, false), held = List<Int>()
  for at, note in played {
    held.retain(earlier => played[earlier].end >= note.start and played[earlier].key != note.key)
    for earlier in held {
      if hides(played[earlier], note) { is_hidden[at] = true }
      if hides(note, played[earlier]) { is_hidden[earlier] = true }
    }

    held.push(at)
  }

  is_hidden
}

// A note is hidden in a chord, or under a held note. The overlaps of legato playing hide nothing.
fn hides(upper: Note, lower: Note) -> Bool {
  if upper.key <= lower.key { return false }
  overlap = min(upper.end, lower.end) - max(upper.start, lower.start)
  lag = upper.start - lower.start
  is_chord = lag.abs() <= min(overlap, chord_spread)
  is_covered = overlap * 3 > min(upper.length(), lower.length()) * 2 and lag * 2 <= overlap
  is_chord or is_covered
}
