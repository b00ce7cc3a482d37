// Picks out a phrase's melody, which is what phrases are compared by. It's the top voice, once any
// keys that are only held above it have been set aside.
import ./notes { Note, chord_spread }
import ./ornaments
import ./phrases { Phrase }
import ./voice { Voice, fewest_notes }

// Keys that are more than this many semitones apart, and down together, are played by two hands.
const hand_span = 12

// `voice` has the melody's notes, and `accompaniment` has all of the phrase's others.
pub type Melody {
  pub readonly phrase: Phrase,
  pub readonly voice: Voice,
  pub readonly accompaniment: List<Note>,
  without_graces: Voice?,  // unless that's the same
}

// Each of the phrase's notes is in the melody or the accompaniment, exactly once.
pub spec fn Melody.is_made_of(self, phrase: Phrase) -> Bool {
  @phrase == phrase and is_permutation(@voice.played.notes + @accompaniment, phrase.notes)
}

pub fn Melody.new(phrase: Phrase) -> Melody {
  claim result.is_made_of(phrase)

  // The melody stays in order, and never loses a note that sounds alone. It loses at most two that
  // sound on top.
  spec held = find_held_keys(phrase.notes).map(at => phrase.notes[at])
  claim if is_in_order(phrase.notes) {
    is_in_order(result.voice.played.notes)
      and held.size <= 2
      and every note in result.accompaniment {
        is_under_another(phrase.notes, note)
          or (held.has(note) and is_over_another(phrase.notes, note))
      }
  }

  is_accompaniment = find_hidden_without(phrase.notes, find_held_keys(phrase.notes))
  var top = List<Note>(), accompaniment = List<Note>()
  for at, note in phrase.notes {
    invariant is_permutation(top + accompaniment, phrase.notes[..at])
    invariant if is_in_order(phrase.notes) {
      is_in_order(top) and every kept in top {
        every later in at..phrase.notes.size { kept.start <= phrase.notes[later].start }
      }
    }

    if is_accompaniment[at] { accompaniment.push(note) } else { top.push(note) }
  }

  line = Voice(top)
  Melody { phrase, voice: line, accompaniment, without_graces: line.without_graces() }
}

// `notes.pair` proves this of a night's notes.
spec fn is_in_order(played: [Note]) -> Bool {
  every j, note in played {
    note.start <= note.end and every i in 0..j { played[i].start <= note.start }
  }
}

spec fn is_under_another(played: [Note], note: Note) -> Bool {
  any other in played {
    other.key > note.key and other.start <= note.end and note.start <= other.end
  }
}

spec fn is_over_another(played: [Note], note: Note) -> Bool {
  any other in played {
    other.key < note.key and other.start <= note.end and note.start <= other.end
  }
}

pub fn Melody.size(self) -> Int { @voice.size() }
pub fn Melody.start(self) -> Int { @voice.played.notes[0].start }
pub fn Melody.end(self) -> Int { @voice.end() }

pub fn Melody.has_graces(self) -> Bool { @without_graces is not none }

// The voice that this would have, had its grace notes not been played.
pub fn Melody.ungraced(self) -> read Voice {
  if @without_graces is some(rest) { rest } else { @voice }
}

// A top voice that's too short for a tune may be keys that are held over one. Returns their
// positions, if it is.
fn find_held_keys(played: [Note]) -> List<Int> {
  claim result.size <= 2 and every at in result { 0 <= at < played.size }
  claim if is_in_order(played) {
    every at in result { is_over_another(played, played[at]) }
  }

  is_hidden = find_hidden(played)
  positions = List.filled_by(played.size, at => at)
  top = positions.filter(at => not is_hidden[at])
  if top.size >= fewest_notes { return [] }
  held = top.filter(at => positions.any(other => is_over(played, at, other)))
  tune_size = find_hidden_without(played, held).count(is_left_out => not is_left_out)
  if tune_size >= fewest_notes { held } else { [] }
}

// Marks the notes at these positions, and those that are hidden among the rest.
fn find_hidden_without(played: [Note], set_aside: [Int]) -> List<Bool> {
  claim result.size == played.size
  claim if is_in_order(played) {
    every at, note in played {
      if result[at] { set_aside.has(at) or is_under_another(played, note) }
    }
  }

  rest = List.filled_by(played.size, at => at).filter(at => not set_aside.has(at))
  is_hidden = find_hidden(rest.map(at => played[at]))
  var is_left_out = List.filled(played.size, true)
  for n, at in rest {
    invariant every k in 0..n { is_left_out[rest[k]] == is_hidden[k] }

    is_left_out[at] = is_hidden[n]
  }

  is_left_out
}

// Only a higher note can hide another, so the highest is always left.
fn find_hidden(played: [Note]) -> List<Bool> {
  claim result.size == played.size
  claim if is_in_order(played) {
    every at, note in played {
      if result[at] { is_under_another(played, note) }
    }
  }

  var is_hidden = List.filled(played.size, false), held = List<Int>()
  for at, note in played {
    held.retain(earlier => played[earlier].end >= note.start and played[earlier].key != note.key)
    if ornaments.is_under_tremolo(played, at) { is_hidden[at] = true }
    for earlier in held {
      if is_over(played, earlier, at) { is_hidden[at] = true }
      if is_over(played, at, earlier) { is_hidden[earlier] = true }
    }

    held.push(at)
  }

  is_hidden
}

// A sweep's keys hide nothing of each other, however they overlap.
fn is_over(played: [Note], upper: Int, lower: Int) -> Bool {
  hides(played[upper], played[lower])
    and not ornaments.are_swept_together(played, min(upper, lower), max(upper, lower))
}

// A note is hidden in a chord, or under a held note. The overlaps of legato playing hide nothing.
fn hides(upper: Note, lower: Note) -> Bool {
  if upper.key <= lower.key { return false }
  overlap = min(upper.end, lower.end) - max(upper.start, lower.start)
  lag = upper.start - lower.start
  is_chord = lag.abs() <= min(overlap, chord_spread)
  is_covered = overlap * 3 > min(upper.length(), lower.length()) * 2

  // The other hand may come in between the tune's notes, and hold on past the next.
  if upper.key - lower.key > hand_span and (is_covered or overlap * 3 > lower.length()) {
    return true
  }

  is_chord or (is_covered and lag * 2 <= overlap)
}
