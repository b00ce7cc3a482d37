// Picks out a phrase's top voice, which is what phrases are compared by.
import ./notes { Note, chord_spread }
import ./ornaments { Part }
import ./outline { Outline }
import ./phrases { Phrase }

// One or two notes have too little shape to compare.
pub const fewest_notes = 3

// The top voice has one note at a time.
pub type Melody {
  pub readonly played: Outline,            // all of it
  pub readonly plain: Outline,             // without its sweeps, unless too few notes would be left
  pub readonly accompaniment: List<Note>,  // all the other notes
  parts: List<Part>,
}

pub fn Melody.new(phrase: Phrase) -> Melody {
  is_hidden = find_hidden(phrase.notes)
  var top = List<Note>(), accompaniment = List<Note>()
  for at, note in phrase.notes {
    if is_hidden[at] { accompaniment.push(note) } else { top.push(note) }
  }

  parts = ornaments.find_parts(top)
  is_run = parts.count(role => role == :tune) < fewest_notes
  Melody {
    played: Outline(top, _ => true),
    plain: Outline(top, at => parts[at] == :tune or is_run),
    accompaniment,
    parts,
  }
}

pub fn Melody.size(self) -> Int { @played.size() }
pub fn Melody.start(self) -> Int { @played.notes[0].start }
pub fn Melody.end(self) -> Int { @played.notes[@size() - 1].end }

// The keys that are no part of an ornament, even if they're too few to be a tune.
pub fn Melody.main_keys(self) -> List<Int> {
  @played.positions.filter(at => @parts[at] == :tune).map(at => Int(@played.key(at)))
}

// Returns how many notes of the plain tune come before this position.
pub fn Melody.plain_before(self, at: Int) -> Int {
  @plain.positions.partition_point(position => position < at)
}

// Returns the positions in `from..to` that belong to the plain tune.
pub fn Melody.plain_in(self, from: Int, to: Int) -> [Int] {
  @plain.positions[@plain_before(from)..@plain_before(to)]
}

pub fn Melody.has_ornament(self, from: Int, to: Int) -> Bool {
  @plain_in(from, to).size < to - from
}

pub fn Melody.is_ornament(self, at: Int) -> Bool { @has_ornament(at, at + 1) }

// Only a higher note can hide another, so the highest is always left.
fn find_hidden(played: [Note]) -> List<Bool> {
  var is_hidden = List.filled(played.size, false), held = List<Int>()
  for at, note in played {
    held.retain(earlier => played[earlier].end >= note.start and played[earlier].key != note.key)
    for earlier in held {
      if hides(played[earlier], note) { is_hidden[at] = true }
      if hides(note, played[earlier]) { is_hidden[earlier] = true }
    }

    held.push(at)
  }

  is_hidden
}

// A note is hidden in a chord, or under a held note. The overlaps of legato playing hide nothing.
fn hides(upper: Note, lower: Note) -> Bool {
  if upper.key <= lower.key { return false }
  overlap = min(upper.end, lower.end) - max(upper.start, lower.start)
  lag = upper.start - lower.start
  is_chord = lag.abs() <= min(overlap, chord_spread)
  is_covered = overlap * 3 > min(upper.length(), lower.length()) * 2 and lag * 2 <= overlap
  is_chord or is_covered
}
