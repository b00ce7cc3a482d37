// Picks out a phrase's melody, which is what phrases are compared by. It's the top voice, once any
// keys that are only held above it have been set aside.
import ./graces
import ./notes { Note, chord_spread }
import ./ornaments { Part }
import ./outline { Outline }
import ./phrases { Phrase }

// One or two notes have too little shape to compare.
pub const fewest_notes = 3

// A key that's struck this many times running may be a tremolo, however slow it is.
const slow_tremolo_strokes = 4

// Keys that are more than this many semitones apart, and down together, are played by two hands.
const hand_span = 12

// The melody has one note at a time. `played` is all of it, and `plain` leaves out its ornaments,
// apart from graces. `bare` also leaves out repeated notes, since a tremolo runs those together.
// `with_runs` is `plain` with its sweeps and flourishes, which may be the tune in a slower take.
pub type Melody {
  pub readonly phrase: Phrase,
  pub readonly played: Outline,
  pub readonly plain: Outline,
  pub readonly bare: Outline,
  pub readonly with_runs: Outline,
  pub readonly accompaniment: List<Note>,  // all the other notes
  pub readonly has_quick_strokes: Bool,
  pub readonly may_have_tremolo: Bool,  // even a slow one
  parts: List<Part>,
  grace_marks: List<Bool>,
  without_graces: Box<Melody>?,  // unless that's the same
}
  claim @played.is_drawn_from(@played.notes)
  claim @plain.is_drawn_from(@played.notes) and @bare.is_drawn_from(@played.notes)

  // `plain` leaves out only the notes of sweeps, flourishes, tremolos and trills.
  claim every at in 0..@played.size() {
    @plain.positions.has(at)
      or ornaments.is_in_sweep(@played.notes, at)
      or ornaments.is_in_flourish(@played.notes, at)
      or ornaments.is_later_stroke(@played.notes, at)
      or ornaments.is_later_in_trill(@played.notes, at)
  }

  // It does leave out those that were found, unless a run or a trill is all the tune that there
  // is.
  claim @parts.size == @played.size() and every at in @plain.positions {
    if @parts[at].is_ornament {
      @parts[at] is :run | :trill and @parts.count(role => not role.is_ornament) < 3
    }
  }

  // `bare` leaves out those too, and otherwise only a key that's played again.
  claim every at in @bare.positions { @plain.positions.has(at) }
  claim every at in @plain.positions {
    @bare.positions.has(at) or (at > 0 and @played.notes[at - 1].key == @played.notes[at].key)
  }

// Each of the phrase's notes is in the melody or the accompaniment, exactly once.
pub spec fn Melody.is_made_of(self, phrase: Phrase) -> Bool {
  @phrase == phrase and is_permutation(@played.notes + @accompaniment, phrase.notes)
}

pub fn Melody.new(phrase: Phrase) -> Melody {
  claim result.is_made_of(phrase)

  // The melody stays in order, and never loses a note that sounds alone. It loses at most two that
  // sound on top.
  spec held = find_held_keys(phrase.notes).map(at => phrase.notes[at])
  claim if is_in_order(phrase.notes) {
    is_in_order(result.played.notes) and held.size <= 2 and every note in result.accompaniment {
      is_under_another(phrase.notes, note)
        or (held.has(note) and is_over_another(phrase.notes, note))
    }
  }

  is_accompaniment = find_hidden_without(phrase.notes, find_held_keys(phrase.notes))
  var top = List<Note>(), accompaniment = List<Note>()
  for at, note in phrase.notes {
    invariant is_permutation(top + accompaniment, phrase.notes[..at])
    invariant if is_in_order(phrase.notes) {
      is_in_order(top) and every kept in top {
        every later in at..phrase.notes.size { kept.start <= phrase.notes[later].start }
      }
    }

    if is_accompaniment[at] { accompaniment.push(note) } else { top.push(note) }
  }

  var tune = Melody.of_voices(phrase, top, accompaniment)
  tune.set_graces_aside()
  tune
}

// With too few other notes for a tune, the short ones are the tune too.
fn Melody.set_graces_aside(edit self) {
  top = @played.notes
  is_grace = graces.find(top, @parts)
  rest = graces.left_without(top, is_grace)
  if rest.size < fewest_notes or rest.size == top.size { return }
  @without_graces = Box.of(Melody.of_voices(Phrase { notes: rest }, rest, []))
  @grace_marks = is_grace
}

fn Melody.of_voices(phrase: Phrase, top: [Note], accompaniment: [Note]) -> Melody {
  claim result.phrase == phrase
    and result.played.notes == top
    and result.accompaniment == accompaniment

  parts = ornaments.find_parts(top)

  // With too few other notes for a tune, a quick run or a trill is the tune.
  has_no_tune = parts.count(role => not role.is_ornament) < fewest_notes
  is_plain = parts.map(role => not role.is_ornament or (role is :run | :trill and has_no_tune))
  has_quick_strokes = parts.count(role => role is :stroke | :restrike) > 1
  Melody {
    phrase,
    played: Outline(top, parts, _ => true),
    plain: Outline(top, parts, at => is_plain[at]),
    bare: Outline(top, parts, at => {
      is_plain[at] and (at == 0 or top[at - 1].key != top[at].key or parts[at - 1] is :run | :trill)
    }),
    with_runs: Outline(top, parts, at => is_plain[at] or parts[at] == :run),
    accompaniment,
    has_quick_strokes,
    may_have_tremolo: has_quick_strokes or has_slow_strokes(top, parts),
    parts,
    grace_marks: List.filled(top.size, false),
    without_graces: none,
  }
}

// A run that lands on a key, or sets off from it, isn't one of its strokes.
fn has_slow_strokes(top: [Note], parts: [Part]) -> Bool {
  keys = List.filled_by(top.size, at => (top[at].key, parts[at] == :run))
  keys.chunks_by(key => key).any(row => row.size >= slow_tremolo_strokes)
}

// `notes.pair` proves this of a night's notes.
spec fn is_in_order(played: [Note]) -> Bool {
  every j, note in played {
    note.start <= note.end and every i in 0..j { played[i].start <= note.start }
  }
}

spec fn is_under_another(played: [Note], note: Note) -> Bool {
  any other in played {
    other.key > note.key and other.start <= note.end and note.start <= other.end
  }
}

spec fn is_over_another(played: [Note], note: Note) -> Bool {
  any other in played {
    other.key < note.key and other.start <= note.end and note.start <= other.end
  }
}

pub fn Melody.size(self) -> Int { @played.size() }
pub fn Melody.start(self) -> Int { @played.notes[0].start }
pub fn Melody.end(self) -> Int { @played.notes[@size() - 1].end }

// The melody that this would be had its grace notes not been played.
pub fn Melody.ungraced(self) -> read Melody {
  if @without_graces is some(rest) { rest.value } else { self }
}

// The keys that are no part of an ornament, even if they're too few to be a tune.
pub fn Melody.main_keys(self) -> List<Int> {
  @played.positions.filter(at => @parts[at] is :tune | :restrike).map(at => Int(@played.key(at)))
}

// Returns the positions in `from..to` that belong to the plain tune.
pub fn Melody.plain_in(self, from: Int, to: Int) -> [Int] {
  @plain.positions[@plain.count_before(from)..@plain.count_before(to)]
}

pub fn Melody.has_ornament(self, from: Int, to: Int) -> Bool {
  @plain_in(from, to).size < to - from
}

pub fn Melody.is_ornament(self, at: Int) -> Bool { @has_ornament(at, at + 1) }

pub fn Melody.has_graces(self) -> Bool { @without_graces is not none }
pub fn Melody.is_grace(self, at: Int) -> Bool { @grace_marks[at] }
pub fn Melody.is_stroke(self, at: Int) -> Bool { @parts[at] == :stroke }
pub fn Melody.is_trill(self, at: Int) -> Bool { @parts[at] is :partner | :trill }
pub fn Melody.is_restrike(self, at: Int) -> Bool { @parts[at] == :restrike }
pub fn Melody.has_restrike(self, from: Int, to: Int) -> Bool { @parts[from..to].has(:restrike) }
pub fn Melody.has_run(self, from: Int, to: Int) -> Bool { @parts[from..to].has(:run) }

// Returns how many notes in a row repeat the key at `from`, before the position `to`. A run that
// sets off from that key doesn't repeat it.
pub fn Melody.repeats(self, from: Int, to: Int) -> Int {
  for at in from + 1..to {
    if @played.key(at) != @played.key(from) or @parts[at] == :run { return at - from - 1 }
  }

  to - from - 1
}

// Returns where the tremolo that has this note begins, if that's past the position `from`. If it
// isn't, or there's no tremolo, that's the note itself.
pub fn Melody.first_stroke(self, from: Int, at: Int) -> Int {
  @parts[from + 1..=at].find_last_where(role => role != :stroke).map(n => from + 1 + n) else at
}

// Quick strokes on just one or two keys have too little shape to align.
pub fn is_mostly_tremolo(a: Melody, b: Melody) -> Bool {
  (a.has_quick_strokes or b.has_quick_strokes) and max(a.bare.size(), b.bare.size()) < fewest_notes
}

// A top voice that's too short for a tune may be keys that are held over one. Returns their
// positions, if it is.
fn find_held_keys(played: [Note]) -> List<Int> {
  claim result.size <= 2 and every at in result { 0 <= at < played.size }
  claim if is_in_order(played) {
    every at in result { is_over_another(played, played[at]) }
  }

  is_hidden = find_hidden(played)
  positions = List.filled_by(played.size, at => at)
  top = positions.filter(at => not is_hidden[at])
  if top.size >= fewest_notes { return [] }
  held = top.filter(at => positions.any(other => is_over(played, at, other)))
  tune_size = find_hidden_without(played, held).count(is_left_out => not is_left_out)
  if tune_size >= fewest_notes { held } else { [] }
}

// Marks the notes at these positions, and those that are hidden among the rest.
fn find_hidden_without(played: [Note], set_aside: [Int]) -> List<Bool> {
  claim result.size == played.size
  claim if is_in_order(played) {
    every at, note in played {
      if result[at] { set_aside.has(at) or is_under_another(played, note) }
    }
  }

  rest = List.filled_by(played.size, at => at).filter(at => not set_aside.has(at))
  is_hidden = find_hidden(rest.map(at => played[at]))
  var is_left_out = List.filled(played.size, true)
  for n, at in rest {
    invariant every k in 0..n { is_left_out[rest[k]] == is_hidden[k] }

    is_left_out[at] = is_hidden[n]
  }

  is_left_out
}

// Only a higher note can hide another, so the highest is always left.
fn find_hidden(played: [Note]) -> List<Bool> {
  claim result.size == played.size
  claim if is_in_order(played) {
    every at, note in played {
      if result[at] { is_under_another(played, note) }
    }
  }

  var is_hidden = List.filled(played.size, false), held = List<Int>()
  for at, note in played {
    held.retain(earlier => played[earlier].end >= note.start and played[earlier].key != note.key)
    if ornaments.is_under_tremolo(played, at) { is_hidden[at] = true }
    for earlier in held {
      if is_over(played, earlier, at) { is_hidden[at] = true }
      if is_over(played, at, earlier) { is_hidden[earlier] = true }
    }

    held.push(at)
  }

  is_hidden
}

// A sweep's keys hide nothing of each other, however they overlap.
fn is_over(played: [Note], upper: Int, lower: Int) -> Bool {
  hides(played[upper], played[lower])
    and not ornaments.are_swept_together(played, min(upper, lower), max(upper, lower))
}

// A note is hidden in a chord, or under a held note. The overlaps of legato playing hide nothing.
fn hides(upper: Note, lower: Note) -> Bool {
  if upper.key <= lower.key { return false }
  overlap = min(upper.end, lower.end) - max(upper.start, lower.start)
  lag = upper.start - lower.start
  is_chord = lag.abs() <= min(overlap, chord_spread)
  is_covered = overlap * 3 > min(upper.length(), lower.length()) * 2

  // The other hand may come in between the tune's notes, and hold on past the next.
  if upper.key - lower.key > hand_span and (is_covered or overlap * 3 > lower.length()) {
    return true
  }

  is_chord or (is_covered and lag * 2 <= overlap)
}
