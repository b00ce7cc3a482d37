// A line of single notes, with its ornaments told from its tune.
import ./graces
import ./notes { Note }
import ./ornaments { Part }
import ./outline { Outline }

// One or two notes have too little shape to compare.
pub const fewest_notes = 3

// A key that's struck this many times running may be a tremolo, however slow it is.
const slow_tremolo_strokes = 4

// `played` is all of the voice, and `plain` leaves out its ornaments, apart from graces. `bare`
// also leaves out repeated notes, since a tremolo runs those together. `with_runs` is `plain` with
// its sweeps and flourishes, which may be the tune in a slower take.
pub type Voice {
  pub readonly played: Outline,
  pub readonly plain: Outline,
  pub readonly bare: Outline,
  pub readonly with_runs: Outline,
  pub readonly has_quick_strokes: Bool,
  pub readonly may_have_tremolo: Bool,  // even a slow one
  parts: List<Part>,
  grace_marks: List<Bool>,
}
  claim @played.is_drawn_from(@played.notes)
  claim @plain.is_drawn_from(@played.notes) and @bare.is_drawn_from(@played.notes)

  // `plain` leaves out only the notes of sweeps, flourishes, tremolos and trills.
  claim every at in 0..@played.size() {
    @plain.positions.has(at)
      or ornaments.is_in_sweep(@played.notes, at)
      or ornaments.is_in_flourish(@played.notes, at)
      or ornaments.is_later_stroke(@played.notes, at)
      or ornaments.is_later_in_trill(@played.notes, at)
  }

  // It does leave out those that were found, unless a run or a trill is all the tune that there
  // is.
  claim @parts.size == @played.size() and every at in @plain.positions {
    if @parts[at].is_ornament {
      @parts[at] is :run | :trill and @parts.count(role => not role.is_ornament) < 3
    }
  }

  // `bare` leaves out those too, and otherwise only a key that's played again.
  claim every at in @bare.positions { @plain.positions.has(at) }
  claim every at in @plain.positions {
    @bare.positions.has(at) or (at > 0 and @played.notes[at - 1].key == @played.notes[at].key)
  }

pub fn Voice.new(top: [Note]) -> Voice {
  claim result.played.notes == top

  parts = ornaments.find_parts(top)

  // With too few other notes for a tune, a quick run or a trill is the tune.
  has_no_tune = parts.count(role => not role.is_ornament) < fewest_notes
  is_plain = parts.map(role => not role.is_ornament or (role is :run | :trill and has_no_tune))
  has_quick_strokes = parts.count(role => role is :stroke | :restrike) > 1
  Voice {
    played: Outline(top, parts, _ => true),
    plain: Outline(top, parts, at => is_plain[at]),
    bare: Outline(top, parts, at => {
      is_plain[at] and (at == 0 or top[at - 1].key != top[at].key or parts[at - 1] is :run | :trill)
    }),
    with_runs: Outline(top, parts, at => is_plain[at] or parts[at] == :run),
    has_quick_strokes,
    may_have_tremolo: has_quick_strokes or has_slow_strokes(top, parts),
    parts,
    grace_marks: find_graces(top, parts),
  }
}

// With too few other notes for a tune, the short ones are the tune too.
fn find_graces(top: [Note], parts: [Part]) -> List<Bool> {
  found = graces.find(top, parts)
  has_tune = found.count(is_grace => not is_grace) >= fewest_notes
  if has_tune { found } else { List.filled(top.size, false) }
}

// A run that lands on a key, or sets off from it, isn't one of its strokes.
fn has_slow_strokes(top: [Note], parts: [Part]) -> Bool {
  keys = List.filled_by(top.size, at => (top[at].key, parts[at] == :run))
  keys.chunks_by(key => key).any(row => row.size >= slow_tremolo_strokes)
}

// Returns the voice that this would be had its graces not been played, if it has any. That needs
// outlines of its own, since its notes can start sooner, and then make other ornaments.
pub fn Voice.without_graces(self) -> Voice? {
  if not @grace_marks.has(true) { return none }
  Voice(graces.left_without(@played.notes, @grace_marks))
}

pub fn Voice.size(self) -> Int { @played.size() }
pub fn Voice.end(self) -> Int { @played.notes[@size() - 1].end }

// The keys that are no part of an ornament, even if they're too few to be a tune.
pub fn Voice.main_keys(self) -> List<Int> {
  @played.positions.filter(at => @parts[at] is :tune | :restrike).map(at => Int(@played.key(at)))
}

// Returns the positions in `from..to` that belong to the plain tune.
pub fn Voice.plain_in(self, from: Int, to: Int) -> [Int] {
  @plain.positions[@plain.count_before(from)..@plain.count_before(to)]
}

pub fn Voice.has_ornament(self, from: Int, to: Int) -> Bool { @plain_in(from, to).size < to - from }

pub fn Voice.is_ornament(self, at: Int) -> Bool { @has_ornament(at, at + 1) }

pub fn Voice.is_grace(self, at: Int) -> Bool { @grace_marks[at] }
pub fn Voice.is_stroke(self, at: Int) -> Bool { @parts[at] == :stroke }
pub fn Voice.is_trill(self, at: Int) -> Bool { @parts[at] is :partner | :trill }
pub fn Voice.is_restrike(self, at: Int) -> Bool { @parts[at] == :restrike }
pub fn Voice.has_restrike(self, from: Int, to: Int) -> Bool { @parts[from..to].has(:restrike) }
pub fn Voice.has_run(self, from: Int, to: Int) -> Bool { @parts[from..to].has(:run) }

// Returns how many notes in a row repeat the key at `from`, before the position `to`. A run that
// sets off from that key doesn't repeat it.
pub fn Voice.repeats(self, from: Int, to: Int) -> Int {
  for at in from + 1..to {
    if @played.key(at) != @played.key(from) or @parts[at] == :run { return at - from - 1 }
  }

  to - from - 1
}

// Returns where the tremolo that has this note begins, if that's past the position `from`. If it
// isn't, or there's no tremolo, that's the note itself.
pub fn Voice.first_stroke(self, from: Int, at: Int) -> Int {
  @parts[from + 1..=at].find_last_where(role => role != :stroke).map(n => from + 1 + n) else at
}

// Quick strokes on just one or two keys have too little shape to align.
pub fn is_mostly_tremolo(a: Voice, b: Voice) -> Bool {
  (a.has_quick_strokes or b.has_quick_strokes) and max(a.bare.size(), b.bare.size()) < fewest_notes
}
