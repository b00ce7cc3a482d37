// A line of single notes, with its ornaments told from its tune.
import ./graces
import ./notes { Note }
import ./ornaments { Figure }
import ./outline { Outline }

// One or two notes have too little shape to compare.
pub const fewest_notes = 3

// A key that's struck this many times running may be a tremolo, however slow it is.
const slow_tremolo_strokes = 4

// The part that a note plays. Being a grace is no case of `Figure`, since a note can be both, as
// the second of an uneven trill is.
data Part { figure: Figure, is_grace: Bool }

// `played` is all of the voice, and `plain` leaves out its ornaments, apart from graces. `bare`
// also leaves out repeated notes, since a tremolo runs those together. `with_runs` is `plain` with
// its sweeps and flourishes, which may be the tune in a slower take.
pub type Voice {
  pub readonly played: Outline,
  pub readonly plain: Outline,
  pub readonly bare: Outline,
  pub readonly with_runs: Outline,
  pub readonly has_quick_strokes: Bool,
  pub readonly may_have_tremolo: Bool,  // even a slow one
  parts: List<Part>,
}
  claim @played.is_drawn_from(@played.notes)
  claim @plain.is_drawn_from(@played.notes) and @bare.is_drawn_from(@played.notes)

  // `plain` leaves out only the notes of sweeps, flourishes, tremolos and trills.
  claim every at in 0..@played.size() {
    @plain.positions.has(at)
      or ornaments.is_in_sweep(@played.notes, at)
      or ornaments.is_in_flourish(@played.notes, at)
      or ornaments.is_later_stroke(@played.notes, at)
      or ornaments.is_later_in_trill(@played.notes, at)
  }

  // It does leave out those that were found, unless a run or a trill is all the tune that there is.
  claim @parts.size == @played.size() and every at in @plain.positions {
    if @parts[at].figure.is_extra {
      @parts[at].figure is :run | :trill and @parts.count(part => not part.figure.is_extra) < 3
    }
  }

  // A grace lasts at most a tenth of a second.
  claim every at, part in @parts {
    if part.is_grace {
      at + 1 < @played.size() and @played.notes[at + 1].start - @played.notes[at].start <= 100
    }
  }

  // `bare` leaves out those too, and otherwise only a key that's played again.
  claim every at in @bare.positions { @plain.positions.has(at) }
  claim every at in @plain.positions {
    @bare.positions.has(at) or (at > 0 and @played.notes[at - 1].key == @played.notes[at].key)
  }

pub fn Voice.new(top: [Note]) -> Voice {
  claim result.played.notes == top

  figures = ornaments.find_figures(top)

  // With too few other notes for a tune, a quick run or a trill is the tune.
  has_no_tune = figures.count(figure => not figure.is_extra) < fewest_notes
  is_plain = figures.map(figure => not figure.is_extra or (figure is :run | :trill and has_no_tune))
  has_quick_strokes = figures.count(figure => figure is :stroke | :restrike) > 1
  Voice {
    played: Outline(top, figures, _ => true),
    plain: Outline(top, figures, at => is_plain[at]),
    bare: Outline(top, figures, at => {
      is_plain[at]
        and (at == 0 or top[at - 1].key != top[at].key or figures[at - 1] is :run | :trill)
    }),
    with_runs: Outline(top, figures, at => is_plain[at] or figures[at] == :run),
    has_quick_strokes,
    may_have_tremolo: has_quick_strokes or has_slow_strokes(top, figures),
    parts: find_parts(top, figures),
  }
}

// With too few other notes for a tune, the short ones are the tune too.
fn find_parts(top: [Note], figures: [Figure]) -> List<Part> {
  is_grace = graces.find(top, figures)
  has_tune = is_grace.count(is_marked => not is_marked) >= fewest_notes
  List.filled_by(top.size, at => Part { figure: figures[at], is_grace: has_tune and is_grace[at] })
}

// A run that lands on a key, or sets off from it, isn't one of its strokes.
fn has_slow_strokes(top: [Note], figures: [Figure]) -> Bool {
  keys = List.filled_by(top.size, at => (top[at].key, figures[at] == :run))
  keys.chunks_by(key => key).any(row => row.size >= slow_tremolo_strokes)
}

// Returns the voice that this would be had its graces not been played, if it has any. That needs
// outlines of its own, since its notes can start sooner, and then make other ornaments.
pub fn Voice.without_graces(self) -> Voice? {
  if not @parts.any(part => part.is_grace) { return none }
  Voice(graces.left_without(@played.notes, @parts.map(part => part.is_grace)))
}

pub fn Voice.size(self) -> Int { @played.size() }
pub fn Voice.end(self) -> Int { @played.notes[@size() - 1].end }

// The keys that are in no run or trill, and aren't later strokes, even if they're too few to be a
// tune.
pub fn Voice.main_keys(self) -> List<Int> {
  @played.positions
    .filter(at => @parts[at].figure is :tune | :restrike)
    .map(at => Int(@played.key(at)))
}

// Returns the positions in `from..to` that belong to the plain tune.
pub fn Voice.plain_in(self, from: Int, to: Int) -> [Int] {
  @plain.positions[@plain.count_before(from)..@plain.count_before(to)]
}

// Says whether `plain` leaves out any of the notes in `from..to`.
pub fn Voice.has_set_aside(self, from: Int, to: Int) -> Bool {
  @plain_in(from, to).size < to - from
}

pub fn Voice.is_set_aside(self, at: Int) -> Bool { @has_set_aside(at, at + 1) }
pub fn Voice.is_ornament(self, at: Int) -> Bool { @is_set_aside(at) or @parts[at].is_grace }

pub fn Voice.is_stroke(self, at: Int) -> Bool { @parts[at].figure == :stroke }
pub fn Voice.is_trill(self, at: Int) -> Bool { @parts[at].figure is :partner | :trill }
pub fn Voice.is_restrike(self, at: Int) -> Bool { @parts[at].figure == :restrike }
pub fn Voice.has_restrike(self, from: Int, to: Int) -> Bool { @has_figure(from, to, :restrike) }
pub fn Voice.has_run(self, from: Int, to: Int) -> Bool { @has_figure(from, to, :run) }

fn Voice.has_figure(self, from: Int, to: Int, figure: Figure) -> Bool {
  @parts[from..to].any(part => part.figure == figure)
}

// Returns how many notes in a row repeat the key at `from`, before the position `to`. A run that
// sets off from that key doesn't repeat it.
pub fn Voice.repeats(self, from: Int, to: Int) -> Int {
  for at in from + 1..to {
    if @played.key(at) != @played.key(from) or @parts[at].figure == :run { return at - from - 1 }
  }

  to - from - 1
}

// Returns where the tremolo that has this note begins, if that's past the position `from`. If it
// isn't, or there's no tremolo, that's the note itself.
pub fn Voice.first_stroke(self, from: Int, at: Int) -> Int {
  @parts[from + 1..=at].find_last_where(part => part.figure != :stroke).map(n => from + 1 + n)
    else at
}

// Quick strokes on just one or two keys have too little shape to align.
pub fn is_mostly_tremolo(a: Voice, b: Voice) -> Bool {
  (a.has_quick_strokes or b.has_quick_strokes) and max(a.bare.size(), b.bare.size()) < fewest_notes
}
