// Finds a melody's tremolos, trills, sweeps and flourishes. Its other ornaments are in graces.stet.
import ./notes { Note }

// A note that lasts this many milliseconds is never quick.
pub const quick_limit = 250

// A sweep's notes are shorter than this share of the usual note. It's under a half, so that the
// eighths in a tune of quarters aren't a sweep.
pub const sweep_share = 0.45

// Three or four quick notes in a row are common in a tune. So they're only an ornament if they
// sweep into the phrase, or strike one key less than `rapid_limit` milliseconds apart.
pub const shortest_ornament = 5
const shortest_clear_ornament = 3
const rapid_limit = 150

// A flourish has six or more notes a second. It may have any shape, so if it could be as slow as a
// sweep, a tune's eighths would often be one.
const flourish_limit = 167

// The other hand can put down this many keys between two strokes.
const fingers = 5

// Which figure of quick notes a note is in, if any, and whether it's extra to the tune's own.
// A tremolo's first stroke belongs to the tune, and `stroke` is each of the others. A `restrike`
// may be either, since there are too few in a row to tell without another take.
// A trill may start on either of its keys, so the outline keeps its first note and that note's
// `partner`. The rest are `trill`. A `run` is a sweep, or a flourish, which needn't all rise or all
// fall.
pub table Figure | is_extra: Bool {
  tune           | false
  restrike       | false
  stroke         | true
  run            | true
  partner        | false
  trill          | true
}

pub fn find_figures(top: [Note]) -> List<Figure> {
  claim result.size == top.size
  claim every at, figure in result {
    (if figure == :stroke { is_later_stroke(top, at) })
      and (if figure == :run { is_in_sweep(top, at) or is_in_flourish(top, at) })
      and (if figure == :trill { is_later_in_trill(top, at) })
  }

  var figures = List.filled(top.size, Figure.tune)
  mark_repeats(edit figures, top, 2, rapid_limit, :restrike)
  mark_repeats(edit figures, top, shortest_clear_ornament, quick_limit, :restrike)
  mark_repeats(edit figures, top, shortest_clear_ornament, rapid_limit, :stroke)
  mark_repeats(edit figures, top, shortest_ornament, quick_limit, :stroke)
  mark_trills(edit figures, top)

  // Sweeps are measured against whole notes, so a tremolo or a trill counts as one.
  positions = List.filled_by(top.size, at => at)
  whole_notes = positions.filter(at => figures[at] == :tune).map(at => top[at])
  is_single = positions.map(
    at => not figures[at..].first_items(2).any(figure => figure is :stroke | :partner | :trill)
  )
  usual = usual_length(whole_notes)
  is_quick = positions.map(at => {
    length = length_of(top, at)
    length < quick_limit and is_much_shorter(length, usual) and is_single[at]
  })

  is_florid = find_flourishes(top, is_single, main_length(whole_notes))
  for at, is_swept in find_sweeps(top, is_quick) {
    if is_swept or is_florid[at] { figures[at] = :run }
  }

  figures
}

// These four say the least that README.md asks of an ornament, in its own numbers.
pub spec fn is_later_stroke(top: [Note], at: Int) -> Bool {
  is_struck_again(top, at, 5, 250) or is_struck_again(top, at, 3, 150)
}

pub spec fn is_in_sweep(top: [Note], at: Int) -> Bool {
  any from: Int, to: Int {
    from <= at < to
      and has_sweep_shape(top, from, to)
      and every n in from..to { (top.get(n + 1)?.start else top[n].end) - top[n].start < 250 }
  }
}

pub spec fn is_in_flourish(top: [Note], at: Int) -> Bool {
  any from: Int, to: Int {
    0 <= from <= at < to <= top.size
      and to - from >= 5
      and every n in from..to { (top.get(n + 1)?.start else top[n].end) - top[n].start < 167 }
  }
}

pub spec fn is_later_in_trill(top: [Note], at: Int) -> Bool {
  any from: Int, to: Int {
    from + 2 <= at < to and to - from >= 5 and alternate(top, from, to)
  }
}

spec fn alternate(top: [Note], from: Int, to: Int) -> Bool {
  0 <= from and to <= top.size and every n in from + 2..to {
    top[n].key == top[n - 2].key
      and top[n].start - top[n - 1].start < 250
      and top[n - 1].start - top[n - 2].start < 250
  }
}

// The note is in a row of at least `shortest` strokes, and isn't the first.
spec fn is_struck_again(top: [Note], at: Int, shortest: Int, limit: Int) -> Bool {
  any from: Int, to: Int {
    from < at < to and to - from >= shortest and are_strokes(top, from, to, limit)
  }
}

spec fn are_strokes(top: [Note], from: Int, to: Int, limit: Int) -> Bool {
  0 <= from and to <= top.size and every n in from + 1..to {
    top[n].key == top[n - 1].key and top[n].start - top[n - 1].start < limit
  }
}

spec fn has_sweep_shape(top: [Note], from: Int, to: Int) -> Bool {
  to - from >= (if from == 0 { 3 } else { 5 })
    and (moves(top, from, to, 1) or moves(top, from, to, -1))
}

spec fn moves(top: [Note], from: Int, to: Int, direction: Int) -> Bool {
  0 <= from
    and to <= top.size
    and every n in from + 1..to { (top[n].key - top[n - 1].key).sign() == direction }
}

// Marks all but the first of each long enough row of strokes that are under `limit` apart.
fn mark_repeats(edit figures: [Figure], top: [Note], shortest: Int, limit: Int, mark: Figure) {
  claim every at, figure in figures {
    figure == (old figures)[at] or (figure == mark and is_struck_again(top, at, shortest, limit))
  }

  var from = 0
  for to in 1..=top.size {
    invariant from < to and are_strokes(top, from, min(to, top.size), limit)

    if to < top.size and is_restrike(top[to - 1], top[to], limit) { continue }
    if to - from >= shortest { figures[from + 1..to].fill(mark) }
    from = to
  }
}

// A key that's struck again and held is the tune's next note.
fn is_restrike(note: Note, next: Note, limit: Int) -> Bool {
  next.key == note.key and next.start - note.start < limit and next.length() < quick_limit
}

// Marks all but the first of each long enough row of quick notes that go back and forth.
fn mark_trills(edit figures: [Figure], top: [Note]) {
  claim every at, figure in figures {
    figure == (old figures)[at]
      or figure is :tune | :partner
      or (figure == :trill and is_later_in_trill(top, at))
  }

  var from = 0
  for to in 2..=top.size {
    invariant 0 <= from <= to - 2 and alternate(top, from, min(to, top.size))

    if to < top.size and turns_back(top, to) and figures.get(to + 1) != :stroke { continue }
    if to - from >= shortest_ornament {
      // The trill before may have run on into this one's first note.
      if figures[from] == :trill { figures[from] = :tune }
      figures[from + 1] = :partner
      figures[from + 2..to].fill(:trill)
    }

    from = to - 1
  }
}

// This note and the two before it are quick, and it comes back to the key that they left.
fn turns_back(top: [Note], at: Int) -> Bool {
  top[at].key == top[at - 2].key
    and top[at].key != top[at - 1].key
    and [at - 2, at - 1, at].all(n => length_of(top, n) < quick_limit)
}

// A note lasts until the next one starts, and the last until its key comes up.
pub fn length_of(top: [Note], at: Int) -> Int {
  (top.get(at + 1)?.start else top[at].end) - top[at].start
}

fn is_much_shorter(length: Int, other: Int) -> Bool { F64(length) < sweep_share * F64(other) }

// This is a median in which a quick, even run or trill counts as one note, or a long sweep would be
// the usual itself. The last note is left out, since how long it's held isn't rhythm.
fn usual_length(top: [Note]) -> Int {
  lengths = List.filled_by(top.size, at => length_of(top, at))
  is_in_run = find_sweeps(top, lengths.map(length => length < quick_limit))
  var counted = List<Int>()
  for at in 0..lengths.size - 1 {
    is_in_trill = at >= 2 and top[at].key == top[at - 2].key and top[at + 1].key == top[at - 1].key
    goes_on = (is_in_run[at] or is_in_trill)
      and (starts_flurry(lengths, at - 2) or starts_flurry(lengths, at - 1))
    if not goes_on { counted.push(lengths[at]) }
  }

  counted.sort()
  counted.get(counted.size / 2) else 0
}

fn starts_flurry(lengths: [Int], at: Int) -> Bool {
  lengths.slice(at, at + 3) is some(three) and is_flurry(three)
}

// A flurry's notes are all quick, and about the same length.
fn is_flurry(lengths: [Int]) -> Bool {
  lengths.all(
    length => length < quick_limit and not lengths.any(other => is_much_shorter(length, other))
  )
}

// Marks each long enough row of quick notes that all rise or all fall.
fn find_sweeps(top: [Note], is_quick: [Bool]) -> List<Bool> {
  claim marks_sweeps(result, top, is_quick)

  var is_swept = List.filled(top.size, false)
  for direction in [1, -1] {
    var from = 0
    for to in 1..=top.size {
      invariant from < to and moves(top, from, min(to, top.size), direction)
      invariant to == from + 1 or every n in from..to { is_quick.get(n) == true }

      goes_on = to < top.size
        and is_quick[to - 1]
        and is_quick[to]
        and (top[to].key - top[to - 1].key).sign() == direction
      if goes_on { continue }
      shortest = if from == 0 { shortest_clear_ornament } else { shortest_ornament }
      if to - from >= shortest { is_swept[from..to].fill(true) }
      from = to
    }
  }

  is_swept
}

spec fn marks_sweeps(marks: [Bool], top: [Note], is_quick: [Bool]) -> Bool {
  marks.size == top.size and every at, is_marked in marks {
    if is_marked {
      any from: Int, to: Int {
        from <= at < to
          and has_sweep_shape(top, from, to)
          and every n in from..to { is_quick.get(n) == true }
      }
    }
  }
}

// Half of the phrase's time goes to notes that are at least this long. So quick notes that take up
// most of it are the tune. As for the usual note, the last is left out.
fn main_length(top: [Note]) -> Int {
  lengths = List.filled_by(top.size - 1, at => length_of(top, at)).sorted()
  total = lengths.sum()
  var passed = 0
  for length in lengths {
    passed += length
    if passed * 2 > total { return length }
  }

  0
}

// Marks each long enough row of notes that are fast, even, and under half of the `main` one.
fn find_flourishes(top: [Note], is_single: [Bool], main: Int) -> List<Bool> {
  claim result.size == top.size and every at, is_marked in result {
    if is_marked { is_in_flourish(top, at) }
  }

  lengths = List.filled_by(top.size, at => length_of(top, at))
  is_fast = List.filled_by(top.size, at => {
    is_single[at] and lengths[at] < flourish_limit and lengths[at] * 2 < main
  })

  paces = paces_of(lengths, is_fast)
  var is_florid = List.filled(top.size, false), from = 0
  for to in 0..=top.size {
    invariant from <= to and every n in from..to { is_fast.get(n) == true }

    if to < top.size and is_fast[to] and not is_clearly_longer(lengths[to], paces[to]) { continue }
    if to - from >= shortest_ornament and keeps_moving(top[from..to]) {
      is_florid[from..to].fill(true)
    }

    from = to + 1
  }

  is_florid
}

// A tune whose notes are each struck twice is no flourish.
fn keeps_moving(row: [Note]) -> Bool {
  repeats = row.size - row.chunks_by(note => note.key).size
  repeats * 5 < row.size
}

// For each note, returns the median length of the row of fast notes, or of others, that it's in.
fn paces_of(lengths: [Int], is_fast: [Bool]) -> List<Int> {
  List.filled_by(lengths.size, at => at).chunks_by(at => is_fast[at]).flat_map(row => {
    List.filled(row.size, row.map(at => lengths[at]).sorted()[(row.size - 1) / 2])
  })
}

pub fn is_clearly_longer(length: Int, other: Int) -> Bool { length * 2 >= other * 3 }

// Says whether two of a phrase's notes are close together in a sweep, where keys often overlap.
pub fn are_swept_together(played: [Note], earlier: Int, later: Int) -> Bool {
  for from in later + 1 - shortest_ornament..earlier + 1 {
    if played.slice(from, from + shortest_ornament) is some(row) and is_glide(row) { return true }
  }

  false
}

// Unlike a rolled chord's, these keys come up as the hand moves on. The last note is where it
// lands.
fn is_glide(row: [Note]) -> Bool {
  swept = row[..row.size - 1]
  lengths = List.filled_by(swept.size, at => length_of(row, at))
  keys = swept.map(note => note.key)
  (keys.is_sorted() or keys.reversed().is_sorted())
    and is_flurry(lengths)
    and swept.all(note => note.length() < lengths.sum())
}

// Says whether one of a phrase's notes lands between two quick strokes above it, and outlasts them.
pub fn is_under_tremolo(played: [Note], at: Int) -> Bool {
  note = played[at]
  stroke =
    played[..at].last_items(fingers).last_where(other => other.key > note.key) else return false
  next = played[at + 1..].first_items(fingers).first_where(other => other.key > note.key)
    else return false
  is_restrike(stroke, next, quick_limit) and note.end > next.end
}
