// Tells a melody's ornaments from its tune.
import ./notes { Note }

// A note that lasts this many milliseconds is never quick.
const quick_limit = 250

// A sweep's notes are shorter than this share of the usual note. It's under a half, so that the
// eighths in a tune of quarters aren't a sweep.
const sweep_share = 0.45

// Three or four quick notes in a row are common inside a tune, so there it takes more.
const shortest_opening_sweep = 3
const shortest_inner_sweep = 5

pub type Part = tune | sweep

// Says what part each note of a top voice plays.
pub fn find_parts(top: [Note]) -> List<Part> {
  lengths = List.filled_by(top.size, at => length_of(top, at))
  usual = usual_length(top, lengths)
  is_quick = lengths.map(length => length < quick_limit and is_much_shorter(length, usual))
  find_sweeps(top, is_quick).map(is_swept => if is_swept { Part.sweep } else { :tune })
}

// A note lasts until the next one starts, and the last until its key comes up.
fn length_of(top: [Note], at: Int) -> Int {
  (top.get(at + 1)?.start else top[at].end) - top[at].start
}

fn is_much_shorter(length: Int, other: Int) -> Bool { F64(length) < sweep_share * F64(other) }

// This is a median in which a quick, even run or trill counts as one note, or a long sweep would be
// the usual itself. The last note is left out, since how long it's held isn't rhythm.
fn usual_length(top: [Note], lengths: [Int]) -> Int {
  is_in_run = find_sweeps(top, lengths.map(length => length < quick_limit))
  var counted = List<Int>()
  for at in 0..lengths.size - 1 {
    is_in_trill = at >= 2 and top[at].key == top[at - 2].key and top[at + 1].key == top[at - 1].key
    goes_on = (is_in_run[at] or is_in_trill)
      and (starts_flurry(lengths, at - 2) or starts_flurry(lengths, at - 1))
    if not goes_on { counted.push(lengths[at]) }
  }

  counted.sort()
  counted.get(counted.size / 2) else 0
}

// A flurry is three quick notes of about the same length.
fn starts_flurry(lengths: [Int], at: Int) -> Bool {
  three = lengths.slice(at, at + 3) else return false
  three.all(
    length => length < quick_limit and not three.any(other => is_much_shorter(length, other))
  )
}

// Marks each long enough row of quick notes that all rise or all fall.
fn find_sweeps(top: [Note], is_quick: [Bool]) -> List<Bool> {
  var is_swept = List.filled(top.size, false)
  for direction in [1, -1] {
    var from = 0
    for to in 1..=top.size {
      goes_on = to < top.size
        and is_quick[to - 1]
        and is_quick[to]
        and (top[to].key - top[to - 1].key).sign() == direction
      if goes_on { continue }
      shortest = if from == 0 { shortest_opening_sweep } else { shortest_inner_sweep }
      if to - from >= shortest { is_swept[from..to].fill(true) }
      from = to
    }
  }

  is_swept
}
