// Some or all of a melody's notes, which can be lined up with another's.
import ./notes { Note }
import ./ornaments { Figure }
import ./pitch { Key }

// A note that only carries on a trill or a repeated key says this much about the tune. Others
// say 1.
const repetition_weight = 0.1

pub type Outline {
  pub readonly notes: List<Note>,
  pub readonly positions: List<Int>,  // where each note is in the whole melody
  pub readonly whole_size: Int,       // how many notes that has
  pub readonly pulse: F64,            // the usual time from one note to the next, in milliseconds
  pub readonly last_of_tune: Int,     // the last note, unless that's a trill's second key
  weight_before: List<F64>,           // a running total, with one more item than `notes`
  run_time_before: List<Int>,         // a running total of the time in runs that were left out
} where notes.size > 0

pub fn Outline.new(top: [Note], figures: [Figure], keeps: fn(Int) -> Bool) -> Outline {
  claim result.is_drawn_from(top)
  claim every at in 0..top.size { result.positions.has(at) == keeps(at) }
  claim if every at in 0..top.size { keeps(at) } { result.notes == top }

  positions = List.filled_by(top.size, at => at).filter(at => keeps(at))
  kept = positions.map(at => top[at])

  // This note is only here in case the trill that was left out began on its other key.
  is_spare = positions.map(at => figures[at] == :partner and not keeps(at + 1))
  of_tune = List.filled_by(kept.size, n => n).filter(n => not is_spare[n])
  Outline {
    notes: kept,
    positions,
    whole_size: top.size,
    pulse: pulse_of(of_tune.map(n => kept[n])),
    last_of_tune: of_tune[of_tune.size - 1],
    weight_before: running_weights(kept, is_spare),
    run_time_before: running_time_in_runs(top, figures, positions),
  }
}

// Each of its notes is the one at that position, and they're in order, with none twice.
pub spec fn Outline.is_drawn_from(self, top: [Note]) -> Bool {
  @positions.size == @notes.size
    and (every n, at in @positions { 0 <= at < top.size and @notes[n] == top[at] })
    and every j in 0..@positions.size {
      every i in 0..j { @positions[i] < @positions[j] }
    }
}

fn running_time_in_runs(top: [Note], figures: [Figure], kept: [Int]) -> List<Int> {
  var totals: List<Int> = [0], total = 0
  for n in 1..kept.size {
    for at in kept[n - 1] + 1..kept[n] {
      if figures[at] == :run { total += top[at + 1].start - top[at].start }
    }

    totals.push(total)
  }

  totals
}

fn running_weights(top: [Note], is_spare: [Bool]) -> List<F64> {
  var totals: List<F64> = [0.0], keys = List<Key>()
  for at, note in top {
    if not is_spare[at] { keys.push(note.key) }
    is_repetition = is_spare[at] or (keys.last_items(4) is [a, b, c, d] and (a, b) == (c, d))
    totals.push(totals[at] + if is_repetition { repetition_weight } else { 1.0 })
  }

  totals
}

// This is a median, so a long pause under the pedal doesn't move it. It's never 0.
fn pulse_of(top: [Note]) -> F64 {
  gaps = List.filled_by(top.size - 1, at => top[at + 1].start - top[at].start).sorted()
  F64(max(gaps.get(gaps.size / 2) else 1, 1))
}

// The notes in `from..to`, as an outline of their own.
pub fn Outline.slice(self, from: Int, to: Int) -> Outline {
  Outline {
    notes: @notes[from..to],
    positions: @positions[from..to],
    whole_size: @whole_size,
    pulse: pulse_of(@notes[from..to]),
    last_of_tune: min(@last_of_tune, to - 1) - from,
    weight_before: @weight_before[from..=to],
    run_time_before: @run_time_before[from..to],
  }
}

pub fn Outline.size(self) -> Int { @notes.size }
pub fn Outline.key(self, at: Int) -> Key { @notes[at].key }

// How much the notes in `from..to` say about the tune.
pub fn Outline.weight(self, from: Int, to: Int) -> F64 { @weight_before[to] - @weight_before[from] }
pub fn Outline.total_weight(self) -> F64 { @weight(0, @size()) }

// The milliseconds from one note's start to another's.
pub fn Outline.time_between(self, from: Int, to: Int) -> Int {
  @notes[to].start - @notes[from].start
}

// How many of those milliseconds go to sweeps and flourishes that this outline leaves out.
pub fn Outline.time_in_runs(self, from: Int, to: Int) -> Int {
  @run_time_before[to] - @run_time_before[from]
}

pub fn Outline.keys(self) -> List<Int> { @notes.map(note => Int(note.key)) }

pub fn Outline.steps(self) -> List<Int> {
  List.filled_by(@size() - 1, at => @key(at + 1) - @key(at))
}

// Returns how many of these notes come before a position in the whole melody.
pub fn Outline.count_before(self, at: Int) -> Int {
  @positions.partition_point(position => position < at)
}
