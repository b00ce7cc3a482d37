// Wherever an attempt breaks off in a run, it has to stay with its tune, and with no other.
import random
import ./index
import ./playing { Tone, moved, night_of, other_tune, plain_tune, uneven }
import ./summaries { ideas_of, summary_of }

type Shift = Int where -7 <= it <= 7
type Percent = Int where 70 <= it <= 140
type OpeningSize = Int where 1 <= it <= 9
type RunSize = Int where 5 <= it <= 16
type RunGap = Int where 60 <= it <= 150

// The run is a sweep, or a flourish that has no tremolo or trill in it.
data Run { after: OpeningSize, size: RunSize, gap: RunGap, is_sweep: Bool }

// The tune has `own_notes` besides its run. Those after it leap about, so it never begins again.
const own_notes = 14
const leaps = [81, 62, 72, 54, 65, 82, 59, 73, 52, 68, 88, 63, 78]

fn Run.in_tune(self, edit rng: random.Rng) -> List<Tone> {
  tune = plain_tune(edit rng, own_notes)
  rest = List.filled_by(own_notes - @after, n => Tone { ..tune[@after + n], key: leaps[n] })
  keys = if @is_sweep {
    List.filled_by(@size, n => 41 + 2 * n)
  } else {
    plain_tune(edit rng, @size).map(tone => tone.key + 1)
  }

  tune[..@after] + keys.map(key => Tone { key, length: @gap }) + rest
}

test "a stumble anywhere in a tune's run, or after it, stays under that tune" (
  run: Run,
  shift: Shift,
  percent: Percent,
  seed: u64,
) {
  var rng = random.new(seed)
  (tune, other) = (run.in_tune(edit rng), other_tune())
  for stop in max(run.after + 1, 3)..=run.after + run.size + 4 {
    tried = uneven(edit rng, moved(tune[..stop], shift, percent))
    reached = max(run.after, stop - run.size)
    role: Text = if reached * 3 <= own_notes * 2 { "opens 0" } else { "take" }
    expect summary_of(night_of([tune, tried, tune])) == "0 take, 1 {role}, 2 take"
    expect ideas_of(night_of([tune, other, other, tried])) == [0, 1, 1, 0]
    if stop <= 7 {
      expect summary_of(night_of([tried, tune])) == "0 opens 0, 1 take"
    }

    if reached <= 7 { expect ideas_of(night_of([tried, tune], 40_000)) == [0, 0] }
  }
}

test "stumbles leave tunes that share an opening and a run under the ideas they'd have without" (
  run: Run,
  seed: u64,
) {
  if run.after > 7 { return }
  var rng = random.new(seed)
  (first, end) = (run.in_tune(edit rng), run.after + run.size)
  second = first[..end] + other_tune() + moved(other_tune(), 3)
  var takes = List<List<Tone>>(), night = List<List<Tone>>(), positions = List<Int>()
  for _ in 0..4 {
    for _ in 0..rng.below(6) {
      night.push(uneven(edit rng, first[..max(end - rng.below(run.size), 3)]))
    }

    takes.push(uneven(edit rng, [first, second][rng.below(2)]))
    positions.push(night.size)
    night.push(takes[takes.size - 1])
  }

  played = night_of(night)
  expect ideas_of(played, positions) == ideas_of(night_of(takes))
  expect index.build(played).ideas.size == index.build(night_of(takes)).ideas.size
}

test "a flourish with none of the tune before it is still an idea" {
  flourish = [72, 69, 74, 72, 76, 74, 79, 76].map(key => Tone { key, length: 125 })
  tune = other_tune().first_items(each(0, 2)) + flourish + other_tune()
  expect ideas_of(night_of([tune, moved(flourish, 2)])) == [0, 1]
  expect ideas_of(night_of([moved(flourish, 2), tune])) == [0, 1]
}

test "a stumble's length is counted without the run, unless one like it has stood as a take" {
  var rng = random.new(1)
  run = Run { after: 4, size: 8, gap: 125, is_sweep: false }
  tune = run.in_tune(edit rng)
  (tried, again) = (copy tune[..8], uneven(edit rng, tune[..8]))
  var slipped = copy tune
  slipped[5].key += 12
  expect summary_of(night_of([tune, slipped, tried])) == "0 take, 1 take, 2 opens 0"
  expect summary_of(night_of([tried, tune, again])) == "0 take, 1 take, 2 take"
}

test "a take's run counts even if that take replays a slower one, where it was no flourish" {
  var rng = random.new(1)
  run = Run { after: 2, size: 8, gap: 125, is_sweep: false }
  tune = run.in_tune(edit rng)
  expect ideas_of(night_of([moved(tune, 0, 200), tune, moved(tune[..3], 2)])) == [0, 0, 0]
}
