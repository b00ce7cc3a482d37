// However a take is decorated or broken off, it has to stay with its tune, and with no other.
import random
import ./differences
import ./index
import ./playing { Tone, invent, moved, night_of, performed, uneven, with_slip }
import ./summaries { ideas_of, summary_of }

type Shift = Int where -7 <= it <= 7
type Percent = Int where 70 <= it <= 140

// No key is played twice running, and the tune never rocks between two.
fn plain_tune(edit rng: random.Rng, size: Int) -> List<Tone> {
  loop {
    tune = invent(edit rng, size)
    keys = tune.map(tone => tone.key)
    rocks = List.filled_by(size - 3, at => keys[at..at + 2] == keys[at + 2..at + 4]).has(true)
    if not rocks { return moved(tune, 0, 160) }
  }
}

// Keeps each note on its beat, and fits that many after it. They're even, or else a quick turn at
// the end of its time.
fn decorated(edit rng: random.Rng, tune: [Tone], counts: [Int]) -> List<Tone> {
  has_turns = rng.below(2) == 0
  var flowers = List<Tone>()
  for at, tone in tune {
    even = tone.length / (counts[at] + 1)
    length = if has_turns { min(even, 120) } else { even }
    flowers.push(Tone { ..tone, length: tone.length - counts[at] * length })
    for _ in 0..counts[at] {
      key = flowers[flowers.size - 1].key + [-5, -3, -2, 2, 3, 5][rng.below(6)]
      flowers.push(Tone { key, length })
    }
  }

  flowers
}

fn divided(edit rng: random.Rng, tune: [Tone]) -> List<Tone> {
  decorated(edit rng, tune, List.filled(tune.size, 3))
}

// No tune here is like this one.
fn other_tune() -> List<Tone> {
  [40, 91, 45, 86, 38, 97, 51, 80, 33].map(key => Tone { key, length: 400 })
}

// Whichever comes first, both are takes of one idea, straight away or as a return.
fn expect_two_takes(a: [Tone], b: [Tone]) {
  for (between, summary) in [
    (0, "0 take, 1 take"),
    (3, "0 take, 4 return | 1 take, 2 take, 3 take"),
  ] {
    others = List.filled(between, other_tune())
    for night in [[copy a] + others + [copy b], [copy b] + others + [copy a]] {
      expect summary_of(night_of(night)) == summary
    }
  }
}

type TuneSize = Int where 7 <= it <= 24
type Fitted = Int where 1 <= it <= 7

test "notes that are fitted between a tune's own never make a new idea" (
  size: TuneSize,
  most: Fitted,
  shift: Shift,
  percent: Percent,
  seed: u64,
) {
  var rng = random.new(seed)
  tune = plain_tune(edit rng, size)
  drawn = List.filled_by(size - 1, _ => rng.below(most + 1))
  for counts in [List.filled(size - 1, Int(most)), drawn] {
    flowers = moved(decorated(edit rng, tune, counts + [0]), shift, percent)
    expect_two_takes(tune, uneven(edit rng, flowers))
  }
}

type LongerSize = Int where 10 <= it <= 24

test "two takes that each have their own fitted notes are one idea" (
  size: LongerSize,
  shift: Shift,
  seed: u64,
) {
  var rng = random.new(seed)
  tune = plain_tune(edit rng, size)
  var first = List<Int>(), second = List<Int>(), spare = size - 10
  for _ in 1..size {
    (a, b) = (rng.below(4), rng.below(4))
    fits = min(a, b) <= spare
    if fits { spare -= min(a, b) }
    first.push(a)
    second.push(if fits { b } else { 0 })
  }

  (one, other) = (decorated(edit rng, tune, first + [0]), decorated(edit rng, tune, second + [0]))

  // README.md's limit leaves out a plainer take whose own notes are lost in a sweep or the like.
  plainer = Melody(performed(if one.size < other.size { one } else { other }))
  if not plainer.has_ornament(0, plainer.size()) { expect_two_takes(one, moved(other, shift)) }
}

// Of a hundred tunes of 16 to 24 notes, counts those whose two playings are one idea.
fn count_joined(play: fn(edit random.Rng, [Tone]) -> List<List<Tone>>) -> Int {
  var rng = random.new(1), joined = 0
  for n in 0..100 {
    tune = plain_tune(edit rng, 16 + n % 9)
    if ideas_of(night_of(play(edit rng, tune))) == [0, 0] { joined += 1 }
  }

  joined
}

fn half_divided(edit rng: random.Rng, tune: [Tone], count: Int) -> List<Tone> {
  counts = List.filled_by(tune.size, _ => count * rng.below(2))
  decorated(edit rng, tune, counts)
}

test "a decorated take seldom makes a new idea if it also has a slip, or stops early" {
  slipped = count_joined((edit rng, tune) => {
    changed = with_slip(edit rng, tune)
    [copy tune, divided(edit rng, changed)]
  })

  shortened = count_joined((edit rng, tune) => {
    [half_divided(edit rng, tune, 1), half_divided(edit rng, tune[..tune.size * 3 / 4], 1)]
  })

  expect slipped >= 95 and shortened >= 95
}

test "another tune is another idea, however either is decorated" {
  (ours, theirs) = each((0, 3), (0, 7), (1, 1), (3, 3))
  joined = count_joined((edit rng, tune) => {
    other = plain_tune(edit rng, tune.size)
    [
      decorated(edit rng, tune, List.filled(tune.size, ours)),
      decorated(edit rng, other, List.filled(tune.size, theirs)),
    ]
  })

  expect joined <= 1
}

test "each ornament is listed after its note, even with seven on every one" {
  var rng = random.new(1)
  for _ in 0..200 {
    tune = moved(plain_tune(edit rng, 10), 0, 400)
    flowers = Melody(performed(decorated(edit rng, tune, List.filled(9, 7) + [0])))

    // An ornament that begins on the tune's next key can be listed with the next, as one
    // difference.
    if List.filled_by(9, n => flowers.played.key(n * 8 + 1) == tune[n + 1].key).has(true) {
      continue
    }

    found = differences.between(Melody(performed(tune)), flowers)
    listed = found.edits.map(change => (change.at, change.added.size, change.kind == :ornament))
    expect listed == List.filled_by(9, n => (n * 8 + 1, 7, true))
  }
}

type OpeningSize = Int where 1 <= it <= 9
type RunSize = Int where 5 <= it <= 16
type RunGap = Int where 60 <= it <= 150

// The run is a sweep, or a flourish that has no tremolo or trill in it.
data Run { after: OpeningSize, size: RunSize, gap: RunGap, is_sweep: Bool }

// The tune has `own_notes` besides its run. Those after it leap about, so it never begins again.
const own_notes = 14
const leaps = [81, 62, 72, 54, 65, 82, 59, 73, 52, 68, 88, 63, 78]

fn Run.in_tune(self, edit rng: random.Rng) -> List<Tone> {
  tune = plain_tune(edit rng, own_notes)
  rest = List.filled_by(own_notes - @after, n => Tone { ..tune[@after + n], key: leaps[n] })
  keys = if @is_sweep {
    List.filled_by(@size, n => 41 + 2 * n)
  } else {
    plain_tune(edit rng, @size).map(tone => tone.key + 1)
  }

  tune[..@after] + keys.map(key => Tone { key, length: @gap }) + rest
}

test "a stumble anywhere in a tune's run, or after it, stays under that tune" (
  run: Run,
  shift: Shift,
  percent: Percent,
  seed: u64,
) {
  var rng = random.new(seed)
  (tune, other) = (run.in_tune(edit rng), other_tune())
  for stop in max(run.after + 1, 3)..=run.after + run.size + 4 {
    tried = uneven(edit rng, moved(tune[..stop], shift, percent))
    reached = max(run.after, stop - run.size)
    role: Text = if reached * 3 <= own_notes * 2 { "opens 0" } else { "take" }
    expect summary_of(night_of([tune, tried, tune])) == "0 take, 1 {role}, 2 take"
    expect ideas_of(night_of([tune, other, other, tried])) == [0, 1, 1, 0]
    if stop <= 7 {
      expect summary_of(night_of([tried, tune])) == "0 opens 0, 1 take"
    }

    if reached <= 7 { expect ideas_of(night_of([tried, tune], 40_000)) == [0, 0] }
  }
}

test "stumbles leave tunes that share an opening and a run under the ideas they'd have without" (
  run: Run,
  seed: u64,
) {
  if run.after > 7 { return }
  var rng = random.new(seed)
  (first, end) = (run.in_tune(edit rng), run.after + run.size)
  second = first[..end] + other_tune() + moved(other_tune(), 3)
  var takes = List<List<Tone>>(), night = List<List<Tone>>(), positions = List<Int>()
  for _ in 0..4 {
    for _ in 0..rng.below(6) {
      night.push(uneven(edit rng, first[..max(end - rng.below(run.size), 3)]))
    }

    takes.push(uneven(edit rng, [first, second][rng.below(2)]))
    positions.push(night.size)
    night.push(takes[takes.size - 1])
  }

  played = night_of(night)
  expect ideas_of(played, positions) == ideas_of(night_of(takes))
  expect index.build(played).ideas.size == index.build(night_of(takes)).ideas.size
}

test "a flourish with none of the tune before it is still an idea" {
  flourish = [72, 69, 74, 72, 76, 74, 79, 76].map(key => Tone { key, length: 125 })
  tune = other_tune().first_items(each(0, 2)) + flourish + other_tune()
  expect ideas_of(night_of([tune, moved(flourish, 2)])) == [0, 1]
  expect ideas_of(night_of([moved(flourish, 2), tune])) == [0, 1]
}

test "a stumble's length is counted without the run, unless one like it has stood as a take" {
  var rng = random.new(1)
  run = Run { after: 4, size: 8, gap: 125, is_sweep: false }
  tune = run.in_tune(edit rng)
  (tried, again) = (copy tune[..8], uneven(edit rng, tune[..8]))
  var slipped = copy tune
  slipped[5].key += 12
  expect summary_of(night_of([tune, slipped, tried])) == "0 take, 1 take, 2 opens 0"
  expect summary_of(night_of([tried, tune, again])) == "0 take, 1 take, 2 take"
}

test "a take's run counts even if that take replays a slower one, where it was no flourish" {
  var rng = random.new(1)
  run = Run { after: 2, size: 8, gap: 125, is_sweep: false }
  tune = run.in_tune(edit rng)
  expect ideas_of(night_of([moved(tune, 0, 200), tune, moved(tune[..3], 2)])) == [0, 0, 0]
}
