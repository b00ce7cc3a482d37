// However a take is decorated, it has to stay with its tune, and with no other.
import random
import ./differences
import ./playing { Tone, moved, night_of, other_tune, performed, plain_tune, uneven, with_slip }
import ./summaries { ideas_of, summary_of }

type Shift = Int where -7 <= it <= 7
type Percent = Int where 70 <= it <= 140

// Keeps each note on its beat, and fits that many after it. They're even, or else a quick turn at
// the end of its time.
fn decorated(edit rng: random.Rng, tune: [Tone], counts: [Int]) -> List<Tone> {
  has_turns = rng.below(2) == 0
  var flowers = List<Tone>()
  for at, tone in tune {
    even = tone.length / (counts[at] + 1)
    length = if has_turns { min(even, 120) } else { even }
    flowers.push(Tone { ..tone, length: tone.length - counts[at] * length })
    for _ in 0..counts[at] {
      key = flowers[flowers.size - 1].key + [-5, -3, -2, 2, 3, 5][rng.below(6)]
      flowers.push(Tone { key, length })
    }
  }

  flowers
}

fn divided(edit rng: random.Rng, tune: [Tone]) -> List<Tone> {
  decorated(edit rng, tune, List.filled(tune.size, 3))
}

// Whichever comes first, both are takes of one idea, straight away or as a return.
fn expect_two_takes(a: [Tone], b: [Tone]) {
  for (between, summary) in [
    (0, "0 take, 1 take"),
    (3, "0 take, 4 return | 1 take, 2 take, 3 take"),
  ] {
    others = List.filled(between, other_tune())
    for night in [[copy a] + others + [copy b], [copy b] + others + [copy a]] {
      expect summary_of(night_of(night)) == summary
    }
  }
}

type TuneSize = Int where 7 <= it <= 24
type Fitted = Int where 1 <= it <= 7

test "notes that are fitted between a tune's own never make a new idea" (
  size: TuneSize,
  most: Fitted,
  shift: Shift,
  percent: Percent,
  seed: u64,
) {
  var rng = random.new(seed)
  tune = plain_tune(edit rng, size)
  drawn = List.filled_by(size - 1, _ => rng.below(most + 1))
  for counts in [List.filled(size - 1, Int(most)), drawn] {
    flowers = moved(decorated(edit rng, tune, counts + [0]), shift, percent)
    expect_two_takes(tune, uneven(edit rng, flowers))
  }
}

type LongerSize = Int where 10 <= it <= 24

test "two takes that each have their own fitted notes are one idea" (
  size: LongerSize,
  shift: Shift,
  seed: u64,
) {
  var rng = random.new(seed)
  tune = plain_tune(edit rng, size)
  var first = List<Int>(), second = List<Int>(), spare = size - 10
  for _ in 1..size {
    (a, b) = (rng.below(4), rng.below(4))
    fits = min(a, b) <= spare
    if fits { spare -= min(a, b) }
    first.push(a)
    second.push(if fits { b } else { 0 })
  }

  (one, other) = (decorated(edit rng, tune, first + [0]), decorated(edit rng, tune, second + [0]))

  // README.md's limit leaves out a plainer take whose own notes are lost in a sweep or the like.
  plainer = Melody(performed(if one.size < other.size { one } else { other })).voice
  if not plainer.has_set_aside(0, plainer.size()) { expect_two_takes(one, moved(other, shift)) }
}

// Of a hundred tunes of 16 to 24 notes, counts those whose two playings are one idea.
fn count_joined(play: fn(edit random.Rng, [Tone]) -> List<List<Tone>>) -> Int {
  var rng = random.new(1), joined = 0
  for n in 0..100 {
    tune = plain_tune(edit rng, 16 + n % 9)
    if ideas_of(night_of(play(edit rng, tune))) == [0, 0] { joined += 1 }
  }

  joined
}

fn half_divided(edit rng: random.Rng, tune: [Tone], count: Int) -> List<Tone> {
  counts = List.filled_by(tune.size, _ => count * rng.below(2))
  decorated(edit rng, tune, counts)
}

test "a decorated take seldom makes a new idea if it also has a slip, or stops early" {
  slipped = count_joined((edit rng, tune) => {
    changed = with_slip(edit rng, tune)
    [copy tune, divided(edit rng, changed)]
  })

  shortened = count_joined((edit rng, tune) => {
    [half_divided(edit rng, tune, 1), half_divided(edit rng, tune[..tune.size * 3 / 4], 1)]
  })

  expect slipped >= 95 and shortened >= 95
}

test "another tune is another idea, however either is decorated" {
  (ours, theirs) = each((0, 3), (0, 7), (1, 1), (3, 3))
  joined = count_joined((edit rng, tune) => {
    other = plain_tune(edit rng, tune.size)
    [
      decorated(edit rng, tune, List.filled(tune.size, ours)),
      decorated(edit rng, other, List.filled(tune.size, theirs)),
    ]
  })

  expect joined <= 1
}

test "each ornament is listed after its note, even with seven on every one" {
  var rng = random.new(1)
  for _ in 0..200 {
    tune = moved(plain_tune(edit rng, 10), 0, 400)
    flowers = Melody(performed(decorated(edit rng, tune, List.filled(9, 7) + [0])))

    // An ornament that begins on the tune's next key can be listed with the next, as one
    // difference.
    if List.filled_by(9, n => flowers.voice.played.key(n * 8 + 1) == tune[n + 1].key).has(true) {
      continue
    }

    found = differences.between(Melody(performed(tune)), flowers)
    listed = found.edits.map(change => (change.at, change.added.size, change.kind == :ornament))
    expect listed == List.filled_by(9, n => (n * 8 + 1, 7, true))
  }
}
