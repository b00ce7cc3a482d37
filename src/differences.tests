import random
import ./logs { log_of }
import ./notes
import ./phrases { Phrase }
import ./playing { AnyTune, Beats, Degree, march, over_bass, phrase_of, pressed, together, tune_of }

// The second take is a tone higher and a quarter faster, which shouldn't show up as anything else.
fn compare(before: Str, after: Str) -> Differences {
  between(Melody(phrase_of(before)), Melody(phrase_of(after, shift: 2, beat: 400)))
}

const plain = "60 64 67 69 67 62"

test "a replay differs only in key and tempo" (tones: AnyTune) {
  expect compare(tune_of(tones), tune_of(tones)) == Differences {
    shift: 2,
    speed: if tones.size > 1 { 1.25 } else { 1.0 },
    edits: [],
    longer: [],
    shorter: [],
    accompaniment: :same,
  }
}

test "making the listed edits turns any take into the next" (first: AnyTune, second: AnyTune) {
  found = compare(tune_of(first), tune_of(second))
  var keys = first.map(tone => 60 + tone.0 + found.shift)
  for change in found.edits {
    expect change.removed != change.added and keys[change.at..].starts_with(change.removed)
    keys = keys[..change.at] + change.added + keys[change.at + change.removed.size..]
  }

  expect keys == second.map(tone => 62 + tone.0)
}

test "an ornament takes no extra time, and other notes do" {
  expect compare(plain, "60 64:.5 65:.5 67 69 67 62").edits
    == [Edit { at: 2, removed: [], added: [67], kind: :ornament }]
  expect compare(plain, "60 64 65 67 69 67 62").edits
    == [Edit { at: 2, removed: [], added: [67], kind: :notes }]
  expect compare("60 64:.5 65:.5 67 69 67 62", plain).edits
    == [Edit { at: 2, removed: [67], added: [], kind: :ornament }]
}

test "tells a grace note, an upbeat and a restart apart" {
  (start, kind) = each(("59:.1", EditKind.ornament), ("59", :notes), ("60 64 67:2", :restart))
  expect compare(plain, "{start} {plain}").edits.map(change => (change.at, change.kind))
    == [(0, kind)]
  expect compare("{start} {plain}", plain).edits.map(change => (change.at, change.kind))
    == [(0, kind)]
}

test "finds a changed note and a longer ending" {
  expect compare(plain, "60 64 67 72 67 62 60 57").edits == [
    Edit { at: 3, removed: [71], added: [74], kind: :notes },
    Edit { at: 6, removed: [], added: [62, 59], kind: :notes },
  ]
}

test "a change of rhythm isn't a change of tempo" {
  found = compare(march, "G4 C5:1.5 C5:.5 D5 E5:9 D5 G5 E5 D5 C5:2")
  expect (found.longer, found.shorter, found.speed, found.edits) == ([1, 4], [2], 1.25, [])
}

type LongTones = List<(Degree, Beats)> where 6 <= it.size <= 16

test "one note that's held longer is the one difference" (tones: LongTones) {
  for at in 0..tones.size - 1 {
    var held = tones.map(((degree, beats)) => "{60 + degree}:{beats}")
    held[at] = "{60 + tones[at].0}:{tones[at].1 * 2}"
    (there, back) =
      (compare(tune_of(tones), held.join(" ")), compare(held.join(" "), tune_of(tones)))
    expect (there.longer, there.shorter, there.speed, there.edits) == ([at], [], 1.25, [])
    expect (back.longer, back.shorter, back.speed, back.edits) == ([], [at], 1.25, [])
  }
}

// These have few keys, so that a changed note is often the same as one nearby.
type FewDegrees = Int where 0 <= it <= 4
type Passage = List<(FewDegrees, Beats)> where 3 <= it.size <= 8
type NewKeys = List<FewDegrees> where 1 <= it.size <= 6

fn joined(passages: [[(FewDegrees, Beats)]]) -> List<(Degree, Beats)> {
  passages.flat_map(passage => passage.map(((degree, beats)) => (Degree(degree), beats)))
}

// Counts each note that the differences mention, where a changed note is mentioned once.
fn Differences.notes_listed(self) -> Int {
  @edits.sum(change => max(change.removed.size, change.added.size)) + @longer.size + @shorter.size
}

test "new keys in the same rhythm are listed as just those, or as something simpler" (
  opening: Passage,
  rest: Passage,
  keys: NewKeys,
) {
  tones = joined([opening, rest, opening])
  for at in 0..=tones.size - keys.size {
    var changed = copy tones
    for n, key in keys { changed[at + n].0 = key }
    found = compare(tune_of(tones), tune_of(changed))
    count = List.filled_by(tones.size, n => tones[n] != changed[n]).count(differs => differs)

    is_as_played = found.shift.abs() <= 2
      and found.notes_listed() == count
      and found.is_rhythm_kept()
      and found.edits.all(change => change.removed.size == change.added.size)

    // Of two accounts that are as simple, NOTES.md prefers the one in the nearer key.
    is_simpler = found.edits.size <= 1 or (found.notes_listed(), found.shift.abs()) < (count, 2)
    expect is_as_played or is_simpler
  }
}

test "notes that come or go together, anywhere, are one difference" (
  opening: Passage,
  middle: Passage,
  rest: Passage,
) {
  for size in 1..=middle.size {
    (long, short) =
      (tune_of(joined([opening, middle[..size], rest])), tune_of(joined([opening, rest])))
    for found in [compare(long, short), compare(short, long)] {
      expect found.edits.size == 1 and found.notes_listed() == size
    }
  }
}

test "a cut is placed by the rhythm, where the keys would let it be at the end" {
  found = compare("60 60 60 61 62 60 61:3 62:2 60", "60 60 60 61:3 62:2 60")
  expect (found.edits.size, found.notes_listed(), found.speed) == (1, 3, 1.25)
}

test "changed keys are preferred to a new tempo that happens to match more of them" {
  found = compare("60:2 60:2 61 60 60 60 60:2 60:2 61", "61:2 61:2 60 60 60 60 60:2 60:2 61")
  expect (found.edits.size, found.notes_listed(), found.speed) == (1, 3, 1.25)
}

test "a bass is compared in the new key" {
  over_c = Melody(Phrase { notes: notes.pair(log_of("0 on C3; 0 on G4")) })
  over_d = Melody(Phrase { notes: notes.pair(log_of("0 on A4; 0 on D3")) })
  over_e = Melody(Phrase { notes: notes.pair(log_of("0 on E3; 0 on G4")) })
  expect between(over_c, over_d).accompaniment == :same
  expect between(over_c, over_e).accompaniment == :notes
}

// Plays the march over these keys, which are `gap` milliseconds apart.
fn march_over(keys: [Int], gap: Int) -> Melody {
  under = List.filled_by(keys.size, at => notes.Note {
    key: keys[at],
    start: at * gap,
    end: at * gap + 100,
    is_guessed: false,
    line: 1,
  })

  Melody(Phrase { notes: (phrase_of(march).notes + under).sorted_by(note => note.start) })
}

test "the same bass notes in another order are a new accompaniment" {
  (first, second) = (march_over([48, 41, 43, 45, 48], 1000), march_over([45, 48, 48, 41, 43], 1000))
  expect between(first, second).accompaniment == :notes
}

type BassKey = Int where 40 <= it <= 43
type BassLine = List<BassKey> where it.size <= 12

test "an accompaniment is the same only if its keys come in the same order" (
  first: BassLine,
  other: BassLine,
  seed: u64,
) {
  var shuffled = copy first, rng = random.new(seed)
  rng.shuffle(edit shuffled)
  second = each(shuffled, other)
  gap = each(400, 300)
  (before, after) = (march_over(first, 400), march_over(second, gap))

  // At the shorter gap, the third note is 200 ms early.
  timing: accompaniment.Change = if gap == 300 and first.size >= 3 { :rhythm } else { :same }
  expect between(before, after).accompaniment == if first == second { timing } else { :notes }
}

test "an accompanying chord's keys may land in any order" {
  (gap, change) = each((0, accompaniment.Change.same), (25, :same), (26, :notes))
  (upward, downward) = (march_over([40, 43, 48], gap), march_over([48, 43, 40], gap))
  expect between(upward, downward).accompaniment == change
}

test "an opening that comes or goes is the one difference" (opening: AnyTune, rest: AnyTune) {
  (whole, later) = (tune_of(opening + rest), tune_of(rest))
  keys = opening.map(tone => 60 + tone.0)
  is_added = each(true, false)
  (before, after) = if is_added { (later, whole) } else { (whole, later) }
  found = between(Melody(phrase_of(before)), Melody(phrase_of(after, beat: 400)))
  expect (found.shift, found.longer, found.shorter) == (0, [], [])
  expect found.edits.map(change => (change.at, change.removed + change.added)) == [(0, keys)]
  expect found.edits[0].removed.is_empty() == is_added

  // In another key, the shorter take may as well be how the longer one begins.
  moved = compare(before, after)
  expect (moved.edits.size, moved.longer, moved.shorter) == (1, [], [])
  if steps_in((opening + rest)[..rest.size]) != steps_in(rest) {
    expect (moved.shift, moved.edits[0].at) == (2, 0)
  }
}

type NearKey = Int where 60 <= it <= 64
type Step = Int where -1 <= it <= 1
type Count = Int where 1 <= it <= 7

// A run or a repeated key, which is a sweep or a tremolo if it's quick and long enough.
data Figure { key: NearKey, step: Step, count: Count, is_quick: Bool }
type Figures = List<Figure> where 1 <= it.size <= 5

test "an opening that's cut from among sweeps and tremolos is the one difference" (
  figures: Figures,
) {
  whole = figures.flat_map(figure => List.filled_by(figure.count, n => {
    "{figure.key + n * figure.step}:{if figure.is_quick { 0.2 } else { 1.0 }}"
  }))

  keys = phrase_of(whole.join(" ")).notes.map(note => Int(note.key))
  beat = each(500, 400, 250)
  for cut in 1..whole.size {
    (long, short) = (whole.join(" "), whole[cut..].join(" "))
    for (first, second) in [(long, short), (short, long)] {
      (before, after) = (Melody(phrase_of(first)), Melody(phrase_of(second, beat: beat)))
      found = between(before, after)
      expect (found.shift, found.longer, found.shorter) == (0, [], [])

      // README.md has this exception: on one or two keys, tremolos are preferred to a new tempo.
      are_tremolos = 0.95 < found.speed < 1.05 and found.edits.all(change => change.is_tremolo())
      if beat != 500 and voice.is_mostly_tremolo(before.voice, after.voice) and are_tremolos {
        continue
      }

      expect found.edits.map(change => change.removed.size + change.added.size) == [cut]

      // The shorter take may as well be how the longer one begins.
      expect found.edits[0].at == 0 or keys.starts_with(keys[cut..])
    }
  }
}

test "starting inside an ornament is one difference, and leaves the tempo as it was" {
  (opening, rest) = each(
    ("60:.2", "60:.2 60:.2 60 59 58"),
    ("62:.2", "62:.2 62:.2 63:.2 64:.2 65:.2 66:.2 64 65"),
    ("61 62 63 60:.2", "61:.2 62:.2 63:.2 64:.2"),
    ("60 63:.2", "63:.2 63:.2"),
  )
  found = between(Melody(phrase_of("{opening} {rest}")), Melody(phrase_of(rest, beat: 250)))
  expect (found.speed, found.longer, found.shorter) == (2.0, [], [])
  expect found.edits.map(change => (change.at, change.removed.size))
    == [(0, opening.words().count())]
}

fn steps_in(tones: [(Degree, Beats)]) -> List<Int> { tones.map(tone => tone.0 - tones[0].0) }

test "an opening's accompaniment comes and goes with it" {
  whole = Melody(over_bass(phrase_of("D5 A4 {march}"), [0, 1000, 3000]))
  later = Melody(over_bass(phrase_of(march), [0, 2000]))
  expect between(whole, later).accompaniment == :same
  expect between(later, whole).accompaniment == :same
  thinner = Melody(over_bass(phrase_of(march), [2000]))
  expect between(whole, thinner).accompaniment == :notes
}

test "a key that's held over both takes doesn't go with the opening" {
  (whole, later) = (phrase_of("D5 A4 {march}").notes, phrase_of(march).notes)
  before = Melody(together(whole + [pressed(88, 0, 7000), pressed(36, 500, 900)]))
  after = Melody(together(later + [pressed(88, 0, 6000)]))
  expect between(before, after).accompaniment == :same
}

type Drone = Int where 30 <= it <= 39 or 84 <= it <= 96
type OpeningBass = List<BassKey> where 1 <= it.size <= 4

test "an opening's bass goes with it, whatever key is held above or below" (
  drone: Drone,
  early: OpeningBass,
  bass: BassLine,
) {
  opening = "D5 A4 E5 B4"
  rest = phrase_of(march, start: 2000).notes
    + List.filled_by(bass.size, at => pressed(bass[at], 2000 + at * 400, 2100 + at * 400))
  lead_in = phrase_of(opening).notes
    + List.filled_by(early.size, at => pressed(early[at], at * 500, at * 500 + 100))
  whole = Melody(together([pressed(drone, 0, 8000)] + lead_in + rest))

  // The held key may go with the opening too, but another in its place is a change.
  (keys, change) =
    each<(List<Int>, accompaniment.Change)>(([drone], :same), ([], :same), ([drone - 1], :notes))
  held = keys.map(key => pressed(key, 2000, 8000))
  later = Melody(together(held + rest))
  expect between(whole, later).accompaniment == change
  expect between(later, whole).accompaniment == change
}
