import random
import ./playing { Tone, invent, moved, night_of, phrase_of, unlike_tunes, with_slip }
import ./summaries { ideas_of }

// Lists the positions of the graces in a tune whose lengths are in milliseconds.
fn graces_in(tune: Str) -> List<Int> {
  top = phrase_of(tune, beat: 1).notes
  is_grace = find(top, ornaments.find_figures(top))
  List.filled_by(top.size, at => at).filter(at => is_grace[at])
}

test graces_in {
  "C4:500 E4:100 D4:150 G4:500"           => [1]
  "C4:500 E4:101 D4:500 G4:500"           => []
  "C4:500 E4:100 D4:149 G4:500"           => []
  "C4:500 G4:60 E4:60 A4:60 F4:60 D4:500" => [1, 2, 3, 4]
  "B4:60 G4:60 E4:60 A4:60 F4:60 D4:500"  => []
  "E4:50 D4:90 G4:50 F4:90 A4:50 G4:500"  => [0, 2, 4]
  "C4:500 D4:500 E4:60"                   => []
}

test "strokes and the end of a flourish aren't graces, but a tremolo may have one" {
  expect graces_in("C4:500 E4:90 E4:90 D4:500") == []
  expect graces_in("C4:500 E4:60 {"D4:90 ".repeat(6)} G4:500") == [1]
  expect graces_in("C4:900 G4:105 E4:105 A4:105 F4:95 B4:95 D4:500") == []
}

test "a note starts where it would have without its grace, on the beat or before it" {
  top = phrase_of(
    each("C4:500 E4:70 D4:180 G4:250 A4:500", "C4:430 E4:70 D4:250 G4:250 A4:500"),
    beat: 1,
  ).notes
  expect left_without(top, [false, true, false, false, false]).map(note => note.start)
    == [0, 500, 750, 1000]
}

type GraceLength = Int where 30 <= it <= 90
type ShortTune = Int where 4 <= it <= 12

// A grace is a step or two from its note, and takes its time from that or from the one before.
fn with_graces(edit rng: random.Rng, tune: [Tone], length: Int) -> List<Tone> {
  (is_on_beat, rarity) = (rng.below(2) == 0, 1 + rng.below(2))
  var graced = List<Tone>()
  for tone in tune {
    if rng.below(rarity) > 0 {
      graced.push(tone)
      continue
    }

    if not is_on_beat and graced.size > 0 { graced[graced.size - 1].length -= length }
    graced.push(Tone { key: tone.key + [-2, 2, 3][rng.below(3)], length })
    graced.push(Tone {
      ..tone,
      length: if is_on_beat { tone.length - length } else { tone.length },
    })
  }

  graced
}

test "a take that's a return without its graces is one with them, whichever takes have them" (
  size: ShortTune,
  length: GraceLength,
  seed: u64,
) {
  expect_graced_returns(size, length, seed)
}

test "a return with a slip, which only matches by its beats, is still one with graces" {
  expect_graced_returns(9, 30, u64.max_value())
}

fn expect_graced_returns(size: Int, length: Int, seed: u64) {
  var rng = random.new(seed)
  [tune, other] = unlike_tunes(edit rng, 2, size) else panic("two were asked for")
  for again in [moved(tune, 0), moved(tune, 2, 120), with_slip(edit rng, tune)] {
    if ideas_of(night_of([tune, other, other, other, again]))[4] != 0 { continue }
    (first, last) = (with_graces(edit rng, tune, length), with_graces(edit rng, again, length))
    for (before, after) in [(tune, last), (first, again), (first, last)] {
      expect ideas_of(night_of([before, other, other, other, after]))[4] == 0
    }
  }
}

test "tunes that begin alike aren't one idea for having the same graces" (
  length: GraceLength,
  seed: u64,
) {
  var rng = random.new(seed)
  opening = invent(edit rng, 5).map(tone => Tone { ..tone, length: 500 })
  endings =
    [[80, 73, 78, 85], [49, 54, 46, 42]].map(keys => keys.map(key => Tone { key, length: 500 }))
  graced = with_graces(edit rng, opening, length)
  expect ideas_of(night_of(endings.map(ending => graced + ending)))
    == ideas_of(night_of(endings.map(ending => opening + ending)))
}

test "a tune stays one idea when it's played so fast that its short notes are graces" (seed: u64) {
  var rng = random.new(seed)
  tune = invent(edit rng, 10)
  slow = List.filled_by(tune.size, at => Tone { ..tune[at], length: [750, 250][at % 2] })
  slipped = with_slip(edit rng, moved(slow, 2))
  fast = moved(slipped, 0, 35)

  // A tune that only rocks between two keys may be lost by a slip, at any tempo.
  if ideas_of(night_of([slow, slipped])) != [0, 0] { return }
  expect ideas_of(night_of([slow, fast])) == [0, 0] and ideas_of(night_of([fast, slow])) == [0, 0]
}
