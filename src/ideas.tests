import random
import ./index
import ./log { Action, Event, Log }
import ./logs { Move, Wait, log_of_moves }
import ./notes
import ./playing {
  AnyTune, Tone, invent, jasmine, march, night_of, phrase_of, river, spaced_night, tune_of, uneven,
}
import ./summaries { ideas_of }

fn group_phrases(played: [Phrase]) -> List<List<Int>> {
  group(played, played.map(phrase => Melody(phrase)))
}

// Each tune is played a semitone higher and a little faster than the one before.
fn group_tunes(tunes: [Str]) -> List<List<Int>> {
  group_phrases(List.filled_by(tunes.size, at => phrase_of(tunes[at], at, 600 - 37 * at)))
}

const ornamented =
  "E4 E4:.5 G4:.4 B4:.1 A4:.5 C5:.25 D5:.25 C5:.5 A4:.5 G4:.8 A4:.1 E4:.1 G4:.5 A4:.5 G4:2"

test "tells tunes apart, and knows one when it comes back" {
  expect group_tunes([]) == []
  expect group_tunes([jasmine, river, march, river, jasmine]) == [[0, 4], [1, 3], [2]]
}

test "ornaments don't make a new idea, whichever comes first" {
  expect group_tunes([jasmine, river, ornamented]) == [[0, 2], [1]]
  expect group_tunes([ornamented, river, jasmine]) == [[0, 2], [1]]
}

test "an ornament on every note doesn't make a new idea, even in a short motif" {
  expect group_tunes(["C4 E4 G4 A4 G4", "C4:.5 D4:.5 E4:.5 F4:.5 G4:.5 C5:.5 A4:.5 C5:.5 G4"])
    == [[0, 1]]
  expect group_tunes(["C4 G4 E4", "C4:.9 A4:.1 G4 E4"]) == [[0, 1]]
}

test "a wrong note, a new ending or carrying on doesn't make a new idea" {
  other = each(
    "G4 C5 C5 D5 F5:2 D5 G5 E5 D5 C5:2",
    "G4 C5 C5 D5 E5:2 D5 G5 A5 B5 C6:2",
    "{march} {river}",
  )
  expect group_tunes([march, other]) == [[0, 1]]
}

test "holding the first note doesn't make a new idea" {
  expect group_tunes([march, "G4:30 C5 C5 D5 E5:2 D5 G5 E5 D5 C5:2"]) == [[0, 1]]
}

type Times = Int where 2 <= it <= 2000

test "holding any one note for any time doesn't make a new idea" (seed: u64, times: Times) {
  var rng = random.new(seed)
  lengths = List.filled_by(10, _ => 1 + rng.below(4))
  keys = phrase_of(each(march, jasmine)).notes.map(note => note.key)
  plain = List.filled_by(10, at => "{keys[at]}:{lengths[at]}")
  for at in 0..plain.size {
    var held = copy plain
    held[at] = "{keys[at]}:{lengths[at] * times}"
    expect group_tunes([plain.join(" "), held.join(" ")]) == [[0, 1]]
    expect group_tunes([held.join(" "), plain.join(" ")]) == [[0, 1]]
  }
}

test "starting at the eleventh note of twenty-six doesn't make a new idea" {
  opening = "C4:1.5 A3:.5 C4:.5 C4:.5 C4 G4:2 E4:1.5 G4:.5 E4 G4:.5"
  rest = "G4:.5 D5:.5 A4:.5 C5:2 A4:.5 D4:.25 C4:.25 G3:2 D4 G4 C4 E4:.5 D4:.25 E4:.25 C4 A3"
  expect group_tunes(["{opening} {rest}", rest]) == [[0, 1]]
}

test "starting where the tune rocks between two keys doesn't make a new idea" {
  rest = "57 59 57:3 59:3 58:3"
  expect group_tunes(["59 59:3 59 59:2 {rest}", rest]) == [[0, 1]]
}

type TuneSize = Int where 9 <= it <= 80

fn wandering_tune(edit rng: random.Rng, size: Int) -> List<Text> {
  var tune = List<Text>(), key = 60
  for _ in 0..size {
    key = (key + rng.below(5) - 2).clamp(54, 66)
    tune.push("{key}:{1 + rng.below(3)}")
  }

  tune
}

test "starting anywhere in the first half doesn't make a new idea" (size: TuneSize, seed: u64) {
  var rng = random.new(seed)
  whole = wandering_tune(edit rng, size)
  for cut in 1..=(size - 1) / 2 {
    expect group_tunes([whole.join(" "), whole[cut..].join(" ")]) == [[0, 1]]
    expect group_tunes([whole[cut..].join(" "), whole.join(" ")]) == [[0, 1]]
  }
}

test "starting in the first half doesn't make a new idea, even with a slip later on" {
  whole = phrase_of("{jasmine} {river} {march}").notes
    .map(note => "{note.key}:{F64(note.length()) / 500.0}")
  for cut in 1..15 {
    for slip in 5..whole.size - cut {
      var later = copy whole[cut..]
      later[slip] = "Bb4"
      expect group_tunes([whole.join(" "), later.join(" ")]) == [[0, 1]]
      expect group_tunes([later.join(" "), whole.join(" ")]) == [[0, 1]]
    }
  }
}

test "the last half of a tune, or less, is an idea of its own" {
  later = "{river} F#5 Bb3"
  expect group_tunes(["{jasmine} {march} {later}", later]) == [[0], [1]]
}

test "two tunes aren't alike just because both have a trill" {
  trill = "G4:.15 A4:.15 ".repeat(7)
  expect group_tunes(["C4 E4 {trill} D5 C5", "F5:2 B3:.5 {trill} Eb4"]) == [[0], [1]]
  expect group_tunes([trill, river, "G4:.16 A4:.15 {trill}"]) == [[0, 2], [1]]
}

test "the same steps in a very different rhythm are another idea" {
  expect group_tunes([march, "G4:3 C5:.5 C5:2 D5:.25 E5:.25 D5:3 G5:.5 E5:2 D5:.25 C5"])
    == [[0], [1]]
}

test "an opening that two ideas share doesn't merge them" {
  other = "G4 C5 C5 D5 A4:.5 F4:.5 F#4:3 B3:.5 Eb4:.5 Bb4 Ab3"
  expect group_tunes([march, "G4 C5 C5 D5", other, "G4 C5 C5 D5"]) == [[0], [1, 2, 3]]
}

test "a replay stays with its phrase, whatever comes between" (tunes: List<AnyTune>, choice: u8) {
  if tunes.is_empty() { return }
  chosen = Int(choice) % tunes.size
  replay = phrase_of(tune_of(tunes[chosen]), shift: 7, beat: 217)
  found = group_phrases(tunes.map(tones => phrase_of(tune_of(tones))) + [replay])
  expect found.flatten().sorted() == List.filled_by(tunes.size + 1, at => at)
  expect found.any(idea => idea.has(chosen) and idea.has(tunes.size))
}

fn transposed(action: Action, shift: Int) -> Action {
  match action {
    :press(key) => :press(key + shift)
    :release(key) => :release(key + shift)
    :pedal_down | :pedal_up => action
  }
}

test "a log with chords and lost releases stays one idea when replayed" (
  moves: List<(Wait, Move)>,
) {
  // The pedal makes it one phrase, and the first two notes make it more than a chord.
  opening: List<(Wait, Move)> = [
    (:at_once, :pedal_down),
    (:at_once, :press(60)),
    (:a_beat, :press(61)),
  ]
  body = opening + moves.filter(((_, move)) => move is not :pedal_up) + [(:a_beat, :pedal_up)]
  original = log_of_moves(body)
  start = original.events[body.size - 1].time * 2 + 5000
  var night = copy original
  for event in original.events {
    night.add(Event {
      ..event,
      time: start + event.time * 3 / 7,
      action: transposed(event.action, 6),
    })
  }

  expect group_phrases(phrases.cut(night, notes.pair(night), 1500)) == [[0, 1]]
}

// Plays the second tune `gap` milliseconds after the first has ended.
fn pair_of(first: Str, second: Str, gap: Int = 500, beat: Int = 500) -> List<Phrase> {
  earlier = phrase_of(first)
  [earlier, phrase_of(second, 0, beat, earlier.notes[earlier.notes.size - 1].end + gap)]
}

fn is_match(pair: [Phrase]) -> Bool { are_one_idea(Melody(pair[0]), Melody(pair[1])) }

test "two takes are one idea, and so are a take and its false start, either way round" {
  other = each(jasmine, ornamented, "E4 E4:.5 G4:.5 A4:.5")
  expect is_match(pair_of(jasmine, other)) and is_match(pair_of(other, jasmine))
  expect not is_match(pair_of(river, other))
}

test "two melodies need three notes each to be one idea" {
  expect not is_match(pair_of("G4 C5", each("G4 C5", march)))
  expect not is_match(pair_of(march, "G4 C5"))
  expect is_match(pair_of("G4 C5 C5", each("G4 C5 C5", march)))
}

const swept_march = "C3:.1 D3:.1 E3:.1 G3:.1 A3:.1 C4:.1 {march}"

test "a false start that breaks off in a sweep counts, if the take follows within 30 s" {
  opening = "C3:.1 D3:.1 E3:.1 G3:.1"
  expect is_match(pair_of(opening, swept_march, 30_000))
  expect not is_match(pair_of(opening, swept_march, 30_001))
}

// Plays some of the tune's opening, perhaps with a wrong note.
fn attempt_at(edit rng: random.Rng, tune: Str) -> Text {
  var words = tune.words().map(word => "{word}")
  if rng.below(2) == 0 { words.truncate(1 + rng.below(8)) }
  if rng.below(3) == 0 { words[rng.below(words.size)] = "Bb4" }
  words.join(" ")
}

test "two melodies are one idea just when an index of those two says so" (seed: u64) {
  var rng = random.new(seed)
  tunes: List<Text> = [jasmine, ornamented, march, swept_march, "{"G4:.2 ".repeat(6)} {march}"]
  for first in tunes {
    for second in tunes {
      (earlier, later) = (attempt_at(edit rng, first), attempt_at(edit rng, second))
      pair = pair_of(earlier, later, [500, 40_000][rng.below(2)], [20, 300, 500][rng.below(3)])
      found = index.build(pair)
      expect is_match(pair)
        == (found.ideas is [[a, b]] and a.tune.size() >= 3 and b.tune.size() >= 3)
    }
  }
}

type OpeningSize = Int where 3 <= it <= 7

test "openings played alone leave the tunes under the ideas that they'd have without" (
  size: OpeningSize,
  seed: u64,
) {
  var rng = random.new(seed)
  opening = invent(edit rng, size)
  tunes = List.filled_by(3, _ => opening + invent(edit rng, 8 + rng.below(8)))
  for _ in 0..10 {
    var takes = List<List<Tone>>(), night = List<List<Tone>>(), positions = List<Int>()
    is_exact = rng.below(2) == 0
    for _ in 0..5 {
      for _ in 0..rng.below(6) {
        tried = opening.first_items(3 + rng.below(5))
        night.push(if is_exact { copy tried } else { uneven(edit rng, tried) })
      }

      takes.push(uneven(edit rng, tunes[rng.below(tunes.size)]))
      positions.push(night.size)
      night.push(takes[takes.size - 1])
    }

    expect ideas_of(night_of(night, [3000, 40_000][rng.below(2)]), positions)
      == ideas_of(night_of(takes))
  }
}

test "an opening stays with the first tune that carries it on, even one that's known" {
  other = "G4 C5 C5 D5 A4:.5 F4:.5 F#4:3 B3:.5 Eb4:.5 Bb4 Ab3"
  again = each(march, "G4:1.05 C5 C5 D5 E5:2 D5 G5 E5 D5 C5:2")
  tunes: List<Text> = [march, river, jasmine, river, "G4 C5 C5 D5", again, other]
  expect group_phrases(spaced_night(tunes, 60_000)) == [[0, 4, 5], [1, 3], [2], [6]]
}

test "openings don't come between a tune and a take that only matches it from nearby" {
  (tune, slipped) = ("G4 C5 C5 D5 E5:2 D5 G5", "G4 C5 C5 D5 F5:2 D5 G5")
  between = each("G4 C5 C5 D5", river)
  tunes: List<Text> = [tune, between, between, between, slipped]
  expect group_tunes(tunes).any(idea => idea.has(0) and idea.has(4)) == (between != river)
}

test "two tunes aren't one idea for agreeing here and there" {
  first = "E4 D4:.5 C4:.5 G4:.5 E4:.5 G4 E4 D4:2 C4 G3:.5 A3:.5 C4"
  second = "E4:2 D4:2 A3:.5 C4:.5 D4:1.5 G3:.5 C4:.5 A3:.5 A3:.5 C4:.5 G3:.5 G3:.5"
  expect not is_match(pair_of(first, second))
}
