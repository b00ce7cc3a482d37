import ./melody { Melody }
import ./playing { AnyTune, jasmine, march, phrase_of, river, tune_of }

fn align_tunes(before: Str, after: Str) -> Alignment {
  align(
    Melody(phrase_of(before)).voice.plain,
    Melody(phrase_of(after, shift: 5, beat: 380)).voice.plain,
  )
}

// Returns the positions in `after` that the notes of `before` were found at.
fn found_at(before: Str, after: Str) -> List<Int> {
  align_tunes(before, after).pairs.map(pair => pair.after)
}

test "a repeat in another key and tempo pairs every note" (tones: AnyTune) {
  found = align_tunes(tune_of(tones), tune_of(tones))
  expect found.shift == 5
    and found.score > Melody(phrase_of(tune_of(tones))).voice.plain.total_weight() - 0.01
  expect found.pairs == List.filled_by(tones.size, at => Pair { before: at, after: at })
}

test "pairs are in order, and all the same interval apart" (first: AnyTune, second: AnyTune) {
  (before, after) =
    (Melody(phrase_of(tune_of(first))).voice.plain, Melody(phrase_of(tune_of(second))).voice.plain)
  found = align(before, after)
  for at, pair in found.pairs {
    expect after.key(pair.after) - before.key(pair.before) == found.shift
    expect found.pairs[..at].all(other => other.before < pair.before and other.after < pair.after)
  }
}

test "steps over grace notes and passing notes" {
  expect found_at("C4 E4 G4 A4 G4", "D4:.1 C4:.5 D4:.5 E4:.9 A4:.1 G4 A4 G4") == [1, 3, 5, 6, 7]
}

test "rhythm tells a trill's notes from the note after it" {
  trill = "G4:.125 A4:.125 ".repeat(8)
  (held, trilled) =
    (Melody(phrase_of("C4 E4 G4:2 A4 C5")), Melody(phrase_of("C4 E4 {trill} A4 C5", 5, 380)))
  expect align(held.voice.played, trilled.voice.played).pairs.map(pair => pair.after)
    == [0, 1, 2, 18, 19]
}

test "steps over changed notes, even the first" {
  expect found_at("C4 E4 G4 A4 G4 E4 D4 C4", "D4 E4 G4 A4 C5 E4 D4 C4") == [1, 2, 3, 5, 6, 7]
}

test "skips the notes before a restart" {
  expect found_at("C4 E4 G4 A4 G4 D4", "C4 E4 G4:3 C4 E4 G4 A4 G4 D4") == [3, 4, 5, 6, 7, 8]
}

test "slowing down costs little, and another rhythm costs a lot" {
  even = "C4 D4 E4 G4 A4 G4 E4 D4"
  expect align_tunes(even, "C4 D4 E4:1.1 G4:1.2 A4:1.4 G4:1.6 E4:1.9 D4").score > 7.0
  expect align_tunes(even, "C4:3 D4:.5 E4:.5 G4:3 A4:.25 G4:2 E4:.5 D4").score < 3.0
}

test "a long pause under the pedal costs little, however long it is" {
  paused = "G4 C5 C5 D5 E5:{each(20, 2000)} D5 G5 E5 D5 C5:2"
  expect found_at(march, paused) == [0, 1, 2, 3, 4, 5, 6, 7, 8, 9]
  expect align_tunes(march, paused).score > 8.5
}

test "different tunes score little" {
  (first, second) = each((jasmine, river), (river, march), (march, jasmine))
  expect align_tunes(first, second).score < 2.0
}
