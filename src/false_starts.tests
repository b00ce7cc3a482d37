// Which phrases are false starts, and which stand as takes.
import random
import ./index
import ./playing {
  Tone, invent, jasmine, march, moved, night_of, phrase_of, river, spaced_night, uneven, with_slip,
}
import ./summaries { ideas_of, summary_of }

test "false starts may come before an idea's first take" {
  expect summary_of(spaced_night(["G4 C5 C5", "G4 C5 C5 D5 E5:2 F5", march]))
    == "0 opens 0, 1 opens 0, 2 take"
}

test "a false start may come after its idea's last take" {
  expect summary_of(spaced_night([march, "G4 C5 C5 D5", river])) == "0 take, 1 opens 0 | 2 take"
}

test "an idea that grows isn't a false start of its longer self" {
  expect summary_of(spaced_night([march, "{march} {river}", march])) == "0 take, 1 take, 2 take"
}

test "a short motif that's been heard stays a take when it's extended" {
  motif = "G4 C5 C5 D5 E5:2"
  expect summary_of(spaced_night([motif, jasmine, "G4:1.05 C5 C5 D5 E5:2", march]))
    == "0 take, 2 return, 3 take | 1 take"
}

test "a false start goes with the take it leads into" {
  other = "G4 C5 C5 D5 A4:.5 F4:.5 F#4:3 B3:.5 Eb4:.5 Bb4 Ab3"
  expect summary_of(spaced_night([march, "G4 C5 C5 D5", other])) == "0 take | 1 opens 1, 2 take"

  // An exact replay has to stay with its group, so it only points to the other idea.
  expect summary_of(spaced_night(["G4 C5 C5 D5", march, "G4 C5 C5 D5", other]))
    == "0 opens 0, 1 take, 2 opens 1 | 3 take"
}

test "a false start isn't taken for a few stray notes from long before" {
  expect summary_of(spaced_night(["D4:1.1 G4 G4", river, jasmine, river, "G4 C5 C5", march]))
    == "0 take | 1 take, 3 return | 2 take | 4 opens 3, 5 take"
}

test "a phrase isn't a false start of one that's played much later" {
  found = index.build([phrase_of("G4 C5 C5 D5"), phrase_of(march, start: 600_000)])
  expect found.ideas.flatten().all(entry => entry.role is :attempt(_))
}

test "a false start is followed within 30 s" {
  (gap, is_false_start) = each((30_000, true), (30_001, false))
  found = index.build([phrase_of("G4 C5 C5 D5"), phrase_of(march, start: 2000 + gap)])
  expect (found.ideas[0][0].role is :false_start(_)) == is_false_start
}

test "before its idea's first take, a false start has at most seven notes" {
  seven = "G4 C5 C5 D5 E5:2 D5 G5"
  expect summary_of(spaced_night([seven, "{march} {river}"])) == "0 opens 0, 1 take"
  expect summary_of(spaced_night(["{seven} E5", "{march} {river}"])) == "0 take, 1 take"
}

fn ends_in_take(tunes: [List<Tone>]) -> Bool {
  index.build(night_of(tunes)).ideas
    .flatten()
    .any(entry => entry.position == tunes.size - 1 and entry.role is :attempt(_))
}

type TuneSize = Int where 8 <= it <= 30
type Shift = Int where -7 <= it <= 7
type Percent = Int where 60 <= it <= 160

test "a tune is no false start of a take that begins it again, in any key or tempo" (
  size: TuneSize,
  shift: Shift,
  percent: Percent,
  seed: u64,
) {
  var rng = random.new(seed)
  tune = invent(edit rng, size)
  again = moved(tune, shift, percent)
  slipped = with_slip(edit rng, again)
  for rest in [
    again,
    slipped,
    slipped + tune,
    again + invent(edit rng, 9),
    copy again[..(size + 1) / 2],
  ] {
    first = uneven(edit rng, tune + rest)
    for single in [tune, again, with_slip(edit rng, tune)] { expect ends_in_take([first, single]) }
    expect ideas_of(night_of([first, tune])) == [0, 0]
  }
}

test "a tune is no false start of its double playing, even if its end passes for a trill" {
  rocking = "D4:.5 G4:.5 D4:.5 G4:.5 D4:.5"
  (slow, fast) = ("{march} {rocking}", phrase_of("{march} {rocking}", beat: 300, start: 30_000))
  expect index.build([phrase_of("{slow} {slow}"), fast]).ideas is [[_, second]]
    and second.role is :attempt(_)
}

test "breaking off anywhere in a tune that was played twice is a false start" (
  size: TuneSize,
  seed: u64,
) {
  var rng = random.new(seed)
  tune = invent(edit rng, size)
  for stop in 4..size { expect not ends_in_take([tune + tune, copy tune[..stop]]) }
}

test "a tune is a false start if it has seven notes and was played twice, or ran on into another" {
  seven = "G4 C5 C5 D5 E5:2 D5 G5"
  (first, second) =
    each(("{seven} {seven}", seven), ("{march} {river}", march), ("{march} {river} {march}", march))
  expect summary_of(spaced_night([first, second])) == "0 take, 1 opens 0"
}
