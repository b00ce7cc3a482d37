// The proof about edits covers the calls that return, and pairs that were out of order would panic.
// These tests try that on rough playing, with chords, ties, sweeps and tremolos run together.
import ./index
import ./melody { Melody }
import ./notes { Note }
import ./phrases { Phrase }

table Gap | milliseconds: Int {
  at_once | 0
  rapid   | 60
  quick   | 200
  a_beat  | 500
  an_hour | 3_600_000
}

type NearKey = Int where 60 <= it <= 63
type Step = Int where -1 <= it <= 1
type Count = Int where 1 <= it <= 7

// Plays `count` notes that are `gap` apart, each `step` above the last and held for `length`.
data Gesture { key: NearKey, step: Step, count: Count, gap: Gap, length: Gap }
type Gestures = List<Gesture> where 1 <= it.size <= 8

fn rough_phrase(gestures: [Gesture]) -> Phrase {
  var played = List<Note>(), start = 0
  for Gesture { key, step, count, gap, length } in gestures {
    for n in 0..count {
      end = start + length.milliseconds
      played.push(Note { key: key + n * step, start, end, is_guessed: false, line: played.size })
      start += gap.milliseconds
    }
  }

  Phrase { notes: played }
}

test "every pairing of any two takes is in order, and inside both" (
  first: Gestures,
  second: Gestures,
  common: Gestures,
) {
  before = Melody(rough_phrase(each(first, first + common, common + first))).voice
  after = Melody(rough_phrase(each(second, second + common, common + second))).voice
  for found in candidates(before, after) {
    expect found.segments(before, after)
      .all(segment => segment.removed() >= 0 and segment.added() >= 0)
  }
}

test "any rough takes get an index" (first: Gestures, second: Gestures) {
  played = [
    rough_phrase(first),
    rough_phrase(first + second),
    rough_phrase(second),
    rough_phrase(second + first),
  ]
  found = index.build(played)
  expect found.ideas.flatten().size + found.fragments.size == played.size
  expect found.ideas.all(entries => entries.any(entry => entry.role is :attempt(_)))
}
