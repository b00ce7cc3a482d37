// Says when an attempt is too brief for a whole tune. The rules of seven notes, of two thirds and
// of a tune that's played twice are all here.
import ./melody { Melody }
import ./outline { Outline }
import ./repeats

// Before an idea has been played in full, a phrase with more notes is a first version of it.
const longest_opening = 7

pub fn are_few(notes: Int) -> Bool { notes <= longest_opening }

// A phrase's notes are counted for that in three ways, since each count decides something else.
// None includes a sweep, a flourish, a trill or a tremolo's later strokes.

// This decides which idea a phrase is under. Graces mustn't change that, so they don't count.
pub fn is_short_for_filing(tune: Melody) -> Bool { are_few(tune.ungraced().main_keys().size) }

// This decides whether a phrase gives up its number to a take that follows. Graces count here,
// since they may be a fast tune's own notes.
pub fn is_short_for_false_start(tune: Melody) -> Bool { are_few(tune.voice.main_keys().size) }

// A run that's cut short isn't found to be an ornament, so a stumble's own count can be too high.
// It's enough that it `reached` few of its take's notes.
pub fn is_short_for_stumble(attempt: Melody, reached: Int) -> Bool {
  are_few(reached) or is_short_for_filing(attempt)
}

// An attempt that has over two thirds of a take's notes is no false start of it.
pub fn is_most_of(notes: Int, whole: Outline) -> Bool { notes * 3 > whole.size() * 2 }

// An attempt of this many `notes` is long enough for a whole tune, and the take only goes on
// because it starts that tune again. In the take, the attempt runs from `from` to any one of the
// `ends`.
pub fn is_played_twice(whole: Outline, notes: Int, from: Int, ends: [Int]) -> Bool {
  not are_few(notes) and ends.any(to => repeats.starts_again(whole, from, to))
}
