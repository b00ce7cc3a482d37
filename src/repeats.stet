// Finds where some notes are played again, in any key or tempo.
import ./alignment { align, felt_time, misfit }
import ./outline { Outline }
import ./voice { fewest_notes }

// Timing that's out by less than this factor is only uneven, and isn't another rhythm.
const uneven_timing = 1.5

// A tune that's begun again with a slip in its first notes has to score this share of an exact one.
const repeat_share = 0.6

// They have the same steps and rhythm throughout.
pub fn is_repeat(model: Outline, attempt: Outline) -> Bool {
  model.size() == attempt.size() and ends_with(model, attempt)
}

// As far as the shorter melody goes, they have the same steps and rhythm.
pub fn start_alike(a: Outline, b: Outline) -> Bool {
  size = min(a.size(), b.size())
  size >= fewest_notes and is_repeat(a.slice(0, size), b.slice(0, size))
}

// Repeated notes score little, so even an exact later start can fall short in an alignment.
pub fn starts_later(whole: Outline, later: Outline) -> Bool {
  alignment.late_start_notes <= later.size() < whole.size() < 2 * later.size()
    and ends_with(whole, later)
}

// The whole melody's last notes have the steps and the rhythm of `ending`.
fn ends_with(whole: Outline, ending: Outline) -> Bool {
  (from, last) = (whole.size() - ending.size(), ending.size() - 1)
  for at in 1..=last {
    if whole.key(from + at) - whole.key(from) != ending.key(at) - ending.key(0) { return false }
  }

  pace = felt_time(ending, 0, last) / felt_time(whole, from, from + last)
  for at in 0..last {
    step_pace = felt_time(ending, at, at + 1) / felt_time(whole, from + at, from + at + 1)
    if misfit(step_pace, pace) > uneven_timing { return false }
  }

  true
}

// The notes in `from..to` are followed by the same tune.
pub fn starts_again(model: Outline, from: Int, to: Int) -> Bool {
  if to > model.size() - fewest_notes { return false }
  (playing, rest) = (model.slice(from, to), model.slice(to, min(2 * to - from, model.size())))
  size = min(rest.size(), alignment.late_start_notes)
  if is_repeat(playing.slice(0, size), rest.slice(0, size)) { return true }
  found = align(playing, rest)
  in_place = found.pairs.count(pair => pair.before == pair.after)

  // Where a tune rocks between two keys it scores little, so it's enough that most notes agree.
  (in_place > alignment.late_start_notes and in_place * 4 >= rest.size() * 3)
    or (in_place >= 2
      and found.score >= repeat_share * min(playing.total_weight(), rest.total_weight()))
}
