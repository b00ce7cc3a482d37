// Knows an attempt that breaks off in a take's quick run, or after it. A run that's cut short, or
// has little around it, isn't found to be an ornament. So the attempt has more of a tune than the
// take's opening has, and the two can only be compared as they were played.
part of likeness

// `reached` is how many of the take's notes it has, apart from ornaments. If it `is_short`, those
// or its own are few enough to be only an opening.
pub data Stumble { reached: Int, is_short: Bool, found: Match }

// The attempt has the take's first notes and their rhythm, in any key or tempo, and gets as far as
// a sweep or a flourish that comes after the tune has begun.
pub fn stumble(attempt: Melody, whole: Melody) -> Stumble? {
  size = attempt.size()
  if size >= whole.size() or not reaches_run(attempt, whole) or not start_alike(attempt, whole) {
    return none
  }

  // A whole tune's last note may be the first of a sweep that the take has before that note.
  is_whole = whole.plain.steps() == attempt.plain.steps()
  reached = if is_whole { whole.plain.size() } else { whole.plain.count_before(size) }
  unplayed = whole.plain.size() - reached
  is_opening = unplayed * 3 >= whole.plain.size()
    and not begins_again_at(whole.plain, size)
    and not begins_again_at(whole.with_sweeps, size)
  Stumble {
    reached,
    is_short: reached <= longest_false_start or is_short(attempt),
    found: Match { score: F64(reached), unplayed, is_opening },
  }
}

// A run may be quick enough for an ornament in just one of the two.
fn reaches_run(attempt: Melody, whole: Melody) -> Bool {
  var has_begun = false
  for at in 0..attempt.size() {
    is_in_run = attempt.has_sweep(at, at + 1) or whole.has_sweep(at, at + 1)
    if is_in_run and has_begun { return true }
    if not is_in_run { has_begun = true }
  }

  false
}

// As far as the shorter melody goes, they have the same steps and rhythm.
pub fn start_alike(a: Melody, b: Melody) -> Bool {
  size = min(a.size(), b.size())
  size >= fewest_notes and is_repeat(a.played.part(0, size), b.played.part(0, size))
}

// At this position in the whole melody, a tune that's too long for a false start begins again.
fn begins_again_at(model: Outline, at: Int) -> Bool {
  to = model.count_before(at)
  to > longest_false_start and starts_again(model, 0, to)
}
