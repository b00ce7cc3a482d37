// Knows an attempt that breaks off in a take's quick run, or after it. A run that's cut short, or
// has little around it, isn't found to be an ornament. So the attempt has more of a tune than the
// take's opening has, and the two can only be compared as they were played.
import ./brevity
import ./likeness { Match }
import ./melody { Melody }
import ./repeats
import ./voice { Voice }

// A tune may come after this many tries in a row that break off in its run.
const most_tries = 12

// `reached` is how many of the take's notes it has, apart from ornaments. If it `is_short`, those
// or its own are few enough to be only an opening.
pub data Stumble { reached: Int, is_short: Bool, found: Match }

// The attempt has the take's first notes and their rhythm, in any key or tempo, and gets as far as
// a sweep or a flourish that comes after the tune has begun.
pub fn find(attempt: Melody, whole: Melody) -> Stumble? {
  (tried, tune, size) = (attempt.voice, whole.voice, attempt.size())
  if size >= tune.size()
      or not reaches_run(tried, tune)
      or not repeats.start_alike(tried.played, tune.played) {
    return none
  }

  // A whole tune's last note may be the first of a sweep that the take has before that note.
  is_whole = tune.plain.steps() == tried.plain.steps()
  (stop, stop_with_runs) = (tune.plain.count_before(size), tune.with_runs.count_before(size))
  reached = if is_whole { tune.plain.size() } else { stop }
  is_opening = not brevity.is_most_of(reached, tune.plain)
    and not brevity.is_played_twice(tune.plain, stop, 0, [stop])
    and not brevity.is_played_twice(tune.with_runs, stop_with_runs, 0, [stop_with_runs])
  Stumble {
    reached,
    is_short: brevity.is_short_for_stumble(attempt, reached),
    found: Match { score: F64(reached), unplayed: tune.plain.size() - reached, is_opening },
  }
}

// Returns each of these `others` whose run the phrase at `at` stumbles in, in the same order.
pub fn find_among(tunes: [Melody], at: Int, others: [Int]) -> List<(Int, Stumble)> {
  others.filter_map(other => (other, try find(tunes[at], tunes[other])))
}

// Returns the take that a short stumble led to, however much later, with only more tries between.
pub fn tried_for(tunes: [Melody], at: Int) -> Int? {
  for next in at + 1..min(at + 1 + most_tries, tunes.size) {
    if not repeats.start_alike(tunes[at].voice.played, tunes[next].voice.played) { return none }
    if find(tunes[at], tunes[next])?.is_short == true { return next }
  }

  none
}

// A run may be quick enough for an ornament in just one of the two.
fn reaches_run(attempt: Voice, whole: Voice) -> Bool {
  var has_begun = false
  for at in 0..attempt.size() {
    is_in_run = attempt.has_run(at, at + 1) or whole.has_run(at, at + 1)
    if is_in_run and has_begun { return true }
    if not is_in_run { has_begun = true }
  }

  false
}
