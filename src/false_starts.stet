// Finds the phrases that only begin a tune.
import ./beats
import ./brevity
import ./likeness { near_phrases }
import ./melody { Melody }
import ./ornaments { quick_limit }
import ./outline { Outline }
import ./stumbles
import ./voice { Voice, fewest_notes }

// The take follows its false start within this many milliseconds.
const longest_hesitation = 30_000

// Returns the phrase that this one is a false start of. `takes` are the earlier ones of its idea.
pub fn find_whole(tunes: [Melody], at: Int, takes: [Int]) -> Int? {
  nearby = soon_after(tunes, at) + takes.last_items(near_phrases).reversed()
  if nearby.first_where(whole => is_false_start_in_run(tunes, at, whole, takes)) is some(whole) {
    return whole
  }

  // Once a short version has stood as a take, playing about as much again is a take too.
  notes = tunes[at].voice.plain.size()
  if takes.any(other => brevity.is_most_of(notes, tunes[other].voice.plain)) { return none }
  if leads_into(tunes, at) is some(next) { return next }
  last = try takes.last()
  if opens(tunes[at], tunes[last]) { last } else { none }
}

// The phrase stumbles in the run of `whole`, and is short enough for a false start without that
// run.
fn is_false_start_in_run(tunes: [Melody], at: Int, whole: Int, takes: [Int]) -> Bool {
  stumble = stumbles.find(tunes[at], tunes[whole]) else return false
  stumble.found.is_opening and not takes.any(other => {
    // A take that stumbled too may count the run's notes as its own, so the two are counted alike.
    has_stumbled = stumbles.find(tunes[other], tunes[whole]) is not none
    notes = if has_stumbled { tunes[at].voice.plain.size() } else { stumble.reached }
    brevity.is_most_of(notes, tunes[other].voice.plain)
  })
}

// Returns the later phrase that this one goes with. A stumble does even if it's too long or too
// early for a false start.
pub fn take_after(tunes: [Melody], at: Int) -> Int? {
  stumbles.tried_for(tunes, at) else leads_into(tunes, at)
}

// If this phrase is a false start of one that soon follows, returns that one's position.
pub fn leads_into(tunes: [Melody], at: Int) -> Int? {
  soon_after(tunes, at).first_where(next => opens(tunes[at], tunes[next]))
}

// Returns the phrases that follow closely enough for this one to be their false start.
pub fn soon_after(tunes: [Melody], at: Int) -> List<Int> {
  var following = List<Int>()
  for next in at + 1..min(at + 1 + near_phrases, tunes.size) {
    if not may_lead_into(tunes[next - 1], tunes[next]) { break }
    following.push(next)
  }

  following
}

// The first melody is short enough for a false start, and the second follows soon enough.
pub fn may_lead_into(tune: Melody, next: Melody) -> Bool {
  brevity.is_short_for_false_start(tune) and next.start() - tune.end() <= longest_hesitation
}

// The attempt is an opening of the whole melody. Any one of four ways is enough, so they're tried
// from the cheapest. The first two are for an attempt that's too slight for the others to align.
pub fn opens(attempt: Melody, whole: Melody) -> Bool {
  if is_first_two(attempt.voice, whole.voice)
      or stops_in_opening_ornament(attempt.voice, whole.voice) {
    return true
  }

  may_be_shorter(attempt.voice, whole.voice)
    and (matches_opening(attempt, whole) or matches_opening_with_graces(attempt, whole))
}

// Two notes are too few to align, so they have to be the very keys that the longer melody starts
// on.
fn is_first_two(attempt: Voice, whole: Voice) -> Bool {
  var opening = attempt.main_keys(), keys = whole.main_keys()
  if attempt.may_have_tremolo or whole.may_have_tremolo {
    opening.dedup()
    keys.dedup()
  }

  opening.size == 2 and keys.size > 2 and keys.starts_with(opening)
}

// A few notes that break off in an opening ornament, or just after it, have too little of the tune
// to align. So they have to be the very keys too.
fn stops_in_opening_ornament(attempt: Voice, whole: Voice) -> Bool {
  attempt.size() >= 2
    and brevity.are_few(attempt.size())
    and whole.plain.count_before(attempt.size()) < fewest_notes <= whole.plain.size()
    and whole.played.keys().starts_with(attempt.played.keys())
    and keeps_up(attempt.played, whole.played)
}

// A slow tune may have an ornament's first keys by chance. So where the whole melody is quick, the
// attempt has to be quick too, or at least half as fast.
fn keeps_up(attempt: Outline, whole: Outline) -> Bool {
  for at in 1..attempt.size() {
    (time, wanted) = (attempt.time_between(at - 1, at), whole.time_between(at - 1, at))
    if wanted < quick_limit <= time and time > 2 * wanted { return false }
  }

  true
}

// A tremolo can hide some of the whole melody's notes.
fn may_be_shorter(attempt: Voice, whole: Voice) -> Bool {
  attempt.plain.size() < whole.plain.size() or whole.may_have_tremolo
}

fn matches_opening(attempt: Melody, whole: Melody) -> Bool {
  likeness.compare(whole, attempt, :near)?.is_opening == true
}

// A few notes may have too little shape left without those that pass for graces. But with them left
// in, a whole tune can look like the opening of its decorated take, which its beats rule out.
fn matches_opening_with_graces(attempt: Melody, whole: Melody) -> Bool {
  brevity.is_short_for_filing(attempt)
    and (whole.has_graces() or attempt.has_graces())
    and likeness.compare_tunes(whole.voice, attempt.voice, :near)?.is_opening == true
    and beats.align(whole.voice, attempt.voice) is none
}
