// Sorts the night's phrases into ideas.
import parallel
import ./brevity
import ./false_starts
import ./groups { Groups }
import ./likeness { Distance, Match }
import ./melody { Melody }
import ./phrases { Phrase }
import ./repeats
import ./shortlist { Shortlist }
import ./standings { Standing, Standings }
import ./stumbles { Stumble }

// Over a long night, a shorter phrase often matches some earlier one by chance.
const telling_notes = 5

// A tune may come after this many tries in a row that break off in its run.
const most_tries = 12

// Returns the positions of each idea's phrases, in the order that they were played. `tunes` has the
// melody of each phrase.
pub fn group(played: [Phrase], tunes: [Melody]) -> List<List<Int>> {
  claim groups.lists_each_once(result, played.size)
  claim groups.keeps_replays_together(result, played)

  replayed = Groups.of_replays(played)
  var ideas = copy replayed
  for (attempt, model) in find_links(tunes, replayed.leaders) {
    // Joining never parts the replays.
    invariant ideas.keeps_together(replayed)

    ideas.join(attempt, model)
  }

  ideas.members()
}

// Both have a tune, and `group` would make them one idea if they were the night's only phrases.
// This skips its shortlist, which costs more than the comparison. A test holds the two together.
pub fn are_one_idea(earlier: Melody, later: Melody) -> Bool {
  claim if min(earlier.size(), later.size()) >= 3 and groups.replays(earlier.phrase, later.phrase) {
    result
  }

  if min(earlier.size(), later.size()) < melody.fewest_notes { return false }
  groups.is_replay(earlier.phrase, later.phrase)
    or likeness.compare(earlier, later, :near) is not none
    or (false_starts.may_lead_into(earlier, later) and false_starts.opens(earlier, later))
    or stumbles.find(earlier, later)?.is_short == true
    or stumbles.find(later, earlier) is not none
}

// What's known of the phrases so far. The `catalog` has each one that's a model.
type Filing {
  tunes: [Melody],
  links: List<(Int, Int)> = [],
  standings: Standings = Standings(),
  catalog: Shortlist = Shortlist(),
}

// Links each phrase to the one that it's most like, if any. There's at most one link from a phrase
// and all its replays, so one that resembles two ideas can't merge them. An opening that's waiting
// has none, so it can be given one later.
fn find_links(tunes: [Melody], first_played: [Int]) -> List<(Int, Int)> {
  var filing = Filing { tunes }
  for at, tune in tunes {
    filing.gather_opening(at)
    standing: Standing = if first_played[at] != at {
      :replay(first_played[at])
    } else if tune.size() >= melody.fewest_notes {
      filing.file(at)
    } else if false_starts.leads_into(tunes, at) is not none {
      :broken_off
    } else {
      :fragment
    }

    filing.standings.add(standing)
  }

  filing.links
}

// If this tune carries on an opening just before it, links that to it, whichever idea it is.
fn Filing.gather_opening(edit self, at: Int) {
  last = @standings.last_counted() else return
  if @standings.of(last) is :waiting(first) and carries_on(@tunes[last], @tunes[at]) {
    @links.push((first, at))
    @standings.end_wait(first)
  }
}

// Links a phrase that hasn't been played before, and returns its standing.
fn Filing.file(edit self, at: Int) -> Standing {
  // A run can be an ornament in a replay and not in its first playing, so these are as played.
  earlier = @standings.nearby()
  broken_off = @find_stumble(at, false_starts.soon_after(@tunes, at) + earlier)

  // This is little more than a run, so it goes with its take whatever else it resembles.
  if broken_off is some((whole, stumble)) and stumble.is_short {
    @links.push((at, whole))
    return :broken_off
  }

  recent = @standings.models_of(earlier)
  closest = @find_closest(at, recent)
    else @find_stumble(at, earlier).map(((whole, stumble)) => (whole, stumble.found))
  is_whole = closest is some((_, found)) and not found.is_opening

  // A false start belongs to what follows, unless it's plainly a known idea played in full.
  is_known = is_whole
    and closest is some((model, found))
    and (recent.has(model) or (@tunes[at].plain.size() >= telling_notes and found.unplayed >= 0))
  next = if is_known { none } else { @tried_for(at) else false_starts.leads_into(@tunes, at) }
  if (next else closest?.0) is some(other) { @links.push((at, other)) }

  if next is not none or (closest is not none and not is_whole) { return :broken_off }
  @catalog.add(at, @tunes[at])
  @settle(at, closest)
}

// Returns the first of these phrases whose run this one stumbles in.
fn Filing.find_stumble(self, at: Int, others: [Int]) -> (Int, Stumble)? {
  others.filter_map(other => (other, try stumbles.find(@tunes[at], @tunes[other]))).first()
}

// A stumble that's too long or too early for a false start still goes with the take that it led to.
fn Filing.tried_for(self, at: Int) -> Int? {
  for next in at + 1..min(at + 1 + most_tries, @tunes.size) {
    if not repeats.start_alike(@tunes[at].played, @tunes[next].played) { return none }
    if stumbles.find(@tunes[at], @tunes[next])?.is_short == true { return next }
  }

  none
}

// Returns a new model's standing. One that outgrows a waiting opening ends its wait.
fn Filing.settle(edit self, at: Int, closest: (Int, Match)?) -> Standing {
  is_short = brevity.is_short_for_filing(@tunes[at])
  alone: Standing = if is_short { :waiting(at) } else { :tune }
  (model, found) = closest else return alone
  :waiting(first) = @standings.of(model) else return if is_short { :opening } else { :tune }
  if is_short and found.unplayed >= 0 { return :waiting(first) }
  @standings.end_wait(first)
  alone
}

// A tune that carries on a short phrase only matches it for want of anything else, and only if no
// other tune has carried it on. So an opening never parts or joins two tunes.
fn Filing.find_closest(self, at: Int, recent: [Int]) -> (Int, Match)? {
  tune = @tunes[at]

  // These alignments take most of a night's time, above all when one long tune fills the shortlist.
  matches = parallel.map(Set.of(recent + @catalog.candidates(tune)).keys(), model => {
    distance: Distance = if recent.has(model) { :near } else { :far }
    likeness.compare(@tunes[model], tune, distance).map(found => (model, found))
  })

  matches
    .filter_map(found => found)
    .filter(((model, found)) => found.unplayed >= 0 or @standings.of(model) != :opening)
    .max_by(
      ((model, found)) => (found.unplayed >= 0 or @standings.of(model) == :tune, found.score, model)
    )
}

// The second melody has all of the first, or nearly, and carries on.
fn carries_on(opening: Melody, tune: Melody) -> Bool {
  if stumbles.find(opening, tune) is not none { return true }
  opening.ungraced().bare.size() < tune.ungraced().bare.size()
    and likeness.compare(opening, tune, :near) is some(found)
    and found.unplayed < 0
    and found.score >= likeness.short_melody_share * opening.ungraced().plain.total_weight()
}
