// Sorts the night's phrases into ideas.
import parallel
import ./brevity
import ./false_starts
import ./groups { Groups }
import ./likeness { Distance, Match }
import ./melody { Melody }
import ./phrases { Phrase }
import ./shortlist { Shortlist }
import ./standings { Standing, Standings }
import ./stumbles
import ./voice { fewest_notes }

// Over a long night, a shorter phrase often matches some earlier one by chance.
const telling_notes = 5

// Returns the positions of each idea's phrases, in the order that they were played. `tunes` has the
// melody of each phrase.
pub fn group(played: [Phrase], tunes: [Melody]) -> List<List<Int>> {
  claim groups.lists_each_once(result, played.size)
  claim groups.keeps_replays_together(result, played)

  replayed = Groups.of_replays(played)
  var ideas = copy replayed
  for (attempt, model) in find_links(tunes, replayed.leaders) {
    // Joining never parts the replays.
    invariant ideas.keeps_together(replayed)

    ideas.join(attempt, model)
  }

  ideas.members()
}

// Both have a tune, and `group` would make them one idea if they were the night's only phrases.
// This skips its shortlist, which costs more than the comparison. A test holds the two together.
pub fn are_one_idea(earlier: Melody, later: Melody) -> Bool {
  claim if min(earlier.size(), later.size()) >= 3 and groups.replays(earlier.phrase, later.phrase) {
    result
  }

  if min(earlier.size(), later.size()) < fewest_notes { return false }
  groups.is_replay(earlier.phrase, later.phrase)
    or likeness.compare(earlier, later, :near) is not none
    or (false_starts.may_lead_into(earlier, later) and false_starts.opens(earlier, later))
    or stumbles.find(earlier, later)?.is_short == true
    or stumbles.find(later, earlier) is not none
}

// What's known of the phrases so far. The `catalog` has each one that's a model.
type Filing {
  tunes: [Melody],
  links: List<(Int, Int)> = [],
  standings: Standings = Standings(),
  catalog: Shortlist = Shortlist(),
}

// How a phrase matches the earlier one at the position `model`.
data Resemblance { model: Int, found: Match }

// The phrase carries on past the model's end.
fn Resemblance.is_outgrown(self) -> Bool { @found.unplayed < 0 }

// Where a new phrase belongs.
type Place =
  | begins(Int)         // it breaks off in the take at this position, which may be still to come
  | joins(Resemblance)  // it's another take of an earlier idea
  | alone               // it's the first take of a new one

// Links each phrase to the one that it's most like, if any. There's at most one link from a phrase
// and all its replays, so one that resembles two ideas can't merge them. An opening that's waiting
// has none, so it can be given one later.
fn find_links(tunes: [Melody], first_played: [Int]) -> List<(Int, Int)> {
  var filing = Filing { tunes }
  for at, tune in tunes {
    filing.gather_opening(at)
    standing: Standing = if first_played[at] != at {
      :replay(first_played[at])
    } else if tune.size() >= fewest_notes {
      filing.file(at)
    } else if false_starts.leads_into(tunes, at) is not none {
      :broken_off
    } else {
      :fragment
    }

    filing.standings.add(standing)
  }

  filing.links
}

// If this tune carries on an opening just before it, links that to it, whichever idea it is.
fn Filing.gather_opening(edit self, at: Int) {
  last = @standings.last_counted() else return
  if @standings.of(last) is :waiting(first) and carries_on(@tunes[last], @tunes[at]) {
    @links.push((first, at))
    @standings.end_wait(first)
  }
}

// The second melody has all of the first, or nearly, and carries on.
fn carries_on(opening: Melody, tune: Melody) -> Bool {
  if stumbles.find(opening, tune) is not none { return true }
  opening.ungraced().bare.size() < tune.ungraced().bare.size()
    and likeness.compare(opening, tune, :near) is some(found)
    and found.unplayed < 0
    and found.score >= likeness.short_melody_share * opening.ungraced().plain.total_weight()
}

// Links a phrase that hasn't been played before, and returns its standing.
fn Filing.file(edit self, at: Int) -> Standing {
  match @place(at) {
    :begins(whole) => {
      @links.push((at, whole))
      :broken_off
    }
    :joins(closest) => {
      @links.push((at, closest.model))
      @catalog.add(at, @tunes[at])
      @settle(at, closest)
    }
    :alone => {
      @catalog.add(at, @tunes[at])
      @standing_alone(at)
    }
  }
}

fn Filing.place(self, at: Int) -> Place {
  // A run can be an ornament in a replay and not in its first playing, so stumbles go by the
  // phrases as they were played.
  nearby = @standings.nearby()
  stumbled = stumbles.find_among(@tunes, at, false_starts.soon_after(@tunes, at) + nearby)

  // A short one is little more than a run, so it goes with its take whatever else it resembles.
  if stumbled.first() is some((whole, stumble)) and stumble.is_short { return :begins(whole) }

  // A longer one goes with an earlier take, if it resembles nothing else.
  near_models = @standings.models_of(nearby)
  closest = @find_closest(at, near_models)
    else stumbled
      .first_where(((whole, _)) => whole < at)
      .map(((whole, stumble)) => Resemblance { model: whole, found: stumble.found })

  // A false start belongs to what follows, unless it's plainly a known idea played in full.
  is_known = closest is some(earlier) and earlier.is_convincing(@tunes[at], near_models)
  if not is_known and false_starts.take_after(@tunes, at) is some(next) { return :begins(next) }

  earlier = closest else return :alone
  if earlier.found.is_opening { :begins(earlier.model) } else { :joins(earlier) }
}

fn Resemblance.is_convincing(self, tune: Melody, near_models: [Int]) -> Bool {
  not @found.is_opening
    and (near_models.has(@model)
      or (tune.voice.plain.size() >= telling_notes and not @is_outgrown()))
}

// A tune that carries on a short phrase only matches it for want of anything else, and only if no
// other tune has carried it on. So an opening never parts or joins two tunes.
fn Filing.find_closest(self, at: Int, near_models: [Int]) -> Resemblance? {
  tune = @tunes[at]

  // These alignments take most of a night's time, above all when one long tune fills the shortlist.
  matches = parallel.map(Set.of(near_models + @catalog.candidates(tune)).keys(), model => {
    distance: Distance = if near_models.has(model) { :near } else { :far }
    likeness.compare(@tunes[model], tune, distance).map(found => Resemblance { model, found })
  })

  matches
    .filter_map(other => other)
    .filter(other => not other.is_outgrown() or @standings.of(other.model) != :opening)
    .max_by(other => {
      is_preferred = not other.is_outgrown() or @standings.of(other.model) == :tune
      (is_preferred, other.found.score, other.model)
    })
}

// Returns the standing of a take that joins an earlier one. If it outgrows one that's waiting, it
// ends that wait.
fn Filing.settle(edit self, at: Int, closest: Resemblance) -> Standing {
  is_short = brevity.is_short_for_filing(@tunes[at])
  :waiting(first) = @standings.of(closest.model) else return if is_short { :opening } else { :tune }
  if is_short and not closest.is_outgrown() { return :waiting(first) }
  @standings.end_wait(first)
  @standing_alone(at)
}

fn Filing.standing_alone(self, at: Int) -> Standing {
  if brevity.is_short_for_filing(@tunes[at]) { :waiting(at) } else { :tune }
}
