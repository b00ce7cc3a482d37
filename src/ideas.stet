// Sorts the night's phrases into ideas.
import parallel
import ./groups { Groups }
import ./likeness { Distance, Match, near_phrases }
import ./melody { Melody }
import ./phrases { Phrase }
import ./shortlist { Shortlist }

// Over a long night, a shorter phrase often matches some earlier one by chance.
const telling_notes = 5

// Returns the positions of each idea's phrases, in the order that they were played. `tunes` has the
// melody of each phrase.
pub fn group(played: [Phrase], tunes: [Melody]) -> List<List<Int>> {
  claim groups.lists_each_once(result, played.size)
  claim groups.keeps_replays_together(result, played)

  replayed = Groups.of_replays(played)
  var ideas = copy replayed
  for (attempt, model) in find_links(tunes, replayed.leaders) {
    // Joining never parts the replays.
    invariant ideas.keeps_together(replayed)

    ideas.join(attempt, model)
  }

  ideas.members()
}

// Both have a tune, and `group` would make them one idea if they were the night's only phrases.
// This skips its shortlist, which costs more than the comparison. A test holds the two together.
pub fn are_one_idea(earlier: Melody, later: Melody) -> Bool {
  claim if min(earlier.size(), later.size()) >= 3 and groups.replays(earlier.phrase, later.phrase) {
    result
  }

  if min(earlier.size(), later.size()) < melody.fewest_notes { return false }
  groups.is_replay(earlier.phrase, later.phrase)
    or likeness.compare(earlier, later, :near) is not none
    or (likeness.may_lead_into(earlier, later) and likeness.opens(earlier, later))
}

// Links each phrase to the one that it's most like, if any. There's at most one link from a phrase
// and all its replays, so one that resembles two ideas can't merge them.
fn find_links(tunes: [Melody], first_played: [Int]) -> List<(Int, Int)> {
  var links = List<(Int, Int)>(), models = Set<Int>(), catalog = Shortlist()
  for at, tune in tunes {
    if first_played[at] != at or tune.size() < melody.fewest_notes { continue }
    recent = first_played[max(at - near_phrases, 0)..at].filter(other => models.has(other))
    closest = find_closest(tunes, tune, recent, catalog.candidates(tune))
    is_whole = closest is some((_, found)) and not found.is_opening

    // A false start belongs to what follows, unless it's plainly a known idea played in full.
    is_known = is_whole
      and closest is some((model, _))
      and (recent.has(model) or tune.plain.size() >= telling_notes)
    next = if is_known { none } else { likeness.leads_into(tunes, at) }
    link = next else closest?.0
    if link is some(other) { links.push((at, other)) }

    // An opening is no model, or it would draw in every tune that starts the same way.
    if next is none and (is_whole or closest is none) {
      models.add(at)
      catalog.add(at, tune)
    }
  }

  links
}

fn find_closest(tunes: [Melody], tune: Melody, recent: [Int], listed: [Int]) -> (Int, Match)? {
  // These alignments take most of a night's time, above all when one long tune fills the shortlist.
  matches = parallel.map(Set.of(recent + listed).keys(), model => {
    distance: Distance = if recent.has(model) { :near } else { :far }
    likeness.compare(tunes[model], tune, distance).map(found => (model, found))
  })

  matches.filter_map(found => found).max_by(((model, found)) => (found.score, model))
}
