// Picks the few earlier phrases that are worth aligning with a new one. Aligning every two phrases
// of a long night would take minutes.
import ./melody { Melody }
import ./outline { Outline }

// With no more phrases than this, every one of them is on the list.
const list_size = 32

// A phrase's length is divided into this many slots, to say roughly where a note falls.
const time_slots = 16

// None of these depends on key or tempo. Steps survive a pause or a new ending, and landmarks
// survive ornaments. A landmark is a note's slot, and its interval from the first or the last note.
type Feature = steps(Int, Int, Int, Int) | from_first(Int, Int) | from_last(Int, Int)

type Model { phrase: Int, feature_count: Int }

// `holders` has the positions in `models` of those that have each feature.
pub type Shortlist { models: List<Model> = [], holders: Map<Feature, List<Int>> = Map() }

pub fn Shortlist.new() -> Shortlist { Shortlist {} }

pub fn Shortlist.add(edit self, phrase: Int, tune: Melody) {
  features = features_of(tune.ungraced().bare)
  for feature in features { @holders.get_or_insert(feature, []).push(@models.size) }
  @models.push(Model { phrase, feature_count: features.size })
}

// Returns the phrases that share the most features with this melody. Rare features count for more.
pub fn Shortlist.candidates(self, tune: Melody) -> List<Int> {
  var shared = List.filled(@models.size, 0.0)
  for feature in features_of(tune.ungraced().bare) {
    holders = @holders.get(feature) else continue
    rarity = (1.0 + F64(@models.size) / F64(holders.size)).ln()
    for at in holders { shared[at] += rarity }
  }

  // The best is first, and of two that are equal, the later phrase.
  var best = List<(F64, Int)>()
  for at, model in reverse @models {
    score = shared[at] / F64(model.feature_count).sqrt()
    if best.size == list_size and score <= best[list_size - 1].0 { continue }
    best.insert(best.count(rival => rival.0 >= score), (score, model.phrase))
    best.truncate(list_size)
  }

  best.map(entry => entry.1)
}

fn features_of(tune: Outline) -> Set<Feature> {
  last = tune.size() - 1
  var features = Set<Feature>()
  for at in 0..=last {
    slot = tune.time_between(0, at) * time_slots / (tune.time_between(0, last) + 1)
    features.add(:from_first(slot, tune.key(at) - tune.key(0)))
    features.add(:from_last(slot, tune.key(at) - tune.key(last)))
    if at >= 4 {
      features.add(
        :steps(step(tune, at - 3), step(tune, at - 2), step(tune, at - 1), step(tune, at))
      )
    }
  }

  features
}

fn step(tune: Outline, to: Int) -> Int { tune.key(to) - tune.key(to - 1) }
