// Judges whether two melodies are attempts at one idea.
import ./alignment { Alignment, align, misfit }
import ./beats
import ./brevity
import ./melody { Melody }
import ./outline { Outline }
import ./pairing
import ./repeats
import ./voice { Voice, fewest_notes }

// This many phrases on each side count as played moments apart.
pub const near_phrases = 3

// Among a night's phrases, a few notes often agree by chance. So it takes less to match a phrase
// that was played moments ago than one from any time.
pub table Distance | evidence: F64 {
  near             | 3.5
  far              | 6.0
}

// The same key is worth as much as one more note.
const same_key_evidence = 1.0

// A melody that's too short for that much evidence has to agree in this share of its notes.
pub const short_melody_share = 0.8

// Two long tunes often agree here and there. So it's chance if notes come or go in this many
// places, and the rest score under this share of an exact repeat.
const patchy_gaps = 3
const patchy_share = 0.4

// Those notes are ornaments if they keep the tempo to within this factor, or if this share of one
// melody's notes are in the other.
const steady_timing = 1.25
const intact_share = 0.9

// The second melody stops `unplayed` notes before the first one does, so that's negative if it
// carries on. `is_opening` means that it stops well before, and not just where the tune begins
// again.
pub data Match { score: F64, unplayed: Int, is_opening: Bool }

// The ways to match two melodies, in the order that they're tried. Each allows for more than the
// one before, so it's a fallback for what that one leaves unexplained.
type Way =
  | as_played         // with every note, for a repeat whose ornaments were found differently
  | by_tune           // without ornaments, which say nothing about which idea this is
  | with_quick_notes  // with some put back, since a tune's own notes can pass for them
  | on_beats          // by time alone, for a take that has too many added notes to align

pub fn compare(model: Melody, attempt: Melody, distance: Distance) -> Match? {
  if min(model.size(), attempt.size()) < fewest_notes { return none }

  // A repeat leaves nothing for the other ways to explain.
  ways: [Way] = if is_repeat_with_other_ornaments(model, attempt) {
    [:as_played]
  } else {
    [:by_tune, :with_quick_notes, :on_beats]
  }

  var best: Match? = none
  for way in ways {
    if not way.is_needed(model, attempt, best) { continue }
    best = best_of_both(best, match way {
      :as_played => compare_outlines(model.voice.played, attempt.voice.played, distance)
      :by_tune => compare_tunes(model.ungraced(), attempt.ungraced(), distance)
      :with_quick_notes => compare_with_quick_notes(model, attempt, distance)
      :on_beats => compare_on_beats(model, attempt, best?.score else 0.0)
    })
  }

  best
}

// Says whether the `best` match so far leaves room for this way to improve on it.
fn Way.is_needed(self, model: Melody, attempt: Melody, best: Match?) -> Bool {
  found = best else return true
  match self {
    :as_played | :by_tune => true

    // Notes that were taken for ornaments may be why one melody seems to stop before the other.
    :with_quick_notes => found.unplayed != 0

    // Most takes of an idea match well enough already, and needn't be searched again.
    :on_beats =>
      found.is_opening or not is_near_exact(found.score, model.voice.plain, attempt.voice.plain)
  }
}

// Gives the melodies the benefit of two ways of comparing them.
fn best_of_both(first: Match?, second: Match?) -> Match? {
  a = first else return second
  b = second else return first
  Match {
    score: max(a.score, b.score),
    unplayed: if a.unplayed.abs() < b.unplayed.abs() { a.unplayed } else { b.unplayed },
    is_opening: a.is_opening and b.is_opening,
  }
}

// The same notes can be quick enough for an ornament in one take, and not in another.
fn is_repeat_with_other_ornaments(model: Melody, attempt: Melody) -> Bool {
  are_ornamented_alike = model.voice.plain.positions == attempt.voice.plain.positions
    and model.ungraced().size() == attempt.ungraced().size()
  not are_ornamented_alike and repeats.is_repeat(model.voice.played, attempt.voice.played)
}

// Compares the `plain` outlines. A tremolo runs repeated notes together, so where there may be one,
// this compares the `bare` outlines too.
pub fn compare_tunes(model: Voice, attempt: Voice, distance: Distance) -> Match? {
  if voice.is_mostly_tremolo(model, attempt) {
    if model.bare.steps() != attempt.bare.steps() { return none }
    return Match { score: model.bare.total_weight(), unplayed: 0, is_opening: false }
  }

  found = compare_outlines(model.plain, attempt.plain, distance)
  if not (model.may_have_tremolo or attempt.may_have_tremolo) { return found }
  best_of_both(found, compare_outlines(model.bare, attempt.bare, distance))
}

// This leaves in sweeps, flourishes and graces. Those that both takes have score nothing, and most
// of the other notes have to agree.
fn compare_with_quick_notes(model: Melody, attempt: Melody, distance: Distance) -> Match? {
  (was, now) = (model.voice.with_runs, attempt.voice.with_runs)
  (was_tune, now_tune) = (model.ungraced().plain.size(), attempt.ungraced().plain.size())
  if was.size() == was_tune and now.size() == now_tune { return none }
  found = align(was, now)
  are_ornaments = found.pairs.map(pair => {
    (
      model.voice.is_ornament(was.positions[pair.before]),
      attempt.voice.is_ornament(now.positions[pair.after]),
    )
  })

  if are_ornaments.count(((a, b)) => not a and not b) * 2 < min(was_tune, now_tune) { return none }
  score = found.score - F64(are_ornaments.count(((a, b)) => a and b))
  alike = try judge(was, now, Alignment { ..found, score }, distance)
  if are_ornaments.any(((a, b)) => a != b) or begins_again(was, now, found) { alike } else { none }
}

// This only matches whole takes, so it has to score more than a match that may be of an opening.
fn compare_on_beats(model: Melody, attempt: Melody, to_beat: F64) -> Match? {
  // A turn can pass for graces and take one of the tune's notes with it, so this tries with them
  // too.
  has_graces = model.has_graces() or attempt.has_graces()
  graced = if has_graces { beats.align(model.voice, attempt.voice) } else { none }
  ungraced = beats.align(model.ungraced(), attempt.ungraced())
  score = try [graced, ungraced].filter_map(found => found?.score).max()
  if score > to_beat { Match { score, unplayed: 0, is_opening: false } } else { none }
}

fn compare_outlines(model: Outline, attempt: Outline, distance: Distance) -> Match? {
  if min(model.size(), attempt.size()) < fewest_notes { return none }
  judge(model, attempt, align(model, attempt), distance)
}

fn judge(model: Outline, attempt: Outline, found: Alignment, distance: Distance) -> Match? {
  evidence = found.score + if found.shift == 0 { same_key_evidence } else { 0.0 }
  is_alike = (evidence >= distance.evidence and not is_patchy(model, attempt, found))
    or is_close_throughout(model, attempt, found)
    or repeats.starts_later(model, attempt)
    or repeats.starts_later(attempt, model)
  if not is_alike { return none }
  last = found.last_pair()
  unplayed = (model.size() - last.before) - (attempt.size() - last.after)
  is_opening = not brevity.is_most_of(model.size() - unplayed, model)
    and not begins_again(model, attempt, found)
  Match { score: found.score, unplayed, is_opening }
}

// Straight after the notes that the attempt was aligned with, the model starts that tune again.
fn begins_again(model: Outline, attempt: Outline, found: Alignment) -> Bool {
  (first, last) = (found.pairs[0], found.last_pair())
  from = max(first.before - first.after, 0)

  // The attempt's last notes may be added ones or changed ones, or pass for an ornament.
  brevity.is_played_twice(model, attempt.size(), from, [
    last.before + 1,
    last.before + attempt.size() - last.after,
    from + attempt.size(),
    model.count_before(model.positions[from] + attempt.whole_size),
  ])
}

fn is_patchy(model: Outline, attempt: Outline, found: Alignment) -> Bool {
  size = min(model.size(), attempt.size())
  if found.score >= patchy_share * min(model.total_weight(), attempt.total_weight())
      or F64(found.pairs.size) >= intact_share * F64(size) {
    return false
  }

  steps = pairing.segments_between(found.pairs)
  paces = steps.map(step => {
    F64(attempt.time_between(step.from.after, step.to.after) + 1)
      / F64(model.time_between(step.from.before, step.to.before) + 1)
  })

  usual = paces.sorted().get(paces.size / 2) else return false
  is_in_time = paces.map(pace => misfit(pace, usual) <= steady_timing)

  // By chance, some notes fit any tempo. So that only counts if two notes in five keep to it.
  keeps_time = is_in_time.count(fits => fits) * 5 >= size * 2
  gaps = List.filled_by(steps.size, n => n).count(n => {
    steps[n].removed() != steps[n].added() and not (keeps_time and is_in_time[n])
  })

  gaps >= patchy_gaps
}

fn is_close_throughout(model: Outline, attempt: Outline, found: Alignment) -> Bool {
  last = found.last_pair()
  last.before >= model.last_of_tune
    and last.after >= attempt.last_of_tune
    and is_near_exact(found.score, model, attempt)
}

fn is_near_exact(score: F64, model: Outline, attempt: Outline) -> Bool {
  score >= short_melody_share * min(model.total_weight(), attempt.total_weight())
}
