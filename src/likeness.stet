// Judges whether two melodies are attempts at one idea.
import ./alignment { Alignment, align }
import ./melody { Melody }

// One or two notes have too little shape to compare.
pub const fewest_notes = 3

// This many phrases on each side count as played moments apart.
pub const near_phrases = 3

// Before an idea has been played in full, a phrase with more notes is a first version of it.
const longest_false_start = 7

// The take follows its false start within this many milliseconds.
const longest_hesitation = 30_000

// Among a night's phrases, a few notes often agree by chance. So it takes less to match a phrase
// that was played moments ago than one from any time.
pub table Distance | evidence: F64 {
  near             | 3.5
  far              | 6.0
}

// The same key is worth as much as one more note.
const same_key_evidence = 1.0

// A melody that's too short for that much evidence has to agree in this share of its notes.
const short_melody_share = 0.8

// `is_opening` means that the second melody stops well before the first one does.
pub data Match { score: F64, is_opening: Bool }

pub fn compare(model: Melody, attempt: Melody, distance: Distance) -> Match? {
  if min(model.size(), attempt.size()) < fewest_notes { return none }
  found = align(model, attempt)
  evidence = found.score + if found.shift == 0 { same_key_evidence } else { 0.0 }
  if evidence < distance.evidence and not is_close_throughout(model, attempt, found) { return none }
  last = found.last_pair()
  unplayed = (model.size() - last.before) - (attempt.size() - last.after)
  Match { score: found.score, is_opening: unplayed * 3 >= model.size() }
}

fn is_close_throughout(model: Melody, attempt: Melody, found: Alignment) -> Bool {
  last = found.last_pair()
  last.before == model.size() - 1
    and last.after == attempt.size() - 1
    and found.score >= short_melody_share * min(model.total_weight(), attempt.total_weight())
}

// Two notes are too few to align, so they have to be the very keys that the longer melody starts
// on.
pub fn opens(attempt: Melody, whole: Melody) -> Bool {
  if attempt.size() == 2 {
    return whole.size() > 2 and attempt.key(0) == whole.key(0) and attempt.key(1) == whole.key(1)
  }

  whole.size() > attempt.size()
    and compare(whole, attempt, :near) is some(found)
    and found.is_opening
}

// If this phrase is a false start of one that soon follows, returns that one's position.
pub fn leads_into(tunes: [Melody], at: Int) -> Int? {
  for next in at + 1..min(at + 1 + near_phrases, tunes.size) {
    before = tunes[next - 1]
    hesitation = tunes[next].start() - before.notes[before.size() - 1].end
    if before.size() > longest_false_start or hesitation > longest_hesitation { return none }
    if opens(tunes[at], tunes[next]) { return next }
  }

  none
}
