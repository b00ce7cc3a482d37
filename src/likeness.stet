// Judges whether two melodies are attempts at one idea.
import ./alignment { Alignment, align }
import ./melody { Melody }

// One or two notes have too little shape to compare.
pub const fewest_notes = 3

// Among a night's phrases, a few notes often agree by chance. So it takes less to match a phrase
// that was played moments ago than one from any time.
pub table Distance | evidence: F64 {
  near             | 3.5
  far              | 6.0
}

// The same key is worth as much as one more note.
const same_key_evidence = 1.0

// A melody that's too short for that much evidence has to agree in this share of its notes.
const short_melody_share = 0.8

// `is_opening` means that the second melody stops well before the first one does.
pub data Match { score: F64, is_opening: Bool }

pub fn compare(model: Melody, attempt: Melody, distance: Distance) -> Match? {
  if min(model.size(), attempt.size()) < fewest_notes { return none }
  found = align(model, attempt)
  evidence = found.score + if found.shift == 0 { same_key_evidence } else { 0.0 }
  if evidence < distance.evidence and not is_close_throughout(model, attempt, found) { return none }
  last = found.last_pair()
  unplayed = (model.size() - last.before) - (attempt.size() - last.after)
  Match { score: found.score, is_opening: unplayed * 3 >= model.size() }
}

fn is_close_throughout(model: Melody, attempt: Melody, found: Alignment) -> Bool {
  last = found.last_pair()
  last.before == model.size() - 1
    and last.after == attempt.size() - 1
    and found.score >= short_melody_share * F64(min(model.size(), attempt.size()))
}
