// Proposes ways to say which note of one take stands for which note of the next.
import ./alignment { Pair }
import ./melody { Melody }

// `shift` is how many semitones higher the second take is. The pairs are in order.
pub data Pairing { pairs: List<Pair>, shift: Int } where pairs.size > 0

// There is always at least one. Of two that explain a take equally well, prefer the earlier.
pub fn candidates(before: Melody, after: Melody) -> List<Pairing> {
  var found = List<Pairing>()
  if by_endings(before, after) is some(pairing) { found.push(pairing) }
  aligned = alignment.align(before, after)
  found.push(Pairing { pairs: aligned.pairs, shift: aligned.shift })
  found
}

// Pairs all of the shorter melody with the end of the longer one, if they take the same steps.
fn by_endings(before: Melody, after: Melody) -> Pairing? {
  size = min(before.size(), after.size())
  (i, j) = (before.size() - size, after.size() - size)
  shift = after.key(j) - before.key(i)
  for n in 1..size {
    if after.key(j + n) - before.key(i + n) != shift { return none }
  }

  Pairing { pairs: List.filled_by(size, n => Pair { before: i + n, after: j + n }), shift }
}
