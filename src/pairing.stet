// Proposes ways to say which note of one take stands for which note of the next.
import ./alignment { Pair }
import ./melody { Melody }
import ./outline { Outline }

// `shift` is how many semitones higher the second take is. The pairs are in order.
pub data Pairing { pairs: List<Pair>, shift: Int } where pairs.size > 0

// The notes between two pairs. The first pair may be before the start of both melodies, and the
// second may be past their ends.
pub data Stretch { from: Pair, to: Pair }

pub fn Stretch.removed(self) -> Int { @to.before - @from.before - 1 }
pub fn Stretch.added(self) -> Int { @to.after - @from.after - 1 }

pub fn Pairing.stretches(self, before: Melody, after: Melody) -> List<Stretch> {
  ends = [Pair { before: -1, after: -1 }]
    + @pairs
    + [Pair { before: before.size(), after: after.size() }]
  List.filled_by(ends.size - 1, at => Stretch { from: ends[at], to: ends[at + 1] })
}

// There is always at least one. Of two that explain a take equally well, prefer the earlier.
pub fn candidates(before: Melody, after: Melody) -> List<Pairing> {
  var found: List<Pairing?> = [
    by_endings(before.played, after.played).map(all => all.without_ornaments(before, after)),
    by_alignment(before.plain, after.plain),
    by_endings(before.plain, after.plain),
  ]

  // What looks like an ornament in one take may be the tune in the other.
  if before.has_ornament(0, before.size()) or after.has_ornament(0, after.size()) {
    found.push(by_alignment(before.played, after.played))
  }

  found.filter_map(pairing => {
    (try pairing).filled(before, after, stretch => changed_notes(before, after, stretch))
  })
}

fn by_alignment(before: Outline, after: Outline) -> Pairing {
  found = alignment.align(before, after)
  Pairing { pairs: found.pairs.map(pair => as_played(before, after, pair)), shift: found.shift }
}

// Pairs all of the shorter melody with the end of the longer one, if they take the same steps.
fn by_endings(before: Outline, after: Outline) -> Pairing? {
  size = min(before.size(), after.size())
  (i, j) = (before.size() - size, after.size() - size)
  if before.steps()[i..] != after.steps()[j..] { return none }
  Pairing {
    pairs: List.filled_by(size, n => as_played(before, after, Pair {
      before: i + n,
      after: j + n,
    })),
    shift: after.key(j) - before.key(i),
  }
}

fn as_played(before: Outline, after: Outline, pair: Pair) -> Pair {
  Pair { before: before.positions[pair.before], after: after.positions[pair.after] }
}

// An ornament that both takes have says nothing about their tempo or rhythm.
fn Pairing.without_ornaments(self, before: Melody, after: Melody) -> Pairing {
  pairs =
    @pairs.filter(pair => not (before.is_ornament(pair.before) and after.is_ornament(pair.after)))
  Pairing { pairs, shift: @shift }
}

// Adds the pairs that are found in each stretch.
fn Pairing.filled(self, before: Melody, after: Melody, find: fn(Stretch) -> List<Pair>) -> Pairing {
  more = @stretches(before, after).flat_map(stretch => find(stretch))
  Pairing { pairs: (@pairs + more).sorted_by(pair => pair.before), shift: @shift }
}

// Pairs the changed notes beside an ornament, so that it isn't listed as one of them.
fn changed_notes(before: Melody, after: Melody, stretch: Stretch) -> List<Pair> {
  was = before.plain_in(stretch.from.before + 1, stretch.to.before)
  now = after.plain_in(stretch.from.after + 1, stretch.to.after)
  if was.size == stretch.removed() and now.size == stretch.added() { return [] }
  size = min(was.size, now.size)
  (i, j) = if stretch.from.after < 0 { (was.size - size, now.size - size) } else { (0, 0) }
  List.filled_by(size, n => Pair { before: was[i + n], after: now[j + n] })
}
