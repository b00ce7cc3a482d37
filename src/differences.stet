// Works out how a take differs from the one before it.
import ./alignment { Pair, misfit }
import ./melody { Melody }
import ./notes { chord_spread }
import ./pairing { Pairing, Stretch }

// Timing has to be out by this factor to count, since nobody plays the same way twice.
const noticeable = 1.35

pub type EditKind = ornament | restart | notes

// At position `at` of the new melody, the keys `added` stand where `removed` used to. The removed
// keys have been moved into the new take's key.
pub data Edit { at: Int, removed: List<Int>, added: List<Int>, kind: EditKind }

// `speed` is the new tempo over the old one. `longer` and `shorter` are positions in the new melody
// of notes that take more or less of a beat than they did.
pub data Differences {
  shift: Int,
  speed: F64,
  edits: List<Edit>,
  longer: List<Int>,
  shorter: List<Int>,
  is_accompaniment_changed: Bool,
}

// `pace` is how many times longer the new take is than the old one, beat for beat.
type Comparison { before: read Melody, after: read Melody, shift: Int, pace: F64 }

// Gives the simplest account of the new take, and of two as simple, the one in the nearer key.
pub fn between(before: Melody, after: Melody) -> Differences {
  accounts = pairing.candidates(before, after).map(found => account_of(before, after, found))
  accounts.min_by(account => (account.complexity(), account.shift.abs()))
    else panic("there's always a pairing")
}

fn Differences.complexity(self) -> Int {
  @edits.sum(change => change.complexity()) + @longer.size + @shorter.size
}

// Notes that come or go together are one difference, but each changed note is one.
fn Edit.complexity(self) -> Int {
  if @removed.is_empty() or @added.is_empty() { 1 } else { max(@removed.size, @added.size) }
}

fn account_of(before: Melody, after: Melody, found: Pairing) -> Differences {
  stretches = found.stretches(before, after)
  pace = pace_of(before, after, stretches[1..stretches.size - 1])
  comparison = Comparison { before, after, shift: found.shift, pace }
  steps = stretches.flat_map(stretch => comparison.steps_of(stretch))
  Differences {
    shift: found.shift,
    speed: 1.0 / comparison.pace,
    edits: stretches.flat_map(stretch => comparison.edits_of(stretch)),
    longer: steps.filter(step => comparison.growth(step) > noticeable).map(step => step.from.after),
    shorter: steps
      .filter(step => comparison.growth(step) < 1.0 / noticeable)
      .map(step => step.from.after),
    is_accompaniment_changed: comparison.is_accompaniment_changed(found.pairs[0]),
  }
}

fn Comparison.is_accompaniment_changed(self, first: Pair) -> Bool {
  accompaniment_from(@before, first.before, @after).map(key => key + @shift)
    != accompaniment_from(@after, first.after, @before)
}

// Returns the keys under a melody, sorted. If it has more of them than the other take, those before
// its note at `first` are left out, since they came with an opening that's already listed.
fn accompaniment_from(tune: Melody, first: Int, other: Melody) -> List<Int> {
  under = tune.accompaniment
  early =
    under.count(note => first > 0 and note.start < tune.played.notes[first].start - chord_spread)
  extra = max(under.size - other.accompaniment.size, 0)
  under[min(early, extra)..].map(note => Int(note.key)).sorted()
}

// If most steps agree on a tempo, the rest are left out, so one held note isn't a slower take.
fn pace_of(before: Melody, after: Melody, steps: [Stretch]) -> F64 {
  // A sweep may take time of its own.
  unswept = steps.filter(step => {
    not before.has_ornament(step.from.before + 1, step.to.before)
      and not after.has_ornament(step.from.after + 1, step.to.after)
  })

  timed: [Stretch] = if unswept.is_empty() { steps } else { unswept }
  times = timed
    .map(
      step => (
        before.played.time_between(step.from.before, step.to.before),
        after.played.time_between(step.from.after, step.to.after),
      )
    )
    .filter(((was, now)) => was > 0 and now > 0)

  paces = times.map(((was, now)) => F64(now) / F64(was)).sorted()
  median = paces.get(paces.size / 2) else return 1.0
  steady = times.filter(((was, now)) => misfit(F64(now) / F64(was), median) <= noticeable)

  // When even notes become dotted ones, the median is a long step or a short one, and not the
  // tempo.
  is_median_biased = steady.size * 3 < times.size * 2 and misfit(total_pace(times), median) > 1.25
  total_pace(if is_median_biased { times } else { steady })
}

fn total_pace(times: [(Int, Int)]) -> F64 {
  F64(times.sum(time => time.1)) / F64(times.sum(time => time.0))
}

// Returns the steps from one note to the next that both melodies have, even if the keys differ.
fn Comparison.steps_of(self, stretch: Stretch) -> List<Stretch> {
  if stretch.removed() != stretch.added() { return [] }
  Pair { before: i, after: j } = stretch.from
  List
    .filled_by(stretch.added() + 1, n => Stretch {
      from: Pair { before: i + n, after: j + n },
      to: Pair { before: i + n + 1, after: j + n + 1 },
    })
    .filter(step => @is_inside(step))
    .filter(
      step => not (@before.is_ornament(step.from.before) and @after.is_ornament(step.from.after))
    )
}

fn Comparison.is_inside(self, stretch: Stretch) -> Bool {
  stretch.from.after >= 0 and stretch.to.after < @after.size()
}

// Returns how many times longer the stretch has become, once the new tempo is allowed for.
fn Comparison.growth(self, stretch: Stretch) -> F64 {
  slack = @after.plain.pulse / 8.0
  was = F64(@before.played.time_between(stretch.from.before, stretch.to.before)) * @pace
  (F64(@after.played.time_between(stretch.from.after, stretch.to.after)) + slack) / (was + slack)
}

// Lists the edits from the stretch's first pair up to its second.
fn Comparison.edits_of(self, stretch: Stretch) -> List<Edit> {
  Pair { before: i, after: j } = stretch.from
  paired = Stretch {
    from: Pair { before: i - 1, after: j - 1 },
    to: Pair { before: i + 1, after: j + 1 },
  }

  if j < 0 { @edits_in(stretch) } else { @edits_in(paired) + @edits_in(stretch) }
}

fn Comparison.edits_in(self, stretch: Stretch) -> List<Edit> {
  (i, j) = (stretch.from.before + 1, stretch.from.after + 1)
  removed = @before.played.notes[i..stretch.to.before].map(note => note.key + @shift)
  added = @after.played.notes[j..stretch.to.after].map(note => Int(note.key))
  if removed == added { return [] }

  // An alignment may skip a note whose key is right, but that's no change of key.
  is_opening = j == 0 and (removed.ends_with(added) or added.ends_with(removed))
  head = if is_opening { 0 } else { removed.common_prefix(added).size }
  tail = removed[head..].common_suffix(added[head..]).size
  change = Edit {
    at: j + head,
    removed: removed[head..removed.size - tail],
    added: added[head..added.size - tail],
    kind: :notes,
  }

  if change.removed.is_empty() or change.added.is_empty() {
    known = if change.added.is_empty() {
      known_kind(@before, i + head, stretch.to.before - tail)
    } else {
      known_kind(@after, j + head, stretch.to.after - tail)
    }

    return [Edit { ..change, kind: known else @kind_by_timing(stretch) }]
  }

  // An ornament that has little to do with what stood in its place isn't a change to that.
  was = known_kind(@before, i, stretch.to.before) else :notes
  now = known_kind(@after, j, stretch.to.after) else :notes
  is_alike = (head + tail) * 2 >= max(removed.size, added.size)
  if is_alike or (was != :ornament and now != :ornament) { return [change] }
  [Edit { at: j, removed, added: [], kind: was }, Edit { at: j, removed: [], added, kind: now }]
}

// Says what the notes in `from..to` are, if their own melody shows that.
fn known_kind(tune: Melody, from: Int, to: Int) -> EditKind? {
  if tune.plain_in(from, to).is_empty() { return :ornament }
  if tune.plain_before(from) == 0 and breaks_off_at(tune, to) { :restart } else { none }
}

// A melody that's played through twice hasn't broken off.
fn breaks_off_at(tune: Melody, at: Int) -> Bool {
  (keys, count) = (tune.plain.keys(), tune.plain_before(at))
  alignment.find_restart(tune.plain) == count and keys[..count] != keys[count..]
}

fn Comparison.kind_by_timing(self, stretch: Stretch) -> EditKind {
  if stretch.removed() > 0 and stretch.added() > 0 { return :notes }

  // Ornaments are fitted into the time that was already there.
  if @is_inside(stretch) {
    return if misfit(@growth(stretch), 1.0) <= noticeable { :ornament } else { :notes }
  }

  (tune, from, to, plain_pulse) = if stretch.added() > 0 {
    (@after.played, stretch.from.after, stretch.to.after, @before.plain.pulse * @pace)
  } else {
    (@before.played, stretch.from.before, stretch.to.before, @after.plain.pulse / @pace)
  }

  // At either end there's no time to fit into, so ornaments are the notes that are quick.
  for at in max(from, 0)..min(to, tune.size() - 1) {
    if F64(tune.time_between(at, at + 1)) > plain_pulse * 0.4 { return :notes }
  }

  :ornament
}
