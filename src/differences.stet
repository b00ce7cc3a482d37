// Works out how a take differs from the one before it.
import ./alignment { Pair, misfit }
import ./melody { Melody }
import ./notes { chord_spread }
import ./pairing { Pairing }

// Timing has to be out by this factor to count, since nobody plays the same way twice.
const noticeable = 1.35

pub type EditKind = ornament | restart | notes

// At position `at` of the new melody, the keys `added` stand where `removed` used to. The removed
// keys have been moved into the new take's key.
pub data Edit { at: Int, removed: List<Int>, added: List<Int>, kind: EditKind }

// `speed` is the new tempo over the old one. `longer` and `shorter` are positions in the new melody
// of notes that take more or less of a beat than they did.
pub data Differences {
  shift: Int,
  speed: F64,
  edits: List<Edit>,
  longer: List<Int>,
  shorter: List<Int>,
  is_accompaniment_changed: Bool,
}

// The notes between two pairs, which neither melody shares. The first pair may be before the start
// of both melodies, and the second may be past their ends.
type Stretch { from: Pair, to: Pair }

fn Stretch.removed(self) -> Int { @to.before - @from.before - 1 }
fn Stretch.added(self) -> Int { @to.after - @from.after - 1 }

// `pace` is how many times longer the new take is than the old one, beat for beat.
type Comparison { before: read Melody, after: read Melody, shift: Int, pace: F64 }

// Gives the simplest account of the new take, and of two as simple, the one in the nearer key.
pub fn between(before: Melody, after: Melody) -> Differences {
  accounts = pairing.candidates(before, after).map(found => account_of(before, after, found))
  accounts.min_by(account => (account.complexity(), account.shift.abs()))
    else panic("there's always a pairing")
}

// Notes that come or go together are one difference, but each changed note is another.
fn Differences.complexity(self) -> Int {
  changed = @edits.filter(change => change.removed.size > 0 and change.added.size > 0)
  @edits.size
    + changed.sum(change => max(change.removed.size, change.added.size))
    + @longer.size
    + @shorter.size
}

fn account_of(before: Melody, after: Melody, found: Pairing) -> Differences {
  comparison = Comparison { before, after, shift: found.shift, pace: pace_of(before, after, found) }
  ends = [Pair { before: -1, after: -1 }]
    + found.pairs
    + [Pair { before: before.size(), after: after.size() }]
  stretches = List.filled_by(ends.size - 1, at => Stretch { from: ends[at], to: ends[at + 1] })
  steps = stretches.flat_map(stretch => comparison.steps_of(stretch))
  Differences {
    shift: found.shift,
    speed: 1.0 / comparison.pace,
    edits: stretches.filter_map(stretch => comparison.edit_of(stretch)),
    longer: steps.filter(step => comparison.growth(step) > noticeable).map(step => step.from.after),
    shorter: steps
      .filter(step => comparison.growth(step) < 1.0 / noticeable)
      .map(step => step.from.after),
    is_accompaniment_changed: comparison.is_accompaniment_changed(found.pairs[0]),
  }
}

fn Comparison.is_accompaniment_changed(self, first: Pair) -> Bool {
  accompaniment_from(@before, first.before, @after).map(key => key + @shift)
    != accompaniment_from(@after, first.after, @before)
}

// Returns the keys under a melody, sorted. If it has more of them than the other take, those before
// its note at `first` are left out, since they came with an opening that's already listed.
fn accompaniment_from(tune: Melody, first: Int, other: Melody) -> List<Int> {
  under = tune.accompaniment
  early = under.count(note => first > 0 and note.start < tune.notes[first].start - chord_spread)
  extra = max(under.size - other.accompaniment.size, 0)
  under[min(early, extra)..].map(note => Int(note.key)).sorted()
}

// If most steps agree on a tempo, the rest are left out, so one held note isn't a slower take.
fn pace_of(before: Melody, after: Melody, found: Pairing) -> F64 {
  times = List
    .filled_by(found.pairs.size - 1, at => {
      (from, to) = (found.pairs[at], found.pairs[at + 1])
      (before.time_between(from.before, to.before), after.time_between(from.after, to.after))
    })
    .filter(((was, now)) => was > 0 and now > 0)

  paces = times.map(((was, now)) => F64(now) / F64(was)).sorted()
  median = paces.get(paces.size / 2) else return 1.0
  steady = times.filter(((was, now)) => misfit(F64(now) / F64(was), median) <= noticeable)

  // When even notes become dotted ones, the median is a long step or a short one, and not the
  // tempo.
  is_median_biased = steady.size * 3 < times.size * 2 and misfit(total_pace(times), median) > 1.25
  total_pace(if is_median_biased { times } else { steady })
}

fn total_pace(times: [(Int, Int)]) -> F64 {
  F64(times.sum(time => time.1)) / F64(times.sum(time => time.0))
}

// Returns the steps from one note to the next that both melodies have, even if the keys differ.
fn Comparison.steps_of(self, stretch: Stretch) -> List<Stretch> {
  if stretch.removed() != stretch.added() { return [] }
  Pair { before: i, after: j } = stretch.from
  List
    .filled_by(stretch.added() + 1, n => Stretch {
      from: Pair { before: i + n, after: j + n },
      to: Pair { before: i + n + 1, after: j + n + 1 },
    })
    .filter(step => @is_inside(step))
}

fn Comparison.is_inside(self, stretch: Stretch) -> Bool {
  stretch.from.after >= 0 and stretch.to.after < @after.size()
}

// Returns how many times longer the stretch has become, once the new tempo is allowed for.
fn Comparison.growth(self, stretch: Stretch) -> F64 {
  slack = @after.pulse / 8.0
  was = F64(@before.time_between(stretch.from.before, stretch.to.before)) * @pace
  (F64(@after.time_between(stretch.from.after, stretch.to.after)) + slack) / (was + slack)
}

fn Comparison.edit_of(self, stretch: Stretch) -> Edit? {
  removed = @before.notes[stretch.from.before + 1..stretch.to.before].map(note => note.key + @shift)
  added = @after.notes[stretch.from.after + 1..stretch.to.after].map(note => Int(note.key))
  if removed == added { return none }

  // An alignment may skip a note whose key is right, but that's no change of key.
  head = removed.common_prefix(added).size
  tail = removed[head..].common_suffix(added[head..]).size
  Edit {
    at: stretch.from.after + 1 + head,
    removed: removed[head..removed.size - tail],
    added: added[head..added.size - tail],
    kind: @kind_of(stretch),
  }
}

fn Comparison.kind_of(self, stretch: Stretch) -> EditKind {
  if stretch.removed() > 0 and stretch.added() > 0 { return :notes }

  // Ornaments are fitted into the time that was already there.
  if @is_inside(stretch) {
    return if misfit(@growth(stretch), 1.0) <= noticeable { :ornament } else { :notes }
  }

  (tune, from, to, plain_pulse) = if stretch.added() > 0 {
    (@after, stretch.from.after, stretch.to.after, @before.pulse * @pace)
  } else {
    (@before, stretch.from.before, stretch.to.before, @after.pulse / @pace)
  }

  if from < 0 and breaks_off_at(tune, to) { return :restart }

  // At either end there's no time to fit into, so ornaments are the notes that are quick.
  for at in max(from, 0)..min(to, tune.size() - 1) {
    if F64(tune.time_between(at, at + 1)) > plain_pulse * 0.4 { return :notes }
  }

  :ornament
}

// A melody that's played through twice hasn't broken off.
fn breaks_off_at(tune: Melody, at: Int) -> Bool {
  keys = tune.notes.map(note => note.key)
  alignment.find_restart(tune) == at and keys[..at] != keys[at..]
}
