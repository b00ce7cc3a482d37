// Proposes ways to say which note of one take stands for which note of the next.
import ./alignment { Pair, felt_time, misfit }
import ./beats
import ./outline { Outline }
import ./voice { Voice }

// Timing has to be out by this factor to count, since nobody plays the same way twice.
pub const noticeable = 1.35

// Two tempos within this factor count as the same, so a smaller change isn't listed.
pub const same_tempo = 1.05

// `shift` is how many semitones higher the second take is. The pairs are in order.
pub data Pairing { pairs: List<Pair>, shift: Int } where pairs.size > 0

// What took `was` milliseconds in the first take, takes `now` in the second.
pub data Scale { was: Int, now: Int }

fn Scale.pace(self) -> F64 { F64(@now) / F64(@was) }

// The notes between two pairs. The first pair may be before the start of both melodies, and the
// second may be past their ends.
pub data Segment { from: Pair, to: Pair }

pub fn Segment.removed(self) -> Int { @to.before - @from.before - 1 }
pub fn Segment.added(self) -> Int { @to.after - @from.after - 1 }
pub fn Segment.shared(self) -> Int { min(@removed(), @added()) }

// If either take has a tremolo on the first pair, returns what follows its strokes.
pub fn Segment.past_tremolo(self, before: Voice, after: Voice) -> Segment {
  Pair { before: i, after: j } = @from
  if j < 0 { return self }
  last = Pair { before: i + before.repeats(i, @to.before), after: j + after.repeats(j, @to.after) }
  is_tremolo =
    before.has_set_aside(i + 1, last.before + 1) or after.has_set_aside(j + 1, last.after + 1)
  if is_tremolo { Segment { from: last, to: @to } } else { self }
}

// Each segment starts where the last one ended, from before both melodies to past their ends.
pub spec fn run_end_to_end(segments: [Segment], before: Voice, after: Voice) -> Bool {
  segments.first()?.from == Pair { before: -1, after: -1 }
    and segments.last()?.to == Pair { before: before.size(), after: after.size() }
    and every at in 1..segments.size { segments[at].from == segments[at - 1].to }
}

pub fn Pairing.segments(self, before: Voice, after: Voice) -> List<Segment> {
  claim run_end_to_end(result, before, after)

  past_ends = Pair { before: before.size(), after: after.size() }
  segments_between([Pair { before: -1, after: -1 }] + @pairs + [past_ends])
}

pub fn segments_between(ends: [Pair]) -> List<Segment> {
  List.filled_by(ends.size - 1, at => Segment { from: ends[at], to: ends[at + 1] })
}

// Counts the notes of both takes that aren't set aside, and aren't paired with the same key.
pub fn Pairing.unmatched(self, before: Voice, after: Voice) -> Int {
  matched =
    @pairs.filter(pair => after.played.key(pair.after) - before.played.key(pair.before) == @shift)
  was = matched.count(pair => not before.is_set_aside(pair.before))
  now = matched.count(pair => not after.is_set_aside(pair.after))
  before.plain.size() - was + after.plain.size() - now
}

pub fn Pairing.pace(self, before: Voice, after: Voice) -> F64 { @scale(before, after).pace() }

// If most steps agree on a tempo, the rest are left out, so one held note isn't a slower take.
pub fn Pairing.scale(self, before: Voice, after: Voice) -> Scale {
  segments = @segments(before, after)
  steps = segments[1..segments.size - 1]

  // A run may take time of its own.
  without_runs = steps.filter(step => {
    not before.has_run(step.from.before + 1, step.to.before)
      and not after.has_run(step.from.after + 1, step.to.after)
  })

  timed: [Segment] = if without_runs.is_empty() { steps } else { without_runs }
  times = timed
    .map(
      step => (
        before.played.time_between(step.from.before, step.to.before),
        after.played.time_between(step.from.after, step.to.after),
      )
    )
    .filter(((was, now)) => was > 0 and now > 0)

  paces = times.map(((was, now)) => F64(now) / F64(was)).sorted()
  median = paces.get(paces.size / 2) else return Scale { was: 1, now: 1 }
  steady = times.filter(((was, now)) => misfit(F64(now) / F64(was), median) <= noticeable)

  // When even notes become dotted ones, the median is a long step or a short one, and not the
  // tempo.
  is_median_biased =
    steady.size * 3 < times.size * 2 and misfit(total_scale(times).pace(), median) > 1.25
  total_scale(if is_median_biased { times } else { steady })
}

fn total_scale(times: [(Int, Int)]) -> Scale {
  Scale { was: times.sum(time => time.0), now: times.sum(time => time.1) }
}

// There is always at least one. Of two that explain a take equally well, prefer the earlier.
pub fn candidates(before: Voice, after: Voice) -> List<Pairing> {
  may_have_tremolo = before.may_have_tremolo or after.may_have_tremolo
  var found: List<Pairing?> = [by_beats(before, after), by_alignment(before.plain, after.plain)]
  if may_have_tremolo { found.push(by_alignment(before.bare, after.bare)) }
  found.push(by_endings(before.plain, after.plain))
  if may_have_tremolo { found.push(by_endings(before.bare, after.bare)) }

  // This is the likeliest, unless it has one take start in the middle of the other's tremolo.
  if by_endings(before.played, after.played) is some(all) {
    is_split = before.is_stroke(all.pairs[0].before) or after.is_stroke(all.pairs[0].after)
    found.insert(if is_split { found.size } else { 0 }, all.without_shared_figures(before, after))
  }

  // What looks like an ornament in one take may be the tune in the other.
  if before.has_set_aside(0, before.size()) or after.has_set_aside(0, after.size()) {
    found.push(by_alignment(before.played, after.played))
  }

  // Where a tune repeats itself, an alignment can settle on the wrong tempo.
  found.push(note_for_note(before.plain, after.plain))
  found.push(around_cut(before.plain, after.plain))

  found.filter_map(
    proposed => (try proposed).at_first_strokes(before, after).completed(before, after)
  )
}

// Where a take has more ornaments than notes, an alignment may pair the wrong ones.
fn by_beats(before: Voice, after: Voice) -> Pairing? {
  (was, now) = (before.plain.size(), after.plain.size())
  if max(was, now) <= 2 * min(was, now) { return none }
  found = try beats.align(before, after)
  Pairing { pairs: found.pairs, shift: found.shift }
}

fn by_alignment(before: Outline, after: Outline) -> Pairing {
  found = alignment.align(before, after)
  Pairing { pairs: found.pairs.map(pair => as_played(before, after, pair)), shift: found.shift }
}

// Pairs all of the shorter melody with the end of the longer one, if they take the same steps.
fn by_endings(before: Outline, after: Outline) -> Pairing? {
  size = min(before.size(), after.size())
  (i, j) = (before.size() - size, after.size() - size)
  if before.steps()[i..] != after.steps()[j..] { return none }
  Pairing {
    pairs: List.filled_by(size, n => as_played(before, after, Pair {
      before: i + n,
      after: j + n,
    })),
    shift: after.key(j) - before.key(i),
  }
}

// Pairs the notes in the same places that are the commonest interval apart, if there are as many.
fn note_for_note(before: Outline, after: Outline) -> Pairing? {
  if before.size() != after.size() { return none }
  places = List.filled_by(before.size(), at => Pair { before: at, after: at })
  by_shift = places.group_by(pair => after.key(pair.after) - before.key(pair.before))
  commonest = try by_shift.entry_list().max_by(entry => (entry.value.size, -entry.key.abs()))
  Pairing {
    pairs: commonest.value.map(pair => as_played(before, after, pair)),
    shift: commonest.key,
  }
}

// Pairs all of the shorter melody, if it's the longer one with something cut out.
fn around_cut(before: Outline, after: Outline) -> Pairing? {
  if before.size() == after.size() { return none }
  shift = after.key(0) - before.key(0)
  (was, now) = (before.keys().map(key => key + shift), after.keys())
  size = min(was.size, now.size)
  head = in_same_rhythm(before, after, was.common_prefix(now).size)
  if was.last_items(size - head) != now.last_items(size - head) { return none }
  pairs = List.filled_by(size, n => {
    if n < head {
      Pair { before: n, after: n }
    } else {
      Pair { before: was.size, after: now.size }.moved(n - size)
    }
  })

  Pairing { pairs: pairs.map(pair => as_played(before, after, pair)), shift }
}

// Returns how many of the first `count` notes keep to the tempo that the first two set.
fn in_same_rhythm(before: Outline, after: Outline, count: Int) -> Int {
  paces =
    List.filled_by(count - 1, at => felt_time(after, at, at + 1) / felt_time(before, at, at + 1))
  1 + (paces.find_where(pace => misfit(pace, paces[0]) > noticeable) else paces.size)
}

// Says whether the shorter melody is timed just as the longer one ends, apart from its tempo.
pub fn end_in_same_rhythm(before: Outline, after: Outline) -> Bool {
  steps = min(before.size(), after.size()) - 1
  (i, j) = (before.size() - 1 - steps, after.size() - 1 - steps)
  pace = F64(after.time_between(j, j + steps) + 1) / F64(before.time_between(i, i + steps) + 1)
  for n in 0..steps {
    (was, now) = (before.time_between(i + n, i + n + 1), after.time_between(j + n, j + n + 1))
    if misfit(F64(now) + 1.0, F64(was) * pace + 1.0) > same_tempo { return false }
  }

  true
}

fn as_played(before: Outline, after: Outline, pair: Pair) -> Pair {
  Pair { before: before.positions[pair.before], after: after.positions[pair.after] }
}

// A figure that both takes have says nothing about their tempo or rhythm.
pub fn is_shared_figure(before: Voice, after: Voice, pair: Pair) -> Bool {
  before.is_set_aside(pair.before)
    and after.is_set_aside(pair.after)
    and before.is_stroke(pair.before) == after.is_stroke(pair.after)
}

// Leaves the figures that both takes have unpaired, as the pairings of their plain outlines do.
fn Pairing.without_shared_figures(self, before: Voice, after: Voice) -> Pairing {
  @thinned_to(@pairs.filter(pair => not is_shared_figure(before, after, pair)))
}

// It takes two pairs to give a tempo. So a take that's only one tremolo keeps its strokes paired.
fn Pairing.thinned_to(self, take pairs: List<Pair>) -> Pairing {
  if pairs.size < 2 { self } else { Pairing { pairs, shift: @shift } }
}

// A tremolo is one note, from its first stroke to the tune's next note. Pairing its other strokes
// would leave some of that time unjudged.
fn Pairing.at_first_strokes(self, before: Voice, after: Voice) -> Pairing {
  var pairs = List<Pair>(), last = Pair { before: -1, after: -1 }
  for n, pair in @pairs {
    first = Pair {
      before: before.first_stroke(last.before, pair.before),
      after: after.first_stroke(last.after, pair.after),
    }

    if n == 0 and starts_partway(before, after, pair, first) {
      pairs.push(pair)
    } else if not (before.is_stroke(first.before) and after.is_stroke(first.after)) {
      pairs.push(first)
    }

    last = pair
  }

  @thinned_to(pairs)
}

// One take starts at this pair, which may be inside the other's tremolo. If no note comes before
// the `first` stroke, it only leaves out an opening if the rest is timed the same.
fn starts_partway(before: Voice, after: Voice, pair: Pair, first: Pair) -> Bool {
  min(pair.before, pair.after) == 0
    and (max(first.before, first.after) > 0 or end_in_same_rhythm(before.played, after.played))
}

// Pairs the notes that an outline left out, or that a change of key kept apart.
fn Pairing.completed(self, before: Voice, after: Voice) -> Pairing {
  pace = @pace(before, after)
  @filled(before, after, segment => repeated_notes(before, after, segment, pace))
    .filled(before, after, segment => changed_notes(before, after, segment))
}

fn Pairing.filled(self, before: Voice, after: Voice, find: fn(Segment) -> List<Pair>) -> Pairing {
  more = @segments(before, after).flat_map(segment => find(segment))
  Pairing { pairs: (@pairs + more).sorted_by(pair => pair.before), shift: @shift }
}

// Pairs each repeated note with the stroke of a tremolo that falls at the same time.
fn repeated_notes(before: Voice, after: Voice, segment: Segment, pace: F64) -> List<Pair> {
  Segment { from, to } = segment
  if from.after < 0 or not (before.may_have_tremolo or after.may_have_tremolo) { return [] }
  was = repeat_times(before, from.before, to.before).map(time => time * pace)
  now = repeat_times(after, from.after, to.after)
  var pairs = List<Pair>()
  for i in 1..was.size - 1 {
    j = nearest(now, was[i])
    if j == 0 or j == now.size - 1 or nearest(was, now[j]) != i { continue }
    pair = Pair { before: from.before + i, after: from.after + j }
    if not is_shared_figure(before, after, pair) { pairs.push(pair) }
  }

  pairs
}

// Returns how long after the note at `from` it and each of its repeats start, and then when they
// end.
fn repeat_times(tune: Voice, from: Int, to: Int) -> List<F64> {
  top = tune.played.notes
  List.filled_by(tune.repeats(from, to) + 2, n => {
    F64((top.get(from + n)?.start else tune.end()) - top[from].start)
  })
}

fn nearest(times: [F64], time: F64) -> Int {
  later = times.partition_point(other => other < time)
  is_earlier = later == times.size or (later > 0 and time - times[later - 1] <= times[later] - time)
  if is_earlier { later - 1 } else { later }
}

// Pairs the changed notes beside an ornament, so that it isn't listed as one of them.
fn changed_notes(before: Voice, after: Voice, segment: Segment) -> List<Pair> {
  rest = segment.past_tremolo(before, after)
  was = before.plain_in(rest.from.before + 1, rest.to.before)
  now = after.plain_in(rest.from.after + 1, rest.to.after)
  if was.size == segment.removed() and now.size == segment.added() { return [] }
  size = min(was.size, now.size)
  (i, j) = if segment.from.after < 0 { (was.size - size, now.size - size) } else { (0, 0) }
  List.filled_by(size, n => Pair { before: was[i + n], after: now[j + n] })
}
