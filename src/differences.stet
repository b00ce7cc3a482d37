// Works out how a take differs from the one before it.
part simplifying, proofs/differences

import ./accompaniment
import ./alignment { Pair, misfit }
import ./melody { Melody }
import ./ornaments { sweep_share }
import ./pairing { Pairing, Segment, noticeable, same_tempo }
import ./voice { Voice }

pub type EditKind = ornament | restart | notes

// At position `at` of the new melody, the keys `added` stand where `removed` used to. The removed
// keys have been moved into the new take's key.
pub data Edit { at: Int, removed: List<Int>, added: List<Int>, kind: EditKind }

// `speed` is the new tempo over the old one. `longer` and `shorter` are positions in the new melody
// of notes that take more or less of a beat than they did.
pub data Differences {
  shift: Int,
  speed: F64,
  edits: List<Edit>,
  longer: List<Int>,
  shorter: List<Int>,
  accompaniment: accompaniment.Change,
}

// `pace` is how many times longer the new take is than the old one, beat for beat.
type Comparison { before: read Voice, after: read Voice, shift: Int, pace: F64 }

pub spec fn Differences.are_true_of(self, before: Melody, after: Melody) -> Bool {
  @turns(before.voice, after.voice) and @accompaniment.spares_replays(before, after)
}

// Moving the old take by the shift, and then making each edit in turn, gives the new take's keys.
spec fn Differences.turns(self, before: Voice, after: Voice) -> Bool {
  edited(keys_of(before, @shift), @edits) == keys_of(after, 0)
    and every change in @edits { change.shows_in(keys_of(after, 0)) }
}

spec fn keys_of(tune: Voice, shift: Int) -> [Int] {
  tune.played.notes.map(note => note.key + shift)
}

// This is none if an edit removes keys that aren't where it says.
spec fn edited(keys: [Int], edits: [Edit]) -> [Int]? {
  change = edits.last() else return keys
  so_far = try edited(keys, edits[..edits.size - 1])
  if not has_at(so_far, change.at, change.removed) { return none }
  so_far[..change.at] + change.added + so_far[change.at + change.removed.size..]
}

// The edit changes something, and what it adds is where it says in the new take.
spec fn Edit.shows_in(self, keys: [Int]) -> Bool {
  @removed != @added and has_at(keys, @at, @added)
}

spec fn has_at(keys: [Int], at: Int, run: [Int]) -> Bool {
  0 <= at and at + run.size <= keys.size and keys[at..at + run.size] == run
}

// Gives the simplest account of the new take, and of two as simple, the one in the nearer key.
pub fn between(before: Melody, after: Melody) -> Differences {
  claim result.are_true_of(before, after)

  (was, now) = (before.voice, after.voice)
  accounts = pairing.candidates(was, now)
    .map(found => simplified(was, now, found))
    .map(found => (account_of(before, after, found), found.unmatched(was, now)))

  has_no_beat = voice.is_mostly_tremolo(was, now)
  are_ends_alike = pairing.end_in_same_rhythm(was.played, now.played)
  best = accounts.min_by(((account, unmatched)) => {
    complexity = account.complexity(unmatched)
    is_exact = are_ends_alike and account.is_only_opening()
    doubt = if has_no_beat and complexity > 0 { account.doubt(is_exact) } else { 0 }

    // A tune may have the keys of a sweep by chance, which then looks like a leap in tempo.
    is_leap = complexity == 1 and misfit(account.speed, 1.0) * sweep_share > 1.0
    (doubt, complexity, account.shift.abs(), is_leap, not is_exact, unmatched)
  })

  best?.0 else panic("there's always a pairing")
}

// A lone difference is simple however long it is, and so are tremolos with nothing else. Otherwise
// the notes count most, or it would be simple to say that all of one take went and all of the other
// came. Tremolos don't count, since there may be one on every note.
fn Differences.complexity(self, unmatched: Int) -> Int {
  retimed = @longer.size + @shorter.size
  count = @edits.sum(change => change.complexity()) + retimed
  if count <= 1 { return count }
  if @is_only_tremolos() and misfit(@speed, 1.0) < same_tempo { return 1 }

  // A note that only changes its key is unmatched in both takes, but it's one note.
  rekeyed = @edits.filter(change => change.is_in_place()).sum(change => change.added.size)
  others = @edits.filter(change => not change.is_in_place() and not change.is_tremolo())
  2 + others.sum(change => change.complexity()) + 2 * (unmatched - rekeyed + retimed)
}

// Strokes can be paired to fit any tempo. So where there's little else, a new one is suspect.
fn Differences.doubt(self, is_exact_opening: Bool) -> Int {
  if misfit(@speed, 1.0) < same_tempo and (@is_only_tremolos() or is_exact_opening) { return 0 }
  if misfit(@speed, 1.0) <= noticeable or is_exact_opening { 1 } else { 2 }
}

fn Differences.is_rhythm_kept(self) -> Bool { @longer.is_empty() and @shorter.is_empty() }

fn Differences.is_only_tremolos(self) -> Bool {
  @is_rhythm_kept() and @edits.all(change => change.is_tremolo())
}

fn Differences.is_only_opening(self) -> Bool {
  [change] = @edits else return false
  @is_rhythm_kept() and change.at == 0 and (change.removed.is_empty() or change.added.is_empty())
}

fn Edit.is_in_place(self) -> Bool { @removed.size == @added.size }

fn Edit.is_tremolo(self) -> Bool {
  keys = @removed + @added
  @kind == :ornament and keys.size > 1 and keys.all(key => key == keys[0])
}

// Notes that come or go together are one difference, but each changed note is one.
fn Edit.complexity(self) -> Int {
  if @removed.is_empty() or @added.is_empty() { 1 } else { max(@removed.size, @added.size) }
}

fn account_of(before: Melody, after: Melody, found: Pairing) -> Differences {
  claim result.are_true_of(before, after)

  (was, now) = (before.voice, after.voice)
  segments = found.segments(was, now)
  comparison = Comparison {
    before: was,
    after: now,
    shift: found.shift,
    pace: found.pace(was, now),
  }

  steps = segments.flat_map(segment => comparison.steps_of(segment))
  Differences {
    shift: found.shift,
    speed: 1.0 / comparison.pace,
    edits: comparison.edits_along(segments),
    longer: steps.filter(step => comparison.growth(step) > noticeable).map(step => step.from.after),
    shorter: steps
      .filter(step => comparison.growth(step) < 1.0 / noticeable)
      .map(step => step.from.after),
    accompaniment: accompaniment.compare(before, after, found),
  }
}

// Returns the steps from one note to the next that both melodies have, even if the keys differ.
fn Comparison.steps_of(self, segment: Segment) -> List<Segment> {
  rest = segment.past_tremolo(@before, @after)
  if rest.removed() != rest.added() { return [] }
  List
    .filled_by(rest.added() + 1, n => Segment {
      from: if n == 0 { segment.from } else { rest.from.moved(n) },
      to: rest.from.moved(n + 1),
    })
    .filter(step => @is_inside(step) and not pairing.is_shared_figure(@before, @after, step.from))
}

fn Comparison.is_inside(self, segment: Segment) -> Bool {
  segment.from.after >= 0 and segment.to.after < @after.size()
}

// Returns how many times longer the segment has become, once the new tempo is allowed for.
fn Comparison.growth(self, segment: Segment) -> F64 {
  slack = @after.plain.pulse / 8.0
  was = F64(@before.played.time_between(segment.from.before, segment.to.before)) * @pace
  (F64(@after.played.time_between(segment.from.after, segment.to.after)) + slack) / (was + slack)
}

fn Comparison.edits_along(self, segments: [Segment]) -> List<Edit> {
  proved require pairing.run_end_to_end(segments, @before, @after)
  claim @rewrites(result, 0, 0, @before.size(), @after.size())

  var edits = List<Edit>()
  for at, segment in segments {
    invariant if at == 0 {
      edits.is_empty()
    } else {
      @rewrites(edits, 0, 0, segments[at - 1].to.before, segments[at - 1].to.after)
    }

    more = @edits_of(segment)
    proof edits_compose(@halfway(0, 0), edits, more)
    edits.append(more)
  }

  edits
}

// Lists the edits from the segment's first pair up to its second.
fn Comparison.edits_of(self, segment: Segment) -> List<Edit> {
  spec lead = Int(segment.from.after < 0)
  claim @rewrites(
    result,
    segment.from.before + lead,
    segment.from.after + lead,
    segment.to.before,
    segment.to.after,
  )

  from = segment.from
  if from.after < 0 { return @edits_in(segment, segment) }
  paired = Segment { from: from.moved(-1), to: from.moved(1) }
  rest = segment.past_tremolo(@before, @after)
  strokes = @edits_in(Segment { from, to: rest.from.moved(1) }, segment)
  tremolo = strokes.map(change => Edit { ..change, kind: :ornament })
  (own, others) = (@edits_in(paired, segment), @edits_in(rest, segment))
  proof kind_is_ignored(@halfway(from.before + 1, from.after + 1), strokes, tremolo)
  proof edits_compose(@halfway(from.before, from.after), own, tremolo)
  proof edits_compose(@halfway(from.before, from.after), own + tremolo, others)
  own + tremolo + others
}

// The segment may be only a part of `whole`, which runs from one pair to the next.
fn Comparison.edits_in(self, segment: Segment, whole: Segment) -> List<Edit> {
  claim @rewrites(
    result,
    segment.from.before + 1,
    segment.from.after + 1,
    segment.to.before,
    segment.to.after,
  )

  (i, j) = (segment.from.before + 1, segment.from.after + 1)
  removed = @before.played.notes[i..segment.to.before].map(note => note.key + @shift)
  added = @after.played.notes[j..segment.to.after].map(note => Int(note.key))
  spec was_keys = keys_of(@before, @shift)
  spec now_keys = keys_of(@after, 0)
  prove removed == was_keys[i..segment.to.before] and added == now_keys[j..segment.to.after]
  if removed == added { return [] }

  // An alignment may skip a note whose key is right, but that's no change of key.
  is_opening = j == 0 and (removed.ends_with(added) or added.ends_with(removed))
  head = if is_opening { 0 } else { removed.common_prefix(added).size }
  tail = removed[head..].common_suffix(added[head..]).size
  change = Edit {
    at: j + head,
    removed: removed[head..removed.size - tail],
    added: added[head..added.size - tail],
    kind: :notes,
  }

  proof trimmed_edit_rewrites(
    was_keys, now_keys, i, j, segment.to.before, segment.to.after, head, tail, change,
  )
  if change.removed.is_empty() or change.added.is_empty() {
    known = if change.added.is_empty() {
      known_kind(@before, i + head, segment.to.before - tail)
    } else {
      known_kind(@after, j + head, segment.to.after - tail)
    }

    return [Edit { ..change, kind: known else @kind_by_timing(segment, whole) }]
  }

  // An ornament that has little to do with what stood in its place isn't a change to that.
  was = known_kind(@before, i, segment.to.before) else :notes
  now = known_kind(@after, j, segment.to.after) else :notes
  is_alike = (head + tail) * 2 >= max(removed.size, added.size)
  if is_alike or (was != :ornament and now != :ornament) { return [change] }
  [Edit { at: j, removed, added: [], kind: was }, Edit { at: j, removed: [], added, kind: now }]
}

// Says what the notes in `from..to` are, if their own melody shows that.
fn known_kind(tune: Voice, from: Int, to: Int) -> EditKind? {
  if tune.plain_in(from, to).all(at => tune.is_trill(at)) { return :ornament }
  if tune.plain.count_before(from) == 0 and breaks_off_at(tune, to) { :restart } else { none }
}

fn breaks_off_at(tune: Voice, at: Int) -> Bool {
  if at == tune.size() or tune.is_stroke(at) or tune.is_trill(at) { return false }

  // A melody that's played through twice hasn't broken off.
  (keys, count) = (tune.plain.keys(), tune.plain.count_before(at))
  if keys[..count] == keys[count..] { return false }
  if alignment.find_restart(tune.plain) == count { return true }
  if alignment.find_restart(tune.played) == at { return true }

  // Quick strokes can run the three notes that show a restart together, into two keys or one.
  if not tune.has_quick_strokes or at < 3 { return false }
  var opening = copy keys[..count], rest = copy keys[count..]
  opening.dedup()
  rest.dedup()
  opening.size >= 2 and rest.starts_with(opening)
}

fn Comparison.kind_by_timing(self, segment: Segment, whole: Segment) -> EditKind {
  if segment.removed() > 0 and segment.added() > 0 { return :notes }

  // Ornaments are fitted into the time that was already there.
  if @is_inside(whole) {
    return if misfit(@growth(whole), 1.0) <= noticeable { :ornament } else { :notes }
  }

  (tune, from, to, plain_pulse) = if segment.added() > 0 {
    (@after, whole.from.after, whole.to.after, @before.plain.pulse * @pace)
  } else {
    (@before, whole.from.before, whole.to.before, @after.plain.pulse / @pace)
  }

  // At either end there's no time to fit into, so ornaments are the notes that are quick.
  edge = tune.plain_in(from, to + 1)
  for n in 1..edge.size {
    is_slow = F64(tune.played.time_between(edge[n - 1], edge[n])) > plain_pulse * 0.4
    if is_slow and not (from >= 0 and tune.is_restrike(edge[n])) { return :notes }
  }

  :ornament
}
