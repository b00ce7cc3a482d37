// Mends a pairing where it makes several differences out of one. An alignment is scored to find an
// idea under its ornaments, so it'll skip notes on both sides to pair a key that agrees by chance.
part of differences

// Differences are only merged within this many notes, which keeps a long take quick.
const widest_merge = 32

// One merge can make way for another, or show a truer tempo, so it goes round until none is left.
// A new tempo could also undo a merge, so there's a limit.
const most_rounds = 8

// Pairs that can stand in for those inside the segments up to the one at `last`.
data Merge { pairs: List<Pair>, last: Int, saving: (Int, Int) }

fn simplified(before: Voice, after: Voice, take found: Pairing) -> Pairing {
  var simplest = found
  for _ in 0..most_rounds {
    comparison = Comparison {
      before,
      after,
      shift: simplest.shift,
      pace: simplest.pace(before, after),
    }

    merged = comparison.merged(simplest)
    if merged == simplest { break }
    simplest = merged
  }

  simplest
}

fn Comparison.merged(self, found: Pairing) -> Pairing {
  segments = found.segments(@before, @after)
  var pairs = List<Pair>(), at = 0
  while at < segments.size {
    if @best_merge(segments, at) is some(merge) {
      pairs.extend(merge.pairs)
      at = merge.last
    }

    if at < segments.size - 1 { pairs.push(segments[at].to) }
    at += 1
  }

  if pairs.is_empty() { found } else { Pairing { pairs, shift: found.shift } }
}

// Tries each span from the difference at `first` to a later one, with all its extra notes together.
fn Comparison.best_merge(self, segments: [Segment], first: Int) -> Merge? {
  if @cost([segments[first]]) == (0, 0) { return none }
  var merges = List<Merge>(), notes_were = 0, gaps_were = 0
  for last in first..segments.size {
    span = Segment { from: segments[first].from, to: segments[last].to }
    if span.shared() > widest_merge or @has_set_aside(span) { break }
    (notes_here, gaps_here) = @cost([segments[last]])
    notes_were += notes_here
    gaps_were += gaps_here
    if notes_here == 0 or @may_be_tremolos(span) { continue }
    for pairs in @pairings_from_both_ends(span, notes_were) {
      (notes_are, gaps_are) = @cost(pairing.segments_between([span.from] + pairs + [span.to]))
      saving = (notes_were - notes_are, gaps_were - gaps_are)
      if saving > (0, 0) { merges.push(Merge { pairs, last, saving }) }
    }
  }

  merges.max_by(merge => merge.saving)
}

// Lists the ways to pair some of the span's notes from its start and the rest from its end, where
// their keys agree. It leaves out any that has more than `most_unpaired` notes to list.
fn Comparison.pairings_from_both_ends(self, span: Segment, most_unpaired: Int) -> List<List<Pair>> {
  (shared, longer) = (span.shared(), max(span.removed(), span.added()))
  from_start = List.filled_by(shared, n => span.from.moved(n + 1))
  from_end = List.filled_by(shared, n => span.to.moved(n - shared))
  var found = List<List<Pair>>(), paired = from_end.count(pair => @agrees(pair))
  for head in 0..=(if shared == longer { 0 } else { shared }) {
    if head > 0 {
      paired += Int(@agrees(from_start[head - 1])) - Int(@agrees(from_end[head - 1]))
    }

    if longer - paired <= most_unpaired {
      found.push((from_start[..head] + from_end[head..]).filter(pair => @agrees(pair)))
    }
  }

  found
}

fn Comparison.agrees(self, pair: Pair) -> Bool {
  @after.played.key(pair.after) - @before.played.key(pair.before) == @shift
}

// Counts the notes that would be listed, and then the places where notes come or go.
fn Comparison.cost(self, segments: [Segment]) -> (Int, Int) {
  listed = segments.sum(segment => {
    mistimed = @steps_of(segment).count(step => misfit(@growth(step), 1.0) > noticeable)
    max(segment.removed(), segment.added()) + mistimed
  })

  (listed, segments.count(segment => segment.removed() != segment.added()))
}

// Each of these is listed by itself.
fn Comparison.has_set_aside(self, span: Segment) -> Bool {
  @before.has_set_aside(span.from.before + 1, span.to.before)
    or @after.has_set_aside(span.from.after + 1, span.to.after)
}

// Extra notes among quick strokes may be a short tremolo on each key.
fn Comparison.may_be_tremolos(self, span: Segment) -> Bool {
  if span.removed() > span.added() {
    return @before.has_restrike(span.from.before + 1, span.to.before)
  }

  span.added() > span.removed() and @after.has_restrike(span.from.after + 1, span.to.after)
}
