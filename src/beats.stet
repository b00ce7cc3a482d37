// Finds a tune's notes on their beats, in a take that fills the time between them with others.
//
// `alignment` charges for each note that it skips, so it loses a tune that has more ornaments than
// notes. This goes by time, and only answers for two whole takes that keep a steady tempo.
import ./alignment { Alignment, Pair, longest_change, longest_ornament }
import ./ornaments
import ./outline { Outline }
import ./voice { Voice }

// The most notes that can be fitted after each of the tune's, and before its first.
const most_fitted = 7
const most_fitted_first = 3

// A note is on its beat if it's out by at most this share of the time from the last that was.
const slack = 0.15

// Among so many notes, a few are often on a beat by chance.
const least_score = 6.0

// The pairs are positions in the whole melodies. Each scores a point, apart from the first, which
// only sets the key. Notes between two pairs are free, unless the other take has some there too.
pub fn align(before: Voice, after: Voice) -> Alignment? {
  added = find_in(before.plain, after)
  dropped = find_in(after.plain, before).map(found => Alignment {
    pairs: found.pairs.map(pair => Pair { before: pair.after, after: pair.before }),
    shift: -found.shift,
    score: found.score,
  })

  [dropped, added].filter_map(found => found).max_by(found => found.score)
}

// The tune's own notes can pass for part of a flourish or a trill, so `decorated` has every note of
// the `whole` melody. `longest` is the tune's longest note, in milliseconds.
type Search { tune: read Outline, whole: read Voice, decorated: read Outline, longest: Int }

fn find_in(tune: Outline, decorated: Voice) -> Alignment? {
  if decorated.size() < tune.size() or tune.size() <= longest_change { return none }
  longest = List.filled_by(tune.size(), at => ornaments.length_of(tune.notes, at)).max()
    else panic("an outline has notes")
  search = Search { tune, whole: decorated, decorated: decorated.played, longest }

  // The tune may also start after a run.
  var firsts = List.filled_by(most_fitted_first + 1, at => at)
  firsts.push_unique(decorated.plain.positions[0])
  firsts
    .flat_map(first => search.paces(first).filter_map(pace => search.follow(first, pace)))
    .max_by(found => found.score)
}

// If the tune starts at `first`, returns each pace that would put one of its last notes in place.
fn Search.paces(self, first: Int) -> List<F64> {
  var paces = List<F64>()
  shift = @decorated.key(first) - @tune.key(0)
  for i in @tune.size() - 1 - longest_change..@tune.size() {
    for j in max(@decorated.size() - 1 - longest_ornament, first)..@decorated.size() {
      (was, now) = (@tune.time_between(0, i), @decorated.time_between(first, j))
      if @decorated.key(j) - @tune.key(i) != shift or min(was, now) == 0 { continue }
      pace = F64(now) / F64(was)
      if @end_together(Pair { before: i, after: j }, pace) { paces.push(pace) }
    }
  }

  paces
}

// What follows this pair could be an ornament on the tune's last note, and doesn't carry it on.
fn Search.end_together(self, last: Pair, pace: F64) -> Bool {
  time_left = @tune.time_between(last.before, @tune.size() - 1) + @longest
  F64(@decorated.time_between(last.after, @decorated.size() - 1)) <= pace * F64(time_left)
}

// The end of a chain of pairs.
type Link { pair: Pair, score: F64, previous: Int? }

// Two takes' ornaments can agree by chance, a little off the beat. So a note may follow any of the
// last few pairs, and it keeps its two best.
fn Search.follow(self, first: Int, pace: F64) -> Alignment? {
  start = Link { pair: Pair { before: 0, after: first }, score: 0.0, previous: none }
  var links: List<Link> = [start], live = 0
  for at in 1..@tune.size() {
    live += try links[live..].find_where(link => at - link.pair.before <= longest_change + 1)
    var steps = List<Link>()
    for previous in live..links.size {
      if @step(links, previous, at, pace) is some(link) { steps.push(link) }
    }

    steps.sort_by(link => -link.score)
    best = steps.first() else continue
    links.push(best)
    if steps.first_where(link => link.pair != best.pair) is some(other) { links.push(other) }
  }

  end = Pair { before: @tune.size(), after: @decorated.size() }
  last = try links[live..]
    .filter(link => @end_together(link.pair, pace))
    .map(link => Link { ..link, score: link.score - clashes(link.pair, end) })
    .max_by(link => link.score)
  if last.score < least_score { none } else { @chain_to(last, links) }
}

fn Search.chain_to(self, last: Link, links: [Link]) -> Alignment {
  var pairs: List<Pair> = [last.pair], previous = last.previous
  while previous is some(at) {
    pairs.push(links[at].pair)
    previous = links[at].previous
  }

  Alignment {
    pairs: pairs.reversed().map(pair => Pair { ..pair, before: @tune.positions[pair.before] }),
    shift: @decorated.key(last.pair.after) - @tune.key(last.pair.before),
    score: last.score,
  }
}

fn Search.step(self, links: [Link], previous: Int, at: Int, pace: F64) -> Link? {
  last = links[previous]
  pair = Pair { before: at, after: try @find_on_beat(last.pair, at, pace) }
  Link { pair, score: last.score + @tune.weight(at, at + 1) - clashes(last.pair, pair), previous }
}

// Counts the notes between two pairs, in whichever take has fewer.
fn clashes(from: Pair, to: Pair) -> F64 {
  F64(min(to.before - from.before, to.after - from.after) - 1)
}

// Returns the note that stands for the tune's at `at`, by its step and its time from the last pair.
fn Search.find_on_beat(self, last: Pair, at: Int, pace: F64) -> Int? {
  key = @decorated.key(last.after) + (@tune.key(at) - @tune.key(last.before))
  due = pace * F64(@tune.time_between(last.before, at))
  reach = (@tune.positions[at] - @tune.positions[last.before]) * (most_fitted + 1)
  var nearest: Int? = none, allowed = slack * due
  for other in last.after + 1..min(last.after + reach + 1, @decorated.size()) {
    lateness = F64(@decorated.time_between(last.after, other)) - due
    if lateness > allowed { break }

    // A tremolo has its key on every beat that it covers, but the tune only comes to it once.
    is_arrival = not @whole.is_stroke(other) or key == @decorated.key(last.after)
    if @decorated.key(other) == key and lateness >= -allowed and is_arrival {
      nearest = other
      allowed = lateness.abs()
    }
  }

  nearest
}
