// Lines up two melodies note by note, whatever their keys and tempos.
//
// An alignment is a chain of pairs of notes, all the same interval apart. Each pair scores a point,
// less what it takes to get there: notes that are skipped, and time that doesn't fit the tempo. The
// search only extends the best few chains at each note, so it takes time in proportion to length.
import ./outline { Outline }

// The most notes in a row that can be added, as in a trill, or added before the first note.
pub const longest_ornament = 24
const most_skipped_first = 12

// A melody may start later than that in the other, if this many of its first notes show where.
// They often agree by chance, so it also has to score this share of what an exact repeat would.
pub const late_start_notes = 5
const late_start_share = 0.5

// The most notes in a row that can be changed.
pub const longest_change = 3

// The search keeps this many chains at each note, and drops any that scores less than this.
const chains_per_note = 5
const hopeless_score = -1.5

// A composer changes how an idea starts or ends more freely than its middle.
const changed_note_cost = 1.5
const changed_edge_cost = 0.75

// An ornament costs much less than a pair scores, so one on every note is still a match.
const added_note_cost = 0.25

// A step that's this many times too long or too short may be a pause in one of the melodies.
// Deciding that the first step was one isn't free, or it would excuse another rhythm. That's only
// charged at the end, so that the chain isn't dropped for one that keeps the wrong pace.
const pause_misfit = 2.5
const opening_pause_cost = 0.5

// This only breaks ties, in favor of a melody that ends at the same place.
const overhang_cost = 0.1

// The positions of one note in each melody.
pub data Pair { before: Int, after: Int }

pub fn Pair.moved(self, notes: Int) -> Pair {
  Pair { before: @before + notes, after: @after + notes }
}

// `shift` is how many semitones higher the second melody is. The pairs are in order, and an exact
// repeat scores the melody's total weight.
pub data Alignment { pairs: List<Pair>, shift: Int, score: F64 } where pairs.size > 0

pub fn Alignment.last_pair(self) -> Pair { @pairs[@pairs.size - 1] }

// How many times longer the second melody takes. It's a range, since a run may take its time from
// the note before it, or add its own, or some of each. With no run, the two ends are the same.
type Pace { least: F64, most: F64 }

fn Pace.nearest(self, pace: F64) -> F64 { pace.clamp(@least, @most) }

// How many times faster or slower than this range the other one is. It's 1 if they overlap.
fn Pace.misfit(self, other: Pace) -> F64 {
  least = @nearest(other.least)
  misfit(other.nearest(least), least)
}

// The end of a chain, with the pace that it has lately had. If its only two steps are far apart in
// pace, either may be a pause, so `other_pace` has the second's until the third step decides.
type Link {
  pair: Pair,
  shift: Int,
  score: F64,
  pace: Pace?,
  other_pace: Pace? = none,
  opens_with_pause: Bool = false,
  steps: Int = 0,
  previous: Int?,
}

// `waiting` has the chains that end at each note of `before`. They move to `links` once extended.
type Search {
  before: read Outline,
  after: read Outline,
  waiting: List<List<Link>>,
  links: List<Link>,
}

pub fn align(before: Outline, after: Outline) -> Alignment {
  from_the_top = best_from(first_links(before, after), before, after)

  // These get a search of their own, or chains that had a head start would crowd them out.
  late = late_links(before, after)
  if late.is_empty() { return from_the_top }
  from_later = best_from(late, before, after)
  needed = late_start_share * min(before.total_weight(), after.total_weight())
  if from_later.score > max(from_the_top.score, needed) { from_later } else { from_the_top }
}

fn best_from(first: [Link], before: Outline, after: Outline) -> Alignment {
  var search = Search { before, after, waiting: List.filled(before.size(), []), links: [] }
  for link in first { search.extend(link) }
  for at in 0..before.size() {
    for link in replace(edit search.waiting[at], []) { search.extend(link) }
  }

  search.best()
}

// Returns how many notes the melody plays before it breaks off and begins again, if it does.
pub fn find_restart(tune: Outline) -> Int? {
  for at in 3..=min(tune.size() / 2, longest_ornament) {
    if [0, 1, 2].all(n => tune.key(at + n) == tune.key(n)) { return at }
  }

  none
}

fn first_links(before: Outline, after: Outline) -> List<Link> {
  var links = List<Link>()
  for i in 0..min(before.size(), most_skipped_first + 1) {
    for j in 0..min(after.size(), reach(i, most_skipped_first) + 1) {
      cost = skip_cost(before.weight(0, i), after.weight(0, j), changed_edge_cost)
      links.push(first_link(before, after, Pair { before: i, after: j }, cost))
    }
  }

  if find_restart(before) is some(at) {
    links.push(first_link(before, after, Pair { before: at, after: 0 }, added_note_cost))
  }

  if find_restart(after) is some(at) {
    links.push(first_link(before, after, Pair { before: 0, after: at }, added_note_cost))
  }

  links
}

fn late_links(before: Outline, after: Outline) -> List<Link> {
  pairs = late_starts(before, after).map(at => Pair { before: at, after: 0 })
    + late_starts(after, before).map(at => Pair { before: 0, after: at })
  pairs.map(pair => first_link(before, after, pair, added_note_cost))
}

// Returns where in the first half of `whole` a melody that's over half as long may have started.
fn late_starts(whole: Outline, later: Outline) -> List<Int> {
  var starts = List<Int>()
  if later.size() < late_start_notes or later.size() * 2 <= whole.size() { return starts }
  for at in 1..min((whole.size() + 1) / 2, whole.size() - late_start_notes + 1) {
    if takes_same_steps(whole, at, later) { starts.push(at) }
  }

  starts
}

fn takes_same_steps(whole: Outline, at: Int, later: Outline) -> Bool {
  for n in 1..late_start_notes {
    if whole.key(at + n) - whole.key(at) != later.key(n) - later.key(0) { return false }
  }

  true
}

fn first_link(before: Outline, after: Outline, pair: Pair, cost: F64) -> Link {
  shift = after.key(pair.after) - before.key(pair.before)
  Link { pair, shift, score: 1.0 - cost, pace: none, previous: none }
}

// Returns how many notes of one melody can be skipped, along with this many of the other.
fn reach(skipped: Int, longest_run: Int) -> Int {
  if skipped == 0 { longest_run } else if skipped <= longest_change { longest_change } else { 0 }
}

// Where both melodies skip notes, those were changed. Any more on one side were added.
fn skip_cost(left_out: F64, added: F64, change_cost: F64) -> F64 {
  change_cost * min(left_out, added) + added_note_cost * (left_out - added).abs()
}

fn Search.extend(edit self, link: Link) {
  previous = @links.size
  @links.push(link)
  (i, j) = (link.pair.before + 1, link.pair.after + 1)
  if j == @after.size() { return }
  for skipped in 0..min(@before.size() - i, longest_change + 1) {
    wanted = @before.key(i + skipped) + link.shift
    for at in j..min(@after.size(), j + reach(skipped, longest_ornament) + 1) {
      if @after.key(at) == wanted {
        @offer(@step(link, previous, Pair { before: i + skipped, after: at }))
      }
    }
  }

  // A longer skip can only reach the very next note of `after`, and is much quicker to try apart.
  sought = @after.key(j) - link.shift
  for at in i + longest_change + 1..min(@before.size(), i + longest_ornament + 1) {
    if @before.key(at) == sought { @offer(@step(link, previous, Pair { before: at, after: j })) }
  }
}

fn Search.step(self, link: Link, previous: Int, pair: Pair) -> Link {
  left_out = @before.weight(link.pair.before + 1, pair.before)
  added = @after.weight(link.pair.after + 1, pair.after)
  points =
    min(@before.weight(pair.before, pair.before + 1), @after.weight(pair.after, pair.after + 1))
  step_pace = @pace(link.pair, pair)
  pace = link.pace_for(step_pace)

  // Of the paces that the chain may have had, keep those that suit this step best.
  (least, most) = (pace.nearest(step_pace.least), pace.nearest(step_pace.most))
  played = step_pace.nearest(least)

  // Notes that follow each other in both melodies are seldom chance, so their timing matters less.
  timing_weight = if left_out + added == 0.0 { 0.6 * points } else { 1.0 }
  cost = skip_cost(left_out, added, changed_note_cost)
    + timing_weight * rhythm_cost(misfit(played, least))

  // The pace follows rubato, but one hesitation only moves it a little.
  drift = (played / least).clamp(0.7, 1.4).sqrt()
  new_pace = Pace { least: least * drift, most: most * drift }
  is_in_doubt = link.steps == 1 and misfit(played, least) > pause_misfit
  Link {
    pair,
    shift: link.shift,
    score: link.score + points - cost,
    pace: new_pace,
    other_pace: if is_in_doubt { step_pace } else { none },
    opens_with_pause: link.opens_with_pause or link.other_pace == pace,
    steps: link.steps + 1,
    previous,
  }
}

// Returns the pace that the chain's next step is judged by.
fn Link.pace_for(self, step: Pace) -> Pace {
  pace = @pace else return step
  if @other_pace is some(other) and other.misfit(step) < pace.misfit(step) { other } else { pace }
}

fn Search.pace(self, from: Pair, to: Pair) -> Pace {
  (was, now) = (felt_time(@before, from.before, to.before), felt_time(@after, from.after, to.after))
  Pace {
    least: (now - F64(@after.time_in_runs(from.after, to.after))) / was,
    most: now / (was - F64(@before.time_in_runs(from.before, to.before))),
  }
}

// Adding a little of the pulse stops a grace note's tiny gap from counting as a new rhythm.
pub fn felt_time(tune: Outline, from: Int, to: Int) -> F64 {
  F64(tune.time_between(from, to)) + tune.pulse / 8.0
}

// Returns how many times larger one pace is than the other, which is at least 1.
pub fn misfit(a: F64, b: F64) -> F64 {
  if a > b { a / b } else { b / a }
}

// Being a tenth out costs almost nothing, and being twice as long costs more than the pair scores.
fn rhythm_cost(ratio: F64) -> F64 {
  error = ratio - 1.0
  min(2.0 * error * error / (0.5 + error), 2.0)
}

// Keeps the link if it's among the best that end at its note. The best is first.
fn Search.offer(edit self, link: Link) {
  if link.score < hopeless_score { return }
  edit rivals = @waiting[link.pair.before]
  if rivals.find_where(rival => rival.pair == link.pair and rival.shift == link.shift) is some(at) {
    if rivals[at].score >= link.score { return }
    _ = rivals.remove(at)
  }

  rivals.insert(rivals.count(rival => rival.score >= link.score), link)
  rivals.truncate(chains_per_note)
}

fn Search.final_score(self, link: Link) -> F64 {
  left_out = @before.weight(link.pair.before + 1, @before.size())
  added = @after.weight(link.pair.after + 1, @after.size())
  link.score
    - changed_edge_cost * min(left_out, added)
    - overhang_cost * min((left_out - added).abs(), 1.0)
    - if link.opens_with_pause { opening_pause_cost } else { 0.0 }
}

fn Search.best(self) -> Alignment {
  last = @links.max_by(link => @final_score(link)) else panic("the first notes always make a link")
  var pairs: List<Pair> = [last.pair], previous = last.previous
  while previous is some(at) {
    pairs.push(@links[at].pair)
    previous = @links[at].previous
  }

  Alignment { pairs: pairs.reversed(), shift: last.shift, score: @final_score(last) }
}
