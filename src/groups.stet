// Puts phrases into groups, which can be joined but never split. Exact replays start out together,
// so no later judgment of likeness can part them.
import ./notes { chord_spread }
import ./phrases { Phrase }

// Each phrase has the position of the first phrase in its group.
pub type Groups { pub readonly leaders: List<Int> }

pub fn Groups.of_replays(played: [Phrase]) -> Groups {
  claim result.leaders.size == played.size
  claim every j in 0..played.size {
    every i in 0..j {
      if replays(played[i], played[j]) { result.leaders[i] == result.leaders[j] }
    }
  }

  var groups = Groups { leaders: List.filled_by(played.size, at => at) }

  // Breaths can make tens of thousands of phrases, which is too many to try every pair.
  var by_intervals = Map<List<Int>, List<Int>>()
  for later, phrase in played {
    invariant groups.leaders.size == played.size
    invariant every i in 0..later {
      by_intervals.get(intervals_of(played[i])) is some(alike) and alike.has(i)
    }

    invariant every j in 0..later {
      every i in 0..j {
        if replays(played[i], played[j]) { groups.leaders[i] == groups.leaders[j] }
      }
    }

    prove every i in 0..later {
      if replays(played[i], phrase) { intervals_of(played[i]) == intervals_of(phrase) }
    }

    edit alike = by_intervals.get_or_insert(intervals_of(phrase), [])
    groups.join_replays(played, later, alike)
    alike.push(later)
  }

  groups
}

// How far each key is from the first. A replay has the same ones.
fn intervals_of(phrase: Phrase) -> List<Int> {
  phrase.notes.map(note => note.key - phrase.notes[0].key)
}

fn Groups.join_replays(edit self, played: [Phrase], later: Size, alike: [Int]) {
  require later < played.size, @leaders.size == played.size
  claim @keeps_together(old self)
  claim every i in alike {
    if replays(played[i], played[later]) { @leaders[i] == @leaders[later] }
  }

  for earlier in alike {
    if @leaders[earlier] != @leaders[later] and is_replay(played[earlier], played[later]) {
      @join(earlier, later)
    }
  }
}

pub fn Groups.join(edit self, a: Int, b: Int) {
  claim @keeps_together(old self)
  claim @leaders[a] == @leaders[b]

  (kept, gone) = (min(@leaders[a], @leaders[b]), max(@leaders[a], @leaders[b]))
  for edit leader in @leaders {
    if leader == gone { leader = kept }
  }
}

// Lists the phrases of each group. Both the groups and their phrases are in order of time.
pub fn Groups.members(self) -> List<List<Int>> {
  claim lists_each_once(result, @leaders.size)
  claim every group in result {
    every i in 0..@leaders.size {
      every j in 0..@leaders.size {
        if @leaders[i] == @leaders[j] { group.has(i) == group.has(j) }
      }
    }
  }

  Set.of(@leaders).keys().map(leader => @led_by(leader))
}

fn Groups.led_by(self, leader: Int) -> List<Int> {
  claim every at: Int {
    result.has(at) == (0 <= at < @leaders.size and @leaders[at] == leader)
  }

  claim is_rising(result)

  var found = List<Int>()
  for at in 0..@leaders.size {
    if @leaders[at] == leader { found.push(at) }
  }

  found
}

pub spec fn lists_each_once(lists: [List<Int>], count: Int) -> Bool {
  (every at in 0..count {
    any list in lists { list.has(at) }
  })
    and (every list in lists {
      every at in list { 0 <= at < count }
    })
    and lists_none_twice(lists)
}

pub spec fn lists_none_twice(lists: [List<Int>]) -> Bool {
  (every list in lists { is_rising(list) }) and every j in 0..lists.size {
    every i in 0..j {
      every at in lists[i] { not lists[j].has(at) }
    }
  }
}

pub proof fn joined_lists_none_twice(lists: [List<Int>]) {
  require lists_none_twice(lists)
  claim lists.flat_map(list => list).all_distinct(at => at)

  if lists.last() is some(last) {
    rest = lists[..lists.size - 1]
    joined_lists_none_twice(rest)
  }
}

pub spec fn keeps_replays_together(lists: [List<Int>], played: [Phrase]) -> Bool {
  every j in 0..played.size {
    every i in 0..j {
      if replays(played[i], played[j]) {
        every list in lists { list.has(i) == list.has(j) }
      }
    }
  }
}

pub spec fn is_rising(list: [Int]) -> Bool {
  every j in 0..list.size {
    every i in 0..j { list[i] < list[j] }
  }
}

pub spec fn Groups.keeps_together(self, before: Groups) -> Bool {
  @leaders.size == before.leaders.size and every i in 0..@leaders.size {
    every j in 0..@leaders.size {
      if before.leaders[i] == before.leaders[j] { @leaders[i] == @leaders[j] }
    }
  }
}

// Every note is the same interval away, and as far through the phrase, give or take the rounding of
// times to milliseconds. Any rhythm fits a span of almost nothing, so a chord only replays a chord.
pub fn is_replay(a: Phrase, b: Phrase) -> Bool {
  claim result == replays(a, b)

  if a.notes.size != b.notes.size { return false }
  for at in 1..a.notes.size {
    if b.notes[at].key - a.notes[at].key != b.notes[0].key - a.notes[0].key { return false }
  }

  last = a.notes.size - 1
  (a_span, b_span) = (a.notes[last].start - a.start(), b.notes[last].start - b.start())
  if (a_span <= chord_spread) != (b_span <= chord_spread) { return false }
  for at in 0..a.notes.size {
    (a_time, b_time) = (a.notes[at].start - a.start(), b.notes[at].start - b.start())
    drift = i128(a_time) * b_span - i128(b_time) * a_span
    if max(drift, -drift) > 2 * max(a_span, b_span) { return false }
  }

  true
}

pub spec fn replays(a: Phrase, b: Phrase) -> Bool {
  a.notes.size == b.notes.size
    and (span(a) <= chord_spread) == (span(b) <= chord_spread)
    and every at in 0..a.notes.size {
      b.notes[at].key - a.notes[at].key == b.notes[0].key - a.notes[0].key
        and (offset(a, at) * span(b) - offset(b, at) * span(a)).abs() <= 2 * max(span(a), span(b))
    }
}

pub spec fn offset(phrase: Phrase, at: Int) -> Int {
  if 0 <= at < phrase.notes.size { phrase.notes[at].start - phrase.notes[0].start } else { 0 }
}

pub spec fn span(phrase: Phrase) -> Int { offset(phrase, phrase.notes.size - 1) }

// This is the rule in the composer's terms. If `b` is `a` moved by any interval, and with its times
// multiplied by any fraction `times / over` to within a millisecond, then each replays the other.
pub proof fn higher_or_faster_is_a_replay(a: Phrase, b: Phrase, shift: Int, times: Int, over: Int) {
  require times > 0, over > 0, a.notes.size == b.notes.size
  require (span(a) > 50) == (span(b) > 50)
  require every at in 0..a.notes.size {
    0 <= offset(a, at) <= span(a)
      and b.notes[at].key == a.notes[at].key + shift
      and (offset(b, at) * over - offset(a, at) * times).abs() <= over
  }

  claim replays(a, b) and replays(b, a)

  prove every at in 0..a.notes.size {
    (offset(a, at) * span(b) - offset(b, at) * span(a)).abs() <= 2 * span(a)
  } by {
    drift_is_small(offset(a, at), span(a), offset(b, at), span(b), times, over)
  }
}

pub proof fn drift_is_small(
  a_time: Int,
  a_span: Int,
  b_time: Int,
  b_span: Int,
  times: Int,
  over: Int,
) {
  require over > 0, 0 <= a_time <= a_span
  require (b_time * over - a_time * times).abs() <= over
  require (b_span * over - a_span * times).abs() <= over
  claim (a_time * b_span - b_time * a_span).abs() <= 2 * a_span
}
