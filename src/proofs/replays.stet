// Why a replay in the log is a replay among the phrases.
part of replays

proof fn both_stand_alone(night: Log, a: Passage, b: Passage, transform: Transform, pause: Int) {
  spec events = night.events

  require is_passage_replay(events, a, b, transform, pause)

  claim a.stands_alone(events, pause) and b.stands_alone(events, pause)

  if transform.times <= transform.over {
    prove every first: Int, last: Int {
      if b.rests(events, first, last)
          and has_press(events, b.from, first + 1)
          and has_press(events, last, b.to) {
        a.has_rest(events, events[last].time - events[first].time - 1)
      }
    } by {
      rest_was_in_original(events, a, b, transform, first, last)
    }
  }
}

// Playing faster makes no rest longer, apart from rounding.
proof fn rest_was_in_original(
  events: [Event],
  a: Passage,
  b: Passage,
  transform: Transform,
  first: Int,
  last: Int,
) {
  require copies_events(events, a, b, transform), transform.times <= transform.over
  require b.rests(events, first, last),
    has_press(events, b.from, first + 1),
    has_press(events, last, b.to)
  require events[first - (b.from - a.from)].time <= events[last - (b.from - a.from)].time
  claim a.has_rest(events, events[last].time - events[first].time - 1)

  distance = b.from - a.from
  (i, j) = (first - distance, last - distance)
  prove every at in b.from..b.to {
    is_moved(events[at - distance].action, events[at].action, transform.shift)
  }

  prove every at in a.from..a.to {
    every later in at + 1..a.to {
      if notes.releases(events, later, at) {
        notes.releases(events, later + distance, at + distance)
      }
    }
  }

  prove a.rests(events, i, j)
  faster_is_no_longer(
    events[j].time - events[i].time,
    events[last].time - events[first].time,
    transform,
  )
}

proof fn faster_is_no_longer(was: Int, now: Int, transform: Transform) {
  require was >= 0, transform.times <= transform.over
  require now * transform.over - was * transform.times <= transform.over
  claim now <= was + 1
}

proof fn presses_keep_step(events: [Event], a: Passage, b: Passage, transform: Transform, at: Int) {
  require copies_events(events, a, b, transform), a.from <= at <= a.to
  claim presses_before(events, at) - presses_before(events, a.from)
    == presses_before(events, at + (b.from - a.from)) - presses_before(events, b.from)

  if at > a.from { presses_keep_step(events, a, b, transform, at - 1) }
}

// Returns the position of the press that has this number among the passage's.
spec fn press_of(events: [Event], passage: Passage, n: Int) -> Int {
  range_list(passage.from, passage.to).first_where(at => {
    events.get(at)?.action is some(:press(_))
      and presses_before(events, at) == presses_before(events, passage.from) + n
  }) else 0
}

// Note `n` of the phrase comes from the press at this position.
spec fn starts_note(events: [Event], passage: Passage, phrase: Phrase, at: Int, n: Int) -> Bool {
  passage.from <= at < passage.to <= events.size
    and 0 <= n < phrase.notes.size
    and presses_before(events, at) == presses_before(events, passage.from) + n
    and events[at].action == :press(phrase.notes[n].key)
    and events[at].time == phrase.notes[n].start
}

proof fn note_has_a_press(events: [Event], passage: Passage, phrase: Phrase, n: Int) {
  require passage.to <= events.size, passage.became(events, phrase), 0 <= n < phrase.notes.size
  claim starts_note(events, passage, phrase, press_of(events, passage, n), n)

  number = presses_before(events, passage.from) + n
  passages.number_has_a_press(events, passage.from, passage.to, number)
  prove every at in passage.from..passage.to {
    range_list(passage.from, passage.to)[at - passage.from] == at
  }
}

proof fn notes_are_in_order(night: Log, passage: Passage, phrase: Phrase, m: Int, n: Int) {
  require passage.to <= night.events.size,
    passage.became(night.events, phrase),
    0 <= m <= n < phrase.notes.size
  claim phrase.notes[m].start <= phrase.notes[n].start

  note_has_a_press(night.events, passage, phrase, m)
  note_has_a_press(night.events, passage, phrase, n)
}

proof fn span_is_the_passages(night: Log, passage: Passage, phrase: Phrase) {
  require passage.to <= night.events.size, passage.became(night.events, phrase)
  claim every n in 0..phrase.notes.size { 0 <= groups.offset(phrase, n) <= groups.span(phrase) }
  claim is_chord(night.events, passage) == (groups.span(phrase) <= 50)

  last = phrase.notes.size - 1
  prove every n in 0..phrase.notes.size {
    phrase.notes[0].start <= phrase.notes[n].start <= phrase.notes[last].start
  } by {
    notes_are_in_order(night, passage, phrase, 0, n)
    notes_are_in_order(night, passage, phrase, n, last)
  }

  note_has_a_press(night.events, passage, phrase, 0)
  note_has_a_press(night.events, passage, phrase, last)
}

proof fn note_is_copied(
  events: [Event],
  a: Passage,
  b: Passage,
  transform: Transform,
  first: Phrase,
  second: Phrase,
  n: Int,
) {
  require copies_events(events, a, b, transform), a.became(events, first), b.became(events, second)
  require 0 <= n < first.notes.size
  claim starts_note(events, a, first, press_of(events, a, n), n)
  claim starts_note(events, b, second, press_of(events, a, n) + (b.from - a.from), n)

  note_has_a_press(events, a, first, n)
  presses_keep_step(events, a, b, transform, press_of(events, a, n))
}

proof fn copies_are_replays(
  night: Log,
  a: Passage,
  b: Passage,
  transform: Transform,
  first: Phrase,
  second: Phrase,
) {
  spec events = night.events

  require copies_events(events, a, b, transform), is_chord(events, a) == is_chord(events, b)
  require a.became(events, first), b.became(events, second)

  claim groups.replays(first, second) and groups.replays(second, first)

  presses_keep_step(events, a, b, transform, a.to)
  span_is_the_passages(night, a, first)
  span_is_the_passages(night, b, second)
  prove every n in 0..first.notes.size {
    second.notes[n].key == first.notes[n].key + transform.shift
      and (
        groups.offset(second, n) * transform.over - groups.offset(first, n) * transform.times
      ).abs() <= transform.over
  } by {
    note_is_copied(events, a, b, transform, first, second, 0)
    note_is_copied(events, a, b, transform, first, second, n)
  }

  groups.higher_or_faster_is_a_replay(
    first, second, transform.shift, transform.times, transform.over,
  )
}

proof fn copies_share_a_section(
  night: Log,
  played: [Phrase],
  found: Index,
  a: Passage,
  b: Passage,
  transform: Transform,
) {
  spec events = night.events

  require copies_events(events, a, b, transform), is_chord(events, a) == is_chord(events, b)
  require any phrase in played { a.became(events, phrase) }
  require any phrase in played { b.became(events, phrase) }
  require found.lists(played), groups.keeps_replays_together(found.positions(), played)

  claim share_a_section(found, events, a, b)

  if played.find_where(phrase => a.became(events, phrase)) is some(i)
      and played.find_where(phrase => b.became(events, phrase)) is some(j) {
    copies_are_replays(night, a, b, transform, played[i], played[j])
    prove any list in found.positions() { list.has(i) and list.has(j) }
    prove any entries in found.sections() {
      (any entry in entries { entry.phrase == played[i] })
        and any entry in entries { entry.phrase == played[j] }
    }
  }
}

// This shows that a log can meet the rule's conditions. Two notes have a long pause under the pedal
// between them, and the first one's release is lost. Then they come a tone higher and twice as
// fast.
pub proof fn a_log_can_hold_a_replay(events: [Event]) {
  require events.size == 10
  require is_event(events[0], 0, :press(60)), is_event(events[5], 9000, :press(62))
  require is_event(events[1], 200, :pedal_down), is_event(events[6], 9100, :pedal_down)
  require is_event(events[2], 5000, :press(64)), is_event(events[7], 11_500, :press(66))
  require is_event(events[3], 5401, :release(64)), is_event(events[8], 11_700, :release(66))
  require is_event(events[4], 5600, :pedal_up), is_event(events[9], 11_800, :pedal_up)

  spec original = Passage { from: 0, to: 5 }
  spec replay = Passage { from: 5, to: 10 }
  claim is_passage_replay(events, original, replay, Transform { shift: 2, times: 1, over: 2 }, 1500)
}

spec fn is_event(event: Event, time: Int, action: Action) -> Bool {
  event.time == time and event.action == action
}
