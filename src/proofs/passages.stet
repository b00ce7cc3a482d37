// Why a passage that stands alone becomes one phrase.
part of passages

// Later presses have higher numbers.
pub proof fn presses_are_numbered(events: [Event], from: Int, to: Int) {
  require 0 <= from <= to <= events.size
  claim 0 <= presses_before(events, from) <= presses_before(events, to) <= to
  claim every at in from..to {
    if events[at].action is :press(_) {
      presses_before(events, from) <= presses_before(events, at) < presses_before(events, to)
    }
  }

  decreases to

  if from < to {
    presses_are_numbered(events, from, to - 1)
  } else if to > 0 {
    presses_are_numbered(events, to - 1, to - 1)
  }
}

// And no number is skipped.
pub proof fn number_has_a_press(events: [Event], from: Int, to: Int, n: Int) {
  require 0 <= from <= to <= events.size
  require presses_before(events, from) <= n < presses_before(events, to)
  claim any at in from..to {
    events[at].action is :press(_) and presses_before(events, at) == n
  }

  if n < presses_before(events, to - 1) { number_has_a_press(events, from, to - 1, n) }
}

proof fn silence_is_an_edge(
  night: Log,
  played: [Note],
  first: Int,
  at: Int,
  last: Int,
  pause: Int,
) {
  spec events = night.events

  require are_notes_of(played, events), first < at <= last, is_silence(events, first, last)
  require events[last].time - events[first].time >= pause

  claim phrases.is_edge(night, played, presses_before(events, at), pause)

  n = presses_before(events, at)
  if 0 < n < played.size {
    prove pedal.is_up(events, events[first].time, events[last].time)
    prove every k in 0..n { played[k].end <= events[first].time } by {
      number_has_a_press(events, 0, at, k)
    }
  }
}

proof fn break_is_an_edge(night: Log, played: [Note], at: Int, pause: Int) {
  spec events = night.events

  require are_notes_of(played, events), 0 <= at <= events.size, is_break(events, at, pause)

  claim phrases.is_edge(night, played, presses_before(events, at), pause)

  n = presses_before(events, at)
  if 0 < n < played.size {
    prove every first: Int, last: Int {
      if first < at <= last
          and is_silence(events, first, last)
          and events[last].time - events[first].time >= pause {
        phrases.is_edge(night, played, n, pause)
      }
    } by {
      silence_is_an_edge(night, played, first, at, last, pause)
    }
  }
}

// Returns how many events have happened by this time.
spec fn events_by(events: [Event], time: Int) -> Int {
  events.find_where(event => event.time > time) else events.size
}

// If all is quiet from `start` to `end`, just before the press at `at`, the events show a rest.
proof fn quiet_is_a_rest(
  night: Log,
  played: [Note],
  passage: Passage,
  at: Int,
  start: Int,
  end: Int,
) {
  spec events = night.events

  require are_notes_of(played, events), passage.from <= at < passage.to <= events.size
  require events[at].action is :press(_), has_press(events, passage.from, at)
  require start < end <= events[at].time, pedal.is_up(events, start, end)
  require every n, note in played {
    if n < presses_before(events, at) { note.end <= start }
  }

  claim passage.has_rest(events, end - start)

  (first, last) = (events_by(events, start) - 1, events_by(events, end - 1))
  presses_are_numbered(events, 0, at)

  prove passage.rests(events, first, last)
}

proof fn edge_is_a_rest(night: Log, played: [Note], passage: Passage, at: Int, pause: Int) {
  spec events = night.events

  require are_notes_of(played, events), passage.from <= at < passage.to <= events.size, pause > 0
  require events[at].action is :press(_),
    presses_before(events, passage.from) < presses_before(events, at)
  require phrases.is_edge(night, played, presses_before(events, at), pause)

  claim passage.has_rest(events, pause)

  n = presses_before(events, at)
  prove every start: Int, end: Int {
    if end - start >= pause
        and end <= played[n].start
        and pedal.is_up(events, start, end)
        and (every note in played[..n] { note.end <= start }) {
      passage.has_rest(events, pause)
    }
  } by {
    quiet_is_a_rest(night, played, passage, at, start, end)
  }
}

pub proof fn passage_is_a_phrase(
  night: Log,
  played: [Note],
  found: [Phrase],
  passage: Passage,
  pause: Int,
) {
  spec events = night.events

  require are_notes_of(played, events), passage.stands_alone(events, pause), pause > 0
  require phrases.has_each_run(found, night, played, played.size, pause)

  claim any phrase in found { passage.became(events, phrase) }

  (from, to) = (presses_before(events, passage.from), presses_before(events, passage.to))
  presses_are_numbered(events, passage.from, passage.to)
  presses_are_numbered(events, passage.to, events.size)

  // Its notes have an edge at each end, and none inside.
  break_is_an_edge(night, played, passage.from, pause)
  break_is_an_edge(night, played, passage.to, pause)  // The other end is alike.
  prove every at in passage.from..passage.to {
    if events[at].action is :press(_)
        and from < presses_before(events, at)
        and phrases.is_edge(night, played, presses_before(events, at), pause) {
      passage.has_rest(events, pause)
    }
  } by {
    edge_is_a_rest(night, played, passage, at, pause)
  }

  prove every n in from + 1..to { not phrases.is_edge(night, played, n, pause) } by {
    number_has_a_press(events, passage.from, passage.to, n)
  }
}
