// Says from a log's events alone which have to become one phrase. Nothing here runs.
part proofs/passages

import ./log { Event, Log }
import ./notes { Note, are_notes_of, cuts_off, presses_before, releases }
import ./pedal
import ./phrases { Phrase }

// The events at the positions `from..to` of a log.
pub data Passage { from: Size, to: Size } where from <= to

// The passage has a press, a silence on each side, and no rest that's as long as `pause`.
pub spec fn Passage.stands_alone(self, events: [Event], pause: Int) -> Bool {
  @is_set_off(events, pause) and not @has_rest(events, pause)
}

pub spec fn Passage.is_set_off(self, events: [Event], pause: Int) -> Bool {
  @to <= events.size
    and has_press(events, @from, @to)
    and is_break(events, @from, pause)
    and is_break(events, @to, pause)
}

// Between two of its presses, it holds no key or pedal for this long. A key whose release was lost
// doesn't count as held.
pub spec fn Passage.has_rest(self, events: [Event], length: Int) -> Bool {
  any first: Int, last: Int {
    @rests(events, first, last)
      and has_press(events, @from, first + 1)
      and has_press(events, last, @to)
      and events[last].time - events[first].time >= length
  }
}

// Nothing goes down between the events `first` and `last`, and nothing of the passage's is held.
pub spec fn Passage.rests(self, events: [Event], first: Int, last: Int) -> Bool {
  @from <= first < last < @to <= events.size
    and (every at in first + 1..last { events[at].action is :release(_) | :pedal_up })
    and every at in @from..first + 1 {
      (every later in first + 1..@to { not releases(events, later, at) })
        and if events[at].action is :pedal_down {
          any later in at + 1..first + 1 { events[later].action is :pedal_up }
        }
    }
}

// The position is before all the night's presses, after them all, or in a silence.
spec fn is_break(events: [Event], at: Int, pause: Int) -> Bool {
  not has_press(events, 0, at)
    or not has_press(events, at, events.size)
    or any first: Int, last: Int {
      first < at <= last
        and is_silence(events, first, last)
        and events[last].time - events[first].time >= pause
    }
}

// This is a rest in the whole log, which no guessed ending can reach into.
pub spec fn is_silence(events: [Event], first: Int, last: Int) -> Bool {
  Size.of(events.size) is some(size)
    and Passage { from: 0, to: size }.rests(events, first, last)
    and every at in 0..first + 1 {
      if events[at].action is :press(_) {
        any later in at + 1..first + 1 {
          releases(events, later, at) or cuts_off(events, later, at)
        }
      }
    }
}

pub spec fn has_press(events: [Event], from: Int, to: Int) -> Bool {
  any at, event in events { from <= at < to and event.action is :press(_) }
}

// The phrase has a note for each of the passage's presses, in order, and no others.
pub spec fn Passage.became(self, events: [Event], phrase: Phrase) -> Bool {
  first = presses_before(events, @from)
  phrase.notes.size == presses_before(events, @to) - first and every at, event in events {
    if @from <= at < @to and event.action is :press(_) {
      phrase.notes.get(presses_before(events, at) - first) is some(note)
        and notes.is_note_of(note, events, at)
    }
  }
}

// Each passage that stands alone became one of the phrases.
pub spec fn are_phrases_of(played: [Phrase], events: [Event], pause: Int) -> Bool {
  every passage: Passage {
    if passage.stands_alone(events, pause) {
      any phrase in played { passage.became(events, phrase) }
    }
  }
}
