// States the rule about replays from a log's events to its index. Nothing here runs.
part proofs/replays

import ./groups
import ./index { Index }
import ./log { Action, Event, Log }
import ./notes { presses_before }
import ./passages { Passage, has_press }
import ./phrases { Phrase }

// Moves each key up by `shift`, and multiplies each time by `times / over`.
pub data Transform { shift: Int, times: Int, over: Int } where times > 0 and over > 0

// A passage and any replay of it are a phrase each, and are listed under one heading.
pub spec fn stay_together(found: Index, events: [Event], pause: Int) -> Bool {
  every original: Passage, replay: Passage, transform: Transform {
    if is_passage_replay(events, original, replay, transform, pause) {
      share_a_section(found, events, original, replay)
    }
  }
}

spec fn share_a_section(found: Index, events: [Event], a: Passage, b: Passage) -> Bool {
  any entries in found.sections() {
    (any entry in entries { a.became(events, entry.phrase) })
      and any entry in entries { b.became(events, entry.phrase) }
  }
}

// Either may come first. Rounding can make a rest a millisecond longer, and a slower tempo can make
// it a whole pause. A chord only replays a chord.
spec fn is_passage_replay(
  events: [Event],
  original: Passage,
  replay: Passage,
  transform: Transform,
  pause: Int,
) -> Bool {
  copies_events(events, original, replay, transform)
    and original.is_set_off(events, pause)
    and replay.is_set_off(events, pause)
    and not original.has_rest(events, pause - 1)
    and (transform.times <= transform.over or not replay.has_rest(events, pause))
    and is_chord(events, original) == is_chord(events, replay)
}

// `b` has the events of `a` with that transform, to within a millisecond.
spec fn copies_events(events: [Event], a: Passage, b: Passage, transform: Transform) -> Bool {
  distance = b.from - a.from
  a.to <= events.size
    and b.to <= events.size
    and b.to == a.to + distance
    and every j in a.from..a.to {
      is_moved(events[j].action, events[j + distance].action, transform.shift)
        and every i in a.from..j {
          was = events[j].time - events[i].time
          now = events[j + distance].time - events[i + distance].time
          (now * transform.over - was * transform.times).abs() <= transform.over
        }
    }
}

spec fn is_moved(action: Action, moved: Action, shift: Int) -> Bool {
  match action {
    :press(key) => moved is :press(other) and other == key + shift
    :release(key) => moved is :release(other) and other == key + shift
    :pedal_down | :pedal_up => moved == action
  }
}

spec fn is_chord(events: [Event], passage: Passage) -> Bool {
  every j, later in events {
    every i, event in events {
      if passage.from <= i < j < passage.to
          and event.action is :press(_)
          and later.action is :press(_) {
        later.time - event.time <= 50
      }
    }
  }
}

pub proof fn follow_from_phrases(night: Log, played: [Phrase], found: Index, pause: Int) {
  require passages.are_phrases_of(played, night.events, pause)
  require found.lists(played), groups.keeps_replays_together(found.positions(), played)
  claim stay_together(found, night.events, pause)

  prove every a: Passage, b: Passage, transform: Transform {
    if is_passage_replay(night.events, a, b, transform, pause) {
      share_a_section(found, night.events, a, b)
    }
  } by {
    both_stand_alone(night, a, b, transform, pause)
    copies_share_a_section(night, played, found, a, b, transform)
  }
}
