// Pairs each key press with its release, and guesses the releases that the log lost.
import ./log { Event, Log, Time }
import ./pitch { Key }

// Keys that are struck within this many milliseconds sound like one chord.
pub const chord_spread = 50

// A guess looks at this many presses on each side.
const neighbors = 4

// A guess uses this length, in milliseconds, if none of the neighbors has a release.
const fallback_length = 500

// `end` is when the key came up, though the pedal may keep it sounding. `line` is its press's, and
// `release_line` is its release's, if the log has one.
pub data Note {
  key: Key,
  start: Time,
  end: Int,
  is_guessed: Bool,
  line: Size,
  release_line: Size? = none,
}

pub fn Note.length(self) -> Int { @end - @start }

pub fn pair(night: Log) -> List<Note> {
  // There's one note for each press, in the same order.
  spec positions = find_presses(night.events)
  claim result.size == night.events.count(event => event.action is :press(_))
  claim result.size == positions.size
  claim every n, note in result { is_note_of(note, night.events, positions[n]) }
  claim every j in 0..result.size {
    every i in 0..j { result[i].start <= result[j].start }
  }

  // No guess makes a note run backward, or on into the next press of its key.
  claim every note in result { note.start <= note.end }
  claim every j, later in result {
    every i in 0..j {
      if result[i].key == later.key { result[i].end <= later.start }
    }
  }

  claim are_notes_of(result, night.events)

  presses = find_presses(night.events)
  var notes = List<Note>()
  for n, at in presses {
    invariant notes.size == n
    invariant every k, note in notes { ends_by_next_strike(note, night.events, presses[k]) }

    nearby = presses[max(n - neighbors, 0)..min(n + neighbors + 1, presses.size)]
    notes.push(note_at(night, at, nearby))
  }

  notes
}

// Each press has the note of its own number, and there are no other notes.
pub spec fn are_notes_of(played: [Note], events: [Event]) -> Bool {
  played.size == presses_before(events, events.size) and every at, event in events {
    if event.action is :press(_) {
      played.get(presses_before(events, at)) is some(note)
        and is_note_of(note, events, at)
        and note.start <= note.end
        and ends_by_next_strike(note, events, at)
    }
  }
}

pub spec fn presses_before(events: [Event], at: Int) -> Int {
  if at <= 0 { return 0 }
  presses_before(events, at - 1) + Int(events.get(at - 1)?.action is some(:press(_)))
}

// The note starts with the press at this position. It ends with that press's release if the log has
// one, and otherwise it's marked.
pub spec fn is_note_of(note: Note, events: [Event], at: Int) -> Bool {
  0 <= at < events.size
    and events[at].action == :press(note.key)
    and note.start == events[at].time
    and note.line == events[at].line
    and note.is_guessed == not (any later in at + 1..events.size { releases(events, later, at) })
    and note.is_guessed == (note.release_line is none)
    and every later in at + 1..events.size {
      if releases(events, later, at) {
        note.end == events[later].time and note.release_line == events[later].line
      }
    }
}

// Event `later` lifts the key that event `at` pressed, and nothing moved that key in between.
pub spec fn releases(events: [Event], later: Int, at: Int) -> Bool {
  0 <= at < later < events.size
    and events[at].action is :press(key)
    and events[later].action == :release(key)
    and every k in at + 1..later {
      events[k].action != :press(key) and events[k].action != :release(key)
    }
}

spec fn ends_in_time(note: Note, events: [Event], at: Int) -> Bool {
  note.start <= note.end and every later, event in events {
    if later > at and event.action == :press(note.key) { note.end <= event.time }
  }
}

spec fn ends_by_next_strike(note: Note, events: [Event], at: Int) -> Bool {
  every later, event in events {
    if note.is_guessed and cuts_off(events, later, at) { note.end <= event.time }
  }
}

// Event `later` presses the same key as event `at`, or any key more than 50 ms after it.
pub spec fn cuts_off(events: [Event], later: Int, at: Int) -> Bool {
  0 <= at < later < events.size
    and events[later].action is :press(_)
    and (events[later].action == events[at].action or events[later].time > events[at].time + 50)
}

fn find_presses(events: [Event]) -> List<Size> {
  claim result.size == events.count(event => event.action is :press(_))
  claim every at in result { at < events.size and events[at].action is :press(_) }
  claim every j in 0..result.size {
    every i in 0..j { result[i] < result[j] }
  }

  claim result.size == presses_before(events, events.size)
  claim every at, event in events {
    if event.action is :press(_) { result.get(presses_before(events, at)) == at }
  }

  var presses = List<Size>()
  for at, event in events {
    invariant presses.size == presses_before(events, at)

    if event.action is :press(_) { presses.push(at) }
  }

  presses
}

// Makes the note for the press at this position in the log. `nearby` are the presses around it.
fn note_at(night: Log, at: Size, nearby: [Size]) -> Note {
  claim is_note_of(result, night.events, at)
  claim ends_in_time(result, night.events, at)
  claim ends_by_next_strike(result, night.events, at)

  press = night.events[at]
  key = pressed_key(press)
  if release_of(night.events, at) is some(Event { time: end, line: release_line, .. }) {
    return Note { key, start: press.time, end, is_guessed: false, line: press.line, release_line }
  }

  usual_end = press.time + usual_length(night.events, nearby)
  end = min(usual_end, next_strike(night.events, at) else usual_end)
  Note { key, start: press.time, end, is_guessed: true, line: press.line }
}

fn pressed_key(press: Event) -> Key {
  :press(key) = press.action else panic("only a press starts a note")
  key
}

// A release belongs to a press only if the key wasn't pressed again in between.
fn release_of(events: [Event], at: Size) -> Event? {
  claim every later in at + 1..events.size {
    if releases(events, later, at) { result == events[later] }
  }

  claim if result is not none {
    any later in at + 1..events.size { releases(events, later, at) }
  }

  key = pressed_key(events[at])
  for later in at + 1..events.size {
    if events[later].action == :press(key) { return none }
    if events[later].action == :release(key) { return events[later] }
  }

  none
}

// The median follows the tempo, and isn't thrown by one grace note or one long bass note.
fn usual_length(events: [Event], presses: [Size]) -> Int {
  lengths = presses.filter_map(at => (try release_of(events, at)).time - events[at].time).sorted()
  lengths.get(lengths.size / 2) else fallback_length
}

// Returns when this key is next pressed, or any key after this chord. Ending a guess there stops a
// lost release from hiding the notes or the pause that follow it.
fn next_strike(events: [Event], at: Size) -> Time? {
  press = events[at]
  next = try events[at + 1..].first_where(event => {
    event.action is :press(key)
      and (key == pressed_key(press) or event.time > press.time + chord_spread)
  })

  next.time
}
