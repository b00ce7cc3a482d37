// Cuts the night's notes into phrases, wherever the keyboard falls silent.
import ./log { Log }
import ./notes { Note }
import ./passages { Passage }
import ./pedal { Pedal }

// The silence that ends a phrase, in milliseconds.
pub type Pause = Int where it > 0

// The notes are in the order that they were pressed. `is_after_breath` means that only a breath
// parts them from the notes before, and not a silence.
pub data Phrase { notes: List<Note>, is_after_breath: Bool = false } where notes.size > 0

pub fn Phrase.start(self) -> Int { @notes[0].start }

// Pairs the night's presses with their releases, and cuts those notes into phrases.
pub fn of_log(night: Log, pause: Pause) -> List<Phrase> {
  claim notes.are_notes_of(result.flat_map(phrase => phrase.notes), night.events)
  claim passages.are_phrases_of(result, night.events, pause)
  claim spare_held_pedal(night, result)

  played = notes.pair(night)
  found = cut(night, played, pause)
  prove every passage: Passage {
    if passage.stands_alone(night.events, pause) {
      any phrase in found { passage.became(night.events, phrase) }
    }
  } by {
    passages.passage_is_a_phrase(night, played, found, passage, pause)
  }

  found
}

// A silence is a time with no key down and the pedal up.
pub fn cut(night: Log, played: [Note], pause: Pause) -> List<Phrase> {
  claim result.flat_map(phrase => phrase.notes) == played
  claim every n in 1..result.size { are_apart(night, result[n - 1], result[n].notes[0], pause) }

  // A phrase ends at every silence, and nowhere else.
  claim every phrase in result { is_unbroken(night, phrase.notes, pause) }
  claim every n in 1..result.size {
    follows_silence(night, result[n - 1].notes, result[n].notes[0], pause)
  }

  claim if run_forward(played) { has_each_run(result, night, played, played.size, pause) }

  sustain = Pedal(night)
  var phrases = List<Phrase>(), current = List<Note>(), keys_up_at = 0
  for at, note in played {
    invariant phrases.flat_map(phrase => phrase.notes) + current == played[..at]
    invariant every held in current { held.end <= keys_up_at }
    invariant current.is_empty() or any held in current { held.end == keys_up_at }

    invariant if phrases.last() is some(last) {
      current.size > 0
        and are_apart(night, last, current[0], pause)
        and follows_silence(night, last.notes, current[0], pause)
    }

    invariant current == played[at - current.size..at] and (at == 0 or current.size > 0)
    invariant if run_forward(played) {
      (every held in played[..at] { held.end <= keys_up_at })
        and is_edge(night, played, at - current.size, pause)
        and (every n in at - current.size + 1..at { not is_edge(night, played, n, pause) })
        and has_each_run(phrases, night, played, at - current.size, pause)
    }

    if current.size > 0 and sustain.longest_lift(keys_up_at, note.start) >= pause {
      phrases.push(Phrase { notes: replace(edit current, []) })
    }

    keys_up_at = if current.is_empty() { note.end } else { max(keys_up_at, note.end) }
    current.push(note)
  }

  if current.size > 0 { phrases.push(Phrase { notes: current }) }
  phrases
}

// After each note of the phrase, there's a whole pause that the pedal isn't held through.
pub spec fn are_apart(night: Log, phrase: Phrase, next: Note, pause: Int) -> Bool {
  every note in phrase.notes {
    next.start - note.end >= pause and not pedal.is_held(night.events, note.end, next.start)
  }
}

// No phrase ends in a pause that the pedal is held through, or while one of its keys is down.
pub spec fn spare_held_pedal(night: Log, played: [Phrase]) -> Bool {
  every n in 1..played.size { are_apart(night, played[n - 1], played[n].notes[0], 1) }
}

// Between the end of all these notes and the start of the next, the pedal is up for a whole pause.
pub spec fn follows_silence(night: Log, earlier: [Note], next: Note, pause: Int) -> Bool {
  any from: Int, to: Int {
    to - from >= pause
      and to <= next.start
      and pedal.is_up(night.events, from, to)
      and every note in earlier { note.end <= from }
  }
}

pub spec fn is_unbroken(night: Log, played: [Note], pause: Int) -> Bool {
  every at in 1..played.size { not follows_silence(night, played[..at], played[at], pause) }
}

// The position is at either end of the night, or just after a silence.
pub spec fn is_edge(night: Log, played: [Note], at: Int, pause: Int) -> Bool {
  if 0 < at < played.size { follows_silence(night, played[..at], played[at], pause) }
}

// The notes in `from..to` run from one edge to the next.
pub spec fn is_run(night: Log, played: [Note], from: Int, to: Int, pause: Int) -> Bool {
  0 <= from < to <= played.size
    and is_edge(night, played, from, pause)
    and is_edge(night, played, to, pause)
    and every at in from + 1..to { not is_edge(night, played, at, pause) }
}

// Each such run among the first `count` notes is one of the phrases.
pub spec fn has_each_run(
  phrases: [Phrase],
  night: Log,
  played: [Note],
  count: Int,
  pause: Int,
) -> Bool {
  every from: Int, to: Int {
    if to <= count and is_run(night, played, from, to, pause) {
      any phrase in phrases { phrase.notes == played[from..to] }
    }
  }
}

// `notes.pair` proves this of a night's notes.
spec fn run_forward(played: [Note]) -> Bool {
  every note in played { note.start <= note.end }
}
