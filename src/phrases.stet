// Cuts the night's notes into phrases, wherever the keyboard falls silent.
import ./log { Log }
import ./notes { Note }
import ./pedal { Pedal }

// The silence that ends a phrase, in milliseconds.
pub type Pause = Int where it > 0

// The notes are in the order that they were pressed.
pub data Phrase { notes: List<Note> } where notes.size > 0

pub fn Phrase.start(self) -> Int { @notes[0].start }

// A silence is a time with no key down and the pedal up.
pub fn cut(night: Log, played: [Note], pause: Pause) -> List<Phrase> {
  claim result.flat_map(phrase => phrase.notes) == played
  claim every n in 1..result.size { are_apart(night, result[n - 1], result[n].notes[0], pause) }

  // A phrase ends at every silence, and nowhere else.
  claim every phrase in result { is_unbroken(night, phrase.notes, pause) }
  claim every n in 1..result.size {
    follows_silence(night, result[n - 1].notes, result[n].notes[0], pause)
  }

  sustain = Pedal(night)
  var phrases = List<Phrase>(), current = List<Note>(), keys_up_at = 0
  for at, note in played {
    invariant phrases.flat_map(phrase => phrase.notes) + current == played[..at]
    invariant every held in current { held.end <= keys_up_at }
    invariant current.is_empty() or any held in current { held.end == keys_up_at }
    invariant is_unbroken(night, current, pause)
    invariant every phrase in phrases { is_unbroken(night, phrase.notes, pause) }
    invariant every n in 1..phrases.size {
      follows_silence(night, phrases[n - 1].notes, phrases[n].notes[0], pause)
    }

    invariant if phrases.last() is some(last) {
      current.size > 0
        and are_apart(night, last, current[0], pause)
        and follows_silence(night, last.notes, current[0], pause)
    }

    if current.size > 0 and sustain.longest_lift(keys_up_at, note.start) >= pause {
      phrases.push(Phrase { notes: replace(edit current, []) })
    }

    keys_up_at = if current.is_empty() { note.end } else { max(keys_up_at, note.end) }
    current.push(note)
  }

  if current.size > 0 { phrases.push(Phrase { notes: current }) }
  phrases
}

// After each note of the phrase, there's a whole pause that the pedal isn't held through.
spec fn are_apart(night: Log, phrase: Phrase, next: Note, pause: Int) -> Bool {
  every note in phrase.notes {
    next.start - note.end >= pause and not pedal.is_held(night.events, note.end, next.start)
  }
}

// Between the end of all these notes and the start of the next, the pedal is up for a whole pause.
pub spec fn follows_silence(night: Log, earlier: [Note], next: Note, pause: Int) -> Bool {
  any from: Int, to: Int {
    to - from >= pause
      and to <= next.start
      and pedal.is_up(night.events, from, to)
      and every note in earlier { note.end <= from }
  }
}

pub spec fn is_unbroken(night: Log, played: [Note], pause: Int) -> Bool {
  every at in 1..played.size { not follows_silence(night, played[..at], played[at], pause) }
}
