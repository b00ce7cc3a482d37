// Parts the takes that have only a breath between them, by cutting where a tune starts again.
import ./notes { Note }
import ./pedal { Pedal }
import ./phrases { Phrase }

// The shortest gap that's a breath, in milliseconds.
pub type Breath = Int where it > 0

// Divides the phrase at each gap that has no key down, is long enough, and has the pedal up in it.
pub fn stretches_of(phrase: Phrase, sustain: Pedal, breath: Breath) -> List<Phrase> {
  var stretches = List<Phrase>(), current = List<Note>(), keys_up_at = phrase.notes[0].end
  for at, note in phrase.notes {
    is_breath = at > 0
      and note.start - keys_up_at >= breath
      and sustain.longest_lift(keys_up_at, note.start) > 0
    if is_breath { stretches.push(Phrase { notes: replace(edit current, []) }) }
    keys_up_at = max(keys_up_at, note.end)
    current.push(note)
  }

  stretches + [Phrase { notes: current }]
}
