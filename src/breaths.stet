// Parts the takes that have only a breath between them, by cutting where a tune starts again.
import ./ideas
import ./log { Log }
import ./melody { Melody }
import ./pedal { Pedal }
import ./phrases { Phrase }

// The shortest gap that's a breath, in milliseconds.
pub type Breath = Int where it > 0

// A stretch is compared with at most this many before it.
const look_back = 8

pub fn cut(night: Log, played: [Phrase], breath: Breath) -> List<Phrase> {
  sustain = Pedal(night)
  played.flat_map(phrase => pieces_of(stretches_of(phrase, sustain, breath)))
}

// Divides the phrase at each gap that has no key down, is long enough, and has the pedal up in it.
fn stretches_of(phrase: Phrase, sustain: Pedal, breath: Breath) -> List<Phrase> {
  var stretches = List<Phrase>(), keys_up_at = 0
  for at, note in phrase.notes {
    if at == 0
        or (note.start - keys_up_at >= breath
          and sustain.longest_lift(keys_up_at, note.start) > 0) {
      stretches.push(Phrase { notes: [note], is_after_breath: at > 0 })
    } else {
      stretches[stretches.size - 1].notes.push(note)
    }

    keys_up_at = max(keys_up_at, note.end)
  }

  stretches
}

// Joins one phrase's stretches up again, wherever the breath is only a rest in the tune.
fn pieces_of(stretches: [Phrase]) -> List<Phrase> {
  is_cut = find_cuts(stretches.map(stretch => Melody(stretch)))
  var pieces = List<Phrase>()
  for at, stretch in stretches {
    if at == 0 or is_cut[at] {
      pieces.push(stretch)
    } else {
      pieces[pieces.size - 1].notes.extend(stretch.notes)
    }
  }

  pieces
}

// Marks each stretch that starts a tune again, and the earliest one that it matches.
fn find_cuts(tunes: [Melody]) -> List<Bool> {
  var is_cut = List.filled(tunes.size, false), last_cut = 0
  for at, tune in tunes {
    from = max(at - look_back, last_cut)
    earliest =
      tunes[from..at].find_where(earlier => ideas.are_one_idea(earlier, tune)) else continue
    is_cut[from + earliest] = true
    is_cut[at] = true
    last_cut = at
  }

  is_cut
}
