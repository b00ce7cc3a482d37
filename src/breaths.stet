// Parts the takes that have only a breath between them, by cutting where a tune starts again.
part proofs/breaths

import ./groups
import ./ideas
import ./log { Log }
import ./melody { Melody }
import ./notes { Note }
import ./pedal { Pedal }
import ./phrases { Phrase }

// The shortest gap that's a breath, in milliseconds.
pub type Breath = Int where it > 0

// A stretch is compared with at most this many before it.
const look_back = 8

pub fn cut(night: Log, played: [Phrase], breath: Breath) -> List<Phrase> {
  claim notes_of(result) == notes_of(played)
  claim only_adds_cuts(night, result, played, breath)
  claim if phrases.spare_held_pedal(night, played) { phrases.spare_held_pedal(night, result) }

  // One tune that's played over and over is cut at every breath.
  claim every phrase in played {
    playings = stretches_of(phrase, Pedal(night), breath)
    if are_replays(playings) and playings.all(playing => Melody(playing).size() >= 3) {
      every playing in playings { result.has(playing) }
    }
  }

  sustain = Pedal(night)
  var pieces = List<Phrase>()
  for at, phrase in played {
    invariant notes_of(pieces) == notes_of(played[..at])
    invariant starts_after_silences(pieces) == played[..at].map(done => done.notes[0])
    invariant are_cut_at_breaths(night, pieces, breath)
    invariant if phrases.spare_held_pedal(night, played) { phrases.spare_held_pedal(night, pieces) }
    invariant if pieces.last() is some(last) {
      at > 0 and every note in last.notes { played[at - 1].notes.has(note) }
    }

    stretches = stretches_of(phrase, sustain, breath)
    more = pieces_of(stretches)
    proof pieces_are_cut_at_breaths(night, sustain, phrase, stretches, more, breath)
    pieces.append(more)
  }

  pieces
}

// Every phrase still begins where it did, and every other piece begins at a breath.
pub spec fn only_adds_cuts(night: Log, pieces: [Phrase], played: [Phrase], breath: Int) -> Bool {
  starts_after_silences(pieces) == played.map(phrase => phrase.notes[0])
    and are_cut_at_breaths(night, pieces, breath)
}

spec fn are_replays(playings: [Phrase]) -> Bool {
  every n in 1..playings.size { groups.replays(playings[n - 1], playings[n]) }
}

spec fn notes_of(played: [Phrase]) -> [Note] { played.flat_map(phrase => phrase.notes) }

spec fn starts_after_silences(pieces: [Phrase]) -> [Note] {
  pieces.filter(piece => not piece.is_after_breath).map(piece => piece.notes[0])
}

spec fn are_cut_at_breaths(night: Log, pieces: [Phrase], breath: Int) -> Bool {
  every n, piece in pieces {
    if piece.is_after_breath {
      n > 0
        and phrases.are_apart(night, pieces[n - 1], piece.notes[0], breath)
        and phrases.follows_silence(night, pieces[n - 1].notes, piece.notes[0], 1)
    }
  }
}

// These notes have all been up for a whole breath, and the pedal for at least a millisecond of it.
spec fn follows_breath(sustain: Pedal, earlier: [Note], next: Note, breath: Int) -> Bool {
  (every note in earlier { next.start - note.end >= breath }) and any from: Int, to: Int {
    from < to <= next.start
      and sustain.is_clear(from, to)
      and every note in earlier { note.end <= from }
  }
}

// The pieces hold the phrase's notes in order, and each but the first is marked.
spec fn divides(pieces: [Phrase], played: [Note]) -> Bool {
  notes_of(pieces) == played and every n, piece in pieces { piece.is_after_breath == (n > 0) }
}

// Divides the phrase at each gap that has no key down, is long enough, and has the pedal up in it.
fn stretches_of(phrase: Phrase, sustain: Pedal, breath: Breath) -> List<Phrase> {
  claim divides(result, phrase.notes)
  claim every n in 1..result.size {
    follows_breath(sustain, notes_of(result[..n]), result[n].notes[0], breath)
  }

  // No breath is left inside a stretch.
  claim every n, stretch in result {
    every k in 1..stretch.notes.size {
      not follows_breath(
        sustain,
        notes_of(result[..n]) + stretch.notes[..k],
        stretch.notes[k],
        breath,
      )
    }
  }

  var stretches = List<Phrase>(), keys_up_at = phrase.notes[0].end
  for at, note in phrase.notes {
    invariant every held in phrase.notes[..at] { held.end <= keys_up_at }
    invariant any held in phrase.notes[..max(at, 1)] { held.end == keys_up_at }

    if at == 0
        or (note.start - keys_up_at >= breath
          and sustain.longest_lift(keys_up_at, note.start) > 0) {
      stretches.push(Phrase { notes: [note], is_after_breath: at > 0 })
    } else {
      extend_last(edit stretches, [note])
    }

    keys_up_at = max(keys_up_at, note.end)
  }

  stretches
}

// Joins one phrase's stretches up again, wherever the breath is only a rest in the tune.
fn pieces_of(stretches: [Phrase]) -> List<Phrase> {
  claim notes_of(result) == notes_of(stretches)
  claim are_joined_from(result, stretches)
  claim if are_replays(stretches) and stretches.all(stretch => Melody(stretch).size() >= 3) {
    result == stretches
  }

  is_cut = find_cuts(stretches.map(stretch => Melody(stretch)))
  var pieces = List<Phrase>()
  for at, stretch in stretches {
    invariant if every n in 1..is_cut.size { is_cut[n] } { pieces == stretches[..at] }

    if at == 0 or is_cut[at] {
      pieces.push(stretch)
    } else {
      extend_last(edit pieces, stretch.notes)
    }
  }

  pieces
}

fn extend_last(edit pieces: List<Phrase>, more: [Note]) {
  claim notes_of(pieces) == notes_of(old pieces) + more
  claim pieces[pieces.size - 1].notes == (old pieces)[pieces.size - 1].notes + more
  claim pieces.size == (old pieces).size and every n, piece in pieces {
    pieces[..n] == (old pieces)[..n]
      and piece.notes[0] == (old pieces)[n].notes[0]
      and piece.is_after_breath == (old pieces)[n].is_after_breath
  }

  pieces[pieces.size - 1].notes.extend(more)
}

// Marks each stretch that starts a tune again, and the earliest one that it matches.
fn find_cuts(tunes: [Melody]) -> List<Bool> {
  claim result.size == tunes.size
  claim if is_one_tune(tunes) {
    every n in 1..tunes.size { result[n] }
  }

  var is_cut = List.filled(tunes.size, false), last_cut = 0
  for at, tune in tunes {
    invariant if is_one_tune(tunes) {
      last_cut == max(at - 1, 0) and every n in 1..at { is_cut[n] }
    }

    from = max(at - look_back, last_cut)
    earliest =
      tunes[from..at].find_where(earlier => ideas.are_one_idea(earlier, tune)) else continue
    is_cut[from + earliest] = true
    is_cut[at] = true
    last_cut = at
  }

  is_cut
}

spec fn is_one_tune(tunes: [Melody]) -> Bool {
  (every tune in tunes { tune.size() >= 3 })
    and every n in 1..tunes.size { groups.replays(tunes[n - 1].phrase, tunes[n].phrase) }
}
