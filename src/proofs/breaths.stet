// Why joining stretches up again leaves cuts only at breaths.
part of breaths

// Each piece begins where a stretch does.
spec fn are_joined_from(pieces: [Phrase], stretches: [Phrase]) -> Bool {
  every n, piece in pieces {
    any at, stretch in stretches {
      (at == 0) == (n == 0)
        and notes_of(pieces[..n]) == notes_of(stretches[..at])
        and piece.notes[0] == stretch.notes[0]
        and piece.is_after_breath == stretch.is_after_breath
    }
  }
}

proof fn pieces_are_cut_at_breaths(
  night: Log,
  sustain: Pedal,
  phrase: Phrase,
  stretches: [Phrase],
  pieces: [Phrase],
  breath: Int,
) {
  require every from: Int, to: Int {
    sustain.is_clear(from, to) == pedal.is_up(night.events, from, to)
  }

  require divides(stretches, phrase.notes),
    notes_of(pieces) == phrase.notes,
    are_joined_from(pieces, stretches)
  require every n in 1..stretches.size {
    follows_breath(sustain, notes_of(stretches[..n]), stretches[n].notes[0], breath)
  }

  claim starts_after_silences(pieces) == [phrase.notes[0]]
  claim are_cut_at_breaths(night, pieces, breath)

  prove divides(pieces, phrase.notes)
  prove every n in 1..pieces.size {
    follows_breath(sustain, notes_of(pieces[..n]), pieces[n].notes[0], breath)
  }

  prove every n in 1..pieces.size {
    follows_breath(sustain, pieces[n - 1].notes, pieces[n].notes[0], breath)
  }
}
