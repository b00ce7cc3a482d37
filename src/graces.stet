// Finds a melody's grace notes.
import ./alignment { misfit }
import ./notes { Note }
import ./ornaments { Figure, is_clearly_longer, shortest_ornament }

// A grace lasts at most this many milliseconds.
const grace_limit = 100

// Marks each row of a few short notes that leads into a clearly longer one.
pub fn find(top: [Note], figures: [Figure]) -> List<Bool> {
  claim result.size == top.size and every at, is_grace in result {
    if is_grace {
      at + 1 < top.size and top[at + 1].start - top[at].start <= 100
    }
  }

  // A tremolo is one note, so it may have graces but isn't one.
  var lengths = List.filled_by(top.size, at => ornaments.length_of(top, at))
  for at in reverse 1..top.size {
    if figures[at] == :stroke { lengths[at - 1] += lengths[at] }
  }

  var is_grace = List.filled(top.size, false), main = top.size - 1
  while main > 0 {
    var from = main
    while from > 0
        and top[from].start - top[from - 1].start <= grace_limit
        and not figures[from - 1..=from].has(:stroke)
        and (from == main or not is_clearly_longer(lengths[from - 1], lengths[from])) {
      from -= 1
    }

    ends_ornament = from > 0
      and figures[from - 1] is :run | :trill
      and not is_clearly_longer(lengths[from - 1], lengths[from])
    if main - from < shortest_ornament
        and not ends_ornament
        and lengths[from..main].all(length => is_clearly_longer(lengths[main], length))
        and top[from..main].chunks_by(note => note.key).size == main - from {
      is_grace[from..main].fill(true)
    }

    main = from - 1
  }

  is_grace
}

// Returns the other notes, as they'd be had the graces not been played. The log can't show whether
// those came on the beat or before it, so it goes by which gives the simpler rhythm.
pub fn left_without(top: [Note], is_grace: [Bool]) -> List<Note> {
  var before_beat = List<Note>(), on_beat = List<Note>(), from = 0
  for at, note in top {
    if is_grace[at] { continue }
    before_beat.push(note)
    on_beat.push(Note { ..note, start: top[from].start })
    from = at + 1
  }

  if roughness(on_beat) < roughness(before_beat) { on_beat } else { before_beat }
}

// One note of a tune is usually this many times as long as the next, or as short.
const simple_ratios = [1.0, 1.5, 2.0, 3.0, 4.0, 6.0, 8.0]

// Says how far the notes' lengths are from those.
fn roughness(tune: [Note]) -> F64 {
  lengths = List.filled_by(tune.size - 1, at => F64(tune[at + 1].start - tune[at].start + 1))
  var total = 0.0
  for at in 1..lengths.size {
    ratio = misfit(lengths[at - 1], lengths[at])
    total += simple_ratios.map(simple => misfit(ratio, simple).ln()).min()
      else panic("there are ratios")
  }

  total
}
