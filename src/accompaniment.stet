// Works out how a take's accompaniment differs from the one before it.
import ./melody { Melody }
import ./notes { Note, chord_spread }
import ./pairing { Pairing }

pub type Change = same | notes

// `found` pairs the two melodies.
pub fn compare(before: Melody, after: Melody, found: Pairing) -> Change {
  was = accompaniment_from(before, found.pairs[0].before, after, found.shift)
  now = accompaniment_from(after, found.pairs[0].after, before, -found.shift)
  if not have_same_keys(was, now, found.shift) or is_reordered(was, now) { :notes } else { :same }
}

fn have_same_keys(was: [Note], now: [Note], shift: Int) -> Bool {
  was.map(note => note.key + shift) == now.map(note => Int(note.key))
}

// Says whether two notes have changed places, and aren't in one chord in either take. The two lists
// have the same notes at the same positions.
fn is_reordered(was: [Note], now: [Note]) -> Bool {
  starts = List.filled_by(was.size, at => (was[at].start, now[at].start)).sorted()
  var passed = 0, latest = 0
  for (old_start, new_start) in starts {
    // `latest` is the last that any note starts now, of those that used to be before this chord.
    while starts[passed].0 < old_start - chord_spread {
      latest = max(latest, starts[passed].1)
      passed += 1
    }

    if latest > new_start + chord_spread { return true }
  }

  false
}

// Returns a take's accompaniment, by key and then by time. If it has more notes than the other
// take's, which is `shift` higher, those before its note at `first` are left out, since they came
// with a listed opening. One that's held on stays, if the other take has it too.
fn accompaniment_from(tune: Melody, first: Int, other: Melody, shift: Int) -> List<Note> {
  begins = tune.played.notes[first].start
  var kept = List<Note>(), extra = tune.accompaniment.size - other.accompaniment.size
  for note in tune.accompaniment {
    is_dropped = extra > 0
      and first > 0
      and note.start < begins - chord_spread
      and (note.end <= begins
        or tune.accompaniment.count(own => own.key == note.key and own.end > begins)
          > other.accompaniment.count(theirs => theirs.key == note.key + shift))
    if is_dropped { extra -= 1 } else { kept.push(note) }
  }

  kept.sorted_by(note => note.key)
}
