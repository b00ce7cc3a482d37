// Works out how a take's accompaniment differs from the one before it.
import ./alignment { Pair }
import ./groups
import ./melody { Melody }
import ./notes { Note, chord_spread }
import ./pairing { Pairing, Scale }
import ./phrases { Phrase }

// A note may start this many milliseconds from its place, and not count as moved.
const leeway = 150

pub type Change = same | notes | rhythm

// `b` is `a` in some key, with its presses and releases at `times / over` of their times, to within
// a millisecond.
spec fn copies_notes(a: Phrase, b: Phrase, times: Int, over: Int) -> Bool {
  times > 0 and over > 0 and a.notes.size == b.notes.size and every at, was in a.notes {
    now = b.notes[at]
    now.key - was.key == b.notes[0].key - a.notes[0].key
      and now.is_guessed == was.is_guessed
      and is_scaled(was.start - a.start(), now.start - b.start(), times, over)
      and (was.is_guessed or is_scaled(was.end - a.start(), now.end - b.start(), times, over))
  }
}

spec fn is_scaled(was: Int, now: Int, times: Int, over: Int) -> Bool {
  was >= 0 and now >= 0 and (now * over - was * times).abs() <= over
}

pub spec fn Change.spares_replays(self, before: Melody, after: Melody) -> Bool {
  every times: Int, over: Int {
    if copies_notes(before.phrase, after.phrase, times, over) { self == :same }
  }
}

// `found` pairs the two melodies.
pub fn compare(before: Melody, after: Melody, found: Pairing) -> Change {
  claim result.spares_replays(before, after)

  // Chords and sweeps don't follow the tempo, so a replay's voices may have been split another way.
  if is_replay_with_releases(before.phrase, after.phrase) { return :same }

  // An ornament that both takes begin with isn't paired, but no opening has come or gone.
  (old_tune, new_tune) = (before.voice.played.notes, after.voice.played.notes)
  Pair { before: i, after: j } = found.pairs[0]
  is_opening_kept = have_same_keys(old_tune[..i], new_tune[..j], found.shift)
  was = accompaniment_from(before, if is_opening_kept { 0 } else { i }, after, found.shift)
  now = accompaniment_from(after, if is_opening_kept { 0 } else { j }, before, -found.shift)
  if not have_same_keys(was, now, found.shift) or is_reordered(was, now) { return :notes }

  // A note only has a place to keep if both takes have all the same notes.
  if not have_same_keys(old_tune, new_tune, found.shift)
      or before.accompaniment.size != after.accompaniment.size {
    return :same
  }

  tempo = found.scale(before.voice, after.voice)
  for at, note in was {
    if has_moved(old_tune, new_tune, tempo, note.start, now[at].start) { return :rhythm }
  }

  :same
}

// A note's place is its share of the way between the starts of the melody's notes on each side.
// Before the first or after the last, it's the same distance at the new tempo.
fn has_moved(old_tune: [Note], new_tune: [Note], tempo: Scale, was: Int, now: Int) -> Bool {
  next = old_tune.partition_point(note => note.start <= was)
  from = max(next - 1, 0)
  scale = if 0 < next < old_tune.size {
    Scale {
      was: old_tune[next].start - old_tune[from].start,
      now: new_tune[next].start - new_tune[from].start,
    }
  } else {
    tempo
  }

  // Multiplying out keeps this exact, so a note that's just `leeway` away hasn't moved.
  slip = i128(now - new_tune[from].start) * scale.was - i128(was - old_tune[from].start) * scale.now
  max(slip, -slip) > i128(leeway) * scale.was
}

// Every press and release is the same interval away, and as far through the phrase, give or take
// rounding. Grouping asks less, but how long a key is held can make it the accompaniment.
fn is_replay_with_releases(a: Phrase, b: Phrase) -> Bool {
  claim every times: Int, over: Int {
    if copies_notes(a, b, times, over) { result }
  }

  if not have_same_keys(a.notes, b.notes, b.notes[0].key - a.notes[0].key) { return false }
  (was, now) = (logged_times(a), logged_times(b))

  // Rounding can make several times the latest in the faster take.
  last = List.filled_by(was.size, at => (was[at], now[at])).find_max_by(times => times)
    else panic("a phrase has a note")
  for at in 0..was.size {
    prove every times: Int, over: Int {
      if copies_notes(a, b, times, over) {
        (was[at] * now[last] - now[at] * was[last]).abs() <= 2 * was[last] and now[last] >= 0
      }
    } by {
      time_is_copied(a, b, was, now, at, times, over)
      time_is_copied(a, b, was, now, last, times, over)
      groups.drift_is_small(was[at], was[last], now[at], now[last], times, over)
    }

    drift = i128(was[at]) * now[last] - i128(now[at]) * was[last]
    if max(drift, -drift) > 2 * (was[last] + now[last]) { return false }
  }

  true
}

// Returns how far into the phrase each note starts, and then each ends. A guess wasn't played, so
// that's 0.
fn logged_times(phrase: Phrase) -> List<Int> {
  claim are_times_of(result, phrase)

  phrase.notes.map(note => note.start - phrase.start())
    + phrase.notes.map(note => if note.is_guessed { 0 } else { note.end - phrase.start() })
}

spec fn are_times_of(logged: [Int], phrase: Phrase) -> Bool {
  logged.size == 2 * phrase.notes.size and every at, note in phrase.notes {
    logged[at] == note.start - phrase.start()
      and logged[phrase.notes.size + at]
        == if note.is_guessed { 0 } else { note.end - phrase.start() }
  }
}

proof fn time_is_copied(
  a: Phrase,
  b: Phrase,
  was: [Int],
  now: [Int],
  at: Int,
  times: Int,
  over: Int,
) {
  require copies_notes(a, b, times, over),
    are_times_of(was, a),
    are_times_of(now, b),
    0 <= at < was.size
  claim is_scaled(was[at], now[at], times, over)
}

fn have_same_keys(was: [Note], now: [Note], shift: Int) -> Bool {
  was.map(note => note.key + shift) == now.map(note => Int(note.key))
}

// Says whether two notes have changed places, and aren't in one chord in either take. The two lists
// have the same notes at the same positions.
fn is_reordered(was: [Note], now: [Note]) -> Bool {
  starts = List.filled_by(was.size, at => (was[at].start, now[at].start)).sorted()
  var passed = 0, latest = 0
  for (old_start, new_start) in starts {
    // `latest` is the last that any note starts now, of those that used to be before this chord.
    while starts[passed].0 < old_start - chord_spread {
      latest = max(latest, starts[passed].1)
      passed += 1
    }

    if latest > new_start + chord_spread { return true }
  }

  false
}

// Returns a take's accompaniment, by key and then by time. If it has more notes than the other
// take's, which is `shift` higher, those before its note at `first` are left out, since they came
// with a listed opening. One that's held on stays, if the other take has it too.
fn accompaniment_from(tune: Melody, first: Int, other: Melody, shift: Int) -> List<Note> {
  begins = tune.voice.played.notes[first].start
  var kept = List<Note>(), extra = tune.accompaniment.size - other.accompaniment.size
  for note in tune.accompaniment {
    is_dropped = extra > 0
      and first > 0
      and note.start < begins - chord_spread
      and (note.end <= begins
        or tune.accompaniment.count(own => own.key == note.key and own.end > begins)
          > other.accompaniment.count(theirs => theirs.key == note.key + shift))
    if is_dropped { extra -= 1 } else { kept.push(note) }
  }

  kept.sorted_by(note => note.key)
}
