// Wherever the accompaniment is put, the index has to say whether it moved.
import ./notes { Note }
import ./playing { Beats, Degree, detached_notes, march, phrase_of, pressed, together, tune_of }
import ./summaries { differences_of }

const new_rhythm = "different rhythm in the accompaniment"
const new_notes = "different notes in the accompaniment"

// Returns the lines that are about the accompaniment.
fn remarks(before: [Note], after: [Note]) -> List<Text> {
  differences_of(together(before), together(after)).filter(line => line.ends_with("accompaniment"))
}

fn bass(key: Int, start: Int) -> List<Note> { [pressed(key, start, start + 20)] }

fn expected_for(slip: Int) -> List<Text> {
  if slip.abs() > 150 { [new_rhythm] } else { [] }
}

type Tune = List<(Degree, Beats)> where 4 <= it.size <= 10
type Percent = Int where 0 <= it <= 99
type Slip = Int where -300 <= it <= 300
type Tenths = Int where 0 <= it <= 200

test "a bass note has moved if it's over 0.15 s from its share of the way to the next note" (
  tones: Tune,
  share: Percent,
  drawn: Slip,
) {
  (beat, times) = each((500, 1), (400, 1), (900, 1), (400, 3))
  was = phrase_of(tune_of(tones)).notes
  for at in 1..tones.size - 1 {
    var lengths = tones.map(((degree, beats)) => "{60 + degree}:{beats}")
    lengths[at] = "{60 + tones[at].0}:{tones[at].1 * times}"
    now = phrase_of(lengths.join(" "), 2, beat, start: 60_000).notes
    before = was + bass(36, was[at].start + was[at].length() * share / 100)
    for slip in [drawn, -151, -150, 150, 151] {
      after = now + bass(38, now[at].start + now[at].length() * share / 100 + slip)
      expect remarks(before, after) == expected_for(slip)
    }
  }
}

test "before the melody or after its last note, a key keeps its distance at the new tempo" (
  tones: Tune,
  distance: Tenths,
  drawn: Slip,
) {
  beat = each(500, 400, 350, 550)
  tune = "{tune_of(tones)} C4:50"
  (was, now) = (phrase_of(tune, start: 30_000).notes, phrase_of(tune, 2, beat, 90_000).notes)
  (far, scaled) = (distance * 100, distance * beat / 5)
  (was_last, now_last) = (was[tones.size], now[tones.size])
  for slip in [drawn, -151, -150, 150, 151] {
    held_before = pressed(88, was[0].start - far, was_last.end)
    held_after = pressed(90, now[0].start - scaled + slip, now_last.end)
    expect remarks(was + [held_before], now + [held_after]) == expected_for(slip)

    (under_before, under_after) =
      (bass(36, was_last.start + far), bass(38, now_last.start + scaled + slip))
    expect remarks(was + under_before, now + under_after) == expected_for(slip)
  }
}

test "one moved note among many is enough, and the line comes once" (count: Beats) {
  tune = phrase_of(march).notes
  line = List.filled_by(6, at => bass(36 + at % 2, at * 1000))
  for from in 0..=line.size - count {
    var late = copy line
    for at in from..from + count { late[at] = bass(36 + at % 2, at * 1000 + 500) }
    expect remarks(tune + line.flatten(), tune + late.flatten()) == [new_rhythm]
  }
}

test "a chord that's spread out has moved, but keys in another order have changed" {
  tune = phrase_of(march).notes
  spread = tune + bass(43, 1000) + bass(36, 1500)
  expect remarks(tune + bass(36, 1000) + bass(43, 1000), spread) == [new_rhythm]
  expect remarks(tune + bass(36, 1000) + bass(43, 1500), spread) == [new_notes]
}

test "a move isn't looked for if the melody has other keys" {
  other = each("G4 C5 C5 D5 F5:2 D5 G5 E5 D5 C5:2", "{march} G4", "A4 {march}")
  expect remarks(phrase_of(march).notes + bass(36, 1000), phrase_of(other).notes + bass(36, 3000))
    == []
}

// Plays the notes `shift` higher, in this many percent of the time.
fn replayed(played: [Note], shift: Int, percent: Int) -> List<Note> {
  played.map(note => {
    pressed(note.key + shift, (note.start * percent + 50) / 100, (note.end * percent + 50) / 100)
  })
}

test "a faster replay has the same accompaniment, though its grace note is now in a chord" {
  played = detached_notes(march, 0) + [pressed(71, 940, 1060)]
  expect remarks(played, replayed(played, 0, 80)) == []
}

test "a replay has the same accompaniment, though rounding its quick notes changes its tempo" {
  played = [pressed(72, 0, 65), pressed(76, 65, 130), pressed(74, 130, 60_000)] + bass(36, 59_000)
  expect remarks(played, replayed(played, 0, 75)) == []
}

test "a replay has the same accompaniment, though rounding makes all of its times alike" {
  played = [pressed(48, 12, 18), pressed(48, 13, 13), pressed(49, 14, 14)]
  expect remarks(replayed(played, 0, 12), played) == []
}

type AnyKey = Int where 48 <= it <= 84
type Gap = Int where 0 <= it <= 300
type Length = Int where 0 <= it <= 900
type Presses = List<(Gap, AnyKey, Length)> where 1 <= it.size <= 16
type Shift = Int where -12 <= it <= 12
type TimePercent = Int where 10 <= it <= 100

test "no phrase's accompaniment changes when it's played uniformly higher or faster, or back" (
  presses: Presses,
  shift: Shift,
  percent: TimePercent,
) {
  var played = List<Note>(), time = 0
  for (gap, key, length) in presses {
    time += gap
    played.push(pressed(key, time, time + length))
  }

  replay = replayed(played, shift, percent)
  expect remarks(played, replay) == [] and remarks(replay, played) == []
}

test "the same presses may be held so that another key is the accompaniment" {
  tune = phrase_of(march).notes
  expect remarks(tune + [pressed(88, 0, 6000)], tune + [pressed(88, 0, 400)]) == [new_notes]
}

test "a replay is still one if both takes lost the same release" {
  played = detached_notes(march, 0) + [pressed(71, 940, 1060)]
  lost = Note { ..pressed(72, 6000, 6500), is_guessed: true }
  expect remarks(
    played + [lost],
    replayed(played, 0, 80) + [Note { ..lost, start: 4800, end: 5300 }],
  ) == []
}

test "a held key is listed when both takes open with the same sweep" {
  tune = phrase_of("C3:.1 D3:.1 E3:.1 G3:.1 A3:.1 {march}").notes
  expect remarks(tune, tune + [pressed(88, 0, 6500)]) == [new_notes]
}

type SweepSize = Int where 0 <= it <= 12

test "a key that comes or goes is listed wherever it's struck, if the opening is the same" (
  size: SweepSize,
  tones: Tune,
) {
  sweep = List.filled_by(size, n => "{48 + n}:.2").join(" ")
  tune = phrase_of("{sweep} {tune_of(tones)}").notes
  for note in tune {
    with_bass = tune + [pressed(24, note.start, note.start + 600)]
    expect remarks(tune, with_bass) == [new_notes] and remarks(with_bass, tune) == [new_notes]
  }
}
