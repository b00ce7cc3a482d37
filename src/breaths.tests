import ./index
import ./log { Log }
import ./logs { Move, Wait, log_of, log_of_moves }
import ./notes { Note }
import ./playing { AnyTune, jasmine, march, phrase_of, pressed, river, together, tune_of }

fn stretches_in(night: Log, breath: Breath) -> List<Phrase> {
  phrases.of_log(night, 1500).flat_map(phrase => stretches_of(phrase, Pedal(night), breath))
}

fn sizes(text: Str, breath: Breath = 400) -> List<Int> {
  stretches_in(log_of(text), breath).map(stretch => stretch.notes.size)
}

test "a breath lasts at least its time" {
  expect sizes("0 on 60; 1 off 60; 1.399 on 62; 2 off 62") == [2]
  expect sizes("0 on 60; 1 off 60; 1.4 on 62; 2 off 62") == [1, 1]
}

test "a breath starts when the last key comes up" {
  expect sizes("0 on 36; 0 on 60; 1 off 60; 1.5 off 36; 1.8 on 62; 2 off 62") == [3]
  expect sizes("0 on 36; 0 on 60; 1 off 60; 1.5 off 36; 1.9 on 62; 2 off 62") == [2, 1]
}

test "a breath can start at a guessed ending" {
  expect sizes("0 on 60; 0.5 off 60; 0.5 on 62; 1.399 on 64") == [3]
  expect sizes("0 on 60; 0.5 off 60; 0.5 on 62; 1.4 on 64") == [2, 1]
}

test "a breath needs the pedal up for a millisecond, anywhere in it" {
  lift = each("1 pedal up; 1.001 pedal down", "3 pedal up; 3.001 pedal down", "4.999 pedal up")
  expect sizes("0 pedal down; 0 on 60; 1 off 60; {lift}; 5 on 62") == [1, 1]
}

test "a pedal that's held, or only comes up with the next note, leaves no breath" {
  rest = each(
    "5 on 62",
    "5 pedal up; 5 on 62",
    "5 on 62; 5.1 pedal up",
    "3 pedal up; 3 pedal down; 5 on 62",
  )
  expect sizes("0 pedal down; 0 on 60; 1 off 60; {rest}") == [2]
}

test "a breath may be longer than the pause" {
  text = "0 pedal down; 0 on 60; 1 off 60; 2 pedal up; 2.1 pedal down; 4 on 62"
  expect sizes(text, 3000) == [1, 1]
  expect sizes(text, 3001) == [2]
}

test "the stretches agree with listening for a breath before each press" (
  moves: List<(Wait, Move)>,
) {
  breath = each(1, 500, 520, 3000)
  night = log_of_moves(moves)
  played = notes.pair(night)
  firsts = phrases.of_log(night, 1500).map(phrase => phrase.notes[0])
  var expected = List<List<Note>>(), heard = 0, keys_up_at = 0
  var is_pedal_down = false, pedal_last_up = 0, time = 0
  for event in night.events {
    if not is_pedal_down and event.time > time { pedal_last_up = event.time }
    time = event.time
    if event.action is :pedal_down | :pedal_up { is_pedal_down = event.action is :pedal_down }
    if event.action is not :press(_) { continue }
    is_breath = time - keys_up_at >= breath and pedal_last_up > keys_up_at
    if is_breath or firsts.has(played[heard]) { expected.push([]) }
    expected[expected.size - 1].push(played[heard])
    keys_up_at = max(keys_up_at, played[heard].end)
    heard += 1
  }

  expect stretches_in(night, breath).map(stretch => stretch.notes) == expected
}

// Plays the tunes as one phrase, with half a second between them.
fn in_one_go(tunes: [Phrase]) -> Phrase {
  var played = List<Note>()
  for tune in tunes {
    delay = (played.last()?.end else 0) + 500
    played.append(tune.notes.map(note => Note {
      ..note,
      start: note.start + delay,
      end: note.end + delay,
    }))
  }

  Phrase { notes: played }
}

// `opening` is a false start of `a`, and `x` is too short to match anything.
table Named | text: Str {
  a         | jasmine
  b         | river
  c         | march
  opening   | "E4 E4:.5 G4:.5 A4:.5"
  x         | "A3 B3"
}

fn phrase_for(tunes: [Named]) -> Phrase { in_one_go(tunes.map(tune => phrase_of(tune.text))) }

// Returns the names again, with a bar at each cut.
fn with_cuts(names: Str) -> Text {
  tunes = names.words().map(name => Named.from_name(name) else panic("not a tune"))
  whole = phrase_for(tunes)
  firsts = cut(Log(), [whole], 400).map(piece => piece.notes[0])
  var words = List<Text>(), heard = 0
  for tune in tunes {
    if heard > 0 and firsts.has(whole.notes[heard]) { words.push("|") }
    words.push(tune.name)
    heard += tune.text.words().count()
  }

  words.join(" ")
}

test "cuts where a tune starts again, and before the earliest stretch that it matches" {
  expect with_cuts("a a a") == "a | a | a"
  expect with_cuts("b a a") == "b | a | a"
  expect with_cuts("a b a b c c") == "a b | a b | c | c"
  expect with_cuts("opening a opening") == "opening | a | opening"
}

test "a breath is only a rest if no tune starts again there" {
  expect with_cuts("a b c") == "a b c"
  expect with_cuts("a a b") == "a | a b"
  expect with_cuts("x x x") == "x x x"
}

test "a stretch is compared with the eight before it, back to the last cut" {
  expect with_cuts("a x x x x x x x a") == "a x x x x x x x | a"
  expect with_cuts("a x x x x x x x x a") == "a x x x x x x x x a"
  expect with_cuts("b a a b") == "b | a | a b"
}

test "a stretch is never compared with one before a silence" {
  played = [phrase_for([:a, :b]), phrase_for([:a, :c])]
  expect cut(Log(), played, 400) == played
}

fn would_be_one_idea(earlier: Phrase, later: Phrase) -> Bool {
  index.build([earlier, later]).ideas is [[a, b]] and a.tune.size() >= 3 and b.tune.size() >= 3
}

test "the cuts agree with asking the index about each pair of stretches" (tunes: List<Named>) {
  if tunes.is_empty() { return }
  whole = phrase_for(tunes)
  stretches = stretches_of(whole, Pedal(Log()), 400)
  expect stretches.size == tunes.size

  var starts: List<Int> = [0]
  for at, stretch in stretches {
    matches = List.filled_by(at, n => n).filter(n => {
      at - n <= 8 and starts.all(start => start <= n) and would_be_one_idea(stretches[n], stretch)
    })

    if matches.min() is some(earliest) {
      starts.push_unique(earliest)
      starts.push(at)
    }
  }

  expected = List.filled_by(starts.size, n => Phrase {
    notes: stretches[starts[n]..starts.get(n + 1) else tunes.size].flat_map(
      stretch => stretch.notes
    ),
    is_after_breath: n > 0,
  })

  expect cut(Log(), [whole], 400) == expected
}

type Beat = Int where 20 <= it <= 2000
type Shift = Int where -24 <= it <= 24

test "any tune, over and over in any keys and tempos, is a take each time" (
  tones: AnyTune,
  playings: List<(Shift, Beat)>,
) {
  if tones.size < 3 or playings.is_empty() { return }
  whole = in_one_go(playings.map(((shift, beat)) => phrase_of(tune_of(tones), shift, beat)))
  pieces = cut(Log(), [whole], 400)
  expect pieces.map(piece => piece.notes.size) == List.filled(playings.size, tones.size)
  expect index.build(pieces).ideas is [entries] and entries.size == playings.size
}

test "a playing so fast that only two notes are left in its melody matches nothing" {
  // The grace note overlaps the next, and twice as fast the two are a chord.
  slow = together([pressed(60, 0, 180), pressed(62, 80, 800), pressed(67, 800, 1600)])
  fast = together([pressed(60, 0, 90), pressed(62, 40, 400), pressed(67, 400, 800)])
  expect (Melody(slow).size(), Melody(fast).size()) == (3, 2)
  expect cut(Log(), [in_one_go([slow, slow, fast])], 400).map(piece => piece.notes.size) == [3, 6]
}
