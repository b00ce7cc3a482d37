import ./log { Log }
import ./passages
import ./playing { Move, Wait, log_of, log_of_moves }

fn stretches_in(night: Log, breath: Breath) -> List<Phrase> {
  passages.phrases_of(night, 1500).flat_map(phrase => stretches_of(phrase, Pedal(night), breath))
}

fn sizes(text: Str, breath: Breath = 400) -> List<Int> {
  stretches_in(log_of(text), breath).map(stretch => stretch.notes.size)
}

test "a breath lasts at least its time" {
  expect sizes("0 on 60; 1 off 60; 1.399 on 62; 2 off 62") == [2]
  expect sizes("0 on 60; 1 off 60; 1.4 on 62; 2 off 62") == [1, 1]
}

test "it starts when the last key comes up" {
  expect sizes("0 on 36; 0 on 60; 1 off 60; 1.5 off 36; 1.8 on 62; 2 off 62") == [3]
  expect sizes("0 on 36; 0 on 60; 1 off 60; 1.5 off 36; 1.9 on 62; 2 off 62") == [2, 1]
}

test "or at a guessed ending" {
  expect sizes("0 on 60; 0.5 off 60; 0.5 on 62; 1.399 on 64") == [3]
  expect sizes("0 on 60; 0.5 off 60; 0.5 on 62; 1.4 on 64") == [2, 1]
}

test "it needs the pedal up for a millisecond, anywhere in it" {
  lift = each("1 pedal up; 1.001 pedal down", "3 pedal up; 3.001 pedal down", "4.999 pedal up")
  expect sizes("0 pedal down; 0 on 60; 1 off 60; {lift}; 5 on 62") == [1, 1]
}

test "so a pedal that's held, or only comes up with the next note, leaves none" {
  rest = each(
    "5 on 62",
    "5 pedal up; 5 on 62",
    "5 on 62; 5.1 pedal up",
    "3 pedal up; 3 pedal down; 5 on 62",
  )
  expect sizes("0 pedal down; 0 on 60; 1 off 60; {rest}") == [2]
}

test "a breath may be longer than the pause" {
  text = "0 pedal down; 0 on 60; 1 off 60; 2 pedal up; 2.1 pedal down; 4 on 62"
  expect sizes(text, 3000) == [1, 1]
  expect sizes(text, 3001) == [2]
}

test "agrees with listening for a breath before each press" (moves: List<(Wait, Move)>) {
  breath = each(1, 500, 520, 3000)
  night = log_of_moves(moves)
  played = notes.pair(night)
  firsts = passages.phrases_of(night, 1500).map(phrase => phrase.notes[0])
  var expected = List<List<Note>>(), heard = 0, keys_up_at = 0
  var is_pedal_down = false, pedal_last_up = 0, time = 0
  for event in night.events {
    if not is_pedal_down and event.time > time { pedal_last_up = event.time }
    time = event.time
    if event.action is :pedal_down | :pedal_up { is_pedal_down = event.action is :pedal_down }
    if event.action is not :press(_) { continue }
    is_breath = time - keys_up_at >= breath and pedal_last_up > keys_up_at
    if is_breath or firsts.has(played[heard]) { expected.push([]) }
    expected[expected.size - 1].push(played[heard])
    keys_up_at = max(keys_up_at, played[heard].end)
    heard += 1
  }

  expect stretches_in(night, breath).map(stretch => stretch.notes) == expected
}
