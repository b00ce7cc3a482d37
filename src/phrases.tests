import ./logs { Move, Wait, log_of, log_of_moves }

fn sizes(text: Str) -> List<Int> {
  night = log_of(text)
  cut(night, notes.pair(night), 1500).map(phrase => phrase.notes.size)
}

test "a silence of the full pause ends a phrase" {
  expect sizes("") == []
  expect sizes("0 on 60; 1 off 60; 2.499 on 62; 3 off 62") == [2]
  expect sizes("0 on 60; 1 off 60; 2.5 on 62; 3 off 62") == [1, 1]
}

test "a held key keeps a phrase going, but a lost release doesn't" {
  expect sizes("0 on 48; 0 on 60; 1 off 60; 9 on 62; 10 off 62; 10 off 48") == [3]
  expect sizes("0 on 48; 0 on 60; 1 off 60; 9 on 48; 10 off 48") == [2, 1]
}

test "a long note whose release was lost can end its phrase" {
  expect sizes("0 on 60; 0.5 off 60; 0.5 on 62; 3 off 62; 3 on 64; 3.5 off 64") == [3]
  expect sizes("0 on 60; 0.5 off 60; 0.5 on 62; 3 on 64; 3.5 off 64") == [2, 1]
}

test "a pause under the pedal doesn't split a phrase" {
  expect sizes("0 on 60; 0.5 pedal down; 1 off 60; 600 on 62; 601 off 62; 601 pedal up") == [2]
  expect sizes("0 on 60; 1 off 60; 1 pedal down; 9 pedal up; 9 on 62") == [2]
}

test "changing the pedal, or catching it late, doesn't split a phrase" {
  expect sizes("0 pedal down; 0 on 60; 1 off 60; 5 pedal up; 5.2 pedal down; 9 on 62") == [2]
  expect sizes("0 on 60; 1 off 60; 1.2 pedal down; 9 on 62") == [2]
}

test "a pedal whose lift was lost counts as held" {
  expect sizes("0 pedal down; 0 on 60; 1 off 60; 9 pedal down; 9 on 62; 10 pedal up") == [2]
}

test "a silence before or after the pedal still ends a phrase" {
  expect sizes("0 pedal down; 0 on 60; 1 off 60; 5 pedal up; 6.5 on 62") == [1, 1]
  expect sizes("0 on 60; 1 off 60; 8.8 pedal down; 9 on 62") == [1, 1]
}

test "the phrases agree with listening for a silence before each event" (
  moves: List<(Wait, Move)>,
) {
  night = log_of_moves(moves)
  played = notes.pair(night)
  var expected = List<List<Note>>(), heard = 0, is_over = true
  var is_pedal_down = false, quiet_since = 0
  for event in night.events {
    if not is_pedal_down and event.time - quiet_since >= 1500 { is_over = true }
    match event.action {
      :press(_) => {
        if is_over { expected.push([]) }
        expected[expected.size - 1].push(played[heard])
        quiet_since = max(quiet_since, played[heard].end)
        heard += 1
        is_over = false
      }
      :pedal_down => is_pedal_down = true
      :pedal_up => {
        if is_pedal_down { quiet_since = max(quiet_since, event.time) }
        is_pedal_down = false
      }
      :release(_) => {}
    }
  }

  expect cut(night, played, 1500).map(phrase => phrase.notes) == expected
}
