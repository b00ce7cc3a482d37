import ./logs { Move, Wait, log_of, log_of_moves }

fn endings(text: Str) -> List<(Int, Bool)> {
  pair(log_of(text)).map(note => (note.end, note.is_guessed))
}

test "pairs overlapping keys" {
  expect pair(log_of("1 on C4; 1.5 on E4; 2 off E4; 3 off C4")) == [
    Note { key: 60, start: 1000, end: 3000, is_guessed: false, line: 1, release_line: 4 },
    Note { key: 64, start: 1500, end: 2000, is_guessed: false, line: 2, release_line: 3 },
  ]
}

test "a release with no press makes no note" {
  expect endings("0 off C4; 1 on C4; 2 off C4; 3 off C4") == [(2000, false)]
}

test "a press doesn't take the release of a later press" {
  expect endings("0 on C4; 300 on C4; 300.2 off C4") == [(200, true), (300_200, false)]
}

test "a note has the line of its own release, and a guess has none" {
  played = pair(log_of("1 on C4; 2 on C4; 2 off C4; 2 on C4; 2 off C4; 2 off C4"))
  expect played.map(note => note.release_line) == [none, 3, 5]
}

test "a guess ends at the next strike, but not at one in the same chord" {
  expect endings("0 on C4; 0.02 on E4; 0.3 on G4; 1.02 off E4; 1.3 off G4")
    == [(300, true), (1020, false), (1300, false)]
  expect endings("0 on C4; 0.01 on C4; 1 off C4") == [(10, true), (1000, false)]
}

test "a guess is as long as the usual note around it" {
  expect endings("0 on 60; 0.05 off 60; 1 on 62; 1.8 off 62; 2 on 64; 9 off 64; 9 on 65").last()
    == (9800, true)
  expect endings("7 on C4") == [(7500, true)]
}

test "a guess looks at just the four presses on each side" {
  lengths: List<Int?> = [900, 800, 100, 200, 300, none, 400, 450, 600, 700, 900]
  var text = ""
  for at, length in lengths {
    text.add("{at} on C4;")
    if length is some(milliseconds) { text.add("{at}.{milliseconds} off C4;") }
  }

  expect endings(text)[5] == (5450, true)
}

test "the notes agree with a keyboard that remembers which keys are down" (
  moves: List<(Wait, Move)>,
) {
  night = log_of_moves(moves)
  var expected = List<(Int, Int, Int?)>(), down = Map<Int, Int>()
  for event in night.events {
    if event.action is :press(key) {
      down[key] = expected.size
      expected.push((key, event.time, none))
    } else if event.action is :release(key) and down.swap_remove(key) is some(n) {
      expected[n].2 = event.time
    }
  }

  played = pair(night)
  expect played.size == expected.size
  for n, note in played {
    expect (note.key, note.start, if note.is_guessed { none } else { note.end }) == expected[n]
    expect note.start <= note.end
    expect played[n + 1..].all(later => later.key != note.key or later.start >= note.end)
  }
}
