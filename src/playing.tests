// Helpers that make logs for the tests.
import ./log { Action, Event, Log }

pub fn log_of(text: Str) -> Log {
  var night = Log()
  for at, line in text.split(';').list() { night.add_line(line, at + 1) }
  night
}

// There are few keys, so that the same one is often pressed twice, or released while it's up.
pub type FewKeys = Int where 60 <= it <= 62
pub type Move = press(FewKeys) | release(FewKeys) | pedal_down | pedal_up

pub table Wait | milliseconds: Int {
  at_once      | 0
  in_a_chord   | 20
  a_beat       | 500
  almost_pause | 1499
  a_pause      | 1500
  a_minute     | 60_000
}

pub fn log_of_moves(moves: [(Wait, Move)]) -> Log {
  var night = Log(), time = 0
  for at, (wait, move) in moves {
    time += wait.milliseconds
    action: Action = match move {
      :press(key) => :press(key)
      :release(key) => :release(key)
      :pedal_down => :pedal_down
      :pedal_up => :pedal_up
    }

    night.add(Event { time, action, line: at + 1 })
  }

  night
}
