fn events_of(text: Str) -> List<Event> {
  var log = Log()
  for at, line in text.lines() { log.add_line(line, at + 1) }
  log.events
}

test "reads each kind of event, and skips comments" {
  expect events_of("# night one\n1.5 on F#4 80 # soft\n\n2\toff 66\n2 pedal down\n3 pedal up") == [
    Event { time: 1500, action: :press(66), line: 2 },
    Event { time: 2000, action: :release(66), line: 4 },
    Event { time: 2000, action: :pedal_down, line: 5 },
    Event { time: 3000, action: :pedal_up, line: 6 },
  ]
}

test "follows MIDI's conventions" {
  expect events_of("0 on 60 0\n0 off 60 40\n0 pedal 64\n0 pedal 63").map(event => event.action)
    == [:release(60), :release(60), :pedal_down, :pedal_up]
}

expect parse_time("75.25") == 75_250 and parse_time("1:15.250") == 75_250
expect parse_time("25:00:01") == 90_001_000 and parse_time("1799366400.001") == 1_799_366_400_001
expect parse_time("0.30000000000000004") == 300 and parse_time("0.9996") == 1000
expect parse_time(each("", "-1", "1.", ".5", "1:60", "1:1:1:1", "1e3", "1.0000x", "1::2")) is none
expect parse_time(each("1000000000000.001", "999999999999999:00:00", "9".repeat(30))) is none

test "says what's wrong with a line" {
  expect events_of("on 60") fails :bad_time
  expect events_of(each("1", "1 on", "1 hit 60", "1 on 60 1 1", "1 pedal up 1")) fails :bad_action
  expect events_of("1 on 128") fails :bad_key
  expect events_of("1 off 60 128") fails :bad_velocity
  expect events_of("1 pedal half") fails :bad_pedal
  expect events_of("2 on 60\n1.999 off 60") fails :backward
}

test "any event reads back as it was written" (time: Time, action: Action) {
  words = match action {
    :press(key) => "on {key}"
    :release(key) => "off {pitch.name(key)}"
    :pedal_down => "pedal down"
    :pedal_up => "pedal up"
  }

  expect events_of("{time / 1000}.{(time % 1000).zero_pad(3)} {words}")
    == [Event { time, action, line: 1 }]
}

test "a damaged line is read or refused" (position: u8, new_byte: u8?) {
  var text = copy "1:02:03.456 on F#4 80 # soft".bytes
  at = Int(position) % text.size
  if new_byte is some(byte) { text[at] = byte } else { text.truncate(at) }
  var log = Log()
  log.add_line(text, 1) catch _ { expect log.events.is_empty() }
}
