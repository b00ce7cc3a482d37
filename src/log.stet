// Reads the keyboard's log, which has one event on each line.
import ./pitch { Key }

// This is some 30,000 years, so a log may count from 1970 and sums of times can't overflow.
const latest_time = 1_000_000_000_000_000

// Milliseconds on the log's own clock.
pub type Time = Int where 0 <= it <= latest_time

pub type Action = press(Key) | release(Key) | pedal_down | pedal_up
pub data Event { time: Time, action: Action, line: Size }

pub type Log { pub readonly events: List<Event> = [] }
  claim every j in 0..@events.size {
    every i in 0..j { @events[i].time <= @events[j].time }
  }

pub table Problem | message: LogLine {
  bad_time        | "expected a time, such as 75.250 or 1:15.250"
  bad_action      | "expected `on KEY`, `off KEY` or `pedal STATE` after the time"
  bad_key         | "expected a key from 0 to 127, or a name such as F#4"
  bad_velocity    | "expected a velocity from 0 to 127"
  bad_pedal       | "expected down, up or a pedal position from 0 to 127"
  bad_line_end    | "expected a line feed after the carriage return"
  backward        | "the time is earlier than the event before it"
}

pub fn Log.new() -> Log { Log {} }

pub fn Log.add(edit self, event: Event) {
  claim fails == ((old @events).last() is some(last) and event.time < last.time)
  claim @events == if succeeds { old @events + [event] } else { old @events }

  if @events.last() is some(last) and event.time < last.time { fail Problem.backward }
  @events.push(event)
}

pub fn Log.add_line(edit self, text: [u8], line: Size) {
  // These are really several lines, and a comment in one would hide the rest.
  if text.trim().has('\r') { fail Problem.bad_line_end }

  // A # inside a word is a sharp, and not a comment.
  all_words = text.words().list()
  words = all_words[..all_words.find_where(word => word.starts_with("#")) else all_words.size]
  first = words.first() else return
  time = parse_time(first) else fail Problem.bad_time
  @add(Event { time, action: parse_action(words[1..]), line })
}

// Reads seconds, M:SS or H:MM:SS, each with an optional fraction.
fn parse_time(word: [u8]) -> Time? {
  (whole, fraction) = word.cut('.')
  parts = whole.split(':').list()
  if parts.size > 3 { return none }
  var seconds: Time = 0
  for at, part in parts {
    count = try Time.of(try part.parse_digits(10))
    if at > 0 and count >= 60 { return none }
    seconds = try Time.of(seconds * 60 + count)
  }

  milliseconds = if fraction is some(digits) { try parse_fraction(digits) } else { 0 }
  Time.of(seconds * 1000 + milliseconds)
}

// Rounds the digits after a decimal point to the nearest thousandth.
fn parse_fraction(digits: [u8]) -> Int? {
  if digits.is_empty() or not digits.all(digit => digit.is_digit()) { return none }
  ten_thousandths = try concat([digits, "000"])[..4].parse_digits(10)
  (ten_thousandths + 5) / 10
}

fn parse_action(words: [[u8]]) -> Action {
  if words.size < 2 { fail Problem.bad_action }
  if words[0] == "pedal" and words.size == 2 { return parse_pedal(words[1]) }
  if (words[0] != "on" and words[0] != "off") or words.size > 3 { fail Problem.bad_action }
  key = pitch.parse(words[1]) else fail Problem.bad_key
  if words.get(2) is some(word) {
    velocity = parse_level(word) else fail Problem.bad_velocity

    // This is how many MIDI keyboards send a release.
    if velocity == 0 { return :release(key) }
  }

  if words[0] == "on" { :press(key) } else { :release(key) }
}

fn parse_pedal(word: [u8]) -> Action {
  if word == "down" { return :pedal_down }
  if word == "up" { return :pedal_up }
  position = parse_level(word) else fail Problem.bad_pedal
  if position >= 64 { :pedal_down } else { :pedal_up }
}

fn parse_level(word: [u8]) -> Int? {
  level = try word.parse_digits(10)
  if level <= 127 { level } else { none }
}
