// Puts times, keys and the differences between takes into words.
import ./differences { Differences, Edit }
import ./pairing { same_tempo }
import ./pitch

// A longer list is cut short, so that a line stays readable.
const most_listed = 12

pub fn clock_time(milliseconds: Int) -> Text {
  seconds = milliseconds / 1000
  "{seconds / 3600}:{(seconds / 60 % 60).zero_pad(2)}:{(seconds % 60).zero_pad(2)}"
}

pub fn exact_time(milliseconds: Int) -> Text {
  "{clock_time(milliseconds)}.{(milliseconds % 1000).zero_pad(3)}"
}

pub fn exact_seconds(milliseconds: Int) -> Text {
  "{milliseconds / 1000}.{(milliseconds % 1000).zero_pad(3)}"
}

pub fn key_names(keys: [Int]) -> Text { shortened(keys.map(pitch.name), " ") }

fn shortened(items: [Text], separator: Str) -> Text {
  listed = items.first_items(most_listed).join(separator)
  if items.size > most_listed { "{listed} and {items.size - most_listed} more" } else { listed }
}

// Returns a line for each difference. `size` is how many notes the new take's melody has.
pub fn describe(found: Differences, size: Int) -> List<Text> {
  var lines = found.edits.map(change => describe_edit(change, size))
  if found.longer.size > 0 { lines.push("lingers on {note_numbers(found.longer)}") }
  if found.shorter.size > 0 { lines.push("hurries {note_numbers(found.shorter)}") }
  match found.accompaniment {
    :same => {}
    :notes => lines.push("different notes in the accompaniment")
    :rhythm => lines.push("different rhythm in the accompaniment")
  }

  overall = "{describe_shift(found.shift)}, {describe_speed(found.speed)}"
  if lines.is_empty() { ["{overall}, same notes and rhythm"] } else { [overall] + lines }
}

fn describe_shift(shift: Int) -> Text {
  if shift == 0 { return "same key" }
  "{if shift > 0 { "up" } else { "down" }} {shift.abs().with_noun("semitone", "semitones")}"
}

fn describe_speed(speed: F64) -> Text {
  percent = ((speed - 1.0) * 100.0).abs().round()
  if 1.0 + percent / 100.0 < same_tempo { return "same tempo" }
  "{percent.to_fixed(0)}% {if speed > 1.0 { "faster" } else { "slower" }}"
}

fn describe_edit(change: Edit, size: Int) -> Text {
  (removed, added) = (key_names(change.removed), key_names(change.added))
  if change.removed.size > 0 and change.added.size > 0 {
    (first, last) = (change.at + 1, change.at + change.added.size)
    subject = if first == last { "note {first} is" } else { "notes {first}-{last} are" }
    return "{subject} {added}, not {removed}"
  }

  place = if change.at == 0 {
    "at the start"
  } else if change.at + change.added.size == size {
    "at the end"
  } else {
    "after note {change.at}"
  }

  match (change.kind, change.added.size > 0) {
    (:ornament, true) => "adds an ornament {place}: {added}"
    (:ornament, false) => "drops an ornament {place}: {removed}"
    (:restart, true) => "breaks off and starts again after {added}"
    (:restart, false) => "doesn't break off after {removed}"
    (:notes, true) => "adds {added} {place}"
    (:notes, false) => "leaves out {removed} {place}"
  }
}

fn note_numbers(positions: [Int]) -> Text {
  numbers = shortened(positions.map(at => "{at + 1}"), ", ")
  if positions.size == 1 { "note {numbers}" } else { "notes {numbers}" }
}
