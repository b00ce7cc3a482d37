// Keys and their names. Middle C is key 60, which is written C4.

pub type Key = Int where 0 <= it <= 127

const note_names: List<Text> = ["C", "C#", "D", "Eb", "E", "F", "F#", "G", "Ab", "A", "Bb", "B"]

table semitones_above_c(letter: u8) -> Int? {
  'c'  => 0
  'd'  => 2
  'e'  => 4
  'f'  => 5
  'g'  => 7
  'a'  => 9
  'b'  => 11
  else => none
}

// Reads a MIDI number such as 61, or a name such as C#4 or Db4.
pub fn parse(word: [u8]) -> Key? {
  if word.parse_digits(10) is some(number) { return Key.of(number) }
  natural = try semitones_above_c((try word.first()).lower_ascii())
  (accidental, digits) = match word.get(1) {
    some('#') => (1, word[2..])
    some('b') => (-1, word[2..])
    else => (0, word[1..])
  }

  octave = try digits.to_int()
  if not (-1 <= octave <= 9) { return none }
  Key.of((octave + 1) * 12 + natural + accidental)
}

// This takes any number, since moving a take to another key can push a note off the keyboard.
pub fn name(key: Int) -> Text { "{note_names[key.floor_mod(12)]}{key.floor_div(12) - 1}" }

expect parse("C4") == 60 and parse("60") == 60 and parse("c#4") == 61 and parse("Db4") == 61
expect parse("bb3") == 58 and parse("b3") == 59 and parse("B#3") == 60
expect parse(each("", "C", "H4", "128", "-1", "G#9", "Cb-1", "C99999999999999999", "C##4")) is none

test "every key reads back from its name" {
  key = each(0..128)
  expect parse(name(key)) == key
}
