import ./playing { phrase_of }

// The tune's lengths are in milliseconds.
fn voice_of(tune: Str) -> Voice { Voice(phrase_of(tune, beat: 1).notes) }

fn ornaments_in(line: Voice) -> List<Int> {
  line.played.positions.filter(at => line.is_ornament(at))
}

test "a grace is an ornament as a stroke is, but isn't set aside from the plain outline" {
  line = voice_of("C4:500 E4:60 D4:500 {"G4:120 ".repeat(3)} A4:500")
  expect ornaments_in(line) == [1, 4, 5]
  expect line.plain.positions == [0, 1, 2, 3, 6]
  expect line.without_graces() is some(rest) and rest.played.keys() == [60, 62, 67, 67, 67, 69]
}

test "a note can be both a grace and in a trill" {
  line = voice_of("C4:500 G4:500 D4:150 E4:60 D4:150 E4:150 D4:150 A4:500")
  expect line.parts[3] == Part { figure: :partner, is_grace: true }
}

test "with fewer than three other notes, short ones are the tune" {
  line = voice_of("C4:500 E4:60 D4:500")
  expect ornaments_in(line) == [] and line.without_graces() is none
}
