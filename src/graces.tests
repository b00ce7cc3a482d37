import ./playing { phrase_of }

// Lists the positions of the graces in a tune whose lengths are in milliseconds.
fn graces_in(tune: Str) -> List<Int> {
  top = phrase_of(tune, beat: 1).notes
  is_grace = find(top, ornaments.find_parts(top))
  List.filled_by(top.size, at => at).filter(at => is_grace[at])
}

test graces_in {
  "C4:500 E4:100 D4:150 G4:500"           => [1]
  "C4:500 E4:101 D4:500 G4:500"           => []
  "C4:500 E4:100 D4:149 G4:500"           => []
  "C4:500 G4:60 E4:60 A4:60 F4:60 D4:500" => [1, 2, 3, 4]
  "B4:60 G4:60 E4:60 A4:60 F4:60 D4:500"  => []
  "E4:50 D4:90 G4:50 F4:90 A4:50 G4:500"  => [0, 2, 4]
  "C4:500 D4:500 E4:60"                   => []
}

test "strokes and the end of a flourish aren't graces, but a tremolo may have one" {
  expect graces_in("C4:500 E4:90 E4:90 D4:500") == []
  expect graces_in("C4:500 E4:60 {"D4:90 ".repeat(6)} G4:500") == [1]
  expect graces_in("C4:900 G4:105 E4:105 A4:105 F4:95 B4:95 D4:500") == []
}

test "a note starts where it would have without its grace, on the beat or before it" {
  top = phrase_of(
    each("C4:500 E4:70 D4:180 G4:250 A4:500", "C4:430 E4:70 D4:250 G4:250 A4:500"),
    beat: 1,
  ).notes
  expect left_without(top, [false, true, false, false, false]).map(note => note.start)
    == [0, 500, 750, 1000]
}
