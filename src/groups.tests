import ./playing { AnyTune, jasmine, phrase_of, river, tune_of }

type Beat = Int where 60 <= it <= 5000
type Shift = Int where -48 <= it <= 48

test "replays share a leader, and other tunes don't" {
  played = [phrase_of(jasmine), phrase_of(river), phrase_of(jasmine, 7, 333), phrase_of(river, -2)]
  expect Groups.of_replays(played).leaders == [0, 1, 0, 1]
}

test "any tune replays itself in any key and tempo" (tones: AnyTune, shift: Shift, beat: Beat) {
  expect is_replay(phrase_of(tune_of(tones)), phrase_of(tune_of(tones), shift, beat, 9000))
}

test "another note, another rhythm or a chord isn't a replay" {
  other = each("C4 E4 A4", "C4:1.1 E4 G4", "C4:0 E4:0 G4", "C4 E4 G4 G4")
  expect not is_replay(phrase_of("C4 E4 G4"), phrase_of(other))
}

test "joining two phrases joins their whole groups" {
  var groups = Groups { leaders: [0, 1, 2, 1, 2] }
  groups.join(4, 3)
  expect groups.leaders == [0, 1, 1, 1, 1]
}
