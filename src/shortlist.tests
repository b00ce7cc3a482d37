import random
import ./playing { march, phrase_of }

// The march is phrase 0, and the others are random tunes on a pentatonic scale.
fn crowd(size: Int) -> Shortlist {
  var list = Shortlist(), rng = random.new(1)
  list.add(0, Melody(phrase_of(march)))
  for at in 1..size {
    keys = List.filled_by(10, _ => "{[67, 69, 72, 74, 76, 79][rng.below(6)]}")
    list.add(at, Melody(phrase_of(keys.join(" "))))
  }

  list
}

test "while there are few phrases, all are listed" {
  expect crowd(32).candidates(Melody(phrase_of("C1 F#7 C1"))).sorted()
    == List.filled_by(32, at => at)
}

test "a tune is found in a crowd" {
  varied = each(
    "G4 C5 C5 D5 E5:30 D5 G5 E5 D5 C5:2",
    "G4:.5 A4:.5 C5:.5 D5:.5 C5 D5:.9 G5:.1 E5:2 D5:.5 E5:.5 G5 E5:.5 G5:.5 D5 C5:2",
    "G4 C5 C5 D5 E5:2 D5 G5",
  )
  found = crowd(1000).candidates(Melody(phrase_of(varied, shift: 3, beat: 310)))
  expect found.size == 32 and found.has(0)
}
