import ./playing { jasmine, over_bass, phrase_of }
import ./summaries { differences_of, words }

const plain = "C4 E4 G4 A4 G4 D4 E4 C4"

expect exact_time(0) == "0:00:00.000" and exact_time(90_061_005) == "25:01:01.005"
expect key_names(List.filled(14, 60)) == "{"C4 ".repeat(12)}and 2 more"
expect key_names(List.filled(12, 60)) == "{"C4 ".repeat(11)}C4"

test "a change of key is given in semitones, and of tempo in percent" {
  expect words(plain, plain, 0, 510) == ["same key, same tempo, same notes and rhythm"]
  expect words(plain, plain, 1, 400) == ["up 1 semitone, 25% faster, same notes and rhythm"]
  expect words(plain, plain, -12, 625) == ["down 12 semitones, 20% slower, same notes and rhythm"]
}

test "a change of tempo is listed from 5%, and of one note's length from about 35%" {
  expect words(plain, plain, 0, 480) == ["same key, same tempo, same notes and rhythm"]
  expect words(plain, plain, 0, 476) == ["same key, 5% faster, same notes and rhythm"]
  expect words(plain, plain, 0, 526) == ["same key, 5% slower, same notes and rhythm"]
  expect words(plain, "C4 E4:1.3 G4 A4 G4 D4 E4 C4")[1..] == []
  expect words(plain, "C4 E4:1.42 G4 A4 G4 D4 E4 C4")[1..] == ["lingers on note 2"]
}

test "a new accompaniment has a line of its own" {
  expect differences_of(phrase_of(plain), over_bass(phrase_of(plain), [1000]))
    == ["same key, same tempo", "different notes in the accompaniment"]
}

test "a changed note is compared in the new key" {
  expect words(plain, "C4 E4 G4 C5 G4 D4 E4 C4", 2)[1..] == ["note 4 is D5, not B4"]
  expect words(plain, "C4 E4 G4 A4 G4 D4 B3 A3")[1..] == ["notes 7-8 are B3 A3, not E4 C4"]
}

test "a wrong note isn't two ornaments, even if it has the key of the note after it" {
  expect words("C5 A4 C5 G4:1.5 E4:.25 E4:.25 A4 E4 D4", "C5 A4 C5 G4:1.5 E4:.25 A4:.25 A4 E4 D4")
    == ["same key, same tempo", "note 6 is A4, not E4"]
}

test "a rewritten bar is one change of notes" {
  (opening, rest) = (jasmine, "G4:.5 A4 A4 G4:2 E4 D4:.5 E4:.5 G4")
  expect words("{opening} D4 C4 D4 E4:.5 {rest}", "{opening} C5 D5 E5 D5:.5 {rest}")
    == ["same key, same tempo", "notes 12-15 are C5 D5 E5 D5, not D4 C4 D4 E4"]
}

test "a cut from the middle is one omission" {
  expect words("D4:2 E4 E4 C5 A4:.5 C5:.5 E4:.5 A4:.5 G4:2", "D4:2 E4 A4:.5 C5:.5 E4:.5 A4:.5 G4:2")
    == ["same key, same tempo", "leaves out E4 C5 after note 2"]
}

test "notes that come or go are named by their kind and their place" {
  (other, added, dropped) = each(
    (
      "C4 E4:.5 F4:.5 G4 A4 G4 D4 E4 C4",
      "adds an ornament after note 2: F4",
      "drops an ornament after note 2: F4",
    ),
    ("G3 {plain}", "adds G3 at the start", "leaves out G3 at the start"),
    ("{plain} A3 G3", "adds A3 G3 at the end", "leaves out A3 G3 at the end"),
    (
      "C4 E4 G4:2 {plain}",
      "breaks off and starts again after C4 E4 G4",
      "doesn't break off after C4 E4 G4",
    ),
  )
  expect words(plain, other)[1..] == [added] and words(other, plain)[1..] == [dropped]
}

test "a change of rhythm lists the notes that linger and those that hurry" {
  expect words(plain, "C4:1.5 E4:.5 G4 A4:2 G4 D4 E4 C4")
    == ["same key, same tempo", "lingers on notes 1, 4", "hurries note 2"]
  expect words("{plain} G3", "C4:1.6 E4:.4 G4:1.6 A4:.4 G4:1.6 D4:.4 E4:1.6 C4:.4 G3")
    == ["same key, same tempo", "lingers on notes 1, 3, 5, 7", "hurries notes 2, 4, 6, 8"]
}

test "a run that stops early hasn't started late, an octave down" {
  expect words("C3 E3 G3 C4 E4 G4 C5 E5 G5", "C3 E3 G3 C4 E4 G4")
    == ["same key, same tempo", "leaves out C5 E5 G5 at the end"]
}

test "a tune that's played through twice is no restart" {
  expect words(plain, "{plain} {plain}")[1..] == ["adds {plain} at the start"]
}
