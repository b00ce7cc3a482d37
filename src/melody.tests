import ./logs { Move, Wait, log_of, log_of_moves }
import ./pitch
import ./playing { Beats, Degree, phrase_of, pressed, together, tune_of }

fn top_voice(text: Str) -> Text {
  tune = Melody(Phrase { notes: notes.pair(log_of(text)) })
  tune.voice.played.notes.map(note => pitch.name(note.key)).join(" ")
}

test "takes the top of a chord, in whatever order its keys land" {
  expect top_voice("0 on C4; 0.01 on G4; 0.03 on E4; 0.07 off C4; 0.08 off G4; 1 off E4") == "G4"
  expect top_voice("0 on C4; 0.1 on E4; 0.2 on G4; 2 off C4; 2 off G4; 2 off E4") == "G4"
}

test "leaves out a bass under the tune" {
  expect top_voice("0 on C3; 0 on E5; 0.2 off E5; 1 on D5; 1.2 off D5; 2 off C3") == "E5 D5"
  expect top_voice("0 on E5; 0.5 on C3; 0.9 off C3; 1 on G3; 1.4 off G3; 2 off E5") == "E5"
}

test "keeps legato notes and grace notes" {
  expect top_voice("0 on G4; 0.5 on E4; 0.7 off G4; 1 on A4; 1.2 off E4; 2 off A4") == "G4 E4 A4"
  expect top_voice("0 on D4; 0.04 on E4; 0.05 off D4; 1 off E4") == "D4 E4"
}

test "every note is in the melody or under it" (moves: List<(Wait, Move)>) {
  played = notes.pair(log_of_moves(moves))
  if played.is_empty() { return }
  tune = Melody(Phrase { notes: played })
  expect (tune.voice.played.notes + tune.accompaniment).map(note => note.key).sorted()
    == played.map(note => note.key).sorted()
}

test "keeps a sweep whose keys overlap" {
  sweep = "0 on C4; .04 on D4; .08 on E4; .09 off C4; .12 on G4; .13 off D4; .16 on A4; "
    + ".17 off E4; .21 off G4; 1 off A4"
  expect top_voice(sweep.replace(" .", " 0.")) == "C4 D4 E4 G4 A4"
}

test "leaves out a bass that lands between a tremolo's strokes" {
  strokes = "0 on D5; .04 off D5; .045 on C3; .1 on D5; .14 off D5; .2 on D5; .24 off D5; 1 off C3"
  expect top_voice(strokes.replace(" .", " 0.")) == "D5 D5 D5"
}

test "leaves out a bass that's struck off the beat, and held over the next" {
  played = "0 on G4; 0.25 on C2; 0.45 off G4; 0.5 on C5; 0.7 off C2; 0.95 off C5"
  expect top_voice(played) == "G4 C5"
}

type Tune = List<(Degree, Beats)> where 3 <= it.size <= 12
type BassKey = Int where 24 <= it <= 47
type BassLength = Int where 300 <= it <= 3000
type HeldPercent = Int where 90 <= it <= 110

test "a tune is the top voice, wherever a bass comes in below it and however long it's held" (
  tones: Tune,
  held: HeldPercent,
  key: BassKey,
  length: BassLength,
) {
  tune =
    phrase_of(tune_of(tones)).notes.map(note => Note { ..note, end: note.end - 500 + 5 * held })

  for start in 0..tune[tune.size - 1].end - length by 35 {
    bass = Note { key, start, end: start + length, is_guessed: false, line: 0 }
    found = Melody(Phrase { notes: (tune + [bass]).sorted_by(note => note.start) })
    expect found.voice.played.notes == tune
  }
}

test "a tune may leap down any distance and stay the top voice, even legato" (
  key: BassKey,
  held: HeldPercent,
) {
  tune = phrase_of("G5 {key} G5:.5 {key}:.5 G5:.25 {key}:2").notes
    .map(note => Note { ..note, end: note.start + note.length() * (held + 20) / 100 })

  expect Melody(Phrase { notes: tune }).voice.played.notes == tune
}

type HighKey = Int where 73 <= it <= 108
type Overhang = Int where 0 <= it <= 3000

// The held keys come in this long before the tune, and the last stays down this long after it.
data Descant { first: HighKey, second: HighKey, lead: Overhang, tail: Overhang }

test "a tune is the melody under any one or two held keys, wherever they change" (
  tones: Tune,
  held: HeldPercent,
  above: Descant,
  bass_key: BassKey?,
) {
  tune = phrase_of(tune_of(tones), start: above.lead).notes
    .map(note => Note { ..note, end: note.end - 500 + 5 * held })
  bass = [bass_key].filter_map(key => pressed(try key, above.lead + 100, above.lead + 400))
  last = tune[tune.size - 1]
  end = last.end + above.tail
  var descants: List<List<Note>> = [
    [pressed(above.first, 0, end)],
    [pressed(above.first, 0, last.start)],
  ]
  for note in tune[1..] {
    descants.push([pressed(above.first, 0, note.start), pressed(above.second, note.start, end)])
  }

  for descant in descants {
    found = Melody(together(tune + bass + descant))
    expect found.voice.played.notes == tune
    expect found.accompaniment == together(bass + descant).notes
  }
}

test "three high notes are the tune and not held keys, even a tremolo's strokes" {
  above = phrase_of(each("E6 D6 E6:2", "E6:.25 E6:.25 E6:3.5")).notes
  expect Melody(together(above + phrase_of("E4 G4 A4 C5").notes)).voice.played.notes == above
}

test "the top of a held chord is the tune, since keys are set aside only once" {
  chord = [pressed(88, 0, 2000), pressed(84, 0, 2000)]
  expect Melody(together(chord + phrase_of("E4 G4 A4 C5").notes)).voice.played.notes == chord[..1]
}

test "a broken chord under two long notes is taken for the tune" {
  broken = phrase_of("C3 E3 G3 B2 D3 G3").notes
  expect Melody(together(phrase_of("E5:3 D5:3").notes + broken)).voice.played.notes == broken
}

test "a last note isn't set aside for overlapping the one before it" {
  tune = [pressed(64, 0, 600), pressed(62, 500, 1100), pressed(67, 1000, 1500)]
  expect Melody(together(tune + [pressed(88, 0, 1000)])).voice.played.notes == tune
}
