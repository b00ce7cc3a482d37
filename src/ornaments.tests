// Whatever ornaments are drawn, the index has to come out as it does without them.
import random
import ./differences
import ./melody { Melody }
import ./notes { Note }
import ./phrases { Phrase }
import ./playing {
  Beats, Degree, Tone, are_unlike, invent, march, moved, night_of, over_bass, pentatonic, performed,
  phrase_of, river, tremolo, tune_of, uneven, unlike_tunes, with_slip,
}
import ./summaries { differences_of, ideas_of, summary_of, words }
import ./wording { key_names }

type Tune = List<(Degree, Beats)> where 3 <= it.size <= 16

type SweepSize = Int where 3 <= it <= 40
type SweepBottom = Int where 24 <= it <= 44
type SweepStep = Int where 1 <= it <= 2
type Hundredths = Int where 4 <= it <= 40
data Sweep { size: SweepSize, bottom: SweepBottom, step: SweepStep, beats: Hundredths, rises: Bool }

fn Sweep.keys(self) -> List<Int> {
  keys = List.filled_by(@size, n => @bottom + n * @step)
  if @rises { keys } else { keys.reversed() }
}

fn Sweep.played(self) -> Text { @keys().map(key => "{key}:{F64(@beats) / 100.0}").join(" ") }

// Each phrase has its own key and tempo, and its last note is a little late, since exact replays
// would be grouped without being compared.
fn varied(tunes: [Text]) -> List<Phrase> {
  var played = List.filled_by(tunes.size, at => phrase_of(tunes[at], at, 500 - 20 * at, start: at))
  for at in 0..played.size {
    edit last = played[at].notes[played[at].notes.size - 1]
    last.start += 15 * at
    last.end += 15 * at
  }

  played
}

const unchanged = "same key, same tempo"

// Counts the ornaments in a tune whose lengths are in milliseconds.
fn count_of(figure: Figure, tune: Str) -> Int {
  find_figures(phrase_of(tune, beat: 1).notes).count(found => found == figure)
}

test "a tremolo is five strokes under 250 ms apart, or three under 150" {
  (strokes, gap, later) = each((5, 249, 4), (5, 250, 0), (4, 150, 0), (3, 149, 2), (2, 50, 0))
  expect count_of(:stroke, "C4:900 {"D4:{gap} ".repeat(strokes)} G4:900 E4:900") == later
}

test "a sweep is five notes under 250 ms and 45% of the usual one, or three at the start" {
  (size, gap, usual, inside, opening) = each(
    (5, 249, 900, 5, 5),
    (5, 250, 900, 0, 0),
    (5, 179, 400, 5, 5),
    (5, 180, 400, 0, 0),
    (4, 60, 900, 0, 4),
    (3, 60, 900, 0, 3),
    (2, 60, 900, 0, 0),
  )
  sweep = List.filled_by(size, n => "{40 + n}:{gap}").join(" ")
  tune = "C4:{usual} G4:{usual} E4:{usual} A4:{usual} ".repeat(2)
  expect count_of(:run, "{tune} {sweep} {tune}") == inside
  expect count_of(:run, "{sweep} {tune}") == opening
}

test "any sweep into any tune is one ornament of the same idea" (tones: Tune, sweep: Sweep) {
  plain = tune_of(tones)
  swept = "{sweep.played()} {plain}"
  expect summary_of(varied([plain, swept])) == "0 take, 1 take"
  expect summary_of(varied([swept, plain])) == "0 take, 1 take"
  keys = key_names(sweep.keys())
  expect words(plain, swept) == [unchanged, "adds an ornament at the start: {keys}"]
  expect words(swept, plain) == [unchanged, "drops an ornament at the start: {keys}"]
}

test "tunes that share a sweep are filed as they are without it" (a: Tune, b: Tune, sweep: Sweep) {
  tunes = [tune_of(a), tune_of(b[..3]), tune_of(b)]
  expect summary_of(varied(tunes.map(tune => "{sweep.played()} {tune}")))
    == summary_of(varied(tunes))
}

const up = "C3:.1 D3:.1 E3:.1 G3:.1 A3:.1 C4:.1 D4:.1 E4:.1"
const down = "A6:.1 G6:.1 E6:.1 D6:.1 C6:.1 A5:.1"

test "a sweep that lands on a tune's repeated key isn't one more stroke of it" {
  sweep = "G3:.1 A3:.1 B3:.1 C4:.1 D4:.1"
  expect summary_of(varied(["{sweep} D4 D4 D4 C#4", "{sweep} C#4 C4 C#4"])) == "0 take | 1 take"
}

test "a sweep may turn round, or come inside the tune or after it" {
  (swept, place) = each(
    ("{up} {down} {march}", "at the start: C3 D3 E3 G3 A3 C4 D4 E4 A6 G6 E6 D6 and 2 more"),
    ("G4 C5 C5 D5 E5:2 {down} D5 G5 E5 D5 C5:2", "after note 5: A6 G6 E6 D6 C6 A5"),
    ("{march} {down}", "at the end: A6 G6 E6 D6 C6 A5"),
  )
  expect summary_of(varied([march, swept])) == "0 take, 1 take"
  expect words(march, swept) == [unchanged, "adds an ornament {place}"]
  expect ideas_of(varied(["C4 {up} {down} G4:2 E4 D4", "C4 {up} {down} B4 F5:2 F4"])) == [0, 1]
}

test "a sweep may set off from the key that the tune has just played" {
  opening = "E4 G4 A4 C5 D5 E5"
  sweep = "E5:.12 D5:.12 C5:.12 A4:.12 G4:.12 E4:.12 D4:.12"
  (rest, place) = each(("", "at the end"), ("G4 A4 C5", "after note 6"))
  (plain, swept) = ("{opening} {rest}", "{opening} {sweep} {rest}")
  expect words(plain, swept) == [unchanged, "adds an ornament {place}: E5 D5 C5 A4 G4 E4 D4"]
  expect words(swept, plain) == [unchanged, "drops an ornament {place}: E5 D5 C5 A4 G4 E4 D4"]
}

// This sweep runs through the tune's own keys. It starts `offset` from the note before it, or if it
// `lands`, it ends that far from the note after it.
type InnerSize = Int where 5 <= it <= 20
type Offset = Int where -2 <= it <= 2

data InnerSweep {
  size: InnerSize,
  offset: Offset,
  step: SweepStep,
  beats: Hundredths,
  rises: Bool,
  lands: Bool,
}

fn InnerSweep.keys(self, tones: Tune, at: Int) -> List<Int> {
  step = if @rises { @step } else { -@step }
  first = if @lands and at < tones.size {
    tones[at].0 - (@size - 1) * step
  } else {
    tones[at - 1].0
  }

  List.filled_by(@size, n => 60 + first + @offset + n * step)
}

// Plays the tune with the sweep after its first `at` notes.
fn InnerSweep.played_in(self, tones: Tune, at: Int) -> Text {
  var played = tones.map(((degree, beats)) => "{60 + degree}:{beats}")
  played.insert(at, @keys(tones, at).map(key => "{key}:{F64(@beats) / 100.0}").join(" "))
  played.join(" ")
}

test "any sweep after any note is one ornament" (tones: Tune, sweep: InnerSweep) {
  for at in 1..=tones.size {
    (plain, swept) = (tune_of(tones), sweep.played_in(tones, at))
    place: Text = if at == tones.size { "at the end" } else { "after note {at}" }
    keys = key_names(sweep.keys(tones, at))
    expect words(plain, swept) == [unchanged, "adds an ornament {place}: {keys}"]
    expect words(swept, plain) == [unchanged, "drops an ornament {place}: {keys}"]
  }
}

test "any sweep after any note leaves it one idea" (tones: Tune, sweep: InnerSweep) {
  for at in 1..=tones.size {
    (plain, swept) = (tune_of(tones), sweep.played_in(tones, at))
    expect summary_of(varied([plain, swept])) == "0 take, 1 take"
    expect summary_of(varied([swept, plain])) == "0 take, 1 take"
  }
}

test "a tune is no false start of a sweep that sets off from its last key" {
  beats = each(".04", ".27")
  swept = "C4 E4 {"F4 E4 D4 C4 B3 ".replace(" ", ":{beats} ")} F4"
  expect summary_of(varied(["C4 E4 F4", swept])) == "0 take, 1 take"
}

test "a tune isn't heard again, much faster, in the end of its sweep" {
  expect words("G4 F#4 G4", "G4 F#4 Bb4:.04 A4:.04 Ab4:.04 G4:.04 F#4:.04 G4")
    == [unchanged, "adds an ornament after note 2: Bb4 A4 Ab4 G4 F#4"]
}

test "a sweep may take its own time, or some of the note's before it" {
  sweep = "63:.25 65:.25 67:.25 69:.25 71:.25 73:.25 75:.25 77:.25"
  beats = each(1, 2, 3)
  swept = each("C4:{beats} {sweep} E4:3 C4:3 G4", "C4:3 E4:{beats} {sweep} C4:3 G4")
  expect summary_of(varied(["C4:3 E4:3 C4:3 G4", swept])) == "0 take, 1 take"
  expect ideas_of(varied(["60 60 60", "60 64:.2 63:.2 62:.2 61:.2 60:.2 60 60"])) == [0, 0]
}

test "a sweep's time doesn't excuse a very different rhythm" {
  expect ideas_of(varied(["C4:6 {down} E4 G4", "C4 {down} E4:6 G4"])) == [0, 1]
  expect ideas_of(varied(["C4:6 E4 {down} G4", "C4 E4:6 {down} G4"])) == [0, 1]
}

test "a sweep is listed apart from the changes beside it" {
  added = "adds an ornament at the start: A6 G6 E6 D6 C6 A5"
  expect words("{up} {march}", "{down} {march}")[1..]
    == ["drops an ornament at the start: C3 D3 E3 G3 A3 C4 D4 E4", added]
  expect words("B4 {march}", "{down} A4 {march}")[1..] == [added, "note 7 is A4, not B4"]
  expect words("B4 {march}", "{down} {march}")[1..] == ["leaves out B4 at the start", added]
  expect words("{up} {march}", "{up} G4 C5 C5:2 {march}")[1..]
    == ["breaks off and starts again after G4 C5 C5"]
}

test "a restart may come in a sweep, or just after it" {
  first_try = each("C3:.1 D3:.1 E3:.1 G3:2", "{up} G4 C5:2")
  expect words("{up} {march}", "{first_try} {up} {march}") == [
    unchanged,
    "breaks off and starts again after {key_names(Melody(phrase_of(first_try)).voice.played.keys())}",
  ]
}

test "a sweep's own speed isn't the take's tempo" {
  expect words("{up} C5 G4 A4", "{up.replace(".1", ".13")} C5 G4 A4")
    == ["{unchanged}, same notes and rhythm"]
}

test "a run is its own idea, and doesn't join the tunes that it sweeps into" {
  expect summary_of(varied([up, "{up} {march}", "{up} {river}", "{up} G4:4"]))
    == "0 take, 3 return | 1 take | 2 take"
}

test "a false start may begin with a sweep, or break off in it" {
  opening = each("{up} G4 C5 C5 D5", "{up} G4 C5", "G4 C5 C5", "C3:.1 D3:.1 E3:.1 G3")
  night = [phrase_of(opening), phrase_of("{up} {march}", start: 9000)]
  expect summary_of(night) == "0 opens 0, 1 take"
}

test "a tune stays one idea when it's played so fast that its run is a sweep" {
  run = "C4:.25 D4:.25 E4:.25 G4:.25 A4:.25 C5:.25 D5:.25 E5:.25"
  slow = phrase_of("{run} G5 E5:2 C5", beat: 1200)
  fast = phrase_of("{run} G5:1.05 E5:1.95 C5", shift: 2, beat: 600)
  expect ideas_of([slow, fast]) == [0, 0]
  expect differences_of(slow, fast) == ["up 2 semitones, 100% faster, same notes and rhythm"]
}

type StrokesPerBeat = Int where 3 <= it <= 10
type Trembling = List<(Degree, Beats, StrokesPerBeat?)> where 3 <= it.size <= 16

fn without_tremolos(tones: Trembling) -> Text { tune_of(tones.map(tone => (tone.0, tone.1))) }

fn with_tremolos(tones: Trembling) -> Text {
  tones
    .map(((degree, beats, rate)) => match rate {
      some(strokes) => "{60 + degree}:{1.0 / F64(strokes)} ".repeat(beats * strokes)
      none => "{60 + degree}:{beats} "
    })
    .join("")
}

test "tremolos on any notes of any tune leave it one idea" (tones: Trembling) {
  (plain, trembling) = (without_tremolos(tones), with_tremolos(tones))
  expect summary_of(varied([plain, trembling])) == "0 take, 1 take"
  expect summary_of(varied([trembling, plain])) == "0 take, 1 take"
}

test "each tremolo is one ornament after its first stroke" (tones: Trembling) {
  var expected: List<Text> = [unchanged], count = 0
  for at, (degree, beats, rate) in tones {
    strokes = rate.map(per_beat => beats * per_beat) else 1
    place: Text = if at == tones.size - 1 { "at the end" } else { "after note {count + 1}" }
    keys = key_names(List.filled(strokes - 1, 60 + degree))
    if strokes > 1 { expected.push("adds an ornament {place}: {keys}") }
    count += strokes
  }

  if expected.size == 1 { expected = ["{unchanged}, same notes and rhythm"] }
  (plain, trembling) = (without_tremolos(tones), with_tremolos(tones))
  expect words(plain, trembling) == expected
  back = words(trembling, plain)
  expect back.size == expected.size and back[0] == expected[0]
  expect back[1..].all(line => line.starts_with("drops an ornament"))
}

type Strokes = Int where 9 <= it <= 200

test "two tunes aren't one idea for sharing a tremolo" (strokes: Strokes) {
  shared = "D5:{4.0 / F64(strokes)} ".repeat(strokes)
  expect ideas_of(varied(["{shared} E5 C5 A4:2", "{shared} G4:2 B4 F5"])) == [0, 1]
  expect ideas_of(varied(["A4 {shared} E5 C5 A4:2", "A4 {shared} G4:2 B4 F5"])) == [0, 1]
  expect ideas_of(varied(["E5 C5 {shared}", "G4:2 B4 {shared}"])) == [0, 1]
}

test "a slow tremolo is known by the long note that it stands for" {
  strokes = each(2, 3, 6, 32)
  slow = "D5:{32.0 / F64(strokes)} ".repeat(strokes)
  (plain, trembling) = ("D5:32 E5:8 C5:4 A4:8 G4:8", "{slow} E5:8 C5:4 A4:8 G4:8")
  expect summary_of(varied([plain, trembling])) == "0 take, 1 take"
  expect words(plain, trembling)
    == [unchanged, "adds an ornament after note 1: {key_names(List.filled(strokes - 1, 74))}"]
}

test "a tremolo is listed apart from the changes beside it" {
  plain = "D5:.5 C5 A4 G4 E4 G4 D4"
  added = "adds an ornament after note 1: D5 D5 D5"
  expect words(plain, "{tremolo("D5", 4)} B4 A4 G4 E4 G4 D4")[1..]
    == [added, "note 5 is B4, not C5"]
  expect words("E5:.5 C5 A4 G4 E4", "{tremolo("D5", 4)} C5 A4 G4 E4")[1..]
    == ["note 1 is D5, not E5", added]
  expect words("D5:2 C5 A4 G4 E4", "{tremolo("D5", 4)} C5 A4 G4 E4")[1..]
    == [added, "hurries note 1"]
  expect words(plain, "{down} {tremolo("D5", 4)} C5 A4 G4 E4 G4 D4")[1..] == [
    "adds an ornament at the start: A6 G6 E6 D6 C6 A5",
    "adds an ornament after note 7: D5 D5 D5",
  ]
  expect words("{"D5:.15 ".repeat(10)} C5 A4 G4", "{tremolo("D5", 12)} C5 A4 G4")
    == [unchanged, "adds an ornament after note 10: D5 D5"]
}

test "a sweep that sets off from a tremolo's key begins after that stroke" {
  sweep = "D5:.1 C5:.1 A4:.1 G4:.1 E4:.1 D4:.1"
  expect words("A4 C5 D5 E5 G5", "A4 C5 {tremolo("D5", 4)} {sweep} E5 G5") == [
    unchanged,
    "adds an ornament after note 3: D5 D5 D5 D5",
    "adds an ornament after note 7: C5 A4 G4 E4 D4",
  ]
}

test "a restart is still listed as one among quick strokes" {
  (first_try, rest, keys) = each(
    ("{tremolo("D5", 4)} C5 A4:2", "{tremolo("D5", 4)} C5 A4 G4 E4 G4", "D5 D5 D5 D5 C5 A4"),
    ("{tremolo("E4", 6)} G4:2", "{tremolo("E4", 6)} G4 A4 C5 A4 G4", "E4 E4 E4 E4 E4 E4 G4"),
    ("C4:.4 C4:.4 C4:2", "C4:.4 C4:.4 C4:.4 G4 E4 A4 D4", "C4 C4 C4"),
    ("C4 C4 C4:3", "C4 C4 C4 G4 E4 A4 D4", "C4 C4 C4"),
  )
  expect words(rest, "{first_try} {rest}")
    == [unchanged, "breaks off and starts again after {keys}"]
}

test "starting among quick repeated notes is still one difference" {
  expect words("E4 G4:.4 G4:.4 G4:.4 A4 C5 D5", "G4:.4 G4:.4 A4 C5 D5")
    == [unchanged, "leaves out E4 G4 at the start"]
}

test "a false start may have a tremolo that its take hasn't, or the other way round" {
  rest = "A4:.5 C5:.5 C5:.5 A4:.5 G4 G4:.5 A4:.5 G4:2"
  opening = each("E4 E4:.5 G4:.5", "{tremolo("E4", 12)} {tremolo("G4", 4)}") + each("", " A4")
  whole = each("E4 E4:.5 G4:.5 {rest}", "{tremolo("E4", 12)} {tremolo("G4", 4)} {rest}")
  night = [phrase_of(opening), phrase_of(whole, start: 9000)]
  expect summary_of(night) == "0 opens 0, 1 take"
}

test "a slow tune is no false start of an ornament that begins on its keys" {
  sweep = Sweep { size: 38, bottom: 24, step: 1, beats: 4, rises: false }
  expect summary_of(varied(["62 61 60", "{sweep.played()} 62 61 60"])) == "0 take, 1 take"
  (tune, next, summary) = each(
    ("C3 D3 E3 G3 A3", "{up} C3 D3 E3 G3 A3", "0 take, 1 take"),
    ("C3 D3 E3 G3 A3", "{up} {march}", "0 take | 1 take"),
    ("D5 D5 D5", "{tremolo("D5", 8)} D5 D5", "0 take, 1 take"),
  )
  expect summary_of([phrase_of(tune), phrase_of(next, start: 9000)]) == summary
}

test "a tune with any tremolos is a second take, and no false start, in the same key" (
  tones: Trembling,
) {
  (plain, trembling) = (without_tremolos(tones), with_tremolos(tones))
  (first, second) = each((plain, trembling), (trembling, plain))
  start = tones.sum(tone => Int(tone.1)) * 500 + 2000
  expect summary_of([phrase_of(first), phrase_of(second, start: start)]) == "0 take, 1 take"
}

test "a lone tremolo is still an idea, with a tempo" {
  (slow, fast) = (phrase_of(tremolo("D5", 20)), phrase_of(tremolo("E5", 20), beat: 250))
  expect ideas_of([slow, fast, phrase_of(tremolo("D5", 9))]) == [0, 0, 0]
  expect differences_of(slow, fast) == ["up 2 semitones, 100% faster, same notes and rhythm"]
}

test "tremolos on a tune that rocks between two keys are ornaments" {
  (c, d) = ("C4:.333 ".repeat(3), "D4:.333 ".repeat(3))
  expect summary_of(varied(["C4 C4 D4 C4", "C4 C4 D4 {c}"])) == "0 take, 1 take"
  expect words("C4 D4 C4 D4", "C4 D4 {c} D4") == [unchanged, "adds an ornament after note 3: C4 C4"]
  expect words("D4 C4 D4:2 D4", "{d} {c} {d} {d} {d}") == [
    unchanged,
    "adds an ornament after note 1: D4 D4",
    "adds an ornament after note 4: C4 C4",
    "adds an ornament after note 7: D4 D4 D4 D4 D4",
    "adds an ornament at the end: D4 D4",
  ]
}

test "three strokes are a tremolo among others on the same key" {
  three = "C4:.333 C4:.333 C4:.334"
  expect words("C4 C4 C4 C4 C4", "{three} {three} {three} C4 {three}") == [
    unchanged,
    "adds an ornament after note 1: C4 C4",
    "adds an ornament after note 4: C4 C4",
    "adds an ornament after note 7: C4 C4",
    "adds an ornament at the end: C4 C4",
  ]
}

test "three strokes on each of two keys are two tremolos, and not one insertion" {
  expect words("C4 D4:2 C4 D4", "C4 D4:2 {"C4:.333 ".repeat(3)} {"D4:.333 ".repeat(3)}")
    == [unchanged, "adds an ornament after note 3: C4 C4", "adds an ornament at the end: D4 D4"]
}

test "tremolos on one key aren't a change of tempo" {
  trembling = "{"C4:.333 C4:.333 C4:.334 ".repeat(3)} C4 {"C4:.25 ".repeat(8)}"
  expect words(trembling, "C4:2 C4 C4 C4:2") == [
    unchanged,
    "drops an ornament after note 1: C4 C4 C4 C4 C4",
    "drops an ornament after note 2: C4 C4",
    "drops an ornament at the end: C4 C4 C4 C4 C4 C4 C4",
  ]
}

type Gap = Int where 20 <= it <= 100
type HeldPercent = Int where 50 <= it <= 300

test "a sweep is the same ornament however its keys overlap" (gap: Gap, held: HeldPercent) {
  sweep = each(up, down, "C5:.1 D5:.1 E5:.1 G5:.1 A5:.1")
  detached = phrase_of("{sweep.replace(".1", "{F64(gap) / 500.0}")} {march}")
  overlapping = Phrase {
    notes: detached.notes.map(note => {
      if note.length() == gap { Note { ..note, end: note.start + gap * held / 100 } } else { note }
    }),
  }

  expect differences_of(phrase_of(march), overlapping) == differences_of(phrase_of(march), detached)
}

test "a tremolo is the same ornament wherever the bass lands" (held: Gap) {
  (plain, trembling) = (phrase_of("D5:2 C5 A4 G4"), phrase_of("{"D5:.2 ".repeat(10)} C5 A4 G4"))
  detached = Phrase {
    notes: trembling.notes.map(note => {
      if note.length() == 100 { Note { ..note, end: note.start + held } } else { note }
    }),
  }

  for time in 200..300 by 3 {
    expect differences_of(over_bass(plain, [time]), over_bass(detached, [time]))
      == differences_of(plain, trembling)
  }
}

// A note is played in turn with a key that's `step` away. It's 50 to 200 ms from one to the next.
type TrillStep = Int where -12 <= it <= 12 and it != 0
type TrillSize = Int where 5 <= it <= 80
type TrillGap = Int where 10 <= it <= 40
data Trill { step: TrillStep, size: TrillSize, beats: TrillGap }

fn Trill.keys(self, key: Int) -> List<Int> { List.filled_by(@size, n => key + n % 2 * @step) }
fn Trill.held(self, key: Int) -> Text { "{key}:{F64(@size * @beats) / 100.0}" }

fn Trill.played(self, key: Int) -> Text {
  @keys(key).map(struck => "{struck}:{F64(@beats) / 100.0}").join(" ")
}

test "any trill on any note is one ornament of the same idea" (tones: Tune, trill: Trill) {
  for at, (degree, _) in tones {
    (opening, rest, key) = (tune_of(tones[..at]), tune_of(tones[at + 1..]), 60 + degree)
    (plain, trilled) =
      ("{opening} {trill.held(key)} {rest}", "{opening} {trill.played(key)} {rest}")
    expect summary_of(varied([plain, trilled])) == "0 take, 1 take"
    expect summary_of(varied([trilled, plain])) == "0 take, 1 take"
    place: Text = if at == tones.size - 1 { "at the end" } else { "after note {at + 1}" }
    keys = key_names(trill.keys(key)[1..])
    expect words(plain, trilled) == [unchanged, "adds an ornament {place}: {keys}"]
    expect words(trilled, plain) == [unchanged, "drops an ornament {place}: {keys}"]
  }
}

test "a trill is five notes under 250 ms, of which the outline keeps two" {
  (size, gap, later) = each((5, 249, 3), (5, 250, 0), (4, 60, 0))
  figure = List.filled_by(size, n => "{62 + n % 2 * 2}:{gap}").join(" ")
  expect count_of(:trill, "C4:900 {figure} G4:900 E4:900") == later
}

test "a trill may start on its other key" {
  trill = "E5:.125 D5:.125 ".repeat(16)
  expect summary_of(varied(["A4 C5 D5:4 G5 E5 C5 A4", "A4 C5 {trill} G5 E5 C5 A4"]))
    == "0 take, 1 take"
}

test "a trill is an ornament even if it's barely quicker than its tune" {
  (opening, trill) = ("C4:.5 G4:.5 A4:.5 C5:.5", "D5:.4 E5:.4 ".repeat(3))
  expect words("{opening} D5:2.4", "{opening} {trill}")
    == [unchanged, "adds an ornament at the end: E5 D5 E5 D5 E5"]
}

test "a trill's second key doesn't make the notes after it a repetition" {
  trilled = "D4 {"C#4:.1 D4:.1 ".repeat(13)} C#4 C#4 C#4"
  expect words("D4 C#4:2.6 C#4 C#4 C#4", trilled)[1..]
    == ["adds an ornament after note 2: {"D4 C#4 ".repeat(6)}and 13 more"]
}

test "a trill on every note of a tune leaves it one idea" (trill: Trill) {
  keys = Melody(phrase_of(each(march, river))).voice.bare.keys()
  plain = keys.map(key => trill.held(key)).join(" ")
  trilled = keys.map(key => trill.played(key)).join(" ")
  expect summary_of(varied([plain, trilled])) == "0 take, 1 take"
  expect summary_of(varied([trilled, plain])) == "0 take, 1 take"
}

test "two tunes aren't one idea for sharing a trill" (trill: Trill) {
  shared = trill.played(74)
  expect ideas_of(varied(["{shared} E5 C5 A4:2", "{shared} G4:2 B4 F5"])) == [0, 1]
  expect ideas_of(varied(["A4 {shared} E5 C5 A4:2", "A4 {shared} G4:2 B4 F5"])) == [0, 1]
  expect ideas_of(varied(["E5 C5 {shared}", "G4:2 B4 {shared}"])) == [0, 1]
}

type FlourishSize = Int where 5 <= it <= 24
type FlourishGap = Int where 40 <= it <= 100

// Its keys are drawn at random, but never make a tremolo or a trill.
fn flourish_of(edit rng: random.Rng, size: Int, length: Int) -> List<Tone> {
  var flourish = List<Tone>()
  while flourish.size < size {
    key = pentatonic[rng.below(pentatonic.size)]
    is_repeated = flourish.last()?.key == key
      or (flourish.size >= 3
        and flourish[flourish.size - 2].key == key
        and flourish[flourish.size - 3].key == flourish[flourish.size - 1].key)
    if not is_repeated { flourish.push(Tone { key, length }) }
  }

  flourish
}

fn inserted(tune: [Tone], at: Int, more: [Tone]) -> List<Tone> { tune[..at] + more + tune[at..] }

test "any flourish, anywhere in any tune, is one ornament of the same idea" (
  size: FlourishSize,
  length: FlourishGap,
  seed: u64,
) {
  var rng = random.new(seed)
  (tune, flourish) = (invent(edit rng, 11), flourish_of(edit rng, size, length))
  keys = key_names(flourish.map(tone => tone.key))
  for at in 0..=tune.size {
    (plain, florid) = (performed(tune), performed(inserted(tune, at, flourish)))
    place: Text = if at == 0 {
      "at the start"
    } else if at == tune.size {
      "at the end"
    } else {
      "after note {at}"
    }

    expect differences_of(plain, florid) == [unchanged, "adds an ornament {place}: {keys}"]
    expect differences_of(florid, plain) == [unchanged, "drops an ornament {place}: {keys}"]
    for pair in [[plain, florid], [florid, plain]] { expect summary_of(pair) == "0 take, 1 take" }
  }
}

test "tunes that share a flourish are filed as they are without it" (
  size: FlourishSize,
  length: FlourishGap,
  seed: u64,
) {
  var rng = random.new(seed)
  (flourish, tunes) = (flourish_of(edit rng, size, length), unlike_tunes(edit rng, 3, 11))
  takes = List.filled_by(8, _ => uneven(edit rng, tunes[rng.below(tunes.size)]))
  for at in [0, 1, 5, 11] {
    // The log can't show whether a flourish took its time from a longer note before it.
    readings = tunes.map(tune => {
      var longer = copy tune
      if at > 0 { longer[at - 1].length += size * length }
      [tune, longer]
    })

    are_apart = [(0, 1), (0, 2), (1, 2)].all(((i, j)) => {
      readings[i].all(a => readings[j].all(b => are_unlike(a, b)))
    })

    if are_apart {
      expect ideas_of(night_of(takes.map(tune => inserted(tune, at, flourish))))
        == ideas_of(night_of(takes))
    }
  }
}

test "a tune stays one idea when it's played so fast that its quick notes are a flourish" (
  seed: u64,
) {
  var rng = random.new(seed)
  long = invent(edit rng, 4).map(tone => Tone { ..tone, length: 1000 })
  slow = inserted(long, rng.below(5), flourish_of(edit rng, 8, 250))
  fast = with_slip(edit rng, moved(slow, 2, 50))
  for pair in [[slow, fast], [fast, slow]] { expect summary_of(night_of(pair)) == "0 take, 1 take" }
}

test "two quick tunes aren't one idea for ending on the same long notes" {
  ending = "G4 E4 C4:2"
  first = "C5 D5 E5 G5 E5 D5 C5 A4 C5 D5 A4 G4 E4 G4 A4 C5".replace(" ", ":.25 ")
  second = "E4 A4 G4 D4 E4 C5 A4 D5 G4 A4 E4 D4 G4 C4 D4 A3".replace(" ", ":.25 ")
  expect ideas_of(varied(["{first}:.25 {ending}", "{second}:.25 {ending}"])) == [0, 1]
}

test "a flourish is five even notes, six to the second, among much longer ones" {
  (lengths, main, count) = each<(List<Int>, Int, Int)>(
    ([166, 166, 166, 166, 166], 900, 5),
    ([167, 167, 167, 167, 167], 900, 0),
    ([80, 80, 80, 80], 900, 0),
    ([99, 99, 99, 99, 99], 200, 5),
    ([100, 100, 100, 100, 100], 200, 0),
    ([80, 119, 80, 119, 80], 900, 5),
    ([80, 120, 80, 120, 80], 900, 0),
  )
  figure = List.filled_by(lengths.size, n => "{[48, 55, 52, 60, 55][n]}:{lengths[n]}").join(" ")
  tune = "C5:{main} G4:{main} E5:{main} A4:{main}"
  expect count_of(:run, "{tune} {figure} {tune}") == count
}

test "a tune whose quick notes are each struck twice is no flourish" {
  expect count_of(:run, "C4:900 G4:900 {"E4:120 E4:120 A4:120 A4:120 D4:120 D4:120"} C4:900") == 0
}

type StrokeCount = Int where 5 <= it <= 24
type Rest = Int where 0 <= it <= 1400

// The strokes are 100 ms apart, and the tune goes on `rest` milliseconds later than another would.
fn trembled(tune: [Tone], at: Int, strokes: Int, rest: Int) -> Phrase {
  all_but_last = List.filled(strokes - 1, Tone { key: tune[at].key, length: 100 })
  opening = performed(tune[..at] + all_but_last + [all_but_last[0]])
  time = tune[..at].sum(tone => tone.length) + strokes * 100 + rest
  Phrase { notes: opening.notes + performed(tune[at + 1..], time).notes }
}

// The note at `at` lasts `length` milliseconds.
fn lengthened(tune: [Tone], at: Int, length: Int) -> Phrase {
  performed(tune[..at] + [Tone { key: tune[at].key, length }] + tune[at + 1..])
}

test "a tremolo's time is judged as one long note's is, however many strokes it has" (
  was: StrokeCount,
  now: StrokeCount,
  rest: Rest,
  seed: u64,
) {
  var rng = random.new(seed)
  tune = invent(edit rng, 8)
  for at in 0..tune.size - 1 {
    (long, longer) = (lengthened(tune, at, was * 100), lengthened(tune, at, now * 100 + rest))
    wanted = differences.between(Melody(long), Melody(longer))
    for before in [long, trembled(tune, at, was, 0)] {
      after = trembled(tune, at, now, rest)
      found = differences.between(Melody(before), Melody(after))

      // By rule 7 of NOTES.md, strokes that are only put before a take, or left out, are its
      // opening.
      last = if before == long { was * 100 } else { 100 }
      is_rest_alike = at == 0 and (100 + rest - last).abs() * 10 <= last
      if is_rest_alike and found.edits is [change] and change.at == 0 { continue }
      expect (found.longer, found.shorter, found.speed)
        == (wanted.longer, wanted.shorter, wanted.speed)
      expect found.edits.size <= 1 and found.edits.all(change => change.kind == :ornament)
    }
  }
}
