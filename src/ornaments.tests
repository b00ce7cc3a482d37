// Whatever ornaments are drawn, the index has to come out as it does without them.
import ./differences
import ./index
import ./melody { Melody }
import ./phrases { Phrase }
import ./playing { Beats, Degree, phrase_of, tune_of }
import ./wording { key_names }

type Tune = List<(Degree, Beats)> where 3 <= it.size <= 16

type SweepSize = Int where 3 <= it <= 40
type SweepBottom = Int where 24 <= it <= 44
type SweepStep = Int where 1 <= it <= 2
type Hundredths = Int where 4 <= it <= 40
data Sweep { size: SweepSize, bottom: SweepBottom, step: SweepStep, beats: Hundredths, rises: Bool }

fn Sweep.keys(self) -> List<Int> {
  keys = List.filled_by(@size, n => @bottom + n * @step)
  if @rises { keys } else { keys.reversed() }
}

fn Sweep.played(self) -> Text { @keys().map(key => "{key}:{F64(@beats) / 100.0}").join(" ") }

// Lists each idea's phrases, and whether each is a take. Each phrase has its own key and tempo.
fn filing(tunes: [Text]) -> List<List<(Int, Bool)>> {
  played = List.filled_by(tunes.size, at => phrase_of(tunes[at], at, 500 - 20 * at, start: at))
  index.build(played).ideas.map(entries => {
    entries.map(entry => (entry.phrase.start(), entry.role is :attempt(_)))
  })
}

fn describe(before: Phrase, after: Phrase) -> List<Text> {
  wording.describe(differences.between(Melody(before), Melody(after)), Melody(after).size())
}

fn words(before: Str, after: Str) -> List<Text> { describe(phrase_of(before), phrase_of(after)) }

const unchanged = "same key, same tempo"

test "any sweep into any tune is one ornament of the same idea" (tones: Tune, sweep: Sweep) {
  plain = tune_of(tones)
  swept = "{sweep.played()} {plain}"
  expect filing([plain, swept]) == [[(0, true), (1, true)]]
  expect filing([swept, plain]) == [[(0, true), (1, true)]]
  keys = key_names(sweep.keys())
  expect words(plain, swept) == [unchanged, "adds an ornament at the start: {keys}"]
  expect words(swept, plain) == [unchanged, "drops an ornament at the start: {keys}"]
}

test "tunes that share a sweep are filed as they are without it" (a: Tune, b: Tune, sweep: Sweep) {
  tunes = [tune_of(a), tune_of(b[..3]), tune_of(b)]
  expect filing(tunes.map(tune => "{sweep.played()} {tune}")) == filing(tunes)
}
