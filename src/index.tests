import ./playing { AnyTune, march, river, spaced_night, tune_of }
import ./summaries { summary_of }

test "a return needs another idea in between, and not just a fragment or a false start" {
  expect summary_of(spaced_night([march, "C2", "G4 C5 C5", march, river, march]))
    == "0 take, 2 opens 0, 3 take, 5 return | 4 take | fragments: 1 fragment"
}

test "a false start doesn't hide a return, or count as the last take" {
  found = build(spaced_night([march, river, "G4 C5 C5 D5", march]))
  expect found.ideas[0][2].role is :attempt(Take { differences: some(changes), away: some(60_000) })
    and changes.edits.is_empty()
}

test "two notes are a fragment, though they may be a false start too" {
  expect summary_of(spaced_night(["G4 C5", march, "G4 C5", river]))
    == "1 take | 3 take | fragments: 0 opens 0, 2 fragment"
}

test "every phrase is in the index once, and every idea has a take" (tunes: List<AnyTune>) {
  written = tunes.map(tones => tune_of(tones))
  played = spaced_night(written)
  found = build(played)
  listed = (found.ideas.flatten() + found.fragments).map(entry => entry.phrase)
  expect listed.sorted_by(phrase => phrase.start()) == played
  expect found.ideas.all(entries => entries.any(entry => entry.role is :attempt(_)))
}
