// Helpers that say what the program found, in a form that a test can compare.
import ./differences
import ./index { Entry }
import ./melody { Melody }
import ./phrases { Phrase }
import ./playing { phrase_of }
import ./wording

// Sums up a night's index, as in "0 opens 0, 1 take, 3 return | 2 take | fragments: 4 fragment".
// Each phrase has its position and its role, and a bar parts two ideas. A false start opens the
// idea with that number.
pub fn summary_of(night: [Phrase]) -> Text {
  found = index.build(night)
  var sections = found.ideas.map(entries => labels_of(entries))
  if found.fragments.size > 0 { sections.push("fragments: {labels_of(found.fragments)}") }
  sections.join(" | ")
}

fn labels_of(entries: [Entry]) -> Text {
  labels = entries.map(entry => match entry.role {
    :attempt(found) => "{entry.position} {if found.away is none { "take" } else { "return" }}"
    :false_start(idea) => "{entry.position} opens {idea}"
    :fragment => "{entry.position} fragment"
  })

  labels.join(", ")
}

// This is for a test of which phrases go together, whatever their roles. For each phrase, or each
// of those `among` the rest, it returns the first of them that's under the same idea.
pub fn ideas_of(night: [Phrase], among: [Int]? = none) -> List<Int?> {
  everywhere = List.filled_by(night.size, at => at)
  positions = among else everywhere[..]
  found = index.build(night).ideas.map(entries => entries.map(entry => entry.position))
  positions.map(at => {
    members = try found.first_where(idea => idea.has(at))
    positions.find_where(other => members.has(other))
  })
}

// Returns the lines in which the index lists the differences between two takes.
pub fn differences_of(before: Phrase, after: Phrase) -> List<Text> {
  tune = Melody(after)
  wording.describe(differences.between(Melody(before), tune), tune.size())
}

// The same for two written tunes, of which the second may be in another key and tempo.
pub fn words(before: Str, after: Str, shift: Int = 0, beat: Int = 500) -> List<Text> {
  differences_of(phrase_of(before), phrase_of(after, shift, beat))
}
