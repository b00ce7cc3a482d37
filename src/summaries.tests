// Helpers that say what the program found, in a form that a test can compare.
import ./index
import ./phrases { Phrase }
import ./playing { Tone, night_of }

// For each of the phrases at these positions, returns the first of them that's under its idea.
pub fn ideas_of(played: [Phrase], positions: [Int]) -> List<Int?> {
  found = index.build(played).ideas.map(entries => entries.map(entry => entry.position))
  positions.map(at => {
    members = try found.first_where(idea => idea.has(at))
    positions.find_where(other => members.has(other))
  })
}

pub fn filed(tunes: [List<Tone>]) -> List<Int?> {
  ideas_of(night_of(tunes), List.filled_by(tunes.size, at => at))
}
