// Builds the index of a night's ideas.
import ./differences { Differences }
import ./ideas
import ./melody { Melody }
import ./phrases { Phrase }

// `differences` are from the idea's last take, so the first take has none.
pub data Entry { phrase: Phrase, tune: Melody, differences: Differences? }

// The entries are in the order that they were played.
pub data Idea { entries: List<Entry> }

pub fn build(played: [Phrase]) -> List<Idea> {
  tunes = played.map(phrase => Melody(phrase))
  ideas.group(played, tunes).map(members => idea_of(played, tunes, members))
}

fn idea_of(played: [Phrase], tunes: [Melody], members: [Int]) -> Idea {
  var entries = List<Entry>()
  for at in members {
    changes = entries.last().map(last => differences.between(last.tune, tunes[at]))
    entries.push(Entry { phrase: played[at], tune: tunes[at], differences: changes })
  }

  Idea { entries }
}
