// Builds the index of a night's ideas.
import ./differences { Differences }
import ./ideas
import ./likeness
import ./melody { Melody }
import ./phrases { Phrase }

// `differences` are from the idea's last take, so the first take has none. `away` is how many
// milliseconds ago that take began, if there's been a take of another idea since.
pub data Take { differences: Differences?, away: Int? }

// A false start has the position of the idea that it begins.
pub type Role = attempt(Take) | false_start(Int) | fragment

pub data Entry { phrase: Phrase, tune: Melody, role: Role }

// Entries are in the order that they were played. Fragments are too short to be ideas.
pub data Index { ideas: List<List<Entry>>, fragments: List<Entry> }

pub fn build(played: [Phrase]) -> Index {
  tunes = played.map(phrase => Melody(phrase))
  found = ideas.group(played, tunes)
  full = found.filter(members => not is_fragment(tunes, members))
  brief = found.filter(members => is_fragment(tunes, members)).flatten().sorted()
  roles = find_roles(tunes, full)
  entries = List.filled_by(played.size, at => Entry {
    phrase: played[at],
    tune: tunes[at],
    role: roles[at],
  })

  Index {
    ideas: full.map(members => members.map(at => entries[at])),
    fragments: brief.map(at => entries[at]),
  }
}

fn is_fragment(tunes: [Melody], members: [Int]) -> Bool {
  members.all(at => tunes[at].size() < melody.fewest_notes)
}

fn find_roles(tunes: [Melody], full: [List<Int>]) -> List<Role> {
  var idea_of = Map<Int, Int>()
  for idea, members in full {
    for at in members { idea_of[at] = idea }
  }

  var roles = List<Role>(), takes = List.filled(full.size, List<Int>()), latest_take: Int? = none
  for at in 0..tunes.size {
    earlier: [Int] = if idea_of.get(at) is some(own) { takes[own] } else { [] }
    if false_start_of(tunes, at, earlier) is some(whole) {
      roles.push(:false_start(idea_of.get(whole) else panic("a fragment has no false starts")))
    } else if idea_of.get(at) is some(idea) {
      roles.push(:attempt(take_of(tunes, at, earlier.last(), latest_take)))
      takes[idea].push(at)
      latest_take = at
    } else {
      roles.push(:fragment)
    }
  }

  roles
}

// Returns the phrase that this one is a false start of. `takes` are the earlier ones of its idea.
fn false_start_of(tunes: [Melody], at: Int, takes: [Int]) -> Int? {
  // Once a short version has stood as a take, playing it again isn't a false start.
  if takes.any(other => tunes[at].plain.size() * 3 > tunes[other].plain.size() * 2) { return none }
  if likeness.leads_into(tunes, at) is some(next) { return next }
  last = try takes.last()
  if likeness.opens(tunes[at], tunes[last]) { last } else { none }
}

// `last` is the idea's last take, and `latest` is the last take of any idea.
fn take_of(tunes: [Melody], at: Int, last: Int?, latest: Int?) -> Take {
  before = last else return Take { differences: none, away: none }
  Take {
    differences: differences.between(tunes[before], tunes[at]),
    away: if latest == last { none } else { tunes[at].start() - tunes[before].start() },
  }
}
