// Builds the index of a night's ideas.
part proofs/index

import ./differences { Differences }
import ./false_starts
import ./groups
import ./ideas
import ./melody { Melody }
import ./phrases { Phrase }
import ./voice { fewest_notes }

// `differences` are from the idea's last take, so the first take has none. `away` is how many
// milliseconds ago that take began, if there's been a take of another idea since.
pub data Take { differences: Differences?, away: Int? }

// A false start has the position of the idea that it begins.
pub type Role = attempt(Take) | false_start(Int) | fragment

// `position` is the phrase's, among all of the night's.
pub data Entry { position: Int, phrase: Phrase, tune: Melody, role: Role }

// Entries are in the order that they were played. Fragments are too short to be ideas.
pub data Index { ideas: List<List<Entry>>, fragments: List<Entry> }

// The lists that are printed under a heading each.
pub spec fn Index.sections(self) -> [List<Entry>] { @ideas + [@fragments] }

pub spec fn Index.positions(self) -> [List<Int>] {
  @sections().map(entries => entries.map(entry => entry.position))
}

// Each phrase has exactly one entry, which holds that phrase and its melody.
pub spec fn Index.lists(self, played: [Phrase]) -> Bool {
  groups.lists_each_once(@positions(), played.size) and every entries in @sections() {
    every entry in entries {
      played.get(entry.position) == entry.phrase and entry.tune.is_made_of(entry.phrase)
    }
  }
}

// The first take has no differences, and every other's are from the take just before it.
spec fn compares_each_with_last(entries: [Entry]) -> Bool {
  every j, entry in entries {
    if entry.role is :attempt(found) {
      match found.differences {
        none => every i in 0..j { entries[i].role is not :attempt(_) }
        some(changes) => any i in 0..j {
          entries[i].role is :attempt(_)
            and (every between in i + 1..j { entries[between].role is not :attempt(_) })
            and changes.are_true_of(entries[i].tune, entry.tune)
        }
      }
    }
  }
}

pub fn build(played: [Phrase]) -> Index {
  claim result.lists(played)
  claim groups.keeps_replays_together(result.positions(), played)
  claim every entry in result.fragments { entry.tune.size() <= 2 }
  claim every entries in result.ideas { compares_each_with_last(entries) }

  tunes = played.map(phrase => Melody(phrase))
  (full, brief) = set_fragments_aside(tunes, ideas.group(played, tunes))
  roles = find_roles(tunes, full)
  entries = List.filled_by(played.size, at => Entry {
    position: at,
    phrase: played[at],
    tune: tunes[at],
    role: roles[at],
  })

  found = Index {
    ideas: full.map(members => members.map(at => entries[at])),
    fragments: brief.map(at => entries[at]),
  }

  prove every n, members in full { found.positions()[n] == members }
  prove found.positions()[full.size] == brief
  prove found.positions() == full + [brief]
  prove every n, members in full { compares_each_with_last(found.ideas[n]) } by {
    entries_follow_roles(found.ideas[n], members, tunes, roles)
  }

  found
}

// Returns the groups that are ideas, and the phrases of all the others.
fn set_fragments_aside(tunes: [Melody], found: [List<Int>]) -> (List<List<Int>>, List<Int>) {
  proved require groups.lists_each_once(found, tunes.size)
  claim groups.lists_each_once(result.0 + [result.1], tunes.size)
  claim groups.lists_none_twice(result.0)
  claim every members in result.0 { found.has(members) }
  claim every at in result.1 { tunes[at].size() <= 2 }

  full = found.filter(members => not is_fragment(tunes, members))
  short = found.filter(members => is_fragment(tunes, members))
  brief = short.flatten().sorted()

  // No phrase is in two groups, and each group goes to just one side.
  prove groups.lists_none_twice(full)
  proof groups.joined_lists_none_twice(short)
  prove groups.lists_none_twice([brief])
  prove every at in brief {
    any members in short { members.has(at) }
  }

  prove every at in brief { 0 <= at < tunes.size }
  prove every i, a in found {
    every j, b in found {
      every at in a {
        if b.has(at) { i == j }
      }
    }
  }

  prove every a in full {
    every b in short { found.has(a) and found.has(b) and a != b }
  }

  prove every a in full {
    every b in short {
      every at in a { not b.has(at) }
    }
  }

  prove every members in full {
    every at in members { not brief.has(at) }
  }

  prove every members in found { full.has(members) or short.has(members) }
  prove every at in 0..tunes.size {
    brief.has(at) or any members in full { members.has(at) }
  }

  prove (full + [brief])[full.size] == brief
  prove every n, members in full { (full + [brief])[n] == members }
  (full, brief)
}

fn is_fragment(tunes: [Melody], members: [Int]) -> Bool {
  members.all(at => tunes[at].size() < fewest_notes)
}

fn find_roles(tunes: [Melody], full: [List<Int>]) -> List<Role> {
  proved require groups.lists_none_twice(full)
  claim result.size == tunes.size
  claim every members in full { follows_last_takes(result, members, tunes) }

  idea_of = ideas_by_phrase(full)
  var roles = List<Role>(), takes = List.filled(full.size, List<Int>()), latest_take: Int? = none
  for at in 0..tunes.size {
    invariant roles.size == at and takes.size == full.size
    invariant every n, members in full { is_last_take(takes[n].last(), roles, members, at) }

    earlier: [Int] = if idea_of.get(at) is some(own) { takes[own] } else { [] }
    if false_starts.find_whole(tunes, at, earlier) is some(whole) {
      roles.push(:false_start(idea_of.get(whole) else panic("a fragment has no false starts")))
    } else if idea_of.get(at) is some(idea) {
      roles.push(:attempt(take_of(tunes, at, earlier.last(), latest_take)))
      takes[idea].push(at)
      latest_take = at
    } else {
      roles.push(:fragment)
    }
  }

  roles
}

fn ideas_by_phrase(full: [List<Int>]) -> Map<Int, Int> {
  proved require groups.lists_none_twice(full)
  claim every idea, members in full {
    every at: Int { members.has(at) == (result.get(at) == idea) }
  }

  var idea_of = Map<Int, Int>()
  for idea, members in full {
    for n, member in members {
      invariant every at, own in idea_of { 0 <= own <= idea and full[own].has(at) }
      invariant every own in 0..idea {
        every at in full[own] { idea_of.get(at) == own }
      }

      invariant every at in members[..n] { idea_of.get(at) == idea }

      idea_of[member] = idea
    }
  }

  idea_of
}

// `last` is the idea's last take, and `latest` is the last take of any idea.
fn take_of(tunes: [Melody], at: Int, last: Int?, latest: Int?) -> Take {
  before = last else return Take { differences: none, away: none }
  Take {
    differences: differences.between(tunes[before], tunes[at]),
    away: if latest == last { none } else { tunes[at].start() - tunes[before].start() },
  }
}
