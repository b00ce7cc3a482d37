// Why each take is compared with the one just before it. `members` are the positions of one idea's
// phrases, and `roles` has the role of each phrase so far.
part of index

spec fn is_take(at: Int, roles: [Role], members: [Int]) -> Bool {
  members.has(at) and 0 <= at < roles.size and roles[at] is :attempt(_)
}

// `last` is the idea's last take before the position `to`, or none if it has had none.
spec fn is_last_take(last: Int?, roles: [Role], members: [Int], to: Int) -> Bool {
  (if last is some(at) { at < to and is_take(at, roles, members) })
    and every at in (last else -1) + 1..to { not is_take(at, roles, members) }
}

spec fn follows_last_takes(roles: [Role], members: [Int], tunes: [Melody]) -> Bool {
  roles.size <= tunes.size and every at, role in roles {
    if members.has(at) and role is :attempt(found) {
      match found.differences {
        none => is_last_take(none, roles, members, at)
        some(changes) => any last in 0..at {
          is_last_take(last, roles, members, at) and changes.are_true_of(tunes[last], tunes[at])
        }
      }
    }
  }
}

proof fn entries_follow_roles(entries: [Entry], members: [Int], tunes: [Melody], roles: [Role]) {
  require groups.is_rising(members), follows_last_takes(roles, members, tunes)
  require entries.size == members.size
  require every n, at in members {
    0 <= at < roles.size
      and identical(entries[n].role, roles[at])
      and identical(entries[n].tune, tunes[at])
  }

  claim compares_each_with_last(entries)
}
