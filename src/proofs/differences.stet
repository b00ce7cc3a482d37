// Why a take's edits turn the take before into it. They're made from left to right, so at any time
// the keys are the new take's up to some note, and the old take's from some note on.
part of differences

spec fn Comparison.halfway(self, i: Int, j: Int) -> [Int] {
  spliced(keys_of(@before, @shift), keys_of(@after, 0), i, j)
}

spec fn spliced(was: [Int], now: [Int], i: Int, j: Int) -> [Int] {
  if 0 <= i <= was.size and 0 <= j <= now.size { now[..j] + was[i..] } else { [] }
}

// The edits turn the old take's notes `i..k` into the new take's `j..l`.
spec fn Comparison.rewrites(self, edits: [Edit], i: Int, j: Int, k: Int, l: Int) -> Bool {
  0 <= i <= k <= @before.size()
    and 0 <= j <= l <= @after.size()
    and edited(@halfway(i, j), edits) == @halfway(k, l)
    and every change in edits { change.shows_in(keys_of(@after, 0)) }
}

proof fn edits_compose(keys: [Int], first: [Edit], second: [Edit]) {
  claim if edited(keys, first) is some(so_far) {
    edited(keys, first + second) == edited(so_far, second)
  }

  if second.size > 0 { edits_compose(keys, first, second[..second.size - 1]) }
}

proof fn kind_is_ignored(keys: [Int], a: [Edit], b: [Edit]) {
  require a.size == b.size
  require every n in 0..a.size {
    a[n].at == b[n].at and a[n].removed == b[n].removed and a[n].added == b[n].added
  }

  claim edited(keys, a) == edited(keys, b)

  if a.size > 0 { kind_is_ignored(keys, a[..a.size - 1], b[..b.size - 1]) }
}

proof fn trimmed_edit_rewrites(
  was: [Int],
  now: [Int],
  i: Int,
  j: Int,
  k: Int,
  l: Int,
  head: Int,
  tail: Int,
  change: Edit,
) {
  require 0 <= head,
    0 <= tail,
    0 <= i,
    0 <= j,
    i + head + tail <= k <= was.size,
    j + head + tail <= l <= now.size
  require was[i..i + head] == now[j..j + head], was[k - tail..k] == now[l - tail..l]
  require change.at == j + head,
    change.removed == was[i + head..k - tail],
    change.added == now[j + head..l - tail]
  claim edited(spliced(was, now, i, j), [change]) == spliced(was, now, k, l)
}
