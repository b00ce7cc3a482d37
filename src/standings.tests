fn standings_of(added: [Standing]) -> Standings {
  var standings = Standings()
  for standing in added { standings.add(standing) }
  standings
}

test "openings and false starts don't use up the last three phrases" {
  standings = standings_of([:tune, :fragment, :tune, :opening, :broken_off, :replay(4)])
  expect standings.nearby() == [5, 4, 3, 2, 1, 0]
  expect standings.models_of(standings.nearby()) == [3, 2, 0]
}

test "the end of a wait makes an opening of each take that shared it, and of their replays" {
  var standings = standings_of([:tune, :waiting(1), :waiting(2), :waiting(1), :replay(3)])
  expect standings.last_counted() == 3
  standings.end_wait(1)
  expect [1, 2, 3].map(at => standings.of(at)) == [:opening, :waiting(2), :opening]
  expect standings.nearby() == [4, 3, 2, 2, 0]
}
