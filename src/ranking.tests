// The ranking of four panels, once these have been preferred in turn.
fn preferring(panels: [PanelId]) -> Ranking {
  var ranking = Ranking.new(4)
  for panel in panels { ranking.prefer(panel) }
  ranking
}

test "a preferred panel moves to the top, and the others keep their order" {
  expect preferring([0]).order == [0, 1, 2, 3]
  expect preferring([2]).order == [2, 0, 1, 3]
  expect preferring([2, 3, 3]).order == [3, 2, 0, 1]
  expect preferring([3, 2, 1, 0]) == Ranking.new(4)
}

test "a group without the top-ranked panel has its own" {
  expect preferring([2, 3]).top_of(Group.of([0, 3])) == 3
  expect preferring([2, 3]).top_of(Group.of([0, 1, 2])) == 2
  expect preferring([2, 3]).top_of(Group.of([0, 1])) == 0
}
