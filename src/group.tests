// The earlier group is listed in order of rank.
fn share(present: [PanelId], earlier: [PanelId]) -> Share {
  Group.of(present).share_of(Group.of(earlier), earlier[0])
}

test share {
  [0, 1, 2], [0, 1, 2, 3, 4] => :majority
  [0, 1], [0, 1, 2, 3, 4]    => :minority
  [0, 3], [0, 1, 2, 3]       => :half_with_top
  [1, 2], [0, 1, 2, 3]       => :half_without_top
  [0, 1], [3, 0, 1, 2]       => :half_without_top
  [2, 3], [3, 0, 1, 2]       => :half_with_top
  [3], [3, 0, 1]             => :minority
  [4], [4]                   => :majority
}

test "the tie goes to the earlier group's top-ranked panel, and not the estate's" {
  expect share([2], [2, 3]) == :half_with_top
  expect share([0, 3], [2, 3]) == :half_without_top
}

test "newcomers and repeats add no votes" {
  expect share([0, 5, 6, 7], [0, 1, 2]) == :minority
  expect share([0, 0, 0], [0, 1, 2]) == :minority
}

test "nothing succeeds an empty group" {
  expect not Group.of([0]).share_of(Group.of([]), 0).is_enough
}
