test "a split leaves the unnamed panels together, and a dark panel is in no group" {
  var wiring = Wiring.new(5)
  wiring.split([Group.of([3, 0]), Group.of([4])])
  wiring.set_power(4, false)
  expect wiring.connected_groups() == [Group.of([0, 3]), Group.of([1, 2])]
  expect wiring.carries(0, 3) and not wiring.carries(0, 1) and not wiring.carries(4, 4)

  wiring.split([])
  expect wiring.connected_groups() == [Group.of([0, 1, 2, 3])]
}
