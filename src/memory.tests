import ./samples { memory_with, round, session }

test "a commit resolves the attempts up to its round, and keeps later ones" {
  var memory = memory_with([session(1, [0, 1, 2]), session(2, [0, 1, 3]), session(3, [0, 1, 4])])
  memory.commit(session(2, [0, 1, 3]))
  expect memory.committed.round == round(2)
  expect memory.attempts.map(attempt => attempt.round) == [round(3)]
}

test "a late commit or a repeated attempt changes nothing" {
  var memory = memory_with([session(3, [0, 1, 4]), session(3, [0, 1, 4])])
  memory.commit(session(2, [0, 1, 3]))
  memory.commit(session(1, [0, 1, 2]))
  memory.record(session(1, [0, 1, 2]))
  expect memory.committed.round == round(2) and memory.attempts.size == 1
}

test "rounds are ordered by number, and then by leader" {
  expect Round { number: 1, leader: 4 } < Round { number: 2, leader: 0 }
  expect Round { number: 1, leader: 0 } < Round { number: 1, leader: 1 }
}
