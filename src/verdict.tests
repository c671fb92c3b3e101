import ./samples { memory_with, round, session, session_after }

fn report(from: PanelId, attempts: [Session] = []) -> Report {
  Report { from, memory: memory_with(attempts) }
}

fn report_with_commit(from: PanelId, committed: Session) -> Report {
  var memory = memory_with([])
  memory.commit(committed)
  Report { from, memory }
}

test "the majority is of the latest commit that any member knows of" {
  shrunk = session(1, [0, 1, 2])
  expect not Verdict.of([report(0), report(1)]).allows_change()
  expect Verdict.of([report(0), report_with_commit(1, shrunk)]).allows_change()
  expect not Verdict.of([report_with_commit(2, shrunk), report(3), report(4)]).allows_change()
}

test "an unresolved attempt binds the group, and is built on" {
  attempt = session(1, [0, 1, 2])
  expect not Verdict.of([report(2, [attempt]), report(3), report(4)]).allows_change()

  verdict = Verdict.of([report(1, [attempt]), report(2, [attempt]), report(3)])
  expect verdict.allows_change() and verdict.unresolved.size == 1
  expect verdict.newest().round == round(1)
}

test "every unresolved attempt binds, and not only the newest" {
  (older, newer) = (session(1, [0, 1, 2]), session(2, [2, 3, 4]))
  verdict = Verdict.of([report(3, [newer]), report(2, [older, newer]), report(4, [newer])])
  expect verdict.unresolved.map(attempt => attempt.round) == [older.round, newer.round]
  expect not verdict.allows_change()
}

test "a later commit resolves an attempt" {
  attempt = session(1, [0, 1, 2])
  later = session_after(memory_with([attempt]), [1, 2, 3])
  verdict = Verdict.of([report(2, [attempt]), report_with_commit(3, later)])
  expect verdict.allows_change() and verdict.unresolved.is_empty() and verdict.failed.is_empty()
}

test "a member that never recorded an attempt shows that it failed" {
  verdict = Verdict.of([report(1, [session(1, [0, 1, 2, 3])]), report(2), report(4)])
  expect verdict.allows_change() and verdict.newest().round == round(0)
  expect verdict.failed.map(failure => failure.witness) == [2]
}

test "a commit and each attempt have their own top-ranked panels" {
  var memory = memory_with([session(2, [2, 0, 1, 3])])
  memory.commit(session(1, [3, 0, 1, 2]))
  expect Verdict.of([Report { from: 2, memory }, Report { from: 3, memory }]).allows_change()
  expect not Verdict.of([Report { from: 0, memory }, Report { from: each(2, 3), memory }])
    .allows_change()
}
