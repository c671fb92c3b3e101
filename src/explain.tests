import ./samples { memory_with, morning, session, session_after }
import ./timetable { Setting }
import ./verdict { Report }

// Explains a group of five panels' members, of whom only the first has recorded the attempts.
fn explained(members: [PanelId], attempts: [Session]) -> List<Text> {
  reports = members.map(from => Report {
    from,
    memory: if from == members[0] { memory_with(attempts) } else { memory_with([]) },
  })

  verdict_lines(
    Roster.parse(["panels", "A", "B", "C", "D", "E"]),
    Ranking.new(5),
    Verdict.of(reports),
  )
}

test "a refusal shows which attempt the group doesn't satisfy" {
  // B heard that the first attempt was committed, and led two more. C only recorded the three.
  first = session(1, [0, 1, 2])
  var known_to_b = memory_with([])
  known_to_b.commit(first)
  second = session_after(known_to_b, [1, 2])
  known_to_b.record(second)
  third = session_after(known_to_b, [1, 2, 3])

  expect explained([2, 3, 4], [first, second, third]) == [
    "C, D and E may not make changes.",
    "  Timetable 0 was installed on A, B, C, D and E.",
    "    This group has 3 of 5, a majority.",
    "  A's attempt at timetable 1, among A, B and C, may have succeeded.",
    "    This group has 1 of 3, which is too few.",
    "  B's attempt at timetable 2, among B and C, may have succeeded.",
    "    This group has 1 of 2, exactly half, but lacks the top-ranked B.",
    "  B's attempt at timetable 3 failed, since D never recorded it.",
  ]
}

test "a timetable lists its settings in order of time" {
  late = Setting { from: 22 * 60 + 5, temperature: 16.5 }
  expect timetable_text(Timetable.blank()) == "timetable 0: no heating"
  expect timetable_text(Timetable.blank().with_change(:set(late)).with_change(:set(morning)))
    == "timetable 2: 06:00 21°C, 22:05 16.5°C"
}
