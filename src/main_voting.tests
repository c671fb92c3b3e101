// Which groups may make changes, and what becomes of a change that is paused or interrupted.
import server/scenarios
import ./main { expect_transcript, last_answer, with_tool }

test "of two exact halves, only the one with the top-ranked panel may go on" with scenarios {
  with_tool(() => {
    expect last_answer("panels A B C D E; off A; change E 06:00 21; on A; split B E | A C D") == [
      "A, C and D may not make changes.",
      "  Timetable 1 was decided by B, C, D and E.",
      "    This group has 2 of 4, exactly half, but lacks the top-ranked B.",
      "B and E may make changes.",
      "  Timetable 1 was decided by B, C, D and E.",
      "    This group has 2 of 4, exactly half, with the top-ranked B.",
      "  A fixed majority would have needed 3 of all 5.",
    ]
  })
}

test "a dark panel takes no change, and a blackout loses nothing" with scenarios {
  with_tool(() => {
    expect last_answer("panels A B; off A; change A 06:00 21")
      == ["A has no power, so the change can't be entered there."]
    expect last_answer("panels A B; off A B") == ["No panel has power."]
    expect last_answer("panels A; change A 06:00 21; off A; on A; change A 22:00 16").last()
      == "A committed timetable 2: 06:00 21°C, 22:00 16°C."
  })
}

test "a refused change leaves nothing to resume" with scenarios {
  with_tool(() => {
    expect last_answer("panels A B; off A; change B 06:00 21 until attempt; resume")
      == ["Nothing is paused."]
  })
}

test "a refused change can stop a paused one" with scenarios {
  script = "panels A B C; change A 06:00 21 until attempt; split C; change C 07:00 5"
  with_tool(() => {
    expect last_answer(script).last() == "The change is refused."
    expect last_answer("{script}; join; resume")[1..3] == [
      "C declined A's attempt at timetable 1, having answered a later request.",
      "A gave up on timetable 1, with no word from C.",
    ]
  })
}

test "an attempt or a commit that arrives after a later change does no harm" with scenarios {
  with_tool(() => {
    expect last_answer(
      "panels A B; change A 06:00 21 until attempt; change B 22:00 16; resume"
    )[..2]
      == [
        "A and B declined A's attempt at timetable 1, having answered a later request.",
        "A gave up on timetable 1, with no word from A and B.",
      ]

    expect last_answer("panels A B; change A 06:00 21 until commit; change B 22:00 16; resume")[0]
      == "A and B ignored the commit of timetable 1, having a later one."
  })
}

test "an attempt binds even the leader that gave up on it" with scenarios {
  script = "panels A B C D E; split D E; change A 06:00 21 until attempt; off C; resume"
  with_tool(() => {
    expect last_answer(script).has("A gave up on timetable 1, with no word from C.")
    expect last_answer("{script}; off B; join")[0] == "A, D and E may not make changes."
  })
}

test "an attempt that a member declined has failed, and the next change leaves it out"
    with scenarios {
  expect_transcript("declined_attempt")
}

test "a change that overtakes a paused commit builds on it" with scenarios {
  expect_transcript("overtaken_commit")
}

test "an attempt is unresolved if all record it after its leader has lost power" with scenarios {
  expect_transcript("leader_restarts")
}
