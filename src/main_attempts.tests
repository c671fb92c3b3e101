// How attempts are named, and what is said of those that have failed.
import server/scenarios
import ./main { expect_transcript, last_answer, with_tool }

test "a leader's second attempt at a timetable has a name of its own" with scenarios {
  expect_transcript("second_try")
}

test "a leader counts just its own tries, even unrecorded ones, but no refusal" with scenarios {
  expect_transcript("counting_tries")
}

test "an attempt that a member missed holds nobody back once that member is heard" with scenarios {
  script = "panels A B C D E; off E; change A 06:00 21 until attempt; off C D; resume"
  with_tool(() => {
    expect last_answer(script)[..3] == [
      "A and B recorded A's attempt at timetable 1.",
      "C and D missed A's attempt at timetable 1.",
      "A gave up on timetable 1, with no word from C and D.",
    ]

    expect last_answer("{script}; on C E; off A; change E 22:00 16")[3..] == [
      "  A's attempt at timetable 1 failed, since C never recorded it.",
      "B, C and E recorded E's attempt at timetable 1.",
      "B, C and E committed timetable 1: 22:00 16°C.",
    ]
  })
}

test "an attempt that has failed can still take effect once its witness is gone" with scenarios {
  script = "panels A B C; change A 06:00 30 until attempt; off C; resume; on C"
  with_tool(() => {
    expect last_answer(script).last()
      == "  A's attempt at timetable 1 failed, since C never recorded it."
    expect last_answer("{script}; off C; change A 22:00 16").last()
      == "A and B committed timetable 2: 06:00 30°C, 22:00 16°C."
    expect last_answer("{script}; change A 22:00 16").last()
      == "A, B and C committed timetable 1: 22:00 16°C."
  })
}

test "a regroup is rid of a failed attempt, but carries an unresolved one forward" with scenarios {
  script = "panels A B C; change A 06:00 30 until attempt; off C; resume"
  with_tool(() => {
    expect last_answer("{script}; on C; regroup B; off C; change A 22:00 16").last()
      == "A and B committed timetable 2: 22:00 16°C."
    expect last_answer("{script}; regroup B").last_items(3) == [
      "The regroup builds on A's attempt at timetable 1, so as not to undo it.",
      "A and B recorded B's attempt at timetable 2.",
      "A and B committed timetable 2: 06:00 30°C.",
    ]
  })
}

test "a failed attempt has a warning if the newest unresolved one built on it" with scenarios {
  expect_transcript("built_on_failed")
}

test "the warning reaches through other attempts, and ends when they have all failed"
    with scenarios {
  expect_transcript("built_on_two_failed")
}

test "the warning reaches through commits that the group never heard of" with scenarios {
  script = "panels A B C D E; change A 06:00 30 until attempt; off E; resume; off D; regroup A"
    + "; regroup A; on D; regroup A until attempt; off B C; resume; off A; on E"
  with_tool(() => {
    expect last_answer(script) == [
      "D and E may not make changes.",
      "  Timetable 0 was installed on A, B, C, D and E.",
      "    This group has 2 of 5, which is too few.",
      "  A's attempt at timetable 4, among A, B, C and D, may have succeeded.",
      "    This group has 1 of 4, which is too few.",
      "  A's attempt at timetable 1 failed, since E never recorded it.",
      "    But A's attempt at timetable 4 built on it, so its change may still take effect.",
    ]
  })
}

test "an attempt that only repeats a failed one's change didn't build on it" with scenarios {
  script = "panels A B C D; change A 06:00 30 until attempt; off B; resume; on B"
    + "; change A 06:00 30 until attempt; off C; resume; regroup A until attempt; off D; resume"
  with_tool(() => {
    expect last_answer("{script}; on C").last_items(3) == [
      "  A's attempt at timetable 1 failed, since B never recorded it.",
      "  A's attempt at timetable 1 (try 2) failed, since C never recorded it.",
      "    But A's attempt at timetable 2 built on it, so its change may still take effect.",
    ]
  })
}

test "one group may call an attempt failed while another carries it forward" with scenarios {
  expect_transcript("groups_disagree")
}
