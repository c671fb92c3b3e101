// What `prefer` prints, and when a new ranking starts to count.
import server/scenarios
import ./main { expect_transcript, last_answer, output_of, transcript, with_tool }

test "with automatic regrouping off, prefer only prints the ranking and a reminder" with scenarios {
  opening = "> panels A B\nA and B may make changes.\n"
    + "  Timetable 0 was installed on A and B.\n    This group has 2 of 2, a majority.\n\n"
  with_tool(() => {
    expect output_of("panels A B") == opening
    expect output_of("panels A B; prefer B")
      == "{opening}> prefer B\nThe ranking is B and A.\n"
        + "A new ranking counts only once a change or a regroup is committed.\n\n"
  })
}

test "status shows the ranking while it differs from the panels line" with scenarios {
  expect_transcript("rankings")
}

test "the panel that was preferred before ranks second" with scenarios {
  expect_transcript("second_ranked")
}

test "a panel can be preferred while it has no power" with scenarios {
  expect_transcript("preferred_while_off")
}

test "the only panel can be preferred" with scenarios { expect_transcript("only_panel") }

test "prefer says that it doesn't count yet, and the old tie-breaker is formerly top-ranked"
    with scenarios {
  expect_transcript("formerly_top_ranked")
}

test "after a regroup, the half with the preferred panel goes ahead" with scenarios {
  expect_transcript("preferred_half")
}

test "with automatic regrouping, prefer starts a regroup if it moves a group's tie" with scenarios {
  with_tool(() => {
    regrouped: List<Text> = [
      "B starts a regroup.",
      "A and B recorded B's attempt at timetable 1.",
      "A and B committed timetable 1: no heating.",
    ]

    expect last_answer("panels A B; auto on; prefer B") == ["The ranking is B and A."] + regrouped
    expect last_answer("panels A B; prefer B; auto on")
      == ["Automatic regrouping is on."] + regrouped
    expect last_answer("panels A B; auto on; prefer A") == ["The ranking is A and B."]
    expect last_answer("panels A B C; auto on; off C; prefer C") == ["The ranking is C, A and B."]
  })
}

test "the regroup for a new ranking waits for a paused change" with scenarios {
  script = "panels A B; auto on; change A 06:00 21 until commit; prefer B"
  with_tool(() => {
    expect last_answer(script) == ["The ranking is B and A.", "The regroup waits for resume."]
    expect last_answer("{script}; resume; off A; change B 22:00 16").last()
      == "B committed timetable 4: 06:00 21°C, 22:00 16°C."
  })
}

test "the preferred panel leads the regroups, and is the last that may make changes"
    with scenarios {
  expect_transcript("preferred_stays_on")
}

test "through splits and outages, a ranking that was never committed breaks no tie" with scenarios {
  script = "panels A B C D; prefer D; split A|B C; off D; split A B; on D"
    + "; change D 06:00 18; change B 06:00 21"
  with_tool(() => { expect output_of(script) == transcript("three_parts") })
}
