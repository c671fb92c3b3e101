// Scripts that have a mistake, and those that come close to one.
import server/scenarios { CommandResult }
import ./main { expect_mistake, last_answer, output_of, run_script, transcript, with_tool }

test "a mistake stops the script, after what came before it" with scenarios {
  with_tool(() => {
    expect_mistake(
      "panels A; ; # note; off B; status",
      line: 4,
      message: "there's no panel called `B`",
    )
    expect output_of("panels A; ; # note").count("> ") == 1
  })
}

test "a script has to name its panels" with scenarios {
  with_tool(() => {
    expect run_script("# nothing") == CommandResult {
      exit_code: 1,
      stderr: "majority: nothing to play: a script begins with `panels NAME...`\n",
    }
  })
}

test "auto is either on or off" with scenarios {
  with_tool(() => {
    expect output_of("panels A B; auto on")
      .ends_with("\n\n> auto on\nAutomatic regrouping is on.\n\n")
    expect_mistake(
      "panels A B; auto on; auto maybe; status",
      line: 3,
      message: "expected `auto on|off`",
    )
  })
}

test "prefer takes just one panel, which has to be known" with scenarios {
  with_tool(() => {
    expect_mistake(
      "panels A B; prefer B; prefer Z; status",
      line: 3,
      message: "there's no panel called `Z`",
    )
    expect_mistake("panels A B; prefer A B; status", line: 2, message: "expected `prefer PANEL`")
  })
}

test "a split can't name a panel twice" with scenarios {
  with_tool(() => {
    expect_mistake("panels A B C; split A B | B; status", line: 2, message: "`B` is named twice")
  })
}

test "0 and 40 are committed, and a temperature beyond them is a mistake" with scenarios {
  degrees = each("40.1", "-0.1", "210", "-300", "1e3", "1e99")
  script = "panels A B; change A 06:00 40; change A 22:00 0"
  with_tool(() => {
    expect output_of(script) == transcript("coldest_and_hottest")
    expect_mistake(
      "{script}; change A 12:00 {degrees}; status",
      line: 4,
      message: "`{degrees}` isn't a temperature such as 21 or 18.5, from 0 to 40",
    )
  })
}

test "a name with a # is a mistake, and doesn't take the later panels with it" with scenarios {
  with_tool(() => {
    expect_mistake(
      "panels Alder Birch Annex#1 Annex#2 Cedar",
      line: 1,
      message: "`Annex#1` can't be a name, since it has a comma, a bar, a # or a control character",
    )

    expect_mistake(
      "panels Annex Annex2; off Annex#2",
      line: 2,
      message: "there's no panel called `Annex#2`",
    )
  })
}

test "numbered buildings don't vanish into a comment" with scenarios {
  with_tool(() => {
    expect_mistake(
      "panels Block #1 Block #2; status",
      line: 1,
      message: "`#1` can't be a name, and a comment here can't begin with # and a digit",
    )
  })
}

test "a # and a digit may begin a line, or be inside a comment" with scenarios {
  script = "#1 of the scripts; panels A B # 2 buildings, #1 and #2; status #now"
  with_tool(() => { expect output_of(script) == transcript("comments") })
}

test "a character that can't be seen neither merges two panels nor adds one" with scenarios {
  with_tool(() => {
    expect_mistake(
      "panels A\u{a0}B C; off C",
      line: 1,
      message: "`A\u{a0}B` can't be a name, since it has the blank character U+00A0",
    )

    expect_mistake(
      "panels A B \u{200b} C; split A",
      line: 1,
      message: "`\u{200b}` can't be a name, since it has the blank character U+200B",
    )
  })
}

test "lines that end in a carriage return alone aren't read as one line" with scenarios {
  with_tool(() => {
    message = "the line has a carriage return inside it, and only a line feed ends a line"
    expect_mistake("panels A B\rstatus\r", line: 1, message: message)
    expect_mistake("panels A B  # two\roff A\r", line: 1, message: message)
    expect last_answer("panels A B\r; off A\r\r; off B\r") == ["No panel has power."]
  })
}
