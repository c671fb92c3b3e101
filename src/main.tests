// These tests run the real main on a simulated machine.
import server/scenarios { CommandResult, run_command }

const shutdown: [u8] = embed "../examples/shutdown.txt"
const shutdown_story: [u8] = embed "../examples/shutdown.out"
const interrupted: [u8] = embed "../examples/interrupted.txt"
const interrupted_story: [u8] = embed "../examples/interrupted.out"
const transcripts = embed "../test/transcripts/"

fn with_tool(scene: fn()) { scenarios.run(main, autostart: false, files: [], scene) }

fn expect_story(script: [u8], story: [u8]) {
  with_tool(() => {
    scenarios.write_file("script", script)
    expect run_command("script") == CommandResult { stdout: story.utf8_lossy() }
  })
}

fn transcript(name: Str) -> Text {
  (_, story) = transcripts.first_where(file => file.0 == "{name}.out") else panic("no such file")
  story.utf8_lossy()
}

// Plays the instructions that are echoed in a file of test/transcripts, and expects just that file.
fn expect_transcript(name: Str) {
  story = transcript(name)
  instructions = story.lines().filter_map(line => line.strip_prefix("> ")).join("\n")
  expect_story(instructions, story)
}

// A script in these tests has "; " between its lines.
fn run_script(script: Str) -> CommandResult { run_command("", input: script.replace("; ", "\n")) }

// All that a script prints, if it has no mistake.
fn output_of(script: Str) -> Text {
  result = run_script(script)
  expect result.exit_code == 0 and result.stderr == ""
  result.stdout
}

// What the last instruction prints.
fn last_answer(script: Str) -> List<Text> {
  output = output_of(script)
  lines = output.trim_end().lines()
  echo = lines.find_last_where(line => line.starts_with("> ")) else panic("each line is echoed")
  lines[echo + 1..].map(line => copy line)
}

// The script has to stop at that line, having printed just what the lines before it print.
fn expect_mistake(script: Str, line: Size, message: Str) {
  before = script.split_text("; ").list()[..line - 1]
  expect run_script(script) == CommandResult {
    exit_code: 1,
    stdout: if before.is_empty() { "" } else { output_of(before.join("; ")) },
    stderr: "majority: line {line}: {message}\n",
  }
}

test "the shutdown example" with scenarios { expect_story(shutdown, shutdown_story) }

test "the example of an interrupted change" with scenarios {
  expect_story(interrupted, interrupted_story)
}

test "an attempt that a member missed holds nobody back once that member is heard" with scenarios {
  script = "panels A B C D E; off E; change A 06:00 21 until attempt; off C D; resume"
  with_tool(() => {
    expect last_answer(script)[..3] == [
      "A and B recorded A's attempt at timetable 1.",
      "C and D missed A's attempt at timetable 1.",
      "A gave up on timetable 1, with no word from C and D.",
    ]

    expect last_answer("{script}; on C E; off A; change E 22:00 16")[3..] == [
      "  A's attempt at timetable 1 failed, since C never recorded it.",
      "B, C and E recorded E's attempt at timetable 1.",
      "B, C and E committed timetable 1: 22:00 16°C.",
    ]
  })
}

test "an attempt that has failed can still take effect once its witness is gone" with scenarios {
  script = "panels A B C; change A 06:00 30 until attempt; off C; resume; on C"
  with_tool(() => {
    expect last_answer(script).last()
      == "  A's attempt at timetable 1 failed, since C never recorded it."
    expect last_answer("{script}; off C; change A 22:00 16").last()
      == "A and B committed timetable 2: 06:00 30°C, 22:00 16°C."
    expect last_answer("{script}; change A 22:00 16").last()
      == "A, B and C committed timetable 1: 22:00 16°C."
  })
}

test "a leader's second attempt at a timetable has a name of its own" with scenarios {
  expect_transcript("second_try")
}

test "a leader counts just its own tries, even unrecorded ones, but no refusal" with scenarios {
  expect_transcript("counting_tries")
}

test "a regroup is entered, refused and committed as a change is" with scenarios {
  expect_transcript("by_hand")
}

test "an interrupted regroup binds groups as a change does" with scenarios {
  expect_transcript("interrupted_regroup")
}

test "a regroup is rid of a failed attempt, but carries an unresolved one forward" with scenarios {
  script = "panels A B C; change A 06:00 30 until attempt; off C; resume"
  with_tool(() => {
    expect last_answer("{script}; on C; regroup B; off C; change A 22:00 16").last()
      == "A and B committed timetable 2: 22:00 16°C."
    expect last_answer("{script}; regroup B").last_items(3) == [
      "The regroup builds on A's attempt at timetable 1, so as not to undo it.",
      "A and B recorded B's attempt at timetable 2.",
      "A and B committed timetable 2: 06:00 30°C.",
    ]
  })
}

test "a failed attempt has a warning if the newest unresolved one built on it" with scenarios {
  expect_transcript("built_on_failed")
}

test "the warning reaches through other attempts, and ends when they have all failed"
    with scenarios {
  expect_transcript("built_on_two_failed")
}

test "the warning reaches through commits that the group never heard of" with scenarios {
  script = "panels A B C D E; change A 06:00 30 until attempt; off E; resume; off D; regroup A"
    + "; regroup A; on D; regroup A until attempt; off B C; resume; off A; on E"
  with_tool(() => {
    expect last_answer(script) == [
      "D and E may not make changes.",
      "  Timetable 0 was installed on A, B, C, D and E.",
      "    This group has 2 of 5, which is too few.",
      "  A's attempt at timetable 4, among A, B, C and D, may have succeeded.",
      "    This group has 1 of 4, which is too few.",
      "  A's attempt at timetable 1 failed, since E never recorded it.",
      "    But A's attempt at timetable 4 built on it, so its change may still take effect.",
    ]
  })
}

test "an attempt that only repeats a failed one's change didn't build on it" with scenarios {
  script = "panels A B C D; change A 06:00 30 until attempt; off B; resume; on B"
    + "; change A 06:00 30 until attempt; off C; resume; regroup A until attempt; off D; resume"
  with_tool(() => {
    expect last_answer("{script}; on C").last_items(3) == [
      "  A's attempt at timetable 1 failed, since B never recorded it.",
      "  A's attempt at timetable 1 (try 2) failed, since C never recorded it.",
      "    But A's attempt at timetable 2 built on it, so its change may still take effect.",
    ]
  })
}

test "automatic regroups follow the buildings down to one, and back" with scenarios {
  expect_transcript("going_dark")
}

test "an automatic regroup waits for resume" with scenarios {
  expect_transcript("waits_for_resume")
}

test "an automatic regroup is rid of a failed attempt" with scenarios {
  expect_transcript("failed_attempt")
}

test "only a group that may make changes regroups by itself" with scenarios {
  expect_transcript("too_many_at_once")
}

test "a panel that missed a commit catches up, just once" with scenarios {
  expect_transcript("missed_commit")
}

test "auto is either on or off" with scenarios {
  with_tool(() => {
    expect output_of("panels A B; auto on")
      .ends_with("\n\n> auto on\nAutomatic regrouping is on.\n\n")
    expect_mistake(
      "panels A B; auto on; auto maybe; status",
      line: 3,
      message: "expected `auto on|off`",
    )
  })
}

test "the preferred panel leads the regroups, and is the last that may make changes"
    with scenarios {
  expect_transcript("preferred_stays_on")
}

test "after a regroup, the half with the preferred panel goes ahead" with scenarios {
  expect_transcript("preferred_half")
}

test "status shows the ranking while it differs from the panels line" with scenarios {
  expect_transcript("rankings")
}

test "the panel that was preferred before ranks second" with scenarios {
  expect_transcript("second_ranked")
}

test "a panel can be preferred while it has no power" with scenarios {
  expect_transcript("preferred_while_off")
}

test "prefer says that it doesn't count yet, and the old tie-breaker is formerly top-ranked"
    with scenarios {
  expect_transcript("formerly_top_ranked")
}

test "the only panel can be preferred" with scenarios { expect_transcript("only_panel") }

test "with automatic regrouping, prefer starts a regroup if it moves a group's tie" with scenarios {
  with_tool(() => {
    regrouped: List<Text> = [
      "B starts a regroup.",
      "A and B recorded B's attempt at timetable 1.",
      "A and B committed timetable 1: no heating.",
    ]

    expect last_answer("panels A B; auto on; prefer B") == ["The ranking is B and A."] + regrouped
    expect last_answer("panels A B; prefer B; auto on")
      == ["Automatic regrouping is on."] + regrouped
    expect last_answer("panels A B; auto on; prefer A") == ["The ranking is A and B."]
    expect last_answer("panels A B C; auto on; off C; prefer C") == ["The ranking is C, A and B."]
  })
}

test "the regroup for a new ranking waits for a paused change" with scenarios {
  script = "panels A B; auto on; change A 06:00 21 until commit; prefer B"
  with_tool(() => {
    expect last_answer(script) == ["The ranking is B and A.", "The regroup waits for resume."]
    expect last_answer("{script}; resume; off A; change B 22:00 16").last()
      == "B committed timetable 4: 06:00 21°C, 22:00 16°C."
  })
}

test "with automatic regrouping off, prefer only prints the ranking and a reminder" with scenarios {
  opening = "> panels A B\nA and B may make changes.\n"
    + "  Timetable 0 was installed on A and B.\n    This group has 2 of 2, a majority.\n\n"
  with_tool(() => {
    expect output_of("panels A B") == opening
    expect output_of("panels A B; prefer B")
      == "{opening}> prefer B\nThe ranking is B and A.\n"
        + "A new ranking counts only once a change or a regroup is committed.\n\n"
  })
}

test "prefer takes just one panel, which has to be known" with scenarios {
  with_tool(() => {
    expect_mistake(
      "panels A B; prefer B; prefer Z; status",
      line: 3,
      message: "there's no panel called `Z`",
    )
    expect_mistake("panels A B; prefer A B; status", line: 2, message: "expected `prefer PANEL`")
  })
}

test "an attempt binds even the leader that gave up on it" with scenarios {
  script = "panels A B C D E; split D E; change A 06:00 21 until attempt; off C; resume"
  with_tool(() => {
    expect last_answer(script).has("A gave up on timetable 1, with no word from C.")
    expect last_answer("{script}; off B; join")[0] == "A, D and E may not make changes."
  })
}

test "a refused change can stop a paused one" with scenarios {
  script = "panels A B C; change A 06:00 21 until attempt; split C; change C 07:00 5"
  with_tool(() => {
    expect last_answer(script).last() == "The change is refused."
    expect last_answer("{script}; join; resume")[1..3] == [
      "C declined A's attempt at timetable 1, having answered a later request.",
      "A gave up on timetable 1, with no word from C.",
    ]
  })
}

test "an attempt or a commit that arrives after a later change does no harm" with scenarios {
  with_tool(() => {
    expect last_answer(
      "panels A B; change A 06:00 21 until attempt; change B 22:00 16; resume"
    )[..2]
      == [
        "A and B declined A's attempt at timetable 1, having answered a later request.",
        "A gave up on timetable 1, with no word from A and B.",
      ]

    expect last_answer("panels A B; change A 06:00 21 until commit; change B 22:00 16; resume")[0]
      == "A and B ignored the commit of timetable 1, having a later one."
  })
}

test "a refused change leaves nothing to resume" with scenarios {
  with_tool(() => {
    expect last_answer("panels A B; off A; change B 06:00 21 until attempt; resume")
      == ["Nothing is paused."]
  })
}

test "of two exact halves, only the one with the top-ranked panel may go on" with scenarios {
  with_tool(() => {
    expect last_answer("panels A B C D E; off A; change E 06:00 21; on A; split B E | A C D") == [
      "A, C and D may not make changes.",
      "  Timetable 1 was decided by B, C, D and E.",
      "    This group has 2 of 4, exactly half, but lacks the top-ranked B.",
      "B and E may make changes.",
      "  Timetable 1 was decided by B, C, D and E.",
      "    This group has 2 of 4, exactly half, with the top-ranked B.",
      "  A fixed majority would have needed 3 of all 5.",
    ]
  })
}

test "a dark panel takes no change, and a blackout loses nothing" with scenarios {
  with_tool(() => {
    expect last_answer("panels A B; off A; change A 06:00 21")
      == ["A has no power, so the change can't be entered there."]
    expect last_answer("panels A B; off A B") == ["No panel has power."]
    expect last_answer("panels A; change A 06:00 21; off A; on A; change A 22:00 16").last()
      == "A committed timetable 2: 06:00 21°C, 22:00 16°C."
  })
}

test "a mistake stops the script, after what came before it" with scenarios {
  with_tool(() => {
    expect_mistake(
      "panels A; ; # note; off B; status",
      line: 4,
      message: "there's no panel called `B`",
    )
    expect output_of("panels A; ; # note").count("> ") == 1
  })
}

test "a dash stands for standard input" with scenarios {
  script = "panels A; ; # note; off B; status"
  with_tool(() => {
    expect run_command("-", input: script.replace("; ", "\n")) == run_script(script)
  })
}

test "0 and 40 are committed, and a temperature beyond them is a mistake" with scenarios {
  degrees = each("40.1", "-0.1", "210", "-300", "1e3", "1e99")
  script = "panels A B; change A 06:00 40; change A 22:00 0"
  with_tool(() => {
    expect output_of(script) == transcript("coldest_and_hottest")
    expect_mistake(
      "{script}; change A 12:00 {degrees}; status",
      line: 4,
      message: "`{degrees}` isn't a temperature such as 21 or 18.5, from 0 to 40",
    )
  })
}

test "a name with a # is a mistake, and doesn't take the later panels with it" with scenarios {
  with_tool(() => {
    expect_mistake(
      "panels Alder Birch Annex#1 Annex#2 Cedar",
      line: 1,
      message: "`Annex#1` can't be a name, since it has a comma, a bar, a # or a control character",
    )

    expect_mistake(
      "panels Annex Annex2; off Annex#2",
      line: 2,
      message: "there's no panel called `Annex#2`",
    )
  })
}

test "numbered buildings don't vanish into a comment" with scenarios {
  with_tool(() => {
    expect_mistake(
      "panels Block #1 Block #2; status",
      line: 1,
      message: "`#1` can't be a name, and a comment here can't begin with # and a digit",
    )
  })
}

test "a # and a digit may begin a line, or be inside a comment" with scenarios {
  script = "#1 of the scripts; panels A B # 2 buildings, #1 and #2; status #now"
  with_tool(() => { expect output_of(script) == transcript("comments") })
}

test "a character that can't be seen neither merges two panels nor adds one" with scenarios {
  with_tool(() => {
    expect_mistake(
      "panels A\u{a0}B C; off C",
      line: 1,
      message: "`A\u{a0}B` can't be a name, since it has the blank character U+00A0",
    )

    expect_mistake(
      "panels A B \u{200b} C; split A",
      line: 1,
      message: "`\u{200b}` can't be a name, since it has the blank character U+200B",
    )
  })
}

test "lines that end in a carriage return alone aren't read as one line" with scenarios {
  with_tool(() => {
    message = "the line has a carriage return inside it, and only a line feed ends a line"
    expect_mistake("panels A B\rstatus\r", line: 1, message: message)
    expect_mistake("panels A B  # two\roff A\r", line: 1, message: message)
    expect last_answer("panels A B\r; off A\r\r; off B\r") == ["No panel has power."]
  })
}

test "a script has to name its panels" with scenarios {
  with_tool(() => {
    expect run_script("# nothing") == CommandResult {
      exit_code: 1,
      stderr: "majority: nothing to play: a script begins with `panels NAME...`\n",
    }
  })
}

test "a missing file has an exit code of its own" with scenarios {
  with_tool(() => {
    expect run_command("x")
      == CommandResult { exit_code: 2, stderr: "majority: \"x\": no such file or folder\n" }
  })
}

test "the help lists the instructions" with scenarios {
  with_tool(() => {
    help = run_command("--help").stdout
    expect help.contains("change PANEL HH:MM DEGREES") and help.contains("regroup PANEL")
    expect help.contains("auto on, auto off") and help.contains("prefer PANEL")
    expect help.contains("from 0 to 40")
  })
}
