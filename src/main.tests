// Runs the real main on a simulated machine. This file tests the examples and the command line, and
// has the helpers for the main_*.tests files, which take one subject each.
import server/scenarios { CommandResult, run_command }

const shutdown: [u8] = embed "../examples/shutdown.txt"
const shutdown_story: [u8] = embed "../examples/shutdown.out"
const interrupted: [u8] = embed "../examples/interrupted.txt"
const interrupted_story: [u8] = embed "../examples/interrupted.out"
const readme: [u8] = embed "../README.md"
const transcripts = embed "../test/transcripts/"

pub fn with_tool(scene: fn()) { scenarios.run(main, autostart: false, files: [], scene) }

fn expect_story(script: [u8], story: [u8]) {
  with_tool(() => {
    scenarios.write_file("script", script)
    expect run_command("script") == CommandResult { stdout: story.utf8_lossy() }
  })
}

pub fn transcript(name: Str) -> Text {
  (_, story) = transcripts.first_where(file => file.0 == "{name}.out") else panic("no such file")
  story.utf8_lossy()
}

// Plays the instructions that are echoed in a file of test/transcripts, and expects just that file.
pub fn expect_transcript(name: Str) {
  story = transcript(name)
  instructions = story.lines().filter_map(line => line.strip_prefix("> ")).join("\n")
  expect_story(instructions, story)
}

// A script in these tests has "; " between its lines.
pub fn run_script(script: Str) -> CommandResult {
  run_command("", input: script.replace("; ", "\n"))
}

// All that a script prints, if it has no mistake.
pub fn output_of(script: Str) -> Text {
  result = run_script(script)
  expect result.exit_code == 0 and result.stderr == ""
  result.stdout
}

// What the last instruction prints.
pub fn last_answer(script: Str) -> List<Text> {
  output = output_of(script)
  lines = output.trim_end().lines()
  echo = lines.find_last_where(line => line.starts_with("> ")) else panic("each line is echoed")
  lines[echo + 1..].map(line => copy line)
}

// The script has to stop at that line, having printed just what the lines before it print.
pub fn expect_mistake(script: Str, line: Size, message: Str) {
  before = script.split_text("; ").list()[..line - 1]
  expect run_script(script) == CommandResult {
    exit_code: 1,
    stdout: if before.is_empty() { "" } else { output_of(before.join("; ")) },
    stderr: "majority: line {line}: {message}\n",
  }
}

test "the shutdown example" with scenarios { expect_story(shutdown, shutdown_story) }

test "the example of an interrupted change" with scenarios {
  expect_story(interrupted, interrupted_story)
}

// An example is an indented block that begins with a `printf` of its script.
test "each example in README.md runs as shown" with scenarios {
  page = readme.utf8_lossy()
  examples = page.split_text("\n    $ printf '").list()[1..]
  expect examples.size == 3
  (script, some(rest)) = examples[each(0..examples.size)].cut_text("' | tmp/main\n")
    else panic("an example pipes its script to the command")
  var shown = ""
  for line in rest.lines() {
    if not line.is_empty() and not line.starts_with("    ") { break }
    shown.add("{line.trim_prefix("    ")}\n")
  }

  with_tool(() => { expect output_of(script.replace("\\n", "; ")) == shown })
}

test "a file may have CR LF, no last line ending, and names that only look alike" with scenarios {
  script = "panels Caf\u{e9} Cafe\u{301} Elm\r; \r; # For the night.\r; off Cafe\u{301}\r"
    + "; change Elm 23:59 16.5\r; status"
  expect_story(script.replace("; ", "\n"), transcript("look_alike_names"))
}

test "a dash stands for standard input" with scenarios {
  script = "panels A; ; # note; off B; status"
  with_tool(() => {
    expect run_command("-", input: script.replace("; ", "\n")) == run_script(script)
  })
}

test "a missing file has an exit code of its own" with scenarios {
  name = each("x", "missing.txt")
  with_tool(() => {
    expect run_command(name)
      == CommandResult { exit_code: 2, stderr: "majority: \"{name}\": no such file or folder\n" }
  })
}

test "the help lists the instructions" with scenarios {
  with_tool(() => {
    help = run_command("--help").stdout
    expect help.contains("change PANEL HH:MM DEGREES") and help.contains("regroup PANEL")
    expect help.contains("auto on, auto off") and help.contains("prefer PANEL")
    expect help.contains("from 0 to 40")
  })
}
