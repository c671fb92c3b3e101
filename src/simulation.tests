// Plays scripts on the simulation. A test that calls `compare` checks every printed line against
// the plain model in model.tests. The last three tests look inside the panels instead.
import random
import ./memory { Round }
import ./model { Command, Model, Pause, panel_names }
import ./script { words_of }
import ./timetable { MinuteOfDay, Setting }

fn spelled(panels: [Int]) -> Text { panels.map(id => panel_names[id]).join(" ") }

fn ending(until: Pause?) -> Text {
  if until is some(pause) { " until {pause.name}" } else { "" }
}

fn line_for(command: Command) -> Text {
  match command {
    :off(panels) => "off {spelled(panels)}"
    :on(panels) => "on {spelled(panels)}"
    :split(parts) if parts.is_empty() => "join"
    :split(parts) => "split {parts.map(part => spelled(part)).join(" | ")}"
    :change(leader, hour, degrees, until) =>
      "change {panel_names[leader]} {hour}:00 {degrees}{ending(until)}"
    :regroup(leader, until) => "regroup {panel_names[leader]}{ending(until)}"
    :prefer(id) => "prefer {panel_names[id]}"
    :auto(is_on) => if is_on { "auto on" } else { "auto off" }
    :resume => "resume"
    :status => "status"
  }
}

fn simulation_of(panel_count: Int) -> Simulation {
  Simulation.new(Roster.parse(["panels"] + panel_names[..panel_count]))
}

fn Simulation.play(edit self, command: Command) -> List<Text> {
  @run(Instruction.parse(words_of(line_for(command)), @roster))
}

// Plays the script on both, with a `status` after each line, and returns what the lines printed.
fn compare(panel_count: Int, script: [Command]) -> List<Text> {
  var simulation = simulation_of(panel_count)
  var model = Model.new(panel_count), printed = List<Text>()
  expect explain.group_lines(simulation.roster, simulation.network) == model.describe_groups()
  for command in script {
    answer = simulation.play(command)
    expect answer == model.play(command)
    expect simulation.run(:status) == model.play(:status)
    printed += answer
  }

  printed
}

const whole_temperatures = 41  // from 0 to 40

// Changes pile up between resumes. Each takes the next temperature, so it can be told apart, and
// after the highest they start again from 0.
fn random_script(edit rng: random.Rng, panel_count: Int) -> List<Command> {
  everyone = List.filled_by(panel_count, id => id)
  var script = List<Command>()
  while script.size < 80 {
    one = rng.below(panel_count)
    several = everyone.filter(id => id == one or rng.chance(0.2))
    match rng.below(19) {
      0 | 1 => script.push(:off(several))
      2 => script.push(:on(several))
      3 => script += [:on(everyone), :split([])]
      4 => script += [:off([one]), :on([one])]
      5 | 6 => {
        // The panels on side 0 are left unnamed.
        sides = everyone.group_by(_ => if rng.chance(0.5) { 0 } else { rng.below(panel_count) })
        script.push(:split(sides.filter((side, _) => side != 0).values()))
      }
      7..=9 => script.push(:resume)
      10 => script.push(:auto(rng.chance(0.4)))
      11 | 12 => script.push(:prefer(one))
      else => {
        until: Pause? = if rng.chance(0.2) { none } else { rng.choice(Pause.all) }
        degrees = script.count(command => command is :change(_, _, _, _)) % whole_temperatures
        change = Command.change(one, rng.below(24), degrees, until)
        script.push(if rng.chance(0.3) { :regroup(one, until) } else { change })
        if rng.chance(0.2) { script += [:off(several), :resume, :on(several)] }
      }
    }
  }

  script
}

test "the simulation agrees with a plain model" (seed: u64) {
  var rng = random.new(seed)
  panel_count = rng.between(1, 6)
  _ = compare(panel_count, random_script(edit rng, panel_count))
}

// Most of its attempts miss a panel, so they pile up and build on each other. Each change has its
// own hour, so a timetable shows whether it has taken effect.
fn interrupted_script(edit rng: random.Rng, panel_count: Int) -> List<Command> {
  everyone = List.filled_by(panel_count, id => id)
  var script = List<Command>()
  for hour in 0..24 {
    (leader, lost) = (rng.below(panel_count), rng.below(panel_count))
    until = if rng.chance(0.8) { Pause.attempt } else { Pause.commit }
    script += [:change(leader, hour, 21, until), :off([lost]), :resume]
    repaired = everyone.filter(id => id != lost or rng.chance(0.3))
    if rng.chance(0.5) { script.push(:on(repaired)) }
    if rng.chance(0.3) { script.push(:regroup(leader, none)) }
  }

  script
}

test "the simulation agrees with the model while interrupted attempts pile up" (seed: u64) {
  var rng = random.new(seed)
  panel_count = rng.between(3, 6)
  _ = compare(panel_count, interrupted_script(edit rng, panel_count))
}

test "the random scripts reach every kind of reason and outcome" {
  var rng = random.new(1), printed = ""
  for _ in 0..40 { printed += compare(6, random_script(edit rng, 6)).join("\n") }
  kinds = [
    "a majority.",
    "with the top-ranked",
    "lacks the top-ranked",
    "with the formerly top-ranked",
    "lacks the formerly top-ranked",
    "A new ranking counts only",
    "too few",
    "may have succeeded",
    "never recorded it",
    "may still take effect",
    "A fixed majority",
    "The change is refused",
    "The regroup is refused",
    "The change builds on",
    "The regroup builds on",
    "declined",
    "gave up",
    "'s attempt at timetable 3",
    "(try 3)",
    "missed the commit",
    "ignored the commit",
    "the change can't be entered",
    "the regroup can't be entered",
    "Nothing is paused",
    "regrouping is off",
    "regrouping is on.\nA starts a regroup",
    "B starts a regroup",
    "starts a regroup.\nThe regroup builds on",
    "waits for resume",
    "with the top-ranked F",
    "lacks the top-ranked F",
    "F starts a regroup",
  ]

  expect kinds.filter(kind => not printed.contains(kind)).is_empty()
}

test "a leader that loses power during a pause doesn't commit, though everyone records" {
  printed = compare(3, [:change(0, 6, 21, :attempt), :off([0]), :on([0]), :resume])
  expect printed.has("A, B and C recorded A's attempt at timetable 1.")
  expect not printed.any(line => line.contains("committed") or line.contains("gave up"))
}

test "of three changes that are paused at once, the overtaken attempt is dropped" {
  printed = compare(3, [
    :change(0, 6, 21, :commit),
    :change(1, 7, 22, :attempt),
    :change(2, 8, 23, :attempt),
    :resume,
  ])

  expect printed[printed.size - 8..printed.size - 3] == [
    "A, B and C committed timetable 1: 06:00 21°C.",
    "A, B and C declined B's attempt at timetable 2, having answered a later request.",
    "A, B and C recorded C's attempt at timetable 2.",
    "A, B and C committed timetable 2: 06:00 21°C, 08:00 23°C.",
    "B gave up on timetable 2, with no word from A, B and C.",
  ]
}

test "two paused attempts are each recorded by the panels that weren't asked since" {
  script: List<Command> = [
    :split([[3], [4]]),
    :change(0, 6, 21, :attempt),
    :split([[2], [4]]),
    :change(1, 7, 22, :attempt),
    :split([]),
    :resume,
  ]

  expect compare(5, script).filter(line => line.contains(" recorded ") and line[0] != ' ')
    == ["C recorded A's attempt at timetable 1.", "A, B and D recorded B's attempt at timetable 1."]
}

test "a regroup waits for messages that are paused beyond a split, or can no longer arrive" {
  printed = compare(5, [
    :change(4, 6, 21, :attempt),
    :split([[3, 4]]),
    :off([3, 4]),
    :auto(true),
    :regroup(1, none),
    :off([2]),
  ])

  expect printed.count(line => line == "The regroup waits for resume.") == 2
  expect not printed.any(line => line.contains("starts a regroup"))
}

test "with automatic regrouping, the others can go dark in any order" (seed: u64) {
  var rng = random.new(seed), others: List<Int> = [1, 2, 3, 4, 5]
  rng.shuffle(edit others)
  outages = others.map(id => Command.off([id]))
  printed = compare(6, [Command.auto(true)] + outages + [:change(0, 6, 21, none)])
  expect printed.last() == "A committed timetable 6: 06:00 21°C."
}

test "a paused change keeps the ranking that it was entered under" {
  printed = compare(2, [
    :prefer(1),
    :change(0, 6, 21, each(Pause.attempt, Pause.commit)),
    :prefer(0),
    :resume,
    :off([0]),
  ])

  expect printed.has("    This group has 1 of 2, exactly half, with the formerly top-ranked B.")
}

test "a split that interrupts a new ranking doesn't let both halves go ahead" {
  printed = compare(4, [
    :prefer(3),
    :regroup(each(0, 3), each(Pause.attempt, Pause.commit)),
    :split([[0, 1]]),
    :resume,
    :change(0, 6, 18, none),
    :change(3, 6, 21, none),
  ])

  expect printed.count(line => line.contains("committed") and line.contains("06:00")) <= 1
}

test "whichever of five panels is preferred, it outlasts the others in any order" {
  var order = List<Int>(), left: List<Int> = [0, 1, 2, 3, 4]
  while not left.is_empty() { order.push(left.remove(each(0..left.size))) }
  (outages, last) = (order[..4].map(id => Command.off([id])), order[4])
  printed = compare(5, [Command.auto(true), :prefer(last)] + outages + [:change(last, 6, 21, none)])
  expect printed.last() is some(line)
    and line.starts_with("{panel_names[last]} committed")
    and line.ends_with(": 06:00 21°C.")
}

fn Simulation.settings(self) -> List<List<Setting>> {
  @network.panels.map(panel => panel.memory.committed.timetable.settings)
}

test "whatever came before, prefer alters no panel's settings" (seed: u64) {
  var rng = random.new(seed), simulation = simulation_of(panel_names.size)
  for command in random_script(edit rng, panel_names.size) {
    before = simulation.settings()
    _ = simulation.play(command)
    if command is :prefer(_) { expect simulation.settings() == before }
  }
}

// Every copy of an attempt that's in a panel's memory or on its way, committed or not.
fn Simulation.attempts(self) -> List<Session> {
  memories = @network.panels.map(panel => panel.memory)
  held = memories.flat_map(memory => [memory.committed] + memory.attempts)
  held.filter(session => session.timetable.version > 0)
    + @network.in_flight.filter_map(envelope => {
      if envelope.message is :attempt(session) | :commit(session) { session } else { none }
    })
}

test "an attempt keeps one name, and no two attempts share one" (seed: u64) {
  var rng = random.new(seed)
  var names_by_round = Map<Round, Text>()
  var rounds_by_name = Map<Text, Round>()
  count = rng.between(1, 6)
  var simulation = simulation_of(count)
  for command in random_script(edit rng, count) {
    _ = simulation.play(command)
    for attempt in simulation.attempts() {
      name = explain.attempt_name(simulation.roster, attempt)
      expect names_by_round.get_or_insert(attempt.round, name) == name
      expect rounds_by_name.get_or_insert(name, attempt.round) == attempt.round
    }
  }
}

// Whether the answer says that the attempt failed, with no warning under it.
fn writes_off(answer: [Text], name: Str) -> Bool {
  at = answer.find_where(line => line.starts_with("  {name} failed,")) else return false
  not answer[at + 1..].first_items(1).any(line => line.starts_with("    "))
}

test "a regroup is rid for good of each attempt that failed with no warning" (seed: u64) {
  var rng = random.new(seed), entered = Map<Text, MinuteOfDay>(), discarded = Set<MinuteOfDay>()
  count = rng.between(3, 6)
  var simulation = simulation_of(count)
  for command in interrupted_script(edit rng, count) {
    answer = simulation.play(command)
    if command is :change(_, hour, _, _) {
      for attempt in simulation.attempts() {
        is_new = attempt.timetable.settings.last()?.from == hour * 60
        if is_new {
          entered[explain.attempt_name(simulation.roster, attempt)] = hour * 60
        }
      }
    }

    if command is :regroup(_, _) and answer.any(line => line.contains(" committed ")) {
      discarded.extend(entered.filter((name, _) => writes_off(answer, name)).values())
    }

    for settings in simulation.settings() {
      expect settings.filter(setting => discarded.has(setting.from)) == []
    }
  }
}
