// Compares the simulation with a plain model of the spec, which has no messages or rounds.
import random
import ./script { words_of }

const panel_names: List<Text> = ["A", "B", "C", "D", "E", "F"]

// `number` is its place among all attempts, and `hours` has the hour that each change set.
data Decision { number: Int, members: List<Int>, hours: List<Int> }

data Building { is_on: Bool, side: Int, last: Decision, attempts: List<Decision> }

data Model { buildings: List<Building>, attempt_count: Int = 0 }

fn Model.new(count: Int) -> Model {
  first = Decision { number: 0, members: List.filled_by(count, id => id), hours: [] }
  Model {
    buildings: List.filled(count, Building { is_on: true, side: 0, last: first, attempts: [] }),
  }
}

fn Model.group_of(self, id: Int) -> List<Int> {
  List.filled_by(@buildings.size, other => other).filter(other => {
    @buildings[other].is_on and @buildings[other].side == @buildings[id].side
  })
}

// The last change that the group knows of, and then the unresolved attempts that it remembers.
fn Model.obligations(self, group: [Int]) -> List<Decision> {
  last = group.map(id => @buildings[id].last).max_by(each => each.number) else panic("no members")
  unresolved = group.flat_map(id => @buildings[id].attempts).filter(attempt => {
    attempt.number > last.number
      and group.all(id => not attempt.members.has(id) or @buildings[id].attempts.has(attempt))
  })

  [last] + unresolved
}

fn Model.may_change(self, group: [Int]) -> Bool {
  @obligations(group).all(earlier => {
    twice = 2 * group.count(id => earlier.members.has(id))
    twice > earlier.members.size
      or (twice == earlier.members.size and group.has(earlier.members[0]))
  })
}

// The panels in `missing` lose power just before the messages of the stage reach them.
fn Model.change(edit self, leader: Int, hour: Int, stage: Str, missing: [Int]) {
  group = @group_of(leader)
  if not @buildings[leader].is_on or not @may_change(group) { return }
  newest = @obligations(group).max_by(each => each.number) else panic("there's a last change")
  @attempt_count += 1
  decision = Decision { number: @attempt_count, members: group, hours: newest.hours + [hour] }
  is_decided = stage == "commit" or not group.any(id => missing.has(id))
  for id in group {
    edit building = @buildings[id]
    if stage == "commit" or not missing.has(id) { building.attempts.push(decision) }
    if is_decided and not missing.has(id) { (building.last, building.attempts) = (decision, []) }
  }
}

// The unindented lines of `status`.
fn Model.status(self) -> List<Text> {
  var panels = List<Text>(), groups = List<Text>()
  for id, building in @buildings {
    hours = Set.of(building.last.hours).keys().sorted().map(hour => "{hour.zero_pad(2)}:00 20°C")
    settings = if hours.is_empty() { "no heating" } else { hours.join(", ") }
    power = if building.is_on { "on" } else { "off" }
    panels.push(
      "{panel_names[id]} is {power}, with timetable {building.last.hours.size}: {settings}."
    )

    group = @group_of(id)
    if group.first() != id { continue }
    listed = group.map(member => panel_names[member]).join(", ")
    (others, last) = listed.cut_last(',')
    who = if last is some(name) { "{others} and{name}" } else { listed }
    groups.push("{who} {if @may_change(group) { "may" } else { "may not" }} make changes.")
  }

  if groups.is_empty() { groups.push("No panel has power.") }
  panels + groups
}

fn Simulation.say(edit self, line: Str) -> List<Text> {
  @run(Instruction.parse(words_of(line), @roster))
}

fn spelled(panels: [Int]) -> Text { panels.map(id => panel_names[id]).join(" ") }

test "the simulation agrees with a plain model" (seed: u64) {
  var rng = random.new(seed)
  count = rng.between(1, 6)
  everyone = List.filled_by(count, id => id)
  var simulation = Simulation.new(Roster.parse(["panels"] + panel_names[..count]))
  var model = Model.new(count)
  for _ in 0..40 {
    chosen = everyone.filter(_ => rng.chance(0.3))
    match rng.below(5) {
      0 => {
        _ = simulation.say(if chosen.is_empty() { "join" } else { "split {spelled(chosen)}" })
        for id in everyone {
          model.buildings[id].side = if chosen.has(id) { 1 } else { 0 }
        }
      }
      1 => {
        _ = simulation.say("on {spelled(everyone)}")
        for id in everyone { model.buildings[id].is_on = true }
      }
      else => {
        (leader, hour) = (rng.below(count), rng.below(24))
        stage = if rng.chance(0.5) { "attempt" } else { "commit" }
        _ = simulation.say("change {panel_names[leader]} {hour}:00 20 until {stage}")
        if not chosen.is_empty() { _ = simulation.say("off {spelled(chosen)}") }
        _ = simulation.say("resume")
        model.change(leader, hour, stage, chosen)
        for id in chosen { model.buildings[id].is_on = false }
      }
    }

    expect simulation.say("status").filter(line => not line.starts_with(" ")) == model.status()
  }
}
