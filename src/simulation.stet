// Carries out a script's instructions on a network, and says what came of each.
import ./explain { attempt_name, timetable_text, verdict_lines }
import ./group { PanelId }
import ./network { Network }
import ./relay { is_quiet }
import ./script { Instruction, Roster, Stage }
import ./timetable { Setting }

// Between instructions, the messages in flight are the paused ones.
pub type Simulation { pub readonly roster: Roster, network: Network }
  claim is_quiet(@network)

pub fn Simulation.new(take roster: Roster) -> Simulation {
  Simulation { network: Network.new(roster.names.size), roster }
}

pub fn Simulation.run(edit self, instruction: Instruction) -> List<Text> {
  match instruction {
    :change(leader, setting, until) => return @change(leader, setting, until)
    :resume => return @resume()
    :status => return @explain_panels() + @explain_groups()
    :off(group) => for panel in group.members { @network.switch_off(panel) }
    :on(group) => for panel in group.members { @network.switch_on(panel) }
    :split(parts) => @network.split(parts)
    :join => @network.split([])
  }

  @explain_groups()
}

pub fn Simulation.explain_groups(self) -> List<Text> {
  claim @network.verdicts().is_empty()
    or result == @network.verdicts().flat_map(verdict => verdict_lines(@roster, verdict))

  verdicts = @network.verdicts()
  if verdicts.is_empty() { return ["No panel has power."] }
  verdicts.flat_map(verdict => verdict_lines(@roster, verdict))
}

fn Simulation.explain_panels(self) -> List<Text> {
  var lines = List<Text>()
  for id, panel in @network.panels {
    power = if @network.wiring.has_power(id) { "on" } else { "off" }
    timetable = timetable_text(panel.memory.committed.timetable)
    lines.push("{@roster.names[id]} is {power}, with {timetable}.")
    for attempt in panel.memory.attempts {
      lines.push("  It remembers {attempt_name(@roster, attempt)}.")
    }
  }

  lines
}

fn Simulation.change(edit self, leader: PanelId, setting: Setting, until: Stage?) -> List<Text> {
  if not @network.wiring.has_power(leader) {
    return ["{@roster.names[leader]} has no power, so the change can't be entered there."]
  }

  paused = @network.in_flight.size
  var lines = relay.enter(edit @network, leader, setting, until).lines(@roster)
  if until is some(stage) and @network.in_flight.size > paused {
    lines.push("{@roster.names[leader]} sent the {stage.name}, which is paused on its way.")
  }

  lines
}

fn Simulation.resume(edit self) -> List<Text> {
  if @network.in_flight.is_empty() { return ["Nothing is paused."] }
  story = relay.resume(edit @network)
  story.lines(@roster) + @explain_groups()
}
