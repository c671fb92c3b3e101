// Carries out a script's instructions on a network, and says what came of each.
import ./explain { attempt_name, timetable_text, verdict_lines }
import ./group { PanelId }
import ./network { Network }
import ./script { Instruction, Roster }
import ./story { Story }
import ./timetable { Setting }

pub type Simulation { pub readonly roster: Roster, network: Network }

pub fn Simulation.new(take roster: Roster) -> Simulation {
  Simulation { network: Network.new(roster.names.size), roster }
}

pub fn Simulation.run(edit self, instruction: Instruction) -> List<Text> {
  match instruction {
    :change(leader, setting) => return @change(leader, setting)
    :status => return @explain_panels() + @explain_groups()
    :off(group) => for panel in group.members { @network.switch_off(panel) }
    :on(group) => for panel in group.members { @network.switch_on(panel) }
    :split(parts) => @network.split(parts)
    :join => @network.split([])
  }

  @explain_groups()
}

pub fn Simulation.explain_groups(self) -> List<Text> {
  groups = @network.wiring.connected_groups()
  if groups.is_empty() { return ["No panel has power."] }
  groups.flat_map(group => verdict_lines(@roster, @network.verdict_on(group)))
}

fn Simulation.explain_panels(self) -> List<Text> {
  var lines = List<Text>()
  for id, panel in @network.panels {
    power = if @network.wiring.has_power(id) { "on" } else { "off" }
    timetable = timetable_text(panel.memory.committed.timetable)
    lines.push("{@roster.names[id]} is {power}, with {timetable}.")
    for attempt in panel.memory.attempts {
      lines.push("  It remembers {attempt_name(@roster, attempt)}.")
    }
  }

  lines
}

fn Simulation.change(edit self, leader: PanelId, setting: Setting) -> List<Text> {
  if not @network.wiring.has_power(leader) {
    return ["{@roster.names[leader]} has no power, so the change can't be entered there."]
  }

  var story = Story.new()
  @network.request(leader, setting)
  @deliver_all(edit story)
  @time_out(leader, edit story)
  @deliver_all(edit story)
  story.lines(@roster)
}

fn Simulation.deliver_all(edit self, edit story: Story) {
  while not @network.in_flight.is_empty() {
    recipient = @network.in_flight[0].to
    if @network.deliver(0) is some(notice) { story.add(recipient, notice) }
    @network.discard(0)
  }
}

fn Simulation.time_out(edit self, leader: PanelId, edit story: Story) {
  if @network.time_out(leader) is some(notice) { story.add(leader, notice) }
}
