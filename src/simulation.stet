// Carries out a script's instructions on a network, and says what came of each.
import ./explain { attempt_name, timetable_text, verdict_lines }
import ./group { PanelId }
import ./network { Network }
import ./panel { Message }
import ./relay
import ./script { Instruction, Roster, Stage }
import ./story { Story }
import ./timetable { Setting }

pub type Simulation {
  pub readonly roster: Roster,
  network: Network,
  // This many of the oldest messages are paused. Between instructions, no others are in flight.
  paused: Size = 0,
}

pub fn Simulation.new(take roster: Roster) -> Simulation {
  Simulation { network: Network.new(roster.names.size), roster }
}

pub fn Simulation.run(edit self, instruction: Instruction) -> List<Text> {
  match instruction {
    :change(leader, setting, until) => return @change(leader, setting, until)
    :resume => return @resume()
    :status => return @explain_panels() + @explain_groups()
    :off(group) => for panel in group.members { @network.switch_off(panel) }
    :on(group) => for panel in group.members { @network.switch_on(panel) }
    :split(parts) => @network.split(parts)
    :join => @network.split([])
  }

  @explain_groups()
}

pub fn Simulation.explain_groups(self) -> List<Text> {
  claim @network.verdicts().is_empty()
    or result == @network.verdicts().flat_map(verdict => verdict_lines(@roster, verdict))

  verdicts = @network.verdicts()
  if verdicts.is_empty() { return ["No panel has power."] }
  verdicts.flat_map(verdict => verdict_lines(@roster, verdict))
}

fn Simulation.explain_panels(self) -> List<Text> {
  var lines = List<Text>()
  for id, panel in @network.panels {
    power = if @network.wiring.has_power(id) { "on" } else { "off" }
    timetable = timetable_text(panel.memory.committed.timetable)
    lines.push("{@roster.names[id]} is {power}, with {timetable}.")
    for attempt in panel.memory.attempts {
      lines.push("  It remembers {attempt_name(@roster, attempt)}.")
    }
  }

  lines
}

fn Simulation.change(edit self, leader: PanelId, setting: Setting, until: Stage?) -> List<Text> {
  if not @network.wiring.has_power(leader) {
    return ["{@roster.names[leader]} has no power, so the change can't be entered there."]
  }

  var story = Story.new()
  relay.gather(edit @network, leader, setting)
  @time_out(leader, edit story)
  @deliver_until(until, edit story)
  var lines = story.lines(@roster)
  if until is some(stage) and @network.in_flight.size > @paused {
    @paused = @network.in_flight.size
    lines.push("{@roster.names[leader]} sent the {stage.name}, which is paused on its way.")
  }

  lines
}

fn Simulation.resume(edit self) -> List<Text> {
  if @paused == 0 { return ["Nothing is paused."] }
  var story = Story.new()
  @paused = 0
  @deliver_until(none, edit story)
  for leader in 0..@network.panels.size { @time_out(leader, edit story) }
  story.lines(@roster) + @explain_groups()
}

// Delivers the messages that aren't paused, in order, and stops before any of the given stage.
fn Simulation.deliver_until(edit self, until: Stage?, edit story: Story) {
  while @network.in_flight.get(@paused) is some(envelope) {
    if until is some(stage) and stage_of(envelope.message) == stage { return }
    recipient = envelope.to
    if not @network.wiring.carries(envelope.from, recipient) {
      story.add_loss(recipient, envelope.message)
    }

    if @network.deliver(@paused).notice is some(notice) { story.add(recipient, notice) }
    @network.discard(@paused)
  }
}

fn stage_of(message: Message) -> Stage? {
  match message {
    :attempt(_) => :attempt
    :commit(_) => :commit
    :ask(_) | :report(_, _) | :outdated(_, _) | :recorded(_) => none
  }
}

fn Simulation.time_out(edit self, leader: PanelId, edit story: Story) {
  if @network.time_out(leader).notice is some(notice) { story.add(leader, notice) }
}
