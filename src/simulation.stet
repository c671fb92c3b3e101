// Carries out a script's instructions on a network. explain.stet and story.stet word the answers.
part effects, going_dark, going_dark_lemmas, regrouping, runs, runs_lemmas

import ./explain
import ./group { Group, PanelId, same_members, survives_one_loss }
import ./memory { Memory, Session }
import ./network {
  Network, everyone_is_entitled, holds_only_attempted, is_entitled, may_change, stays_passed_over,
}
import ./ranking { Ranking }
import ./relay {
  completes_attempts, is_attempt_at, is_complete, is_granted, is_paused, is_quiet, is_refused,
  nothing_left_to_deliver, spares_others, stays_under_way, waiting,
}
import ./script { Instruction, Roster, Stage }
import ./settling {
  is_in_step, is_settled, is_unanimous, is_up_to_date, keeps_up, needs_regroup,
  ranks_first_with_no_split,
}
import ./timetable { Change }
import ./verdict { Verdict }
import ./wiring { Wiring, are_apart }

// Between instructions, the messages in flight are the paused ones.
pub type Simulation {
  pub readonly roster: Roster,
  pub readonly network: Network,
  is_automatic: Bool = false,
}
  claim is_quiet(@network)

pub fn Simulation.new(take roster: Roster) -> Simulation {
  Simulation { network: Network.new(roster.names.size), roster }
}

pub fn Simulation.run(edit self, instruction: Instruction) -> List<Text> {
  claim terminates
  claim @network.follows(old @network)
  claim @is_automatic == if instruction is :auto(is_on) { is_on } else { old @is_automatic }
  claim plays_out(instruction, @is_automatic, old @network, @network)
  claim if keeps_up(old @network, old @is_automatic) { keeps_up(@network, @is_automatic) }

  lines = @carry_out(instruction)
  if @is_automatic and prompts_regroup(instruction) { lines + @catch_up() } else { lines }
}

fn prompts_regroup(instruction: Instruction) -> Bool {
  match instruction {
    :auto(is_on) => is_on
    :off(_) | :on(_) | :split(_) | :join | :resume | :prefer(_) => true
    :change(_, _, _) | :status => false
  }
}

// Does all that the instruction does when automatic regrouping is off.
fn Simulation.carry_out(edit self, instruction: Instruction) -> List<Text> {
  claim terminates
  claim @network.follows(old @network)
  claim @is_automatic == if instruction is :auto(is_on) { is_on } else { old @is_automatic }
  claim carries_out(instruction, old @network, @network)
  claim if keeps_up(old @network, old @is_automatic)
      and not may_regroup(instruction, @is_automatic) {
    keeps_up(@network, @is_automatic)
  }

  match instruction {
    :change(leader, change, until) => return @change(leader, change, until)
    :resume => return @resume()
    :prefer(panel) => return @prefer(panel)
    :auto(is_on) => return @set_automatic(is_on)
    :status => return explain.status_lines(@roster, @network, @is_automatic)
    :off(group) => @switch_off(group)
    :on(group) => @switch_on(group)
    :split(parts) => @network.split(parts)
    :join => @network.split([])
  }

  explain.group_lines(@roster, @network)
}

// Regroups the group that may make changes, unless it's settled. There's at most one such group.
fn Simulation.catch_up(edit self) -> List<Text> {
  claim terminates
  claim @network.follows(old @network) and catches_up(old @network, @network)
  claim if @network.in_flight.is_empty() { is_up_to_date(@network) }

  verdicts = @network.verdicts()
  proof verdicts_show_entitlement(@network, verdicts)
  verdict = verdicts.first_where(each => each.allows_change()) else return []
  if @network.has_settled(verdict) { return [] }
  if not @network.in_flight.is_empty() { return [explain.regroup_waits] }

  leader = @network.ranking.top_of(verdict.group) else panic("a connected group has members")
  story = relay.enter(edit @network, leader, :regroup, none)
  proof change_settles_its_group(old @network, @network, leader, :regroup, none)
  [explain.regroup_line(@roster, leader)] + story.lines(@roster)
}

fn Simulation.switch_off(edit self, group: Group) {
  claim @network.follows(old @network) and keeps_disks(@network, old @network)
  claim @network.attempted == old @network.attempted
  claim @network.in_flight.items() == (old @network).in_flight.items()
  claim rewires(:off(group), old @network.wiring, @network.wiring)
  claim spares_paused_changes(:off(group), old @network, @network)

  spec was = @network
  for done, panel in group.members {
    invariant is_quiet(@network) and @network.follows(was) and keeps_disks(@network, was)
    invariant every id: PanelId {
      @network.wiring.is_on(id) == (was.wiring.is_on(id) and not group.members[..done].has(id))
    }

    @network.switch_off(panel)
  }

  proof others_stay_paused(:off(group), was, @network)
}

fn Simulation.switch_on(edit self, group: Group) {
  claim @network.follows(old @network)
  claim identical(@network.panels, old @network.panels)
    and @network.in_flight.items() == (old @network).in_flight.items()
  claim @network.attempted == old @network.attempted
  claim rewires(:on(group), old @network.wiring, @network.wiring)

  spec was = @network
  for done, panel in group.members {
    invariant every id: PanelId {
      @network.wiring.is_on(id) == (was.wiring.is_on(id) or group.members[..done].has(id))
    }

    @network.switch_on(panel)
  }
}

fn Simulation.change(edit self, leader: PanelId, change: Change, until: Stage?) -> List<Text> {
  claim @network.follows(old @network) and @network.wiring == old @network.wiring
  claim @network.attempted
    == old @network.attempted + allowed_by(:change(leader, change, until), old @network)
  claim has_effect(:change(leader, change, until), old @network, @network)
  claim spares_paused_changes(:change(leader, change, until), old @network, @network)
  claim if @network.in_flight.is_empty() {
    old @network.in_flight.is_empty()
      and (not is_up_to_date(old @network) or is_up_to_date(@network))
  }

  if not @network.wiring.has_power(leader) {
    return [explain.no_power_line(@roster, leader, change)]
  }

  paused = @network.in_flight.size
  story = relay.enter(edit @network, leader, change, until)
  var lines = story.explanation(@roster, @network.ranking) + story.lines(@roster)
  proof others_stay_paused(:change(leader, change, until), old @network, @network)
  proof {
    if @network.in_flight.is_empty() and is_entitled(old @network, leader) {
      change_settles_its_group(old @network, @network, leader, change, until)
    }
  }

  if until is some(stage) and @network.in_flight.size > paused {
    lines.push(explain.paused_line(@roster, leader, stage))
  }

  lines
}

fn Simulation.resume(edit self) -> List<Text> {
  claim @network.follows(old @network) and @network.wiring == old @network.wiring
  claim @network.attempted == old @network.attempted
  claim completes_attempts(@network, old @network) and @network.in_flight.is_empty()

  if @network.in_flight.is_empty() { return [explain.nothing_paused] }

  story = relay.resume(edit @network)
  story.lines(@roster) + explain.group_lines(@roster, @network)
}

fn Simulation.prefer(edit self, panel: PanelId) -> List<Text> {
  @network.prefer(panel)
  explain.prefer_lines(@roster, @network.ranking, @is_automatic)
}

fn Simulation.set_automatic(edit self, is_on: Bool) -> List<Text> {
  @is_automatic = is_on
  [explain.mode_line(is_on)]
}
