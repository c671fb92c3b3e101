// What holds of `prefer` after any script. These functions are proved, and never called.
part of simulation

// Every panel has the settings and the attempts that it had, even if a regroup has followed.
pub fn preferring_alters_no_setting(
  roster: Roster,
  script: [Instruction],
  panel: PanelId,
) -> ProofOnly<Bool> {
  require panel < roster.names.size
  claim result

  var simulation = Simulation.new(roster)
  for instruction in script {
    // So any group that `prefer` goes on to regroup was settled until then.
    invariant simulation.keeps_up()

    _ = simulation.run(instruction)
  }

  spec before = simulation.network
  _ = simulation.run(:prefer(panel))
  proof reranking_keeps_settings(before, simulation.network, panel, simulation.is_automatic)
  proof_only(keeps_settings(simulation.network, before))
}

// If all the buildings are on and connected, with automatic regrouping on and nothing paused, any
// panel can be preferred. The others can then go dark one by one, in any order, and it commits the
// next change.
pub fn a_preferred_panel_outlasts_the_others(
  roster: Roster,
  script: [Instruction],
  preferred: PanelId,
  outages: [PanelId],
  change: Change,
) -> ProofOnly<Bool> {
  require preferred < roster.names.size, outages.all(panel => panel < roster.names.size)
  claim result

  var simulation = Simulation.new(roster)
  for instruction in script {
    invariant simulation.network.panels.size == roster.names.size

    _ = simulation.run(instruction)
  }

  is_whole =
    simulation.network.everyone.members.all(id => simulation.network.wiring.carries(preferred, id))
  if not (is_whole and simulation.is_automatic and simulation.network.in_flight.is_empty()) {
    return proof_only(true)
  }

  spec before = simulation.network
  _ = simulation.run(:prefer(preferred))
  proof preferring_brings_it_in_step(before, simulation.network, preferred)
  simulation.outlasts_the_others(preferred, outages, change)
}

pub spec fn keeps_settings(now: Network, was: Network) -> Bool {
  now.panels.size == was.panels.size and every id, panel in now.panels {
    earlier = was.panels[id].memory
    panel.memory.committed.timetable.settings == earlier.committed.timetable.settings
      and panel.memory.attempts == earlier.attempts
  }
}

// A regroup could carry an unresolved attempt forward. But one that `prefer` starts is in a group
// that was settled until then, and so remembers none.
proof fn reranking_keeps_settings(was: Network, now: Network, panel: PanelId, is_automatic: Bool) {
  require plays_out(:prefer(panel), is_automatic, was, now)
  require not is_automatic or not was.in_flight.is_empty() or is_up_to_date(was)
  claim keeps_settings(now, was)

  prove every between: Network {
    every leader: PanelId {
      if carries_out(:prefer(panel), was, between)
          and is_up_to_date(was)
          and has_regrouped(between, now, leader) {
        keeps_settings(now, was)
      }
    }
  } by {
    prove between.memories() == was.memories()
    same_members(between.group_of(leader), was.group_of(leader))
    unanimous_regroup_keeps_settings(between, now, leader)
  }
}

proof fn unanimous_regroup_keeps_settings(was: Network, now: Network, leader: PanelId) {
  require has_regrouped(was, now, leader),
    is_unanimous(was.group_of(leader), was.memories(), leader)
  claim keeps_settings(now, was)

  prove every attempt: Session {
    if is_attempt_at(attempt, was, leader, :regroup) and is_complete(attempt, now.memories()) {
      keeps_settings(now, was)
    }
  } by {
    complete_is_settled(now, attempt)
    prove attempt.timetable.settings == was.panels[leader].memory.committed.timetable.settings
  }
}

proof fn preferring_brings_it_in_step(was: Network, now: Network, top: PanelId) {
  require top < was.panels.size, every id in 0..was.panels.size { was.wiring.reaches(top, id) }
  require was.in_flight.is_empty(), plays_out(:prefer(top), true, was, now)
  claim is_in_step(now, top) and now.in_flight.is_empty()

  prove every between: Network {
    if carries_out(:prefer(top), was, between) and catches_up(between, now) { is_in_step(now, top) }
  } by {
    same_members(between.group_of(top), between.everyone)
    everyone_is_entitled(between)
    catching_up_brings_it_in_step(between, now, top)
  }
}
