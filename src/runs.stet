// Five promises that hold after any script. Each is a function that plays the script and claims
// that its own result is true. They are proved, with the help of runs_lemmas.stet, and never
// called.
part of simulation

// After any script, a panel's timetable and attempts hold a change at most as many times as it was
// entered in a group that was entitled to it. So one that was refused never takes effect. An
// instruction that may start an automatic regroup counts as entering one.
pub fn refused_changes_never_take_effect(roster: Roster, script: [Instruction]) -> ProofOnly<Bool> {
  claim result

  var simulation = Simulation.new(roster)
  spec var allowed: [Change] = []
  for instruction in script {
    invariant every change: Change {
      simulation.network.attempted.count_of(change) <= allowed.count_of(change)
    }

    spec allowed += allowed_by(instruction, simulation.network)
    _ = simulation.run(instruction)
    spec allowed += if may_regroup(instruction, simulation.is_automatic) {
      [Change.regroup]
    } else {
      []
    }
  }

  proof holds_only_attempted(simulation.network)
  proof_only(simulation.network.holds_only(allowed))
}

// After any script, take an attempt that the leader's group calls failed, with no warning. If that
// group may make changes and regroups right then, no panel goes on to commit that attempt or
// anything that's built on it, whatever the rest of the script does.
pub fn a_regroup_is_rid_of_what_failed(
  roster: Roster,
  script: [Instruction],
  leader: PanelId,
  rest: [Instruction],
) -> ProofOnly<Bool> {
  claim result

  var simulation = Simulation.new(roster)
  for instruction in script { _ = simulation.run(instruction) }

  spec before = simulation.network
  verdicts = simulation.network.verdicts()
  proof verdicts_show_entitlement(before, verdicts)
  verdict = verdicts.first_where(each => each.group.has(leader) and each.allows_change())
    else return proof_only(true)
  _ = simulation.run(:change(leader, :regroup, none))
  spec regrouped = simulation.network
  for instruction in rest {
    invariant simulation.network.follows(regrouped)

    _ = simulation.run(instruction)
  }

  spec last = simulation.network
  proof regroup_passes_over(before, regrouped, last, leader, verdict)
  proof_only(is_rid_of_failures(last, verdict))
}

// After any script, once every panel has power and every link is repaired, they all commit the next
// change, wherever it's entered.
pub fn a_full_repair_always_helps(
  roster: Roster,
  script: [Instruction],
  leader: PanelId,
  change: Change,
) -> ProofOnly<Bool> {
  require leader < roster.names.size
  claim result

  var simulation = Simulation.new(roster)
  for instruction in script {
    invariant simulation.network.panels.size == roster.names.size

    _ = simulation.run(instruction)
  }

  _ = simulation.run(:on(simulation.network.everyone))
  prove every id in 0..roster.names.size { simulation.network.wiring.is_on(id) }
  _ = simulation.run(:join)
  spec repaired = simulation.network
  proof {
    prove every id in 0..roster.names.size { repaired.wiring.reaches(leader, id) }
    same_members(repaired.group_of(leader), repaired.everyone)
    everyone_is_entitled(repaired)
  }

  _ = simulation.run(:change(leader, change, none))
  prove is_granted(simulation.network, repaired, leader, change, none)
  prove simulation.network.wiring == repaired.wiring

  // Without this, the proof takes a long search.
  proof whole_group_commits(repaired, simulation.network, leader, change)
  proof_only(
    all_have_committed(simulation.network, repaired, change)
      and every id in 0..roster.names.size { simulation.network.wiring.is_on(id) }
  )
}

// After any script that leaves automatic regrouping on and nothing paused, a group that may make
// changes is settled.
pub fn automatic_regrouping_keeps_up(roster: Roster, script: [Instruction]) -> ProofOnly<Bool> {
  claim result

  var simulation = Simulation.new(roster)
  for instruction in script {
    // It starts off, and each instruction either restores this or leaves it true.
    invariant keeps_up(simulation.network, simulation.is_automatic)

    _ = simulation.run(instruction)
  }

  proof_only(keeps_up(simulation.network, simulation.is_automatic))
}

// Every panel has the settings and the attempts that it had, even if a regroup has followed.
pub fn preferring_alters_no_setting(
  roster: Roster,
  script: [Instruction],
  panel: PanelId,
) -> ProofOnly<Bool> {
  require panel < roster.names.size
  claim result

  var simulation = Simulation.new(roster)
  for instruction in script {
    // So any group that `prefer` goes on to regroup was settled until then.
    invariant keeps_up(simulation.network, simulation.is_automatic)

    _ = simulation.run(instruction)
  }

  spec before = simulation.network
  _ = simulation.run(:prefer(panel))
  proof reranking_keeps_settings(before, simulation.network, panel, simulation.is_automatic)
  proof_only(keeps_settings(simulation.network, before))
}

// No panel has committed, or built on, an attempt that the verdict calls failed with no warning.
pub spec fn is_rid_of_failures(network: Network, verdict: Verdict) -> Bool {
  every failure in verdict.failed {
    every _, panel in network.panels {
      (committed, round) = (panel.memory.committed, failure.attempt.round)
      verdict.carries_forward(failure)
        or not (committed.round == round or committed.is_built_on(round))
    }
  }
}

// Every panel with power now has a newer timetable, with the change in it.
pub spec fn all_have_committed(now: Network, was: Network, change: Change) -> Bool {
  now.panels.size == was.panels.size and every id, panel in now.panels {
    timetable = panel.memory.committed.timetable
    not now.wiring.is_on(id)
      or (timetable.reflects(change)
        and timetable.version > was.panels[id].memory.committed.timetable.version)
  }
}

pub spec fn keeps_settings(now: Network, was: Network) -> Bool {
  now.panels.size == was.panels.size and every id, panel in now.panels {
    earlier = was.panels[id].memory
    panel.memory.committed.timetable.settings == earlier.committed.timetable.settings
      and panel.memory.attempts == earlier.attempts
  }
}
