// What holds of a whole run of the command. These functions are proved, and never called.
part of simulation

// After any script, a panel's timetable and attempts hold a change at most as many times as it was
// entered in a group that was entitled to it. So one that was refused never takes effect. An
// instruction that may start an automatic regroup counts as entering one.
pub fn refused_changes_never_take_effect(roster: Roster, script: [Instruction]) -> ProofOnly<Bool> {
  claim result

  var simulation = Simulation.new(roster)
  spec var allowed: [Change] = []
  for instruction in script {
    invariant every change: Change {
      simulation.network.attempted.count_of(change) <= allowed.count_of(change)
    }

    spec allowed += allowed_by(instruction, simulation.network)
    _ = simulation.run(instruction)
    spec allowed += if may_regroup(instruction, simulation.is_automatic) {
      [Change.regroup]
    } else {
      []
    }
  }

  proof holds_only_attempted(simulation.network)
  proof_only(simulation.network.holds_only(allowed))
}

// After any script, take an attempt that the leader's group calls failed, with no warning. If that
// group may make changes and regroups right then, no panel goes on to commit that attempt or
// anything that's built on it, whatever the rest of the script does.
pub fn a_regroup_is_rid_of_what_failed(
  roster: Roster,
  script: [Instruction],
  leader: PanelId,
  rest: [Instruction],
) -> ProofOnly<Bool> {
  claim result

  var simulation = Simulation.new(roster)
  for instruction in script { _ = simulation.run(instruction) }

  spec before = simulation.network
  verdicts = simulation.network.verdicts()
  proof verdicts_show_entitlement(before, verdicts)
  verdict = verdicts.first_where(each => each.group.has(leader) and each.allows_change())
    else return proof_only(true)
  _ = simulation.run(:change(leader, :regroup, none))
  spec regrouped = simulation.network
  for instruction in rest {
    invariant simulation.network.follows(regrouped)

    _ = simulation.run(instruction)
  }

  spec last = simulation.network
  proof regroup_passes_over(before, regrouped, last, leader, verdict)
  proof_only(is_rid_of_failures(last, verdict))
}

pub spec fn is_rid_of_failures(network: Network, verdict: Verdict) -> Bool {
  every failure in verdict.failed {
    every _, panel in network.panels {
      (committed, round) = (panel.memory.committed, failure.attempt.round)
      verdict.carries_forward(failure)
        or not (committed.round == round or committed.is_built_on(round))
    }
  }
}

proof fn regroup_passes_over(
  was: Network,
  now: Network,
  later: Network,
  leader: PanelId,
  verdict: Verdict,
) {
  require was.wiring.is_on(leader), was.is_verdict_on(was.group_of(leader), verdict)
  require is_granted(now, was, leader, :regroup, none), later.follows(now)
  claim is_rid_of_failures(later, verdict)

  prove was.group_of(leader).has(leader)
  prove every failure in verdict.failed {
    every id, panel in later.panels {
      if not verdict.carries_forward(failure) {
        panel.memory.committed.round != failure.attempt.round
          and not panel.memory.committed.is_built_on(failure.attempt.round)
      }
    }
  } by {
    stays_passed_over(now, later, leader, id, failure.attempt.round)
  }
}

// After any script, once every panel has power and every link is repaired, they all commit the next
// change, wherever it's entered.
pub fn a_full_repair_always_helps(
  roster: Roster,
  script: [Instruction],
  leader: PanelId,
  change: Change,
) -> ProofOnly<Bool> {
  require leader < roster.names.size
  claim result

  var simulation = Simulation.new(roster)
  for instruction in script {
    invariant simulation.network.panels.size == roster.names.size

    _ = simulation.run(instruction)
  }

  _ = simulation.run(:on(simulation.network.everyone))
  prove every id in 0..roster.names.size { simulation.network.wiring.is_on(id) }
  _ = simulation.run(:join)
  spec repaired = simulation.network
  proof {
    prove every id in 0..roster.names.size { repaired.wiring.reaches(leader, id) }
    same_members(repaired.group_of(leader), repaired.everyone)
    everyone_is_entitled(repaired)
  }

  _ = simulation.run(:change(leader, change, none))
  prove is_granted(simulation.network, repaired, leader, change, none)
  prove simulation.network.wiring == repaired.wiring

  // Without this, the proof takes a long search.
  proof whole_group_commits(repaired, simulation.network, leader, change)
  proof_only(
    all_have_committed(simulation.network, repaired, change)
      and every id in 0..roster.names.size { simulation.network.wiring.is_on(id) }
  )
}

// The buildings go dark one by one, in any order that spares the top-ranked panel, and a change is
// entered there after each outage. Every change is committed by all the panels that still have
// power.
pub fn changes_go_on_as_panels_go_dark(
  roster: Roster,
  outages: [(PanelId, Change)],
) -> ProofOnly<Bool> {
  require not roster.names.is_empty(), outages.all(((panel, _)) => 0 < panel < roster.names.size)
  claim result

  var simulation = Simulation.new(roster)
  spec var are_all_committed = true
  for (panel, change) in outages {
    invariant are_all_committed
      and is_in_step(simulation.network, 0)
      and not simulation.is_automatic

    spec before = simulation.network
    outage = Instruction.off(Group.of([panel]))
    _ = simulation.run(outage)
    spec after = simulation.network
    proof one_outage_leaves_it_entitled(before, after, 0, outage, panel)
    _ = simulation.run(:change(0, change, none))
    proof change_brings_it_in_step(after, simulation.network, 0, change)
    spec are_all_committed =
      are_all_committed and all_have_committed(simulation.network, after, change)
  }

  proof_only(are_all_committed)
}

// After any script that leaves automatic regrouping on and nothing paused, a group that may make
// changes is settled.
pub fn automatic_regrouping_keeps_up(roster: Roster, script: [Instruction]) -> ProofOnly<Bool> {
  claim result

  var simulation = Simulation.new(roster)
  for instruction in script {
    // It starts off, and each instruction either restores this or leaves it true.
    invariant simulation.keeps_up()

    _ = simulation.run(instruction)
  }

  proof_only(simulation.keeps_up())
}

// After any script, everything is resumed and repaired, with automatic regrouping on. The buildings
// then go dark one by one, in any order that spares the top-ranked panel, with no change in
// between. All the panels that still have power commit the next change. Unless the script preferred
// a panel, the top-ranked one is the first that was named.
pub fn regroups_go_on_as_panels_go_dark(
  roster: Roster,
  script: [Instruction],
  outages: [PanelId],
  change: Change,
) -> ProofOnly<Bool> {
  require not roster.names.is_empty(), outages.all(panel => panel < roster.names.size)
  claim result

  var simulation = Simulation.new(roster)
  for done, instruction in script {
    invariant simulation.network.ranking.order.first() == 0
      or script[..done].any(each => each is :prefer(_))

    _ = simulation.run(instruction)
  }

  top = simulation.network.ranking.order[0]
  _ = simulation.run(:resume)
  _ = simulation.run(:auto(true))
  _ = simulation.run(:on(simulation.network.everyone))
  spec powered = simulation.network
  _ = simulation.run(:join)
  proof repair_brings_it_in_step(powered, simulation.network, top)
  outlasts = simulation.outlasts_the_others(top, outages, change)
  proof_only(outlasts and (top == 0 or script.any(each => each is :prefer(_))))
}

// Shuts off these panels one by one, but never the top-ranked one, and then enters a change there.
// It and every other panel that still has power commit the change.
fn Simulation.outlasts_the_others(
  edit self,
  top: PanelId,
  outages: [PanelId],
  change: Change,
) -> ProofOnly<Bool> {
  proved require @is_automatic and @network.in_flight.is_empty() and is_in_step(@network, top)
  claim result

  for panel in outages {
    invariant @is_automatic and @network.in_flight.is_empty() and is_in_step(@network, top)

    if panel == top { continue }
    spec before = @network
    outage = Instruction.off(Group.of([panel]))
    _ = @run(outage)
    proof outage_keeps_it_in_step(before, @network, top, outage, panel)
  }

  spec dark = @network
  proof in_step_is_entitled(dark, top)
  _ = @run(:change(top, change, none))
  proof change_brings_it_in_step(dark, @network, top, change)
  proof_only(all_have_committed(@network, dark, change) and @network.wiring.is_on(top))
}

// Every panel with power now has a newer timetable, with the change in it.
pub spec fn all_have_committed(now: Network, was: Network, change: Change) -> Bool {
  now.panels.size == was.panels.size and every id, panel in now.panels {
    timetable = panel.memory.committed.timetable
    not now.wiring.is_on(id)
      or (timetable.reflects(change)
        and timetable.version > was.panels[id].memory.committed.timetable.version)
  }
}

proof fn whole_group_commits(was: Network, now: Network, leader: PanelId, change: Change) {
  require was.group_of(leader) == was.everyone, now.panels.size == was.panels.size
  require is_granted(now, was, leader, change, none)
  claim all_have_committed(now, was, change)
}

// The panels with power are all linked, include the top-ranked one, and made the last change under
// a ranking that had it at the top.
spec fn is_in_step(network: Network, top: PanelId) -> Bool {
  some(panel) = network.panels.get(top) else return false
  last = panel.memory.committed
  network.wiring.is_on(top)
    and leads_all(network, top)
    and last.top_ranked == top
    and is_complete(last, network.memories())
    and every id: PanelId { last.group.has(id) == network.wiring.is_on(id) }
}

// The panel ranks first, and no split lies between it and any other.
spec fn leads_all(network: Network, top: PanelId) -> Bool {
  network.ranking.order.first() == top
    and every id in 0..network.panels.size { network.wiring.links(top, id) }
}

proof fn one_outage_leaves_it_entitled(
  was: Network,
  now: Network,
  top: PanelId,
  outage: Instruction,
  panel: PanelId,
) {
  require is_in_step(was, top), panel != top
  require outage is :off(dark) and every id in dark.members { id == panel }
  require keeps_disks(now, was), rewires(outage, was.wiring, now.wiring)
  claim is_entitled(now, top)

  last = was.panels[top].memory.committed
  survives_one_loss(last.group, top, now.group_of(top), panel)
  prove every id in now.group_of(top).members {
    now.memories()[id].committed == last and now.memories()[id].has_nothing_after(last.round)
  }
}

proof fn change_brings_it_in_step(was: Network, now: Network, top: PanelId, change: Change) {
  require was.wiring.is_on(top), leads_all(was, top)
  require is_granted(now, was, top, change, none),
    now.wiring == was.wiring,
    now.ranking == was.ranking
  claim is_in_step(now, top) and all_have_committed(now, was, change)
}

proof fn in_step_is_entitled(network: Network, top: PanelId) {
  require is_in_step(network, top)
  claim is_entitled(network, top)

  last = network.panels[top].memory.committed
  survives_one_loss(last.group, top, network.group_of(top), if top == 0 { 1 } else { 0 })
  prove every id in network.group_of(top).members {
    network.memories()[id].committed == last
      and network.memories()[id].has_nothing_after(last.round)
  }
}

proof fn repair_brings_it_in_step(was: Network, now: Network, top: PanelId) {
  require was.ranking.order.first() == top, every id in 0..was.panels.size { was.wiring.is_on(id) }
  require was.in_flight.is_empty(), plays_out(:join, true, was, now)
  claim is_in_step(now, top) and now.in_flight.is_empty()

  prove every between: Network {
    if carries_out(:join, was, between) and catches_up(between, now) { is_in_step(now, top) }
  } by {
    same_members(between.group_of(top), between.everyone)
    everyone_is_entitled(between)
    catching_up_brings_it_in_step(between, now, top)
  }
}

proof fn outage_keeps_it_in_step(
  was: Network,
  now: Network,
  top: PanelId,
  outage: Instruction,
  panel: PanelId,
) {
  require is_in_step(was, top), panel != top
  require outage is :off(dark) and every id in dark.members { id == panel }
  require was.in_flight.is_empty(), plays_out(outage, true, was, now)
  claim is_in_step(now, top) and now.in_flight.is_empty()

  prove every between: Network {
    if carries_out(outage, was, between) and catches_up(between, now) { is_in_step(now, top) }
  } by {
    one_outage_leaves_it_entitled(was, between, top, outage, panel)
    catching_up_brings_it_in_step(between, now, top)
  }
}

proof fn catching_up_brings_it_in_step(was: Network, now: Network, top: PanelId) {
  require is_entitled(was, top), leads_all(was, top)
  require was.in_flight.is_empty(), catches_up(was, now)
  claim is_in_step(now, top)

  if not is_up_to_date(was) { change_brings_it_in_step(was, now, top, :regroup) }
}
