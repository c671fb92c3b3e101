// What holds of a whole run of the command. These functions are proved, and never called.
part of simulation

// After any script, a panel's timetable and attempts hold a change at most as many times as it was
// entered in a group that was entitled to it. So one that was refused never takes effect. An
// instruction that may start an automatic regroup counts as entering one.
pub fn refused_changes_never_take_effect(roster: Roster, script: [Instruction]) -> ProofOnly<Bool> {
  claim result

  var simulation = Simulation.new(roster)
  spec var allowed: [Change] = []
  for instruction in script {
    invariant every change: Change {
      simulation.network.attempted.count_of(change) <= allowed.count_of(change)
    }

    spec allowed += allowed_by(instruction, simulation.network)
    _ = simulation.run(instruction)
    spec allowed += if may_regroup(instruction, simulation.is_automatic) {
      [Change.regroup]
    } else {
      []
    }
  }

  proof holds_only_attempted(simulation.network)
  proof_only(simulation.network.holds_only(allowed))
}

// After any script, once every panel has power and every link is repaired, they all commit the next
// change, wherever it's entered.
pub fn a_full_repair_always_helps(
  roster: Roster,
  script: [Instruction],
  leader: PanelId,
  change: Change,
) -> ProofOnly<Bool> {
  require leader < roster.names.size
  claim result

  var simulation = Simulation.new(roster)
  for instruction in script {
    invariant simulation.network.panels.size == roster.names.size

    _ = simulation.run(instruction)
  }

  _ = simulation.run(:on(simulation.network.everyone))
  prove every id in 0..roster.names.size { simulation.network.wiring.is_on(id) }
  _ = simulation.run(:join)
  spec repaired = simulation.network
  proof {
    prove every id in 0..roster.names.size { repaired.wiring.reaches(leader, id) }
    same_members(repaired.group_of(leader), repaired.everyone)
    everyone_is_entitled(repaired)
  }

  _ = simulation.run(:change(leader, change, none))
  prove is_granted(simulation.network, repaired, leader, change, none)
  prove simulation.network.wiring == repaired.wiring
  proof_only(
    all_have_committed(simulation.network, repaired, change)
      and every id in 0..roster.names.size { simulation.network.wiring.is_on(id) }
  )
}

// The buildings go dark one by one, in any order that spares the top-ranked panel, and a change is
// entered there after each outage. Every change is committed by all the panels that still have
// power.
pub fn changes_go_on_as_panels_go_dark(
  roster: Roster,
  outages: [(PanelId, Change)],
) -> ProofOnly<Bool> {
  require not roster.names.is_empty(), outages.all(((panel, _)) => 0 < panel < roster.names.size)
  claim result

  var simulation = Simulation.new(roster)
  spec var are_all_committed = true
  for (panel, change) in outages {
    invariant are_all_committed and is_in_step(simulation.network) and not simulation.is_automatic

    spec before = simulation.network
    outage = Instruction.off(Group.of([panel]))
    _ = simulation.run(outage)
    spec after = simulation.network
    proof one_outage_leaves_it_entitled(before, after, outage, panel)
    _ = simulation.run(:change(0, change, none))
    proof change_brings_it_in_step(after, simulation.network, change)
    spec are_all_committed =
      are_all_committed and all_have_committed(simulation.network, after, change)
  }

  proof_only(are_all_committed)
}

// After any script that leaves automatic regrouping on and nothing paused, a group that may make
// changes is settled.
pub fn automatic_regrouping_keeps_up(roster: Roster, script: [Instruction]) -> ProofOnly<Bool> {
  claim result

  var simulation = Simulation.new(roster)
  for instruction in script {
    // It starts off, and each instruction either restores this or leaves it true.
    invariant simulation.keeps_up()

    _ = simulation.run(instruction)
  }

  proof_only(simulation.keeps_up())
}

// After any script, everything is resumed and repaired, with automatic regrouping on. The buildings
// then go dark one by one, in any order that spares the top-ranked panel, with no change in
// between. All the panels that still have power commit the next change.
pub fn regroups_go_on_as_panels_go_dark(
  roster: Roster,
  script: [Instruction],
  outages: [PanelId],
  change: Change,
) -> ProofOnly<Bool> {
  require not roster.names.is_empty(), outages.all(panel => 0 < panel < roster.names.size)
  claim result

  var simulation = Simulation.new(roster)
  for instruction in script {
    invariant simulation.network.panels.size == roster.names.size

    _ = simulation.run(instruction)
  }

  _ = simulation.run(:resume)
  _ = simulation.run(:auto(true))
  _ = simulation.run(:on(simulation.network.everyone))
  spec powered = simulation.network
  _ = simulation.run(:join)
  proof repair_brings_it_in_step(powered, simulation.network)
  for panel in outages {
    invariant simulation.is_automatic and simulation.network.in_flight.is_empty()
    invariant is_in_step(simulation.network)

    spec before = simulation.network
    outage = Instruction.off(Group.of([panel]))
    _ = simulation.run(outage)
    proof outage_keeps_it_in_step(before, simulation.network, outage, panel)
  }

  spec dark = simulation.network
  proof in_step_is_entitled(dark)
  _ = simulation.run(:change(0, change, none))
  proof change_brings_it_in_step(dark, simulation.network, change)
  proof_only(
    all_have_committed(simulation.network, dark, change) and simulation.network.wiring.is_on(0)
  )
}

// Every panel with power now has a newer timetable, with the change in it.
pub spec fn all_have_committed(now: Network, was: Network, change: Change) -> Bool {
  now.panels.size == was.panels.size and every id, panel in now.panels {
    timetable = panel.memory.committed.timetable
    not now.wiring.is_on(id)
      or (timetable.reflects(change)
        and timetable.version > was.panels[id].memory.committed.timetable.version)
  }
}

// The panels with power are all linked, include the top-ranked one, and made the last change.
spec fn is_in_step(network: Network) -> Bool {
  some(top) = network.panels.first() else return false
  last = top.memory.committed
  network.wiring.is_on(0)
    and is_complete(last, network.memories())
    and every id: PanelId { last.group.has(id) == network.wiring.is_on(id) }
    and every id in 0..network.panels.size { network.wiring.links(0, id) }
}

proof fn one_outage_leaves_it_entitled(
  was: Network,
  now: Network,
  outage: Instruction,
  panel: PanelId,
) {
  require is_in_step(was), panel != 0
  require outage is :off(dark) and every id in dark.members { id == panel }
  require keeps_disks(now, was), rewires(outage, was.wiring, now.wiring)
  claim is_entitled(now, 0)

  last = was.panels[0].memory.committed
  survives_one_loss(last.group, last.top_ranked, now.group_of(0), panel)
  prove every id in now.group_of(0).members {
    now.memories()[id].committed == last and now.memories()[id].has_nothing_after(last.round)
  }
}

proof fn change_brings_it_in_step(was: Network, now: Network, change: Change) {
  require was.wiring.is_on(0), every id in 0..was.panels.size { was.wiring.links(0, id) }
  require is_granted(now, was, 0, change, none), now.wiring == was.wiring
  claim is_in_step(now) and all_have_committed(now, was, change)
}

proof fn in_step_is_entitled(network: Network) {
  require is_in_step(network)
  claim is_entitled(network, 0)

  last = network.panels[0].memory.committed
  survives_one_loss(last.group, last.top_ranked, network.group_of(0), 1)
  prove every id in network.group_of(0).members {
    network.memories()[id].committed == last
      and network.memories()[id].has_nothing_after(last.round)
  }
}

proof fn repair_brings_it_in_step(was: Network, now: Network) {
  require not was.panels.is_empty(), every id in 0..was.panels.size { was.wiring.is_on(id) }
  require was.in_flight.is_empty(), plays_out(:join, true, was, now)
  claim is_in_step(now) and now.in_flight.is_empty()

  prove every between: Network {
    if carries_out(:join, was, between) and catches_up(between, now) { is_in_step(now) }
  } by {
    same_members(between.group_of(0), between.everyone)
    everyone_is_entitled(between)
    catching_up_brings_it_in_step(between, now)
  }
}

proof fn outage_keeps_it_in_step(was: Network, now: Network, outage: Instruction, panel: PanelId) {
  require is_in_step(was), panel != 0
  require outage is :off(dark) and every id in dark.members { id == panel }
  require was.in_flight.is_empty(), plays_out(outage, true, was, now)
  claim is_in_step(now) and now.in_flight.is_empty()

  prove every between: Network {
    if carries_out(outage, was, between) and catches_up(between, now) { is_in_step(now) }
  } by {
    one_outage_leaves_it_entitled(was, between, outage, panel)
    catching_up_brings_it_in_step(between, now)
  }
}

proof fn catching_up_brings_it_in_step(was: Network, now: Network) {
  require is_entitled(was, 0), every id in 0..was.panels.size { was.wiring.links(0, id) }
  require was.in_flight.is_empty(), catches_up(was, now)
  claim is_in_step(now)

  if not is_up_to_date(was) {
    prove has_regrouped(was, now, 0)
    change_brings_it_in_step(was, now, :regroup)
  }
}
