// Why the promises in going_dark.stet hold. A network that's in step can lose any one panel but the
// top-ranked one, and the change or the regroup that follows brings it in step again.
part of simulation

// Shuts off these panels one by one, but never the top-ranked one, and then enters a change there.
// It and every other panel that still has power commit the change.
fn Simulation.outlasts_the_others(
  edit self,
  top: PanelId,
  outages: [PanelId],
  change: Change,
) -> ProofOnly<Bool> {
  proved require @is_automatic and @network.in_flight.is_empty() and is_in_step(@network, top)
  claim result

  for panel in outages {
    invariant @is_automatic and @network.in_flight.is_empty() and is_in_step(@network, top)

    if panel == top { continue }
    spec before = @network
    outage = Instruction.off(Group.of([panel]))
    _ = @run(outage)
    proof outage_keeps_it_in_step(before, @network, top, outage, panel)
  }

  spec dark = @network
  proof in_step_is_entitled(dark, top)
  _ = @run(:change(top, change, none))
  proof change_brings_it_in_step(dark, @network, top, change)
  proof_only(all_have_committed(@network, dark, change) and @network.wiring.is_on(top))
}

// With automatic regrouping on, the instruction has left every panel on and connected. All of them
// together may always make a change, so they regroup if they need to.
proof fn whole_network_falls_in_step(
  was: Network,
  now: Network,
  top: PanelId,
  instruction: Instruction,
) {
  require was.in_flight.is_empty(), instruction is :join | :prefer(_)
  require plays_out(instruction, true, was, now), now.ranking.order.first() == top
  require every id in 0..now.panels.size { now.wiring.reaches(top, id) }
  claim is_in_step(now, top) and now.in_flight.is_empty()

  prove every between: Network {
    if carries_out(instruction, was, between) and catches_up(between, now) { is_in_step(now, top) }
  } by {
    same_members(between.group_of(top), between.everyone)
    everyone_is_entitled(between)
    catching_up_brings_it_in_step(between, now, top)
  }
}

proof fn outage_keeps_it_in_step(
  was: Network,
  now: Network,
  top: PanelId,
  outage: Instruction,
  panel: PanelId,
) {
  require is_in_step(was, top), panel != top
  require outage is :off(dark) and every id in dark.members { id == panel }
  require was.in_flight.is_empty(), plays_out(outage, true, was, now)
  claim is_in_step(now, top) and now.in_flight.is_empty()

  prove every between: Network {
    if carries_out(outage, was, between) and catches_up(between, now) { is_in_step(now, top) }
  } by {
    one_outage_leaves_it_entitled(was, between, top, outage, panel)
    catching_up_brings_it_in_step(between, now, top)
  }
}

proof fn catching_up_brings_it_in_step(was: Network, now: Network, top: PanelId) {
  require is_entitled(was, top), ranks_first_with_no_split(was, top)
  require was.in_flight.is_empty(), catches_up(was, now)
  claim is_in_step(now, top)

  if not is_up_to_date(was) { change_brings_it_in_step(was, now, top, :regroup) }
}

proof fn change_brings_it_in_step(was: Network, now: Network, top: PanelId, change: Change) {
  require was.wiring.is_on(top), ranks_first_with_no_split(was, top)
  require is_granted(now, was, top, change, none),
    now.wiring == was.wiring,
    now.ranking == was.ranking
  claim is_in_step(now, top) and all_have_committed(now, was, change)

  same_members(now.group_of(top), was.group_of(top))
  prove every attempt: Session {
    if is_attempt_at(attempt, was, top, change) and is_complete(attempt, now.memories()) {
      is_in_step(now, top) and all_have_committed(now, was, change)
    }
  } by {
    complete_is_settled(now, attempt)
  }
}

proof fn one_outage_leaves_it_entitled(
  was: Network,
  now: Network,
  top: PanelId,
  outage: Instruction,
  panel: PanelId,
) {
  require is_in_step(was, top), panel != top
  require outage is :off(dark) and every id in dark.members { id == panel }
  require keeps_disks(now, was), rewires(outage, was.wiring, now.wiring)
  claim is_entitled(now, top)

  last = was.panels[top].memory.committed
  survives_one_loss(last.group, top, now.group_of(top), panel)
  prove every id in now.group_of(top).members {
    now.memories()[id].committed == last and now.memories()[id].has_nothing_after(last.round)
  }
}

// The group has all of the one that made the last change, and remembers no attempt.
proof fn in_step_is_entitled(network: Network, top: PanelId) {
  require is_in_step(network, top)
  claim is_entitled(network, top)
}
