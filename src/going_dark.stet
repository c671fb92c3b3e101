// Three promises that the buildings can go dark one by one, and a change is still committed. Like
// those in runs.stet, they are proved and never called. going_dark_lemmas.stet has the argument.
part of simulation

// The buildings go dark one by one, in any order that spares the top-ranked panel, and a change is
// entered there after each outage. Every change is committed by all the panels that still have
// power.
pub fn changes_go_on_as_panels_go_dark(
  roster: Roster,
  outages: [(PanelId, Change)],
) -> ProofOnly<Bool> {
  require not roster.names.is_empty(), outages.all(((panel, _)) => 0 < panel < roster.names.size)
  claim result

  var simulation = Simulation.new(roster)

  // The panels start in step, since timetable 0 counts as decided by them all.
  proof same_members(simulation.network.group_of(0), simulation.network.everyone)
  spec var are_all_committed = true
  for (panel, change) in outages {
    invariant are_all_committed
      and is_in_step(simulation.network, 0)
      and not simulation.is_automatic

    spec before = simulation.network
    outage = Instruction.off(Group.of([panel]))
    _ = simulation.run(outage)
    spec after = simulation.network
    proof one_outage_leaves_it_entitled(before, after, 0, outage, panel)
    _ = simulation.run(:change(0, change, none))
    proof change_brings_it_in_step(after, simulation.network, 0, change)
    spec are_all_committed =
      are_all_committed and all_have_committed(simulation.network, after, change)
  }

  proof_only(are_all_committed)
}

// After any script, everything is resumed and repaired, with automatic regrouping on. The buildings
// then go dark one by one, in any order that spares the top-ranked panel, with no change in
// between. All the panels that still have power commit the next change. Unless the script preferred
// a panel, the top-ranked one is the first that was named.
pub fn regroups_go_on_as_panels_go_dark(
  roster: Roster,
  script: [Instruction],
  outages: [PanelId],
  change: Change,
) -> ProofOnly<Bool> {
  require not roster.names.is_empty(), outages.all(panel => panel < roster.names.size)
  claim result

  var simulation = Simulation.new(roster)
  for done, instruction in script {
    invariant simulation.network.ranking.order.first() == 0
      or script[..done].any(each => each is :prefer(_))

    _ = simulation.run(instruction)
  }

  top = simulation.network.ranking.order[0]

  // Without this, the proof takes a long search.
  prove simulation.network.ranking.order.has(top) and top < simulation.network.panels.size
  _ = simulation.run(:resume)
  _ = simulation.run(:auto(true))
  _ = simulation.run(:on(simulation.network.everyone))
  spec powered = simulation.network
  _ = simulation.run(:join)
  proof whole_network_falls_in_step(powered, simulation.network, top, :join)
  outlasts = simulation.outlasts_the_others(top, outages, change)
  proof_only(outlasts and (top == 0 or script.any(each => each is :prefer(_))))
}

// If all the buildings are on and connected, with automatic regrouping on and nothing paused, any
// panel can be preferred. The others can then go dark one by one, in any order, and it commits the
// next change.
pub fn a_preferred_panel_outlasts_the_others(
  roster: Roster,
  script: [Instruction],
  preferred: PanelId,
  outages: [PanelId],
  change: Change,
) -> ProofOnly<Bool> {
  require preferred < roster.names.size, outages.all(panel => panel < roster.names.size)
  claim result

  var simulation = Simulation.new(roster)
  for instruction in script {
    invariant simulation.network.panels.size == roster.names.size

    _ = simulation.run(instruction)
  }

  is_whole =
    simulation.network.everyone.members.all(id => simulation.network.wiring.carries(preferred, id))
  if not (is_whole and simulation.is_automatic and simulation.network.in_flight.is_empty()) {
    return proof_only(true)
  }

  spec before = simulation.network
  _ = simulation.run(:prefer(preferred))
  proof whole_network_falls_in_step(before, simulation.network, preferred, :prefer(preferred))
  simulation.outlasts_the_others(preferred, outages, change)
}
