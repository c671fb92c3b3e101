// What holds of a whole run of the command. These functions are proved, and never called.
part of simulation

// After any script, a panel's timetable and attempts hold a change at most as many times as it was
// entered in a group that was entitled to it. So one that was refused never takes effect.
pub fn refused_changes_never_take_effect(roster: Roster, script: [Instruction]) -> ProofOnly<Bool> {
  claim result

  var simulation = Simulation.new(roster)
  spec var allowed: [Setting] = []
  for instruction in script {
    invariant simulation.network.attempted == allowed

    spec allowed += allowed_by(instruction, simulation.network)
    _ = simulation.run(instruction)
  }

  proof holds_only_attempted(simulation.network)
  proof_only(simulation.network.holds_only(allowed))
}
