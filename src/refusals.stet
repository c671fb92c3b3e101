// Why a timetable holds no change that was refused: each attempt adds just one change to a
// timetable that was attempted before it.
part of network

// No panel has committed or recorded a change that isn't among these. The same change can be
// entered twice, and be allowed only once, so they're counted.
pub spec fn Network.holds_only(self, changes: [Change]) -> Bool {
  every memory in @memories() {
    memory.committed.timetable.is_made_from(changes)
      and every setting in memory.committed.timetable.settings { changes.has(:set(setting)) }
      and every attempt in memory.attempts { attempt.timetable.is_made_from(changes) }
  }
}

pub proof fn holds_only_attempted(network: Network) {
  claim network.holds_only(network.attempted)

  prove every panel in network.panels { network.ledger.backs(panel.memory) }
  prove every panel in network.panels {
    every setting in panel.memory.committed.timetable.settings {
      network.attempted.has(:set(setting))
    }
  } by {
    prove panel.memory.committed.timetable.is_made_from(network.attempted)
    settings_were_entered(panel.memory.committed.timetable, network.attempted)
  }
}

// The change that the reaction attempts, if it's an attempt.
pub spec fn attempted_in(reaction: Reaction) -> [Change] {
  some(:attempt(attempt)) = reaction.message else return []
  if attempt.timetable.history.last() is some(change) { [change] } else { [] }
}

spec fn draws_only_on(ledger: Ledger, changes: [Change]) -> Bool {
  opaque
  ledger.installed.timetable.is_made_from(changes)
    and every _, proposal in ledger.proposals { proposal.session.timetable.is_made_from(changes) }
}

proof fn step_draws_on_attempted(ledger: Ledger, step: Step, attempted: [Change]) {
  require ledger.permits(step), draws_only_on(ledger, attempted)
  claim draws_only_on(ledger.after(step), attempted + attempted_in(step.reaction))

  some(proposal) = step.proposal() else return
  parent = proposal.verdict.newest()
  prove every report in proposal.reports { ledger.accepts(report, proposal.session.round) }
  prove ledger.is_proposed(parent)
  prove proposal.session.timetable.history == parent.timetable.history + attempted_in(step.reaction)
  prove proposal.session.timetable.is_made_from(attempted + attempted_in(step.reaction))
}
