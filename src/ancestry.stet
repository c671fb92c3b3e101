// Why a failed attempt has a warning just if the next change would build on it.
part of network

// The warning is there exactly when the newest unresolved attempt was built on the failed one.
pub proof fn warnings_are_exact(network: Network, verdict: Verdict, failure: FailedAttempt) {
  require network.is_verdict_on(verdict.group, verdict), verdict.failed.has(failure)
  claim verdict.carries_forward(failure) == verdict.newest().is_built_on(failure.attempt.round)
  claim if verdict.unresolved.is_empty() { not verdict.carries_forward(failure) }

  prove every panel in network.panels { network.ledger.backs(panel.memory) }
  prove network.ledger.describes(network.panels[failure.witness])
  prove not network.ledger.is_decided(failure.attempt)

  lineage_is_complete(network.ledger, verdict.newest(), failure.attempt)
}

// A lineage only leaves out the ancestors that were decided.
proof fn lineage_is_complete(ledger: Ledger, session: Session, attempt: Session) {
  require ledger.is_valid(), ledger.is_proposed(session)
  require ledger.is_proposed(attempt), not ledger.is_decided(attempt)
  decreases (session.round.number, session.round.leader)
  claim session.lineage.lists(attempt.round) == session.is_built_on(attempt.round)
  claim if session.is_built_on(attempt.round) { attempt.round < session.round }

  if session == ledger.installed { return }
  proposal = ledger.proposals[session.round]
  prove ledger.justifies(proposal)
  prove ledger.is_decided(proposal.verdict.committed)
  prove ledger.is_proposed(proposal.verdict.newest())
  lineage_is_complete(ledger, proposal.verdict.newest(), attempt)
}
