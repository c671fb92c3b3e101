// Why a failed attempt has a warning just if the next change would build on it, and why a change
// is rid of the others for good.
part of network

// The warning is there exactly when the newest unresolved attempt was built on the failed one.
pub proof fn warnings_are_exact(network: Network, verdict: Verdict, failure: FailedAttempt) {
  require network.is_verdict_on(verdict.group, verdict), verdict.failed.has(failure)
  claim verdict.carries_forward(failure) == verdict.newest().is_built_on(failure.attempt.round)
  claim if verdict.unresolved.is_empty() { not verdict.carries_forward(failure) }

  prove every panel in network.panels { network.ledger.backs(panel.memory) }
  prove network.ledger.describes(network.panels[failure.witness])
  prove not network.ledger.is_decided(failure.attempt)

  lineage_is_complete(network.ledger, verdict.newest(), failure.attempt)
  ancestors_are_older(network.ledger, verdict.newest(), failure.attempt.round)
}

// A lineage only leaves out the ancestors that were decided.
proof fn lineage_is_complete(ledger: Ledger, session: Session, attempt: Session) {
  require ledger.is_valid(), ledger.is_proposed(session)
  require ledger.is_proposed(attempt), not ledger.is_decided(attempt)
  decreases (session.round.number, session.round.leader)
  claim session.lineage.lists(attempt.round) == session.is_built_on(attempt.round)

  if session == ledger.installed { return }
  proposal = ledger.proposals[session.round]
  prove ledger.justifies(proposal)
  prove ledger.is_decided(proposal.verdict.committed)
  lineage_is_complete(ledger, proposal.verdict.newest(), attempt)
  ancestors_are_older(ledger, proposal.verdict.newest(), attempt.round)
}

// The attempt comes after each one that its group's verdict calls failed with no warning, and isn't
// built on any of them.
pub spec fn Network.is_cleared_by(self, attempt: Session) -> Bool {
  opaque
  every verdict: Verdict {
    not @is_verdict_on(attempt.group, verdict) or every failure in verdict.failed {
      verdict.carries_forward(failure) or attempt.passes_over(failure.attempt.round)
    }
  }
}

// The leader's verdict may have come from the same reports in another order.
pub proof fn attempt_clears_failures(
  start: Network,
  gathered: Network,
  leader: PanelId,
  verdict: Verdict,
  attempt: Session,
) {
  require gathered.memories() == start.memories(), leader < gathered.panels.size
  require gathered.panels[leader].task is :gathering(gathering)
    and gathering.round == attempt.round
    and are_reports_of(attempt.group, start.memories(), gathering.reports)
    and verdict.is_drawn_from(gathering.reports)
  require every id in attempt.group.members {
    id < gathered.panels.size and gathered.panels[id].promised <= attempt.round
  }

  require attempt.ancestors == verdict.newest().ancestors + [verdict.newest().round]
  claim start.is_cleared_by(attempt)

  :gathering(gathering) = gathered.panels[leader].task else return
  prove every panel in gathered.panels { gathered.ledger.backs(panel.memory) }
  prove gathered.ledger.describes(gathered.panels[leader])
  prove every report in gathering.reports {
    every kept in report.memory.attempts { kept.round < attempt.round }
  }

  prove every shown: Verdict {
    every failure in shown.failed {
      if start.is_verdict_on(attempt.group, shown) and not shown.carries_forward(failure) {
        attempt.passes_over(failure.attempt.round)
      }
    }
  } by {
    failure_is_left_out(start, attempt.group, shown, failure, verdict, gathering.reports)
  }
}

proof fn failure_is_left_out(
  network: Network,
  group: Group,
  shown: Verdict,
  failure: FailedAttempt,
  verdict: Verdict,
  reports: [Report],
) {
  require network.is_verdict_on(group, shown),
    shown.failed.has(failure),
    not shown.carries_forward(failure)
  require are_reports_of(group, network.memories(), reports), verdict.is_drawn_from(reports)
  claim is_remembered(failure.attempt, reports)
  claim verdict.newest().round != failure.attempt.round
  claim not verdict.newest().is_built_on(failure.attempt.round)

  ours = network.reports_of(group)
  prove every report in ours { reports.has(report) }
  prove every report in reports { ours.has(report) }
  prove every report in ours { network.ledger.backs(report.memory) }
  verdict_is_fair(network, group, ours, shown)
  warnings_are_exact(network, shown, failure)
  same_newest(network.ledger, shown, ours, verdict, reports)
  prove network.ledger.is_proposed(failure.attempt) and network.ledger.is_proposed(shown.newest())
}

proof fn same_newest(
  ledger: Ledger,
  one: Verdict,
  ours: [Report],
  other: Verdict,
  theirs: [Report],
) {
  require one.is_drawn_from(ours), other.is_drawn_from(theirs)
  require every report in ours { theirs.has(report) }, every report in theirs { ours.has(report) }
  require ledger.is_valid(), every report in ours { ledger.backs(report.memory) }
  claim one.newest() == other.newest()

  stays_unresolved(ledger, one, ours, other, theirs)
  stays_unresolved(ledger, other, theirs, one, ours)
}

proof fn stays_unresolved(
  ledger: Ledger,
  one: Verdict,
  ours: [Report],
  other: Verdict,
  theirs: [Report],
) {
  require one.is_drawn_from(ours), other.is_drawn_from(theirs), one.committed == other.committed
  require every report in ours { theirs.has(report) }, every report in theirs { ours.has(report) }
  require ledger.is_valid(), every report in ours { ledger.backs(report.memory) }
  claim every attempt in one.unresolved {
    ledger.is_proposed(attempt) and other.unresolved.has(attempt)
  }

  prove every attempt in other.unresolved { ledger.is_proposed(attempt) }
  prove every failure in other.failed { ledger.is_proposed(failure.attempt) }
  prove every attempt in one.unresolved {
    ledger.is_proposed(attempt) and is_listed(attempt.round, other.unresolved, other.failed)
  }
}

// Once a panel has committed a session that passes over a round, no panel ever commits that round's
// attempt, or anything that's built on it.
pub proof fn stays_passed_over(now: Network, later: Network, a: PanelId, b: PanelId, round: Round) {
  require later.follows(now), a < now.panels.size, b < later.panels.size
  require now.panels[a].memory.committed.passes_over(round)

  spec committed = later.panels[b].memory.committed
  claim committed.round != round and not committed.is_built_on(round)

  first = now.panels[a].memory.committed
  prove now.ledger.is_decided(first) and later.ledger.is_decided(committed)
  prove later.ledger.is_decided(first)
  ancestors_are_older(later.ledger, committed, round)
  if first.round < committed.round { shares_ancestors(later.ledger, first, committed, round) }
  if round <= committed.round < first.round {
    shares_ancestors(later.ledger, committed, first, round)
  }
}

// Up to a decided session, every later attempt has just that one's ancestry.
proof fn shares_ancestors(ledger: Ledger, decided: Session, later: Session, round: Round) {
  require ledger.is_valid(), ledger.is_decided(decided), ledger.is_proposed(later)
  require round <= decided.round < later.round
  decreases (later.round.number, later.round.leader)
  claim later.is_built_on(round) == (round == decided.round or decided.is_built_on(round))

  proposal = ledger.proposals[later.round]
  prove ledger.justifies(proposal)
  parent = proposal.verdict.newest()
  prove ledger.is_proposed(parent)
  if proposal.verdict.committed.round <= decided.round {
    hears_of(ledger, proposal.verdict, proposal.reports, decided)
  }

  if decided.round < parent.round { shares_ancestors(ledger, decided, parent, round) }
}

proof fn ancestors_are_older(ledger: Ledger, session: Session, round: Round) {
  require ledger.is_valid(), ledger.is_proposed(session)
  decreases (session.round.number, session.round.leader)
  claim if session.is_built_on(round) { round < session.round }

  if session == ledger.installed { return }
  proposal = ledger.proposals[session.round]
  prove ledger.justifies(proposal)
  ancestors_are_older(ledger, proposal.verdict.newest(), round)
}
