// When a group is entitled to a change, said of the panels' memories and without Verdict's helpers.
part of network

pub spec fn Network.memories(self) -> [Memory] { @panels.map(panel => panel.memory) }

pub spec fn Network.group_of(self, panel: PanelId) -> Group {
  claim if @wiring.is_on(panel) { @wiring.is_group_of(panel, result) }

  @everyone.only(other => @wiring.reaches(panel, other))
}

// The panel has power, and the group that it can reach meets rules 3 and 4.
pub spec fn is_entitled(network: Network, leader: PanelId) -> Bool {
  network.wiring.is_on(leader) and may_change(network.group_of(leader), network.memories())
}

// Rules 3 and 4 of NOTES.md. `memories` has every panel's.
pub spec fn may_change(group: Group, memories: [Memory]) -> Bool {
  opaque
  if group.members.any(id => id >= memories.size) { return false }
  every id in group.members {
    last = memories[id].committed
    (group.satisfies(last.group, last.top_ranked)
        or any other in group.members { memories[other].committed.round > last.round })
      and every attempt in memories[id].attempts {
        group.satisfies(attempt.group, attempt.top_ranked)
          or any other in group.members { resolves(other, memories[other], attempt) }
      }
  }
}

// The panel has committed the attempt or a later change, or was needed and never recorded it.
pub spec fn resolves(id: PanelId, memory: Memory, attempt: Session) -> Bool {
  memory.committed.round >= attempt.round
    or (attempt.group.has(id) and every kept in memory.attempts { kept.round != attempt.round })
}

// Just the group has reported, in any order, and each member told what it remembers now.
pub spec fn are_reports_of(group: Group, memories: [Memory], reports: [Report]) -> Bool {
  every report in reports {
    group.has(report.from) and memories.get(report.from) == report.memory
  }
    and every id in group.members {
      any report in reports { report.from == id }
    }
}

// So the verdict that the command explains is the one that a leader in that group would reach.
pub proof fn verdict_is_fair(network: Network, group: Group, reports: [Report], verdict: Verdict) {
  require are_reports_of(group, network.memories(), reports), verdict.is_drawn_from(reports)
  claim verdict.group == group
  claim verdict.is_satisfied() == may_change(group, network.memories())

  same_members(verdict.group, group)
  if verdict.is_satisfied() {
    allowed_is_entitled(network.ledger, network.memories(), reports, verdict)
  }

  if may_change(group, network.memories()) {
    entitled_is_allowed(network.memories(), reports, verdict)
  }
}

proof fn allowed_is_entitled(
  ledger: Ledger,
  memories: [Memory],
  reports: [Report],
  verdict: Verdict,
) {
  require are_reports_of(verdict.group, memories, reports), verdict.is_drawn_from(reports)
  require ledger.is_valid(), every report in reports { ledger.backs(report.memory) }
  require verdict.is_satisfied()
  claim may_change(verdict.group, memories)

  group = verdict.group
  prove every report in reports {
    report.memory.committed == verdict.committed or any other in group.members {
      memories[other].committed.round > report.memory.committed.round
    }
  }

  prove every failure in verdict.failed {
    ledger.is_proposed(failure.attempt)
      and any other in group.members { resolves(other, memories[other], failure.attempt) }
  }

  prove every attempt in verdict.unresolved { ledger.is_proposed(attempt) }
  prove every report in reports {
    every attempt in report.memory.attempts {
      verdict.unresolved.has(attempt)
        or any other in group.members { resolves(other, memories[other], attempt) }
    }
  }
}

proof fn entitled_is_allowed(memories: [Memory], reports: [Report], verdict: Verdict) {
  require are_reports_of(verdict.group, memories, reports), verdict.is_drawn_from(reports)
  require may_change(verdict.group, memories)
  claim verdict.is_satisfied()

  group = verdict.group
  prove every attempt in verdict.unresolved {
    every id in group.members { not resolves(id, memories[id], attempt) }
  }
}

// No run can lock the panels out for good: all of them together may always make a change.
pub proof fn everyone_is_entitled(network: Network) {
  require not network.panels.is_empty()
  claim may_change(network.everyone, network.memories())

  prove every panel in network.panels { network.ledger.backs(panel.memory) }
  prove every session: Session {
    if network.ledger.is_proposed(session) {
      network.everyone.satisfies(session.group, session.top_ranked)
    }
  } by {
    everyone_satisfies(network, session)
  }
}

proof fn everyone_satisfies(network: Network, session: Session) {
  require not network.panels.is_empty(), network.ledger.is_proposed(session)
  claim network.everyone.satisfies(session.group, session.top_ranked)

  prove network.everyone.has(0)

  if session != network.ledger.installed {
    prove network.ledger.justifies(network.ledger.proposals[session.round])
  }

  prove not session.group.members.is_empty()
  prove every id in session.group.members { network.everyone.has(id) }
}
