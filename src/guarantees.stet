// What holds for any number of panels, whatever happens to their power, wiring and messages.
part of network

// It could be a later state of the same network. Every method of Network claims this of its result,
// and by `follows_in_turn` it then holds after any series of them.
pub spec fn Network.follows(self, earlier: Network) -> Bool {
  @panels.size == earlier.panels.size
    and every session: Session {
      not earlier.ledger.is_decided(session) or @ledger.is_decided(session)
    }
    and every session: Session {
      not earlier.ledger.is_proposed(session) or @ledger.is_proposed(session)
    }
    and every id, panel in @panels {
      panel.memory.committed.round >= earlier.panels[id].memory.committed.round
    }
}

pub proof fn follows_in_turn(first: Network, second: Network, third: Network) {
  require second.follows(first), third.follows(second)
  claim third.follows(first)
}

// Take what one panel has committed at one time, and what any panel has committed at the same or a
// later time. If the two have the same version, they are the same change by the same group.
// Otherwise the higher version builds on the lower.
pub proof fn one_line_of_timetables(earlier: Network, later: Network, a: PanelId, b: PanelId) {
  require later.follows(earlier), a < earlier.panels.size, b < later.panels.size

  spec one = earlier.panels[a].memory.committed
  spec other = later.panels[b].memory.committed
  claim if one.timetable.version == other.timetable.version { one == other }
  claim if one.timetable.version < other.timetable.version {
    other.timetable.builds_on(one.timetable)
  }

  claim if one.timetable.version > other.timetable.version {
    one.timetable.builds_on(other.timetable)
  }

  prove earlier.ledger.is_decided(one) and later.ledger.is_decided(other)
  prove later.ledger.is_decided(one)
  if one.round < other.round { builds_on_decided(later.ledger, one, other) }
  if other.round < one.round { builds_on_decided(later.ledger, other, one) }
}

// No panel ever goes back to an older timetable, or drops a change that it has committed.
pub proof fn nothing_is_undone(earlier: Network, later: Network, panel: PanelId) {
  require later.follows(earlier), panel < earlier.panels.size

  spec was = earlier.panels[panel].memory.committed
  spec now = later.panels[panel].memory.committed
  claim now.timetable.builds_on(was.timetable)

  if was.round < now.round { builds_on_decided(later.ledger, was, now) }
}

// At any moment, two groups that may both make a change have a panel in common.
pub proof fn one_deciding_group(
  network: Network,
  a: Group,
  ours: Verdict,
  b: Group,
  theirs: Verdict,
) {
  require network.is_verdict_on(a, ours), network.is_verdict_on(b, theirs)
  require ours.allows_change(), theirs.allows_change()
  claim any panel in a.members { b.has(panel) }

  common = if ours.committed.round > theirs.committed.round {
    ours.committed
  } else {
    theirs.committed
  }

  tells_all(network, a, ours, common.round)
  tells_all(network, b, theirs, common.round)
  hears_of(network.ledger, ours, network.reports_of(a), common)
  hears_of(network.ledger, theirs, network.reports_of(b), common)
  successors_overlap(ours.group, theirs.group, common.group, common.top_ranked)
}

proof fn tells_all(network: Network, group: Group, verdict: Verdict, up_to: Round) {
  require network.is_verdict_on(group, verdict), verdict.is_satisfied()
  claim network.ledger.supports(verdict, network.reports_of(group), up_to)
  claim network.ledger.is_decided(verdict.committed)
  claim every panel in verdict.group.members { group.has(panel) }
}

// An attempt or a commit only goes to panels that have already promised its round, and no other
// session has that round.
pub proof fn was_promised(network: Network, at: Size, session: Session) {
  require at < network.in_flight.size, network.in_flight[at].to < network.panels.size
  require network.in_flight[at].message == :attempt(session)
    or network.in_flight[at].message == :commit(session)

  spec recipient = network.panels[network.in_flight[at].to]
  claim session.round <= recipient.promised
  claim if recipient.memory.committed.round == session.round {
    recipient.memory.committed == session
  }

  prove network.ledger.is_proposed(session) and session.group.has(recipient.id)
  prove network.ledger.describes(recipient)
}

// A new attempt has a higher version than any panel that answered its leader has committed.
pub proof fn attempt_is_newer(
  was: Network,
  now: Network,
  leader: PanelId,
  attempt: Session,
  id: PanelId,
) {
  require now.follows(was), leader < was.panels.size, id < was.panels.size
  require was.panels[leader].task is :gathering(gathering) and gathering.round == attempt.round
  require now.panels[leader].task is :confirming(confirming) and confirming.attempt == attempt
  require was.panels[id].promised <= attempt.round

  spec committed = was.panels[id].memory.committed
  claim attempt.timetable.version > committed.timetable.version

  builds_on_decided(now.ledger, committed, attempt)
}

// Every panel with power is in just one verdict's group, with just the panels that it can hear.
pub spec fn Network.are_verdicts_on_connected_groups(self, verdicts: [Verdict]) -> Bool {
  are_apart(verdicts.map(verdict => verdict.group))
    and every panel: PanelId {
      @wiring.is_on(panel) == any verdict in verdicts { verdict.group.has(panel) }
    }
    and every verdict in verdicts {
      @is_verdict_on(verdict.group, verdict)
        and verdict.is_satisfied() == may_change(verdict.group, @memories())
        and every panel in verdict.group.members { @wiring.is_group_of(panel, verdict.group) }
    }
}

pub spec fn Network.is_verdict_on(self, group: Group, verdict: Verdict) -> Bool {
  @has_all_of(group) and verdict.is_drawn_from(@reports_of(group))
}

spec fn Network.has_all_of(self, group: Group) -> Bool {
  every panel in group.members { panel < @panels.size }
}

spec fn Network.reports_of(self, group: Group) -> [Report] {
  require @has_all_of(group)

  group.members.map(from => Report { from, memory: @panels[from].memory })
}
