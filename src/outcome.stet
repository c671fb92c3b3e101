// What comes of a change that's entered at a panel. Rule 6 of NOTES.md begins with this.
part of relay

// The whole group has committed the change, or if it was to be paused, it's ready to be resumed.
pub spec fn is_granted(
  now: Network,
  start: Network,
  leader: PanelId,
  change: Change,
  until: Stage?,
) -> Bool {
  any attempt: Session {
    is_attempt_at(attempt, start, leader, change)
      and if until is none { is_complete(attempt, now.memories()) } else { is_paused(attempt, now) }
  }
}

// It's by the leader's whole group, goes by the ranking as it is, ends with the change, and is
// newer than what any member had. It leaves out what failed with no warning. If they all had the
// same timetable and no attempt, it adds nothing else.
pub spec fn is_attempt_at(
  attempt: Session,
  start: Network,
  leader: PanelId,
  change: Change,
) -> Bool {
  attempt.round.leader == leader
    and attempt.group == start.group_of(leader)
    and start.ranking.top_of(attempt.group) == attempt.top_ranked
    and attempt.timetable.history.last() == change
    and attempt.timetable.reflects(change)
    and start.is_cleared_by(attempt)
    and every id, memory in start.memories() {
      not attempt.group.has(id) or attempt.timetable.version > memory.committed.timetable.version
    }
    and (not is_unanimous(attempt.group, start.memories(), leader)
      or attempt.timetable.history
        == start.panels[leader].memory.committed.timetable.history + [change])
}

// No panel has recorded anything, and no new message is in flight.
pub spec fn is_refused(now: Network, start: Network) -> Bool {
  now.memories() == start.memories() and now.in_flight.items() == start.in_flight.items()
}

// The panels that have no power, or are beyond a split from this one, are just as they were.
pub spec fn spares_others(now: Network, start: Network, leader: PanelId) -> Bool {
  now.panels.size == start.panels.size and every id, panel in now.panels {
    start.wiring.reaches(leader, id) or identical(panel, start.panels[id])
  }
}

// All the waiting messages come from this panel's side of any split.
spec fn is_local(network: Network, paused: Size, leader: PanelId) -> Bool {
  every envelope in waiting(network, paused) { network.wiring.links(leader, envelope.from) }
}

// When the leader stops waiting for reports, it sends an attempt just if its group is entitled.
proof fn leader_decides(
  start: Network,
  was: Network,
  now: Network,
  leader: PanelId,
  change: Change,
  reaction: Reaction,
) {
  require is_quiet(start), start.wiring.is_on(leader), has_gathered(was, start, leader, change)
  require now.took_step(was, leader, :timed_out, reaction), now.follows(was)
  require now.wiring == was.wiring, now.everyone == was.everyone, now.ranking == was.ranking

  spec paused = start.in_flight.size
  claim is_quiet(now) and keeps_setup(now, start, paused)
  claim is_local(now, paused, leader) and spares_others(now, start, leader)
  claim now.attempted == start.attempted + if is_entitled(start, leader) { [change] } else { [] }
  claim if is_entitled(start, leader) {
    reaction.message is some(:attempt(attempt))
      and is_attempt_at(attempt, start, leader, change)
      and is_connected(attempt, now.wiring)
      and is_under_way(attempt, now.panels, waiting(now, paused))
  } else {
    is_refused(now, start)
  }

  :gathering(gathering) = was.panels[leader].task else return
  prove any report in gathering.reports { report.from == leader }
  some(:judged(verdict, _)) = reaction.notice else return
  prove was.memories() == start.memories() and now.memories() == start.memories()
  verdict_is_fair(was, start.group_of(leader), gathering.reports, verdict)
  if is_unanimous(verdict.group, start.memories(), leader) {
    unanimous_verdict(start.memories(), leader, gathering.reports, verdict)
  }

  prove waiting(now, paused) == was.sent_by(leader, reaction)
  some(:attempt(attempt)) = reaction.message else return
  prove every id in attempt.group.members {
    attempt.timetable.version > was.panels[id].memory.committed.timetable.version
  } by {
    attempt_is_newer(was, now, leader, attempt, id)
  }

  attempt_clears_failures(start, was, leader, verdict, attempt)
  prove will_be_recorded(attempt, now.panels[leader].task, waiting(now, paused))
}

proof fn unanimous_verdict(
  memories: [Memory],
  leader: PanelId,
  reports: [Report],
  verdict: Verdict,
) {
  require are_reports_of(verdict.group, memories, reports), verdict.is_drawn_from(reports)
  require is_unanimous(verdict.group, memories, leader)
  claim verdict.newest() == memories[leader].committed
}

// Other messages in the queue do an attempt no harm, and nor does what happens to other panels.
pub proof fn stays_under_way(
  attempt: Session,
  was: [Panel],
  queue: [Envelope],
  now: [Panel],
  longer: [Envelope],
) {
  require is_under_way(attempt, was, queue), every envelope in queue { longer.has(envelope) }
  require every id in attempt.group.members { identical(now.get(id), was.get(id)) }
  claim is_under_way(attempt, now, longer)
}
