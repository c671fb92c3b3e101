// Why an attempt is committed if its group stays connected. Until a member has committed, the next
// message that it needs is always on its way, and no member has promised to decline it.
part of relay

// No leader is asking for reports, so no panel will promise a later round than it has.
pub spec fn is_quiet(network: Network) -> Bool {
  every panel in network.panels { panel.task is not :gathering(_) }
    and every envelope in network.in_flight { envelope.message is not :ask(_) }
}

// The attempt lacks nothing but the delivery of these messages, and of the answers to them.
pub spec fn is_under_way(attempt: Session, panels: [Panel], queue: [Envelope]) -> Bool {
  opaque
  (leader, members) = (attempt.round.leader, attempt.group.members)
  if not members.has(leader) or members.any(id => id >= panels.size) { return false }
  every id in members { panels[id].promised <= attempt.round }
    and (will_be_recorded(attempt, panels[leader].task, queue) or every id in members {
      panels[id].memory.committed == attempt
        or queue.has(Envelope { from: leader, to: id, message: :commit(attempt) })
    })
}

spec fn will_be_recorded(attempt: Session, task: Task, queue: [Envelope]) -> Bool {
  :confirming(confirming) = task else return false
  leader = attempt.round.leader
  confirming.attempt == attempt
    and any id in attempt.group.members { not confirming.recorded_by.has(id) }
    and every id in attempt.group.members {
      confirming.recorded_by.has(id)
        or queue.has(Envelope { from: leader, to: id, message: :attempt(attempt) })
        or queue.has(Envelope { from: id, to: leader, message: :recorded(attempt.round) })
    }
}

// Its members all have power, and no split lies between them.
pub spec fn is_connected(attempt: Session, wiring: Wiring) -> Bool {
  every id in attempt.group.members { wiring.reaches(attempt.round.leader, id) }
}

// Every member has committed it, and remembers no later attempt.
pub spec fn is_complete(attempt: Session, memories: [Memory]) -> Bool {
  every id in attempt.group.members {
    memories.get(id) is some(memory)
      and memory.committed == attempt
      and memory.has_nothing_after(attempt.round)
  }
}

// Every attempt that was paused in a connected group is now complete.
pub spec fn completes_attempts(now: Network, was: Network) -> Bool {
  every attempt: Session {
    if is_paused(attempt, was) and is_connected(attempt, was.wiring) {
      is_complete(attempt, now.memories())
    }
  }
}

pub spec fn is_paused(attempt: Session, network: Network) -> Bool {
  is_under_way(attempt, network.panels, waiting(network, 0))
}

// Every attempt that was under way in a connected group still is.
pub spec fn keeps_attempts_going(now: Network, was: Network, paused: Size) -> Bool {
  every attempt: Session {
    if is_under_way(attempt, was.panels, waiting(was, paused))
        and is_connected(attempt, was.wiring) {
      is_under_way(attempt, now.panels, waiting(now, paused))
    }
  }
}

spec fn leaders_confirming(network: Network) -> Int {
  network.panels.count(panel => panel.task is :confirming(_))
}

proof fn delivery_makes_progress(was: Network, now: Network, paused: Size, reaction: Reaction) {
  require is_quiet(was), has_relayed(now, was, paused, reaction)
  claim is_quiet(now)
  claim keeps_attempts_going(now, was, paused)

  // A leader has sent its commit, or else there's less left to do.
  claim leaders_confirming(now) < leaders_confirming(was)
    or (leaders_confirming(now) == leaders_confirming(was)
      and workload(waiting(now, paused)) < workload(waiting(was, paused)))

  next = waiting(was, paused)[0]
  if was.wiring.reaches(next.from, next.to) {
    prove identical(now.panels, was.panels.with_item_at(next.to, now.panels[next.to]))
  }

  prove now.in_flight.items() == now.in_flight.items()[..paused] + waiting(now, paused)
  prove every attempt: Session {
    if is_under_way(attempt, was.panels, waiting(was, paused))
        and is_connected(attempt, was.wiring) {
      is_under_way(attempt, now.panels, waiting(now, paused))
    }
  } by {
    attempt_goes_on(attempt, was, now, paused, reaction)
  }
}

proof fn attempt_goes_on(
  attempt: Session,
  was: Network,
  now: Network,
  paused: Size,
  reaction: Reaction,
) {
  require is_quiet(was), has_relayed(now, was, paused, reaction)
  require is_under_way(attempt, was.panels, waiting(was, paused)), is_connected(attempt, was.wiring)
  claim is_under_way(attempt, now.panels, waiting(now, paused))

  next = waiting(was, paused)[0]
  prove next == was.in_flight[paused]
  if next.message is :attempt(session) | :commit(session) {
    if next.to < was.panels.size { was_promised(was, paused, session) }
  }

  prove every id in attempt.group.members { now.panels[id].promised <= attempt.round }
}

pub proof fn nothing_left_to_deliver(network: Network, paused: Size) {
  require network.in_flight.size == paused
  claim every attempt: Session {
    if is_under_way(attempt, network.panels, waiting(network, paused)) {
      is_complete(attempt, network.memories())
    }
  }
}
