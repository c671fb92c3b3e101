// Why a leader that's left alone hears from its whole group. Each member's answer is always either
// in or on its way. An `outdated` makes the leader ask again, but only in a higher round, and that
// can't go past the promises that the panels began with.
part of relay

// The leader has the report of just its group, and none of them has promised a later round.
// Nothing else has changed, apart from their promises.
pub spec fn has_gathered(now: Network, start: Network, leader: PanelId, change: Change) -> Bool {
  some(gathering) = gathering_at(now, leader) else return false
  group = start.group_of(leader)
  gathering.change == change
    and gathering.ranking == start.ranking
    and are_reports_of(group, start.memories(), gathering.reports)
    and now.in_flight.size == start.in_flight.size
    and has_only_asked(now, start, leader)
    and every id in group.members { now.panels[id].promised <= gathering.round }
}

pub spec fn gathering_at(network: Network, id: PanelId) -> Gathering? {
  if network.panels.get(id)?.task is some(:gathering(gathering)) { gathering } else { none }
}

pub spec fn has_only_asked(now: Network, start: Network, leader: PanelId) -> Bool {
  keeps_setup(now, start, start.in_flight.size)
    and now.attempted == start.attempted
    and now.panels.size == start.panels.size
    and every id, panel in now.panels {
      panel.memory == start.panels[id].memory
        and (id == leader or panel.task == start.panels[id].task)
        and (start.wiring.reaches(leader, id) or identical(panel, start.panels[id]))
    }
}

// No panel began with a promise whose number reaches the ceiling.
spec data Inquiry { start: Network, leader: PanelId, change: Change, ceiling: Int }

spec fn Inquiry.reaches(self, id: PanelId) -> Bool { @start.wiring.reaches(@leader, id) }

spec fn Inquiry.queue(self, now: Network) -> [Envelope] { waiting(now, @start.in_flight.size) }

spec fn Inquiry.is_open(self, now: Network) -> Bool {
  opaque
  some(gathering) = gathering_at(now, @leader) else return false
  round = gathering.round
  @reaches(@leader)
    and has_only_asked(now, @start, @leader)
    and gathering.change == @change
    and gathering.ranking == @start.ranking
    and round == now.panels[@leader].promised
    and round.number <= @ceiling
    and every panel in now.panels { panel.promised <= round or panel.promised.number < @ceiling }
    and every report in gathering.reports { @is_current(now, round, report) }
    and every envelope in @queue(now) { @expects(now, round, envelope) }
    and every id in 0..now.panels.size { not @reaches(id) or will_hear(gathering, @queue(now), id) }
}

spec fn Inquiry.is_current(self, now: Network, round: Round, report: Report) -> Bool {
  some(panel) = now.panels.get(report.from) else return false
  @reaches(report.from) and report.memory == panel.memory and panel.promised <= round
}

spec fn Inquiry.expects(self, now: Network, round: Round, envelope: Envelope) -> Bool {
  Envelope { from, to, message } = envelope
  match message {
    :ask(asked) => from == @leader and asked.leader == @leader and asked <= round
    :report(_, memory) => to == @leader and @is_current(now, round, Report { from, memory })
    :outdated(asked, promised) => to == @leader
      and @reaches(from)
      and asked < promised
      and asked <= round
      and (promised <= round or promised.number < @ceiling)
    :attempt(_) | :recorded(_) | :commit(_) => false
  }
}

spec fn will_hear(gathering: Gathering, queue: [Envelope], id: PanelId) -> Bool {
  any report in gathering.reports { report.from == id }
    or any envelope in queue { is_exchange_with(id, gathering.round, envelope) }
}

spec fn is_exchange_with(id: PanelId, round: Round, envelope: Envelope) -> Bool {
  match envelope.message {
    :ask(asked) => asked == round and envelope.to == id
    :report(asked, _) | :outdated(asked, _) => asked == round and envelope.from == id
    :attempt(_) | :recorded(_) | :commit(_) => false
  }
}

proof fn inquiry_opens(inquiry: Inquiry, now: Network, reaction: Reaction) {
  require inquiry.reaches(inquiry.leader)
  require now.took_step(
    inquiry.start,
    inquiry.leader,
    :requested(inquiry.change, inquiry.start.ranking),
    reaction,
  )
  require now.wiring == inquiry.start.wiring, now.everyone == inquiry.start.everyone
  require now.ranking == inquiry.start.ranking
  require every panel in now.panels { panel.promised.number < inquiry.ceiling }
  claim inquiry.is_open(now)
}

proof fn inquiry_goes_on(inquiry: Inquiry, was: Network, now: Network, reaction: Reaction) {
  require inquiry.is_open(was), has_relayed(now, was, inquiry.start.in_flight.size, reaction)
  claim inquiry.is_open(now)

  // The leader has moved to a higher round, or else there's less left to do in this one.
  claim now.panels[inquiry.leader].promised.number > was.panels[inquiry.leader].promised.number
    or (now.panels[inquiry.leader].promised == was.panels[inquiry.leader].promised
      and workload(inquiry.queue(now)) < workload(inquiry.queue(was)))

  some(before) = gathering_at(was, inquiry.leader) else return
  next = inquiry.queue(was)[0]
  prove inquiry.expects(was, before.round, next)
  prove gathering_at(now, inquiry.leader) is not none
  some(after) = gathering_at(now, inquiry.leader) else return
  prove before.round <= after.round and after.round == now.panels[inquiry.leader].promised
  prove has_only_asked(now, inquiry.start, inquiry.leader)
  prove every id, panel in now.panels {
    panel.promised == was.panels[id].promised or panel.promised <= after.round
  }

  prove every report in after.reports { inquiry.is_current(now, after.round, report) }
  prove every envelope in inquiry.queue(now) { inquiry.expects(now, after.round, envelope) }
  prove every id in 0..now.panels.size {
    if inquiry.reaches(id) { will_hear(after, inquiry.queue(now), id) }
  } by {
    answer_stays_on_its_way(inquiry, was, now, reaction, id)
  }
}

proof fn answer_stays_on_its_way(
  inquiry: Inquiry,
  was: Network,
  now: Network,
  reaction: Reaction,
  id: PanelId,
) {
  require inquiry.is_open(was), has_relayed(now, was, inquiry.start.in_flight.size, reaction)
  require inquiry.reaches(id)
  claim gathering_at(now, inquiry.leader) is some(after)
    and will_hear(after, inquiry.queue(now), id)

  some(before) = gathering_at(was, inquiry.leader) else return
  (queue, next) = (inquiry.queue(was), inquiry.queue(was)[0])
  prove inquiry.expects(was, before.round, next) and will_hear(before, queue, id)
  if not was.wiring.reaches(next.from, next.to) {
    prove will_hear(before, queue[1..], id)
    return
  }

  sent = was.sent_by(next.to, reaction)
  some(after) = gathering_at(now, inquiry.leader) else return
  if after.round != before.round {
    // It has asked everyone again.
    prove was.everyone.has(id)
    prove sent.has(Envelope { from: inquiry.leader, to: id, message: :ask(after.round) })
  } else if not is_exchange_with(id, before.round, next) {
    prove will_hear(after, queue[1..], id)
  } else if next.message is :ask(_) {
    prove sent.size == 1 and is_exchange_with(id, after.round, sent[0])
  } else {
    prove after.reports.last()?.from == id
  }
}

proof fn inquiry_ends(inquiry: Inquiry, now: Network) {
  require inquiry.is_open(now), now.in_flight.size <= inquiry.start.in_flight.size
  claim has_gathered(now, inquiry.start, inquiry.leader, inquiry.change)
}
