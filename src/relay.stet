// Takes a change through the network as a script does, with each message arriving once, in order.
// The oldest `paused` messages stay where they are.
part completion, inquiry, outcome

import ./conduct { Step }
import ./group { Group, PanelId }
import ./memory { Memory, Round, Session }
import ./network {
  Envelope, Network, are_reports_of, attempt_clears_failures, attempt_is_newer, is_entitled,
  verdict_is_fair, was_promised,
}
import ./panel { Gathering, Message, Panel, Reaction, Task }
import ./script { Stage }
import ./settling { is_unanimous }
import ./story { Story }
import ./timetable { Change }
import ./verdict { Report, Verdict }
import ./wiring { Wiring }

// Enters a change at a panel, and takes it as far as the given stage, or else to its end. Any
// messages that are in flight stay paused.
pub fn enter(edit network: Network, leader: PanelId, change: Change, until: Stage?) -> Story {
  require network.wiring.has_power(leader)
  proved require is_quiet(network)
  claim terminates
  claim network.follows(old network)
  claim is_quiet(network) and keeps_setup(network, old network, old network.in_flight.size)
  claim spares_others(network, old network, leader)
  claim until is not none or network.in_flight.size == old network.in_flight.size
  claim network.attempted
    == old network.attempted + if is_entitled(old network, leader) { [change] } else { [] }
  claim if is_entitled(old network, leader) {
    is_granted(network, old network, leader, change, until)
  } else {
    is_refused(network, old network)
  }

  var story = Story.new()
  paused = network.in_flight.size
  gather(edit network, leader, change)
  spec gathered = network
  decision = network.time_out(leader)
  proof leader_decides(old network, gathered, network, leader, change, decision)
  if decision.notice is some(notice) { story.add(leader, notice) }
  deliver_until(edit network, paused, until, edit story)
  proof {
    if is_entitled(old network, leader) and decision.message is some(:attempt(attempt)) {
      if until is none { nothing_left_to_deliver(network, paused) }
      stays_under_way(
        attempt,
        network.panels,
        waiting(network, paused),
        network.panels,
        waiting(network, 0),
      )
    }
  }

  story
}

// Delivers the paused messages, and then every leader that's still waiting gives up.
pub fn resume(edit network: Network) -> Story {
  proved require is_quiet(network)
  claim terminates
  claim network.follows(old network)
  claim is_quiet(network) and network.in_flight.is_empty()
  claim network.wiring == old network.wiring and network.attempted == old network.attempted
  claim network.ranking == old network.ranking
  claim completes_attempts(network, old network)

  var story = Story.new()
  deliver_until(edit network, 0, none, edit story)
  proof nothing_left_to_deliver(network, 0)
  spec delivered = network
  for leader in 0..network.panels.size {
    invariant is_quiet(network) and network.in_flight.is_empty()
    invariant network.memories() == delivered.memories()
      and network.attempted == delivered.attempted

    if network.time_out(leader).notice is some(notice) { story.add(leader, notice) }
  }

  story
}

// Enters a change, and lets the leader hear from every panel that it can reach.
fn gather(edit network: Network, leader: PanelId, change: Change) {
  require network.wiring.has_power(leader)
  claim terminates
  claim network.follows(old network)
  claim has_gathered(network, old network, leader, change)

  paused = network.in_flight.size
  spec start = network
  asking = network.request(leader, change)
  spec ceiling = network.panels.sum(panel => panel.promised.number) + 1
  spec inquiry = Inquiry { start, leader, change, ceiling }
  proof inquiry_opens(inquiry, network, asking)
  while network.in_flight.size > paused {
    invariant network.follows(old network)
    invariant inquiry.is_open(network)
    decreases (ceiling - network.panels[leader].promised.number, workload(waiting(network, paused)))

    spec before = network
    reaction = deliver_next(edit network, paused)
    proof inquiry_goes_on(inquiry, before, network, reaction)
  }

  proof inquiry_ends(inquiry, network)
}

// Delivers the messages that aren't paused, in order, and stops before any of the given stage.
fn deliver_until(edit network: Network, paused: Size, until: Stage?, edit story: Story) {
  require paused <= network.in_flight.size
  proved require is_quiet(network)
  claim terminates
  claim network.follows(old network)
  claim is_quiet(network) and keeps_setup(network, old network, paused)
  claim network.attempted == old network.attempted
  claim keeps_attempts_going(network, old network, paused)
  claim until is not none or network.in_flight.size == paused
  claim if old network.in_flight.size == paused {
    identical(network.panels, old network.panels) and network.in_flight.size == paused
  }

  claim every leader: PanelId {
    not is_local(old network, paused, leader) or spares_others(network, old network, leader)
  }

  while network.in_flight.get(paused) is some(envelope) {
    // An attempt stays under way, so once nothing is left to deliver, it has been committed.
    invariant keeps_attempts_going(network, old network, paused)
    invariant every leader: PanelId {
      if is_local(old network, paused, leader) {
        is_local(network, paused, leader) and spares_others(network, old network, leader)
      }
    }

    decreases (leaders_confirming(network), workload(waiting(network, paused)))

    if until is some(stage) and stage_of(envelope.message) == stage { return }
    recipient = envelope.to
    if not network.wiring.carries(envelope.from, recipient) {
      story.add_loss(recipient, envelope.message)
    }

    spec before = network
    reaction = deliver_next(edit network, paused)
    proof delivery_makes_progress(before, network, paused, reaction)

    if reaction.notice is some(notice) { story.add(recipient, notice) }
  }
}

fn stage_of(message: Message) -> Stage? {
  match message {
    :attempt(_) => :attempt
    :commit(_) => :commit
    :ask(_) | :report(_, _) | :outdated(_, _) | :recorded(_) => none
  }
}

fn deliver_next(edit network: Network, paused: Size) -> Reaction {
  require paused < network.in_flight.size
  claim network.follows(old network)
  claim has_relayed(network, old network, paused, result)

  reaction = network.deliver(paused)
  network.discard(paused)
  reaction
}

// The messages that aren't paused.
pub spec fn waiting(network: Network, paused: Size) -> [Envelope] {
  if paused > network.in_flight.size { [] } else { network.in_flight.items()[paused..] }
}

// The first waiting message has arrived or been lost, and any answer has joined the queue.
spec fn has_relayed(now: Network, was: Network, paused: Size, reaction: Reaction) -> Bool {
  queue = waiting(was, paused)
  next = queue.first() else return false
  keeps_setup(now, was, paused)
    and now.attempted == was.attempted
    and if was.wiring.reaches(next.from, next.to) {
      now.has_handled(was, next.to, :heard(next.from, next.message), reaction)
        and waiting(now, paused) == queue[1..] + was.sent_by(next.to, reaction)
    } else {
      identical(now.panels, was.panels) and waiting(now, paused) == queue[1..]
    }
}

// It has the same wiring and ranking, and the same paused messages.
pub spec fn keeps_setup(now: Network, was: Network, paused: Size) -> Bool {
  now.wiring == was.wiring
    and now.ranking == was.ranking
    and now.everyone == was.everyone
    and paused <= min(now.in_flight.size, was.in_flight.size)
    and now.in_flight.items()[..paused] == was.in_flight.items()[..paused]
}

// A message that calls for an answer counts twice, so that answering it makes the workload smaller.
spec fn workload(queue: [Envelope]) -> Int {
  queue.sum(envelope => if envelope.message is :ask(_) | :attempt(_) { 2 } else { 1 })
}
