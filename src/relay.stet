// Takes a change through the network as a script does, with each message arriving once, in order.
// The oldest `paused` messages stay where they are.
part inquiry

import ./conduct { Step }
import ./group { Group, PanelId }
import ./memory { Round }
import ./network { Envelope, Network, are_reports_of }
import ./panel { Gathering, Message, Reaction }
import ./timetable { Setting }
import ./verdict { Report }

// Enters a change, and lets the leader hear from every panel that it can reach.
pub fn gather(edit network: Network, leader: PanelId, change: Setting) {
  require network.wiring.has_power(leader)
  claim terminates
  claim has_gathered(network, old network, leader, change)

  paused = network.in_flight.size
  spec start = network
  asking = network.request(leader, change)
  spec ceiling = network.panels.sum(panel => panel.promised.number) + 1
  spec inquiry = Inquiry { start, leader, change, ceiling }
  proof inquiry_opens(inquiry, network, asking)
  while network.in_flight.size > paused {
    invariant inquiry.is_open(network)
    decreases (ceiling - network.panels[leader].promised.number, workload(waiting(network, paused)))

    spec before = network
    reaction = deliver_next(edit network, paused)
    proof inquiry_goes_on(inquiry, before, network, reaction)
  }

  proof inquiry_ends(inquiry, network)
}

fn deliver_next(edit network: Network, paused: Size) -> Reaction {
  require paused < network.in_flight.size
  claim has_relayed(network, old network, paused, result)

  reaction = network.deliver(paused)
  network.discard(paused)
  reaction
}

// The messages that aren't paused.
pub spec fn waiting(network: Network, paused: Size) -> [Envelope] {
  if paused > network.in_flight.size { [] } else { network.in_flight.items()[paused..] }
}

// The first waiting message has arrived or been lost, and any answer has joined the queue.
spec fn has_relayed(now: Network, was: Network, paused: Size, reaction: Reaction) -> Bool {
  queue = waiting(was, paused)
  next = queue.first() else return false
  keeps_setup(now, was, paused)
    and if was.wiring.carries(next.from, next.to) {
      now.has_handled(was, next.to, :heard(next.from, next.message), reaction)
        and waiting(now, paused) == queue[1..] + was.sent_by(next.to, reaction)
    } else {
      now.panels == was.panels and waiting(now, paused) == queue[1..]
    }
}

// It has the same wiring, and the same paused messages.
pub spec fn keeps_setup(now: Network, was: Network, paused: Size) -> Bool {
  now.wiring == was.wiring
    and now.everyone == was.everyone
    and paused <= min(now.in_flight.size, was.in_flight.size)
    and now.in_flight.items()[..paused] == was.in_flight.items()[..paused]
}

// A message that calls for an answer counts twice, so that answering it makes the workload smaller.
spec fn workload(queue: [Envelope]) -> Int {
  queue.sum(envelope => if envelope.message is :ask(_) | :attempt(_) { 2 } else { 1 })
}
