// A simulated network of panels. Its caller decides when each message arrives and when each leader
// stops waiting, so messages can be lost, delayed, reordered and repeated.
part entitlement, guarantees

import ./conduct { Step }
import ./group { Group, PanelId, same_members, successors_overlap }
import ./ledger {
  Ledger, builds_on_decided, hears_of, step_describes_others, step_describes_panel, step_extends,
  step_keeps_valid, step_sends_truth, stays_true,
}
import ./memory { Memory, Round, Session }
import ./panel { Event, Message, Notice, Panel }
import ./timetable { Setting }
import ./verdict { Report, Verdict }
import ./wiring { Wiring, are_apart }

pub data Envelope { from: PanelId, to: PanelId, message: Message }

pub type Network {
  pub readonly everyone: Group,
  pub readonly panels: List<Panel>,
  pub readonly wiring: Wiring,
  pub readonly in_flight: Deque<Envelope>,  // oldest first
  ledger: ProofOnly<Ledger>,
}
  claim @wiring.panel_count() == @panels.size
  claim @ledger.is_valid()
  claim every id, panel in @panels { panel.id == id and @ledger.describes(panel) }
  claim every envelope in @in_flight { @ledger.vouches_for(envelope.from, envelope.message) }
  claim every method { @follows(old self) }

pub fn Network.new(panel_count: Size) -> Network {
  everyone = Group.of(List.filled_by(panel_count, panel => panel))
  Network {
    everyone,
    panels: List.filled_by(panel_count, panel => Panel.new(panel, everyone)),
    wiring: Wiring.new(panel_count),
    in_flight: Deque(),
    ledger: proof_only(Ledger.new(Memory.new(everyone).committed)),
  }
}

pub fn Network.switch_off(edit self, panel: PanelId) {
  @wiring.set_power(panel, false)
  _ = @step(panel, :lost_power)
}

pub fn Network.switch_on(edit self, panel: PanelId) { @wiring.set_power(panel, true) }

pub fn Network.split(edit self, parts: [Group]) { @wiring.split(parts) }

pub fn Network.request(edit self, leader: PanelId, change: Setting) {
  require @wiring.has_power(leader)

  _ = @step(leader, :requested(change))
}

pub fn Network.time_out(edit self, leader: PanelId) -> Notice? { @step(leader, :timed_out) }

// Hands a message to its recipient, if the wiring carries it. It stays in flight until it's
// discarded, so it can arrive any number of times.
pub fn Network.deliver(edit self, at: Size) -> Notice? {
  Envelope { from, to, message } = copy @in_flight[at]
  if not @wiring.carries(from, to) { return none }
  @step(to, :heard(from, message))
}

pub fn Network.discard(edit self, at: Size) { @in_flight.remove(at) }

// What a leader would conclude if it heard from just this group now.
pub fn Network.verdict_on(self, group: Group) -> Verdict {
  claim @is_verdict_on(group, result)
  claim result.group == group
  claim result.allows_change() == may_change(group, @memories())

  reports = group.members.map(from => Report { from, memory: @panels[from].memory })
  verdict = Verdict.of(reports)
  proof verdict_is_fair(self, group, reports, verdict)
  verdict
}

// The verdict on each group of panels that can hear each other.
pub fn Network.verdicts(self) -> List<Verdict> {
  claim @are_verdicts_on_connected_groups(result)

  // There are never two deciding groups.
  claim every j in 0..result.size {
    every i in 0..j {
      not (result[i].allows_change() and result[j].allows_change())
    }
  }

  groups = @wiring.connected_groups()
  verdicts = groups.map(group => @verdict_on(group))
  prove verdicts.map(verdict => verdict.group) == groups
  prove every j in 0..verdicts.size {
    every i in 0..j {
      not (verdicts[i].allows_change() and verdicts[j].allows_change())
    }
  } by {
    if verdicts[i].allows_change() and verdicts[j].allows_change() {
      one_deciding_group(self, groups[i], verdicts[i], groups[j], verdicts[j])
    }
  }

  verdicts
}

// Every change to a panel goes through here.
fn Network.step(edit self, id: PanelId, event: Event) -> Notice? {
  require id < @panels.size
  proved require if event is :heard(from, message) { @ledger.vouches_for(from, message) }

  spec before = @panels[id]
  spec others = @panels
  spec ledger = @ledger
  reaction = @panels[id].handle(event)
  spec step = Step { before, event, after: @panels[id], reaction }
  @ledger = proof_only(ledger.after(step))
  proof {
    step_extends(ledger, step)
    step_keeps_valid(ledger, step)
    step_describes_panel(ledger, step)
    prove every other in others { other.id == id or @ledger.describes(other) } by {
      step_describes_others(ledger, step, other)
    }

    prove every envelope in @in_flight { @ledger.vouches_for(envelope.from, envelope.message) } by {
      stays_true(ledger, @ledger, envelope.from, envelope.message)
    }
  }

  if reaction.message is some(message) {
    proof step_sends_truth(ledger, step, message)
    for to in message.recipients(@everyone) {
      @in_flight.push_back(Envelope { from: id, to, message })
    }
  }

  reaction.notice
}
