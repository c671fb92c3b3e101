// A simulated network of panels. Its caller decides when each message arrives and when each leader
// stops waiting, so messages can be lost, delayed, reordered and repeated.
part entitlement, guarantees, naming, refusals, warnings

import ./conduct { Step }
import ./group { Group, PanelId, same_members, successors_overlap }
import ./ledger {
  Ledger, builds_on_decided, hears_of, step_describes_others, step_describes_panel, step_extends,
  step_keeps_valid, step_sends_truth, stays_true,
}
import ./memory { Memory, Round, Session, installation }
import ./panel { Event, Message, Panel, Reaction }
import ./ranking { Ranking }
import ./settling { is_settled }
import ./timetable { Change, settings_were_entered }
import ./verdict { FailedAttempt, Report, Verdict, is_listed, is_remembered }
import ./wiring { Wiring, are_apart }

pub data Envelope { from: PanelId, to: PanelId, message: Message }

pub type Network {
  pub readonly everyone: Group,
  pub readonly panels: List<Panel>,
  pub readonly wiring: Wiring,
  pub readonly ranking: Ranking,            // given to the leader of each change that's entered
  pub readonly in_flight: Deque<Envelope>,  // oldest first
  // The change in each attempt that a leader has ever sent. Nothing stores it.
  pub readonly attempted: ProofOnly<List<Change>>,
  ledger: ProofOnly<Ledger>,
}
  claim @wiring.panel_count() == @panels.size
  claim every id: PanelId { @everyone.has(id) == (id < @panels.size) }
  claim every id: PanelId { @ranking.order.has(id) == (id < @panels.size) }
  claim @ledger.is_valid()
  claim @ledger.installed.group == @everyone
    and every id, _ in @ledger.promises { id < @panels.size }
  claim draws_only_on(@ledger, @attempted)
  claim names_apart(@ledger, @panels)
  claim every id, panel in @panels { panel.id == id and @ledger.describes(panel) }
  claim every envelope in @in_flight { @ledger.vouches_for(envelope.from, envelope.message) }
  claim every envelope in @in_flight { envelope.message.recipients(@everyone).has(envelope.to) }
  claim every method { @follows(old self) }

pub fn Network.new(panel_count: Size) -> Network {
  everyone = Group.of(List.filled_by(panel_count, panel => panel))
  Network {
    everyone,
    panels: List.filled_by(panel_count, panel => Panel.new(panel, everyone)),
    wiring: Wiring.new(panel_count),
    ranking: Ranking.new(panel_count),
    in_flight: Deque(),
    attempted: proof_only([]),
    ledger: proof_only(Ledger.new(Memory.new(everyone).committed)),
  }
}

pub fn Network.switch_off(edit self, panel: PanelId) {
  claim @took_step(old self, panel, :lost_power, Reaction {})

  @wiring.set_power(panel, false)
  _ = @step(panel, :lost_power)
}

pub fn Network.switch_on(edit self, panel: PanelId) { @wiring.set_power(panel, true) }

pub fn Network.split(edit self, parts: [Group]) { @wiring.split(parts) }

pub fn Network.prefer(edit self, panel: PanelId) {
  require panel < @panels.size

  @ranking.prefer(panel)
}

pub fn Network.request(edit self, leader: PanelId, change: Change) -> Reaction {
  require @wiring.has_power(leader)
  claim @took_step(old self, leader, :requested(change, @ranking), result)

  @step(leader, :requested(change, @ranking))
}

pub fn Network.time_out(edit self, leader: PanelId) -> Reaction {
  claim @took_step(old self, leader, :timed_out, result)

  @step(leader, :timed_out)
}

// Hands a message to its recipient, if the wiring carries it. It stays in flight until it's
// discarded, so it can arrive any number of times.
pub fn Network.deliver(edit self, at: Size) -> Reaction {
  require at < @in_flight.size
  spec envelope = (old @in_flight)[at]
  claim if (old @wiring).reaches(envelope.from, envelope.to) {
    @took_step(old self, envelope.to, :heard(envelope.from, envelope.message), result)
  } else {
    identical(self, old self)
  }

  Envelope { from, to, message } = copy @in_flight[at]
  if not @wiring.carries(from, to) { return Reaction {} }
  @step(to, :heard(from, message))
}

pub fn Network.discard(edit self, at: Size) { @in_flight.remove(at) }

// What a leader would conclude if it heard from just this group now.
pub fn Network.verdict_on(self, group: Group) -> Verdict {
  claim @is_verdict_on(group, result)
  claim result.group == group
  claim result.allows_change() == may_change(group, @memories())

  reports = group.members.map(from => Report { from, memory: @panels[from].memory })
  verdict = Verdict.of(reports)
  proof verdict_is_fair(self, group, reports, verdict)
  verdict
}

// The verdict on each group of panels that can hear each other.
pub fn Network.verdicts(self) -> List<Verdict> {
  claim @are_verdicts_on_connected_groups(result)

  // There are never two deciding groups.
  claim every j in 0..result.size {
    every i in 0..j {
      not (result[i].allows_change() and result[j].allows_change())
    }
  }

  groups = @wiring.connected_groups()
  verdicts = groups.map(group => @verdict_on(group))
  prove every j in 0..verdicts.size {
    every i in 0..j {
      not (verdicts[i].allows_change() and verdicts[j].allows_change())
    }
  } by {
    if verdicts[i].allows_change() and verdicts[j].allows_change() {
      one_deciding_group(self, groups[i], verdicts[i], groups[j], verdicts[j])
    }
  }

  verdicts
}

// Whether the group that the verdict is on has nothing to gain from a regroup.
pub fn Network.has_settled(self, verdict: Verdict) -> Bool {
  proved require @is_verdict_on(verdict.group, verdict)
  claim result == is_settled(verdict.group, @memories(), @ranking)

  proof {
    prove every panel in @panels { @ledger.backs(panel.memory) }
  }

  if @ranking.top_of(verdict.group) != verdict.committed.top_ranked { return false }
  verdict.committed.group == verdict.group and verdict.group.members.all(id => {
    memory = @panels[id].memory
    memory.committed.round == verdict.committed.round and memory.attempts.is_empty()
  })
}

// Every change to a panel goes through here.
fn Network.step(edit self, id: PanelId, event: Event) -> Reaction {
  require id < @panels.size
  proved require if event is :heard(from, message) { @ledger.vouches_for(from, message) }
  claim @took_step(old self, id, event, result)

  spec before = @panels[id]
  spec others = @panels
  spec ledger = @ledger
  reaction = @panels[id].handle(event)
  spec step = Step { before, event, after: @panels[id], reaction }
  proof step_draws_on_attempted(ledger, step, @attempted)
  proof step_keeps_names_apart(ledger, step, others, @panels)
  @attempted = proof_only(@attempted + attempted_in(reaction))
  @ledger = proof_only(ledger.after(step))
  proof {
    step_extends(ledger, step)
    step_keeps_valid(ledger, step)
    step_describes_panel(ledger, step)
    prove every other in others { other.id == id or @ledger.describes(other) } by {
      step_describes_others(ledger, step, other)
    }

    prove every envelope in @in_flight { @ledger.vouches_for(envelope.from, envelope.message) } by {
      stays_true(ledger, @ledger, envelope.from, envelope.message)
    }
  }

  if reaction.message is some(message) {
    proof step_sends_truth(ledger, step, message)
    spec waiting = @in_flight.items()
    recipients = message.recipients(@everyone)
    for done, to in recipients {
      invariant @in_flight.items() == waiting + envelopes(id, recipients[..done], message)

      @in_flight.push_back(Envelope { from: id, to, message })
    }
  }

  reaction
}

// This panel alone has handled an event, as it should, and what it sent has joined the queue.
pub spec fn Network.took_step(
  self,
  earlier: Network,
  id: PanelId,
  event: Event,
  reaction: Reaction,
) -> Bool {
  @has_handled(earlier, id, event, reaction)
    and @in_flight.items() == earlier.in_flight.items() + earlier.sent_by(id, reaction)
}

pub spec fn Network.has_handled(
  self,
  earlier: Network,
  id: PanelId,
  event: Event,
  reaction: Reaction,
) -> Bool {
  if id >= earlier.panels.size or @panels.size != earlier.panels.size { return false }
  Step { before: earlier.panels[id], event, after: @panels[id], reaction }.is_diligent()
    and every other, panel in @panels { other == id or identical(panel, earlier.panels[other]) }
    and @attempted == earlier.attempted + attempted_in(reaction)
}

pub spec fn Network.sent_by(self, from: PanelId, reaction: Reaction) -> [Envelope] {
  message = reaction.message else return []
  envelopes(from, message.recipients(@everyone), message)
}

pub spec fn envelopes(from: PanelId, recipients: [PanelId], message: Message) -> [Envelope] {
  recipients.map(to => Envelope { from, to, message })
}
