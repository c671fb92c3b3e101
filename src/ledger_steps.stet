// Ties the ledger to real panels and messages, and shows that a proper step keeps them tied.
part of ledger

pub spec fn Ledger.describes(self, panel: Panel) -> Bool {
  opaque
  @promise_of(panel.id) == panel.promised
    and @backs(panel.memory)
    and every round: Round {
      not @records.has((panel.id, round)) or panel.memory.covers(round)
    }
    and match panel.task {
      :idle => true
      :gathering(gathering) => not @proposals.has(gathering.round)
        and every report in gathering.reports { @accepts(report, gathering.round) }
      :confirming(waiting) => @is_proposed(waiting.attempt)
        and every member in waiting.recorded_by { @records.has((member, waiting.attempt.round)) }
    }
}

pub spec fn Ledger.accepts(self, report: Report, round: Round) -> Bool {
  @is_honest(report, round) and report.memory.has_nothing_after(round)
}

// What the message says is true. It stays true, so it does no harm if it arrives late or twice.
pub spec fn Ledger.vouches_for(self, from: PanelId, message: Message) -> Bool {
  opaque
  match message {
    :ask(_) | :outdated(_, _) => true
    :report(round, memory) => @accepts(Report { from, memory }, round)
    :attempt(session) => @is_proposed(session)
    :recorded(round) => @records.has((from, round))
    :commit(session) => @is_decided(session)
  }
}

pub spec fn Ledger.after(self, step: Step) -> Ledger {
  id = step.after.id
  Ledger {
    installed: @installed,
    proposals: match step.proposal() {
      some(proposal) => @proposals.with_entry(proposal.session.round, proposal)
      none => @proposals
    },
    records: if step.reaction.message is some(:recorded(round)) {
      @records.with_key((id, round))
    } else {
      @records
    },
    promises: @promises.with_entry(id, step.after.promised),
  }
}

// Nothing was taken out, and no new record breaks a promise.
pub spec fn Ledger.extends(self, earlier: Ledger) -> Bool {
  @installed == earlier.installed
    and every round, proposal in earlier.proposals { @proposals.get(round) == proposal }
    and every panel: PanelId { @promise_of(panel) >= earlier.promise_of(panel) }
    and every panel: PanelId {
      every round: Round {
        if earlier.records.has((panel, round)) {
          @records.has((panel, round))
        } else {
          not @records.has((panel, round)) or round >= earlier.promise_of(panel)
        }
      }
    }
}

pub spec fn Ledger.permits(self, step: Step) -> Bool {
  @is_valid()
    and @describes(step.before)
    and step.is_proper()
    and (step.event is not :heard(from, message) or @vouches_for(from, message))
}

pub proof fn step_extends(ledger: Ledger, step: Step) {
  require ledger.permits(step)
  claim ledger.after(step).extends(ledger)
}

proof fn stays_backed(earlier: Ledger, later: Ledger, memory: Memory) {
  require later.extends(earlier), earlier.backs(memory)
  claim later.backs(memory)
}

proof fn stays_honest(earlier: Ledger, later: Ledger, report: Report, round: Round) {
  require later.extends(earlier), earlier.is_honest(report, round)
  claim later.is_honest(report, round)
}

pub proof fn stays_true(earlier: Ledger, later: Ledger, from: PanelId, message: Message) {
  require later.extends(earlier), earlier.vouches_for(from, message)
  claim later.vouches_for(from, message)
}

proof fn stays_justified(earlier: Ledger, later: Ledger, proposal: Proposal) {
  require later.extends(earlier), earlier.justifies(proposal)
  claim later.justifies(proposal)

  prove every report in proposal.reports { later.is_honest(report, proposal.session.round) } by {
    stays_honest(earlier, later, report, proposal.session.round)
  }
}

proof fn new_proposal_is_justified(ledger: Ledger, step: Step, proposal: Proposal) {
  require ledger.permits(step), step.proposal() == proposal
  claim ledger.justifies(proposal)

  parent = proposal.verdict.newest()
  prove every report in proposal.reports { ledger.accepts(report, proposal.session.round) }
  prove ledger.is_proposed(parent) and parent.round <= proposal.session.round
}

pub proof fn step_keeps_valid(ledger: Ledger, step: Step) {
  require ledger.permits(step)
  claim ledger.after(step).is_valid()

  later = ledger.after(step)
  step_extends(ledger, step)
  if step.proposal() is some(proposal) { new_proposal_is_justified(ledger, step, proposal) }
  prove every round, proposal in later.proposals {
    proposal.session.round == round and later.justifies(proposal)
  } by {
    stays_justified(ledger, later, proposal)
  }
}

pub proof fn step_describes_panel(ledger: Ledger, step: Step) {
  require ledger.permits(step)
  claim ledger.after(step).describes(step.after)

  later = ledger.after(step)
  step_extends(ledger, step)
  stays_backed(ledger, later, step.after.memory)
  if step.after.task is :gathering(gathering) {
    prove every report in gathering.reports { ledger.accepts(report, gathering.round) }
  }
}

pub proof fn step_describes_others(ledger: Ledger, step: Step, other: Panel) {
  require ledger.permits(step), ledger.describes(other), other.id != step.before.id
  claim ledger.after(step).describes(other)

  later = ledger.after(step)
  if other.task is :gathering(gathering) {
    prove every report in gathering.reports { later.accepts(report, gathering.round) } by {
      stays_honest(ledger, later, report, gathering.round)
    }
  }
}

pub proof fn step_sends_truth(ledger: Ledger, step: Step, message: Message) {
  require ledger.permits(step), step.reaction.message == message
  claim ledger.after(step).vouches_for(step.after.id, message)
}
