// Why no two attempts share a name: a leader's count at a number is never below a try that it sent.
part of network

// Take an attempt at one time, and any attempt at the same or a later time. They have the same
// leader, number and try just if they're the same attempt.
pub proof fn one_name_each(earlier: Network, later: Network, one: Session, other: Session) {
  require later.follows(earlier), earlier.has_attempt(one), later.has_attempt(other)
  claim share_a_name(one, other) == (one == other)

  was_proposed(earlier, one)
  was_proposed(later, other)
}

// A panel remembers it, or it's on its way.
pub spec fn Network.has_attempt(self, attempt: Session) -> Bool {
  attempt.round != installation
    and (any panel in @panels { panel.memory.attempts.has(attempt) }
      or any envelope in @in_flight { envelope.message == :attempt(attempt) })
}

pub spec fn share_a_name(one: Session, other: Session) -> Bool {
  one.round.leader == other.round.leader
    and one.timetable.version == other.timetable.version
    and one.try_number == other.try_number
}

proof fn was_proposed(network: Network, attempt: Session) {
  require network.has_attempt(attempt)
  claim network.ledger.is_proposed(attempt) and attempt != network.ledger.installed
}

spec fn names_apart(ledger: Ledger, panels: [Panel]) -> Bool {
  opaque
  every _, proposal in ledger.proposals {
    attempt = proposal.session
    panels.get(attempt.round.leader) is some(leader)
      and attempt.try_number <= leader.tries_at(attempt.timetable.version)
      and every _, other in ledger.proposals {
        not share_a_name(attempt, other.session) or other.session.round == attempt.round
      }
  }
}

proof fn step_keeps_names_apart(ledger: Ledger, step: Step, was: [Panel], now: [Panel]) {
  require ledger.permits(step), names_apart(ledger, was)
  require step.before.id < was.size, identical(was[step.before.id], step.before)
  require identical(now, was.with_item_at(step.before.id, step.after))
  claim names_apart(ledger.after(step), now)
}
