// Why dynamic voting is safe. Nothing here runs: the ledger is a record, for proofs alone, of all
// that the panels have ever proposed, recorded and promised.
part ledger_steps

import ./conduct { Step }
import ./group { PanelId, successors_overlap }
import ./lineage { Lineage }
import ./memory { Memory, Round, Session, installation }
import ./panel { Message, Panel }
import ./verdict { Report, Verdict, is_listed, is_remembered }

// An attempt, with the grounds that its leader had for it.
pub data Proposal { session: Session, reports: List<Report>, verdict: Verdict }

pub spec data Ledger {
  installed: Session,
  proposals: SpecMap<Round, Proposal>,
  records: SpecSet<(PanelId, Round)>,
  promises: SpecMap<PanelId, Round>,
}

pub spec fn Ledger.new(installed: Session) -> Ledger {
  Ledger {
    installed,
    proposals: SpecMap<Round, Proposal>(),
    records: SpecSet<(PanelId, Round)>(),
    promises: SpecMap<PanelId, Round>(),
  }
}

pub spec fn Ledger.promise_of(self, panel: PanelId) -> Round {
  @promises.get(panel) else installation
}

pub spec fn Ledger.is_proposed(self, session: Session) -> Bool {
  session == @installed
    or (@proposals.get(session.round) is some(proposal) and proposal.session == session)
}

// All of its group have recorded it, so it may be committed somewhere, now or later.
pub spec fn Ledger.is_decided(self, session: Session) -> Bool {
  session == @installed
    or (@is_proposed(session)
      and every member in session.group.members { @records.has((member, session.round)) })
}

// Nothing in the memory is made up.
pub spec fn Ledger.backs(self, memory: Memory) -> Bool {
  @is_decided(memory.committed) and every attempt in memory.attempts { @is_proposed(attempt) }
}

// The report doesn't leave out an attempt that its panel recorded in this round.
pub spec fn Ledger.is_disclosed(self, report: Report, round: Round) -> Bool {
  not @records.has((report.from, round)) or report.memory.covers(round)
}

// The report tells all about the rounds before this one, and the promise keeps that true.
pub spec fn Ledger.is_honest(self, report: Report, round: Round) -> Bool {
  @backs(report.memory)
    and round <= @promise_of(report.from)
    and every earlier: Round { earlier >= round or @is_disclosed(report, earlier) }
}

// The verdict on these reports allows the attempt, which adds one change to the newest timetable.
pub spec fn Proposal.follows_verdict(self) -> Bool {
  @verdict.is_drawn_from(@reports)
    and @verdict.is_satisfied()
    and @session.group == @verdict.group
    and @session.timetable.builds_on(@verdict.newest().timetable)
    and @session.timetable.version == @verdict.newest().timetable.version + 1
    and @session.ancestors == @verdict.newest().ancestors + [@verdict.newest().round]
    and @session.lineage == @verdict.next_lineage()
}

pub spec fn Ledger.justifies(self, proposal: Proposal) -> Bool {
  round = proposal.session.round
  proposal.follows_verdict()
    and installation < round <= @promise_of(round.leader)
    and proposal.verdict.newest().round < round
    and every report in proposal.reports { @is_honest(report, round) }
}

pub spec fn Ledger.is_valid(self) -> Bool {
  @installed.round == installation
    and @installed.ancestors.is_empty()
    and @installed.lineage == Lineage.new()
    and every round, proposal in @proposals {
      proposal.session.round == round and @justifies(proposal)
    }
}

// These grounds allow a change, and hide nothing that was recorded up to this round.
pub spec fn Ledger.supports(self, verdict: Verdict, reports: [Report], up_to: Round) -> Bool {
  verdict.is_drawn_from(reports)
    and verdict.is_satisfied()
    and every report in reports { @backs(report.memory) }
    and every report in reports {
      every round: Round { round > up_to or @is_disclosed(report, round) }
    }
}

// The heart of the argument: a group that may make a change has heard of every session that was
// decided since the last commit that it knows of.
//
// Take the later of two commits: the one that this group starts from, and the one that the
// session's group started from. By induction both groups satisfy it, so they share a panel, and
// that panel recorded the session.
pub proof fn hears_of(ledger: Ledger, verdict: Verdict, reports: [Report], session: Session) {
  require ledger.is_valid(), ledger.supports(verdict, reports, session.round)
  require ledger.is_decided(session), verdict.committed.round <= session.round
  decreases (session.round.number, session.round.leader)
  claim session == verdict.committed or verdict.unresolved.has(session)

  if session.round == verdict.committed.round { return }

  theirs = ledger.proposals[session.round]
  prove ledger.justifies(theirs)
  common = if theirs.verdict.committed.round > verdict.committed.round {
    theirs.verdict.committed
  } else {
    verdict.committed
  }

  hears_of(ledger, verdict, reports, common)
  hears_of(ledger, theirs.verdict, theirs.reports, common)
  successors_overlap(verdict.group, session.group, common.group, common.top_ranked)
  shared_panel_tells(ledger, verdict, reports, session)
}

proof fn shared_panel_tells(ledger: Ledger, verdict: Verdict, reports: [Report], session: Session) {
  require ledger.is_valid(), ledger.supports(verdict, reports, session.round)
  require ledger.is_decided(session), verdict.committed.round < session.round
  require any panel in session.group.members { verdict.group.has(panel) }
  claim verdict.unresolved.has(session)

  prove every report in reports { ledger.is_disclosed(report, session.round) }

  // The shared panel still remembers the session.
  prove is_remembered(session, reports)

  // Every member that it needed has recorded it, so none can disprove it.
  prove every report in reports { not report.disproves(session) }
  prove is_listed(session.round, verdict.unresolved, verdict.failed)
}

// Every attempt builds on every session that was decided in an earlier round.
pub proof fn builds_on_decided(ledger: Ledger, decided: Session, later: Session) {
  require ledger.is_valid(), ledger.is_decided(decided), ledger.is_proposed(later)
  require decided.round < later.round
  decreases (later.round.number, later.round.leader)
  claim later.timetable.builds_on(decided.timetable)
  claim later.timetable.version > decided.timetable.version

  proposal = ledger.proposals[later.round]
  prove ledger.justifies(proposal)
  parent = proposal.verdict.newest()
  prove ledger.is_proposed(parent)
  if proposal.verdict.committed.round <= decided.round {
    hears_of(ledger, proposal.verdict, proposal.reports, decided)
  }

  if decided.round < parent.round { builds_on_decided(ledger, decided, parent) }
}
