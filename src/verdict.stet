// Decides from what a group's members remember whether the group may make a change.
import ./group { Group, PanelId }
import ./lineage { Lineage }
import ./memory { Memory, Round, Session }

pub data Report { from: PanelId, memory: Memory }

// An attempt that can't have succeeded, since it needed the witness, who never recorded it.
pub data FailedAttempt { attempt: Session, witness: PanelId }

pub data Verdict {
  group: Group,
  committed: Session,         // the latest commit that any member knows of
  unresolved: List<Session>,  // later attempts, which may have been committed elsewhere
  failed: List<FailedAttempt>,
}

pub fn Verdict.of(reports: [Report]) -> Verdict {
  require not reports.is_empty()
  claim result.is_drawn_from(reports)

  group = Group.of(reports.map(report => report.from))
  freshest = reports.max_by(report => report.memory.committed.round) else never
  committed = freshest.memory.committed
  var unresolved = List<Session>(), failed = List<FailedAttempt>()
  attempts = attempts_after(committed, reports)
  for done, attempt in attempts {
    invariant every kept in unresolved { is_unresolved(kept, committed, reports) }
    invariant every failure in failed { has_failed(failure, committed, reports) }
    invariant every seen in attempts[..done] { is_listed(seen.round, unresolved, failed) }

    match reports.first_where(report => report.disproves(attempt)) {
      some(report) => failed.push(FailedAttempt { attempt, witness: report.from })
      none => unresolved.push(attempt)
    }
  }

  Verdict { group, committed, unresolved, failed }
}

// Lists each attempt once, however many members remember it, and the oldest first.
fn attempts_after(committed: Session, reports: [Report]) -> List<Session> {
  claim every attempt in result {
    attempt.round > committed.round and is_remembered(attempt, reports)
  }

  claim every report in reports {
    every attempt in report.memory.attempts {
      if attempt.round > committed.round {
        any kept in result { kept.round == attempt.round }
      }
    }
  }

  var attempts = reports.flat_map(report => report.memory.attempts)
  attempts.retain(attempt => attempt.round > committed.round)
  attempts.sort_by(attempt => attempt.round)
  attempts.dedup_by(attempt => attempt.round)
  attempts
}

// A commit needs every member of the attempt to have recorded it.
pub fn Report.disproves(self, attempt: Session) -> Bool {
  attempt.group.has(@from) and not @memory.covers(attempt.round)
}

pub fn Verdict.allows_change(self) -> Bool {
  claim result == @is_satisfied()

  @group.share_of(@committed.group, @committed.top_ranked).is_enough
    and @unresolved.all(attempt => @group.share_of(attempt.group, attempt.top_ranked).is_enough)
}

// The session that a change has to build on, so as not to undo one that may have been committed.
pub fn Verdict.newest(self) -> Session {
  claim @is_newest(result)

  attempt = @unresolved.max_by(each => each.round) else return @committed
  if attempt.round > @committed.round { attempt } else { @committed }
}

// The lineage of a change that's made on this verdict. It needn't list a commit that it builds on,
// since no group can ever find that one to have failed.
pub fn Verdict.next_lineage(self) -> Lineage {
  parent = @newest()
  if @unresolved.is_empty() { parent.lineage } else { parent.lineage.followed_by(parent.round) }
}

// Whether a change that's made on this verdict would have the failed attempt's change in it.
pub fn Verdict.carries_forward(self, failure: FailedAttempt) -> Bool {
  @newest().lineage.has(failure.attempt.round)
}

pub spec fn Verdict.is_satisfied(self) -> Bool {
  @group.satisfies(@committed.group, @committed.top_ranked)
    and every attempt in @unresolved { @group.satisfies(attempt.group, attempt.top_ranked) }
}

pub spec fn Verdict.is_newest(self, session: Session) -> Bool {
  (session == @committed or @unresolved.has(session))
    and session.round >= @committed.round
    and every attempt in @unresolved { session.round >= attempt.round }
}

// The verdict has just the panels that reported, and the latest of their commits. Each later
// attempt that they remember has failed if one of them disproves it, and otherwise is unresolved.
pub spec fn Verdict.is_drawn_from(self, reports: [Report]) -> Bool {
  every report in reports { @group.has(report.from) }
    and every panel in @group.members {
      any report in reports { report.from == panel }
    }
    and any report in reports { report.memory.committed == @committed }
    and every report in reports { report.memory.committed.round <= @committed.round }
    and every attempt in @unresolved { is_unresolved(attempt, @committed, reports) }
    and every failure in @failed { has_failed(failure, @committed, reports) }
    and every report in reports {
      every attempt in report.memory.attempts {
        attempt.round <= @committed.round or is_listed(attempt.round, @unresolved, @failed)
      }
    }
}

pub spec fn is_unresolved(attempt: Session, committed: Session, reports: [Report]) -> Bool {
  is_remembered(attempt, reports)
    and attempt.round > committed.round
    and every report in reports { not report.disproves(attempt) }
}

pub spec fn has_failed(failure: FailedAttempt, committed: Session, reports: [Report]) -> Bool {
  is_remembered(failure.attempt, reports)
    and failure.attempt.round > committed.round
    and any report in reports {
      report.from == failure.witness and report.disproves(failure.attempt)
    }
}

pub spec fn is_remembered(attempt: Session, reports: [Report]) -> Bool {
  any report in reports { report.memory.attempts.has(attempt) }
}

pub spec fn is_listed(round: Round, unresolved: [Session], failed: [FailedAttempt]) -> Bool {
  any attempt in unresolved { attempt.round == round }
    or any failure in failed { failure.attempt.round == round }
}
