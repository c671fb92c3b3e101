// What a panel has to do for a change to go through. A panel that never spoke would be proper, but
// not diligent.
part of conduct

pub spec fn Step.is_diligent(self) -> Bool {
  match @event {
    :requested(change, ranking) => @starts(change, ranking)
    :heard(_, :ask(round)) => @answers(round)
    :heard(from, :report(round, memory)) => @collects(round, Report { from, memory })
    :heard(_, :outdated(asked, promised)) => @asks_again(asked, promised)
    :heard(_, :attempt(session)) => @records(session)
    :heard(from, :recorded(round)) => @counts(round, from)
    :heard(_, :commit(session)) => @commits(session)
    :timed_out => @keeps_disk() and @decides()
    :lost_power => @keeps_disk() and @stops()
  }
}

pub spec fn Step.keeps_disk(self) -> Bool {
  @after.promised == @before.promised and @after.memory == @before.memory
}

pub spec fn Step.ignores(self) -> Bool { identical(@after, @before) and @reaction.message is none }

pub spec fn Step.stops(self) -> Bool { @after.task is :idle and @reaction.message is none }

pub spec fn Step.starts(self, change: Change, ranking: Ranking) -> Bool {
  :gathering(now) = @after.task else return false
  now.change == change
    and now.ranking == ranking
    and now.reports.is_empty()
    and now.round == @after.promised
    and @after.memory == @before.memory
    and @reaction.message == :ask(now.round)
}

pub spec fn Step.answers(self, round: Round) -> Bool {
  if round < @before.promised {
    return identical(@after, @before) and @reaction.message == :outdated(round, @before.promised)
  }

  @after.task == @before.task
    and @after.memory == @before.memory
    and @after.promised == round
    and @reaction.message == :report(round, @before.memory)
}

pub spec fn Step.collects(self, round: Round, report: Report) -> Bool {
  :gathering(was) = @before.task else return @ignores()
  if was.round != round { return @ignores() }
  :gathering(now) = @after.task else return false
  now.round == round
    and now.change == was.change
    and now.ranking == was.ranking
    and now.reports == was.reports + [report]
    and @keeps_disk()
    and @reaction.message is none
}

pub spec fn Step.asks_again(self, asked: Round, promised: Round) -> Bool {
  :gathering(was) = @before.task else return @ignores()
  if was.round != asked { return @ignores() }
  @starts(was.change, was.ranking)
    and @after.promised.number == max(promised.number, @before.promised.number) + 1
}

// It sends an attempt just when its verdict allows one.
pub spec fn Step.decides(self) -> Bool {
  :gathering(was) = @before.task else return @stops()
  if was.reports.is_empty() { return @stops() }
  some(:judged(verdict, _)) = @reaction.notice else return false
  if not verdict.is_drawn_from(was.reports) { return false }
  if not verdict.is_satisfied() { return @stops() }
  :confirming(now) = @after.task else return false
  now.attempt.round == was.round
    and now.attempt.group == verdict.group
    and was.ranking.top_of(verdict.group) == now.attempt.top_ranked
    and now.attempt.timetable.history == verdict.newest().timetable.history + [was.change]
    and now.attempt.ancestors == verdict.newest().ancestors + [verdict.newest().round]
    and now.recorded_by.is_empty()
    and @reaction.message == :attempt(now.attempt)
}

pub spec fn Step.records(self, attempt: Session) -> Bool {
  if attempt.round < @before.promised { return @ignores() }
  @after.task == @before.task
    and @after.memory.committed == @before.memory.committed
    and @after.promised == attempt.round
    and @reaction.message == :recorded(attempt.round)
}

// It sends the commit as soon as the last member has recorded the attempt.
pub spec fn Step.counts(self, round: Round, from: PanelId) -> Bool {
  :confirming(was) = @before.task else return @ignores()
  if was.attempt.round != round { return @ignores() }
  @keeps_disk() and match @after.task {
    :idle => @reaction.message == :commit(was.attempt)
    :gathering(_) => false
    :confirming(now) => now.attempt == was.attempt
      and now.recorded_by.has(from)
      and every member in was.recorded_by { now.recorded_by.has(member) }
      and any member in now.attempt.group.members { not now.recorded_by.has(member) }
      and @reaction.message is none
  }
}

pub spec fn Step.commits(self, session: Session) -> Bool {
  if session.round <= @before.memory.committed.round { return @ignores() }
  @after.task == @before.task
    and @after.memory.committed == session
    and @after.promised
      == if session.round > @before.promised { session.round } else { @before.promised }
    and @reaction.message is none
}
