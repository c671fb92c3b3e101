// All that the proof of safety needs to know about one step of a panel. Panel.handle claims to
// keep to this, so the proof about the whole network never looks inside it.
part duties

import ./group { PanelId }
import ./ledger { Proposal }
import ./memory { Round, Session }
import ./panel { Event, Gathering, Message, Panel, Reaction }
import ./ranking { Ranking }
import ./timetable { Change }
import ./verdict { Report }

pub spec data Step { before: Panel, event: Event, after: Panel, reaction: Reaction }

pub spec fn Step.is_proper(self) -> Bool {
  @after.id == @before.id
    and @after.promised >= @before.promised
    and @keeps_memory()
    and @keeps_task()
    and @counts_tries()
    and (@reaction.message is not some(message) or @may_send(message))
}

// It forgets nothing, and only learns what it's told.
pub spec fn Step.keeps_memory(self) -> Bool {
  (was, now) = (@before.memory, @after.memory)
  now.covers_all_of(was)
    and now.committed.round >= was.committed.round
    and (now.committed == was.committed
      or @event is :heard(_, :commit(told)) and told == now.committed)
    and every attempt in now.attempts {
      was.attempts.has(attempt) or @event is :heard(_, :attempt(told)) and told == attempt
    }
}

pub spec fn Step.keeps_task(self) -> Bool {
  match @after.task {
    :idle => true
    :gathering(now) => @gathers(now) and @proposal() is none
    :confirming(now) => @awaits(now.attempt)
      and every member in now.recorded_by { @has_word_from(member, now.attempt) }
  }
}

// No count goes down, and an attempt has the next try at its number.
pub spec fn Step.counts_tries(self) -> Bool {
  every version: Size { @after.tries_at(version) >= @before.tries_at(version) }
    and (@reaction.message is not some(:attempt(sent))
      or @before.tries_at(sent.timetable.version) + 1 == sent.try_number
        and @after.tries_at(sent.timetable.version) == sent.try_number)
}

pub spec fn Step.may_send(self, message: Message) -> Bool {
  match message {
    :ask(_) | :outdated(_, _) => true
    :report(round, memory) => round == @after.promised and memory == @after.memory
    :attempt(session) => @before.task is :gathering(gathered)
      and session.round == gathered.round
      and @proposal() is some(proposal)
      and proposal.follows_verdict()
    :recorded(round) => round >= @before.promised and @after.memory.covers(round)
    :commit(session) => @was_awaiting(session)
      and every member in session.group.members { @has_word_from(member, session) }
  }
}

// The attempt that this step sends, if it sends one.
pub spec fn Step.proposal(self) -> Proposal? {
  :gathering(gathered) = @before.task else return none
  some(:attempt(session)) = @reaction.message else return none
  some(:judged(verdict, _)) = @reaction.notice else return none
  Proposal { session, reports: gathered.reports, verdict }
}

// It starts a round that it has never used, or goes on with the reports that were sent for this
// one.
pub spec fn Step.gathers(self, now: Gathering) -> Bool {
  if now.round > @before.promised { return now.reports.is_empty() }
  :gathering(was) = @before.task else return false
  was.round == now.round and every report in now.reports {
    was.reports.has(report)
      or (@event is :heard(from, :report(round, memory))
        and from == report.from
        and round == now.round
        and memory == report.memory)
  }
}

pub spec fn Step.awaits(self, attempt: Session) -> Bool {
  @was_awaiting(attempt) or (@reaction.message is some(:attempt(sent)) and sent == attempt)
}

pub spec fn Step.was_awaiting(self, attempt: Session) -> Bool {
  @before.task is :confirming(was) and was.attempt == attempt
}

// The member has said that it recorded the attempt, in this step or an earlier one.
pub spec fn Step.has_word_from(self, member: PanelId, attempt: Session) -> Bool {
  (@before.task is :confirming(was) and was.attempt == attempt and was.recorded_by.has(member))
    or (@event is :heard(from, :recorded(round)) and from == member and round == attempt.round)
}
