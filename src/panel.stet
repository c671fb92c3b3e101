// The rules that each control panel follows. A panel only reacts to events, and never touches the
// network itself. Any panel can lead a change, in three exchanges:
//
// 1. It asks every panel what it remembers. Those that answer in time are the group, and each of
//    them promises to record no attempt from an earlier round.
// 2. If the verdict on their reports allows it, it has them record an attempt.
// 3. Once all of them have, it tells them to commit.
import ./conduct { Step }
import ./group { Group, PanelId }
import ./memory { Memory, Round, Session, installation }
import ./ranking { Ranking }
import ./timetable { Change }
import ./verdict { Report, Verdict }

pub type Message =
  | ask(Round)
  | report(Round, Memory)
  | outdated(asked: Round, promised: Round)
  | attempt(Session)
  | recorded(Round)
  | commit(Session)

// The superintendent gives the ranking along with each change.
pub type Event = requested(Change, Ranking) | heard(from: PanelId, Message) | timed_out | lost_power

// What a panel shows on its display.
pub type Notice =
  | unanswered
  | judged(Verdict, Change)
  | gave_up(Session, silent: List<PanelId>)
  | received(Session, Response)

// What a member does with an attempt, or with a commit.
pub type Response = recorded | declined | committed | already_past

pub data Reaction { message: Message? = none, notice: Notice? = none }

// How far a panel has got with the change that it's leading.
pub type Task = idle | gathering(Gathering) | confirming(Confirming)
pub data Gathering { round: Round, change: Change, ranking: Ranking, reports: List<Report> }
pub data Confirming { attempt: Session, recorded_by: List<PanelId> }

// A power cut loses the task. The rest is on disk before a reaction is sent.
pub type Panel {
  pub readonly id: PanelId,
  pub readonly promised: Round,
  pub readonly memory: Memory,
  pub readonly tries: Map<Size, Int>,  // how many attempts it has sent, by timetable number
  pub readonly task: Task,
}
  claim @promised >= installation and @memory.has_nothing_after(@promised)
  claim if @task is :gathering(gathering) {
    gathering.round.leader == @id and installation < gathering.round <= @promised
  }

pub fn Message.recipients(self, everyone: Group) -> List<PanelId> {
  match self {
    :ask(_) => everyone.members
    :report(round, _) | :outdated(round, _) | :recorded(round) => [round.leader]
    :attempt(session) | :commit(session) => session.group.members
  }
}

pub fn Panel.new(id: PanelId, everyone: Group) -> Panel {
  Panel { id, promised: installation, memory: Memory.new(everyone), tries: Map(), task: :idle }
}

pub fn Panel.tries_at(self, version: Size) -> Int { @tries.get(version) else 0 }

pub fn Panel.handle(edit self, event: Event) -> Reaction {
  claim Step { before: old self, event, after: self, reaction: result }.is_proper()
  claim Step { before: old self, event, after: self, reaction: result }.is_diligent()
  claim if event is :lost_power { @promised == old @promised and @memory == old @memory }

  // A leader that has heard from anyone makes an attempt exactly when the verdict allows it, and
  // the attempt adds the change that was asked for.
  claim if event is :timed_out
      and old @task is :gathering(gathered)
      and not gathered.reports.is_empty() {
    result.notice is some(:judged(verdict, _))
      and verdict.is_drawn_from(gathered.reports)
      and (result.message is not none) == verdict.is_satisfied()
      and (result.message is none
        or result.message is some(:attempt(attempt))
          and attempt.timetable.history == verdict.newest().timetable.history + [gathered.change])
  }

  // A regroup takes the next number, and has just the settings of what it builds on.
  claim if old @task is :gathering(gathered)
      and gathered.change is :regroup
      and result.message is some(:attempt(attempt)) {
    result.notice is some(:judged(verdict, _))
      and attempt.timetable.version == verdict.newest().timetable.version + 1
      and attempt.timetable.settings == verdict.newest().timetable.settings
  }

  match event {
    :requested(change, ranking) => @request(change, ranking)
    :heard(from, message) => @receive(from, message)
    :timed_out => @time_out()
    :lost_power => {
      @task = :idle
      Reaction {}
    }
  }
}

// Starts to lead a change, and abandons any that it was leading.
fn Panel.request(edit self, change: Change, ranking: Ranking) -> Reaction {
  round = Round { number: @promised.number + 1, leader: @id }
  @promised = round
  @task = :gathering(Gathering { round, change, ranking, reports: [] })
  Reaction { message: :ask(round) }
}

fn Panel.receive(edit self, from: PanelId, message: Message) -> Reaction {
  match message {
    :ask(round) => @answer(round)
    :report(round, memory) => @collect(round, Report { from, memory })
    :outdated(asked, promised) => @ask_again(asked, promised)
    :attempt(session) => @record(session)
    :recorded(round) => @count_record(round, from)
    :commit(session) => @commit(session)
  }
}

// The leader stops waiting for answers. It's safe for this to happen at any moment.
fn Panel.time_out(edit self) -> Reaction {
  match replace(edit @task, :idle) {
    :idle => Reaction {}
    :gathering(gathered) => @decide(gathered)
    :confirming(waiting) => {
      silent = waiting.attempt.group.members.filter(member => not waiting.recorded_by.has(member))
      Reaction { notice: :gave_up(waiting.attempt, silent) }
    }
  }
}

fn Panel.answer(edit self, round: Round) -> Reaction {
  if round < @promised { return Reaction { message: :outdated(round, @promised) } }
  @promised = round
  Reaction { message: :report(round, @memory) }
}

fn Panel.collect(edit self, round: Round, report: Report) -> Reaction {
  if edit @task is :gathering(gathering) and gathering.round == round {
    gathering.reports.push(report)
  }

  Reaction {}
}

// A leader that was cut off has missed some rounds, and starts again after them.
fn Panel.ask_again(edit self, asked: Round, promised: Round) -> Reaction {
  :gathering(gathering) = @task else return Reaction {}
  if gathering.round != asked { return Reaction {} }
  (change, ranking) = (gathering.change, gathering.ranking)
  if promised > @promised { @promised = promised }
  @request(change, ranking)
}

fn Panel.decide(edit self, gathered: Gathering) -> Reaction {
  if gathered.reports.is_empty() { return Reaction { notice: :unanswered } }
  verdict = Verdict.of(gathered.reports)
  notice = Notice.judged(verdict, gathered.change)
  if not verdict.allows_change() { return Reaction { notice } }

  parent = verdict.newest()
  timetable = parent.timetable.with_change(gathered.change)
  top_ranked = gathered.ranking.top_of(verdict.group) else panic("every panel is ranked")
  try_number = @tries_at(timetable.version) + 1
  @tries[timetable.version] = try_number
  attempt = Session {
    round: gathered.round,
    group: verdict.group,
    top_ranked,
    timetable,
    try_number,
    ancestors: proof_only(parent.ancestors + [parent.round]),
    lineage: verdict.next_lineage(),
  }

  @task = :confirming(Confirming { attempt, recorded_by: [] })
  Reaction { message: :attempt(attempt), notice }
}

// A later leader was told what this panel remembers, and relies on nothing older being added.
fn Panel.record(edit self, attempt: Session) -> Reaction {
  if attempt.round < @promised { return Reaction { notice: :received(attempt, :declined) } }
  @promised = attempt.round
  @memory.record(attempt)
  Reaction { message: :recorded(attempt.round), notice: :received(attempt, :recorded) }
}

// A majority of the group wouldn't do, since a later group may hold any one of its members.
fn Panel.count_record(edit self, round: Round, from: PanelId) -> Reaction {
  :confirming(waiting) = edit @task else return Reaction {}
  if waiting.attempt.round != round { return Reaction {} }
  waiting.recorded_by.push_unique(from)
  if not waiting.attempt.group.members.all(member => waiting.recorded_by.has(member)) {
    return Reaction {}
  }

  message = Message.commit(waiting.attempt)
  @task = :idle
  Reaction { message }
}

fn Panel.commit(edit self, session: Session) -> Reaction {
  if session.round <= @memory.committed.round {
    return Reaction { notice: :received(session, :already_past) }
  }

  if session.round > @promised { @promised = session.round }
  @memory.commit(session)
  Reaction { notice: :received(session, :committed) }
}
