// Tells what happened during a change, with one line for all the panels that did the same thing.
import ./explain { attempt_name, change_noun, names, timetable_text, verdict_lines }
import ./group { Group, PanelId }
import ./memory { Round, Session }
import ./panel { Message, Notice, Response }
import ./ranking { Ranking }
import ./script { Roster, Stage }
import ./timetable { Change }
import ./verdict { Verdict }

// Its parts are told in this order, which is the order that they happen in.
pub type Story {
  decision: Decision? = none,  // A `resume` has none.
  deliveries: Map<(Round, Fate), Delivery> = Map(),
  timeouts: List<Timeout> = [],
}

data Decision { verdict: Verdict, change: Change }

// What became of an attempt or a commit that was sent to a member.
type Fate = received(Response) | missed(Stage)

// The panels at which a session met one fate.
data Delivery { session: Session, panels: List<PanelId> }

data Timeout { attempt: Session, silent: List<PanelId> }

pub fn Story.new() -> Story { Story {} }

pub fn Story.add(edit self, panel: PanelId, notice: Notice) {
  match notice {
    :judged(verdict, change) => @decision = Decision { verdict, change }
    :received(session, response) => @add_delivery(panel, session, :received(response))
    :gave_up(attempt, silent) => @timeouts.push(Timeout { attempt, silent })
    :unanswered => panic("in a script, a leader always hears from itself")
  }
}

// Other losses show in who is in the group, or in whom the leader waited for.
pub fn Story.add_loss(edit self, recipient: PanelId, message: Message) {
  match message {
    :attempt(session) => @add_delivery(recipient, session, :missed(:attempt))
    :commit(session) => @add_delivery(recipient, session, :missed(:commit))
    :ask(_) | :report(_, _) | :outdated(_, _) | :recorded(_) => {}
  }
}

fn Story.add_delivery(edit self, panel: PanelId, session: Session, fate: Fate) {
  edit delivery =
    @deliveries.get_or_insert_by((session.round, fate), () => Delivery { session, panels: [] })
  delivery.panels.push(panel)
}

// Why the leader's group may or may not go ahead. An automatic regroup leaves this out.
pub fn Story.explanation(self, roster: Roster, ranking: Ranking) -> List<Text> {
  decision = @decision else return []
  verdict_lines(roster, ranking, decision.verdict)
}

pub fn Story.lines(self, roster: Roster) -> List<Text> {
  var lines = List<Text>()
  if @decision is some(decision) { lines += decision.lines(roster) }
  for (_, fate), delivery in @deliveries { lines.push(delivery.line(roster, fate)) }
  for timeout in @timeouts { lines.push(timeout.line(roster)) }
  lines
}

fn Decision.lines(self, roster: Roster) -> List<Text> {
  noun = change_noun(@change)
  if not @verdict.allows_change() { return ["The {noun} is refused."] }
  if @verdict.unresolved.is_empty() { return [] }
  ["The {noun} builds on {attempt_name(roster, @verdict.newest())}, so as not to undo it."]
}

fn Delivery.line(self, roster: Roster, fate: Fate) -> Text {
  version = @session.timetable.version
  deed = match fate {
    :received(:recorded) => "recorded {attempt_name(roster, @session)}"
    :received(:declined) =>
      "declined {attempt_name(roster, @session)}, having answered a later request"
    :received(:committed) => "committed {timetable_text(@session.timetable)}"
    :received(:already_past) => "ignored the commit of timetable {version}, having a later one"
    :missed(:attempt) => "missed {attempt_name(roster, @session)}"
    :missed(:commit) => "missed the commit of timetable {version}"
  }

  "{names(roster, Group.of(@panels).members)} {deed}."
}

fn Timeout.line(self, roster: Roster) -> Text {
  (leader, version) = (roster.names[@attempt.round.leader], @attempt.timetable.version)
  "{leader} gave up on timetable {version}, with no word from {names(roster, @silent)}."
}
