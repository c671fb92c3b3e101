// Tells what happened during a change, with one line for all the panels that did the same thing.
import ./explain { attempt_name, change_noun, names, timetable_text, verdict_lines }
import ./group { Group, PanelId }
import ./memory { Round, Session }
import ./panel { Message, Notice }
import ./ranking { Ranking }
import ./script { Roster }
import ./timetable { Change }
import ./verdict { Verdict }

type Happening = noticed(Notice) | missed_attempt(Session) | missed_commit(Session)

type Deed =
  | unanswered
  | judged
  | recorded
  | declined
  | gave_up
  | committed
  | already_past
  | missed_attempt
  | missed_commit

type Entry { happening: Happening, panels: List<PanelId> }

pub type Story { entries: Map<(Deed, Round?), Entry> }

pub fn Story.new() -> Story { Story { entries: Map() } }

pub fn Story.add(edit self, panel: PanelId, notice: Notice) { @note(panel, :noticed(notice)) }

// Other losses show in who is in the group, or in whom the leader waited for.
pub fn Story.add_loss(edit self, recipient: PanelId, message: Message) {
  match message {
    :attempt(session) => @note(recipient, :missed_attempt(session))
    :commit(session) => @note(recipient, :missed_commit(session))
    :ask(_) | :report(_, _) | :outdated(_, _) | :recorded(_) => {}
  }
}

// Why the leader's group may or may not go ahead. It comes before the story's other lines.
pub fn Story.explanation(self, roster: Roster, ranking: Ranking) -> List<Text> {
  some(:noticed(:judged(verdict, _))) = @entries.get((:judged, none))?.happening else return []
  verdict_lines(roster, ranking, verdict)
}

pub fn Story.lines(self, roster: Roster) -> List<Text> {
  @entries.values().flat_map(entry => entry.lines(roster))
}

fn Story.note(edit self, panel: PanelId, happening: Happening) {
  edit entry = @entries.get_or_insert_by(topic(happening), () => Entry { happening, panels: [] })
  entry.panels.push(panel)
}

// Happenings on one topic share a line. A story has only one leader that's gathering reports.
fn topic(happening: Happening) -> (Deed, Round?) {
  match happening {
    :noticed(:unanswered) => (:unanswered, none)
    :noticed(:judged(_, _)) => (:judged, none)
    :noticed(:recorded(attempt)) => (:recorded, attempt.round)
    :noticed(:declined(attempt)) => (:declined, attempt.round)
    :noticed(:gave_up(attempt, _)) => (:gave_up, attempt.round)
    :noticed(:committed(session)) => (:committed, session.round)
    :noticed(:already_past(session)) => (:already_past, session.round)
    :missed_attempt(attempt) => (:missed_attempt, attempt.round)
    :missed_commit(session) => (:missed_commit, session.round)
  }
}

fn Entry.lines(self, roster: Roster) -> List<Text> {
  deed = match @happening {
    :noticed(:judged(verdict, change)) => return consequence(roster, verdict, change)
    :noticed(:unanswered) => "heard from nobody"
    :noticed(:recorded(attempt)) => "recorded {attempt_name(roster, attempt)}"
    :noticed(:declined(attempt)) =>
      "declined {attempt_name(roster, attempt)}, having answered a later request"
    :noticed(:gave_up(attempt, silent)) =>
      "gave up on timetable {attempt.timetable.version}, with no word from {names(roster, silent)}"
    :noticed(:committed(session)) => "committed {timetable_text(session.timetable)}"
    :noticed(:already_past(session)) =>
      "ignored the commit of timetable {session.timetable.version}, having a later one"
    :missed_attempt(attempt) => "missed {attempt_name(roster, attempt)}"
    :missed_commit(session) => "missed the commit of timetable {session.timetable.version}"
  }

  ["{names(roster, Group.of(@panels).members)} {deed}."]
}

fn consequence(roster: Roster, verdict: Verdict, change: Change) -> List<Text> {
  noun = change_noun(change)
  if not verdict.allows_change() { return ["The {noun} is refused."] }
  if verdict.unresolved.is_empty() { return [] }
  ["The {noun} builds on {attempt_name(roster, verdict.newest())}, so as not to undo it."]
}
