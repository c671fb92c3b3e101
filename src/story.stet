// Tells what happened during a change, with one line for all the panels that did the same thing.
import ./explain { attempt_name, names, timetable_text, verdict_lines }
import ./group { Group, PanelId }
import ./memory { Round }
import ./panel { Notice }
import ./script { Roster }
import ./verdict { Verdict }

type Deed = unanswered | judged | recorded | declined | gave_up | committed

type Entry { notice: Notice, panels: List<PanelId> }

pub type Story { entries: Map<(Deed, Round?), Entry> }

pub fn Story.new() -> Story { Story { entries: Map() } }

pub fn Story.add(edit self, panel: PanelId, notice: Notice) {
  @entries.get_or_insert_by(topic(notice), () => Entry { notice, panels: [] }).panels.push(panel)
}

pub fn Story.lines(self, roster: Roster) -> List<Text> {
  @entries.values().flat_map(entry => entry.lines(roster))
}

// Notices on one topic share a line. A story has only one leader that's gathering reports.
fn topic(notice: Notice) -> (Deed, Round?) {
  match notice {
    :unanswered => (:unanswered, none)
    :judged(_) => (:judged, none)
    :recorded(attempt) => (:recorded, attempt.round)
    :declined(attempt) => (:declined, attempt.round)
    :gave_up(attempt, _) => (:gave_up, attempt.round)
    :committed(session) => (:committed, session.round)
  }
}

fn Entry.lines(self, roster: Roster) -> List<Text> {
  who = names(roster, Group.of(@panels).members)
  match @notice {
    :unanswered => ["{who} heard from nobody."]
    :judged(verdict) => verdict_lines(roster, verdict) + consequence(roster, verdict)
    :recorded(attempt) => ["{who} recorded {attempt_name(roster, attempt)}."]
    :declined(attempt) => [
      "{who} declined {attempt_name(roster, attempt)}, having answered a later request.",
    ]
    :gave_up(attempt, silent) => [
      "{who} gave up on timetable {attempt.timetable.version}, with no word from {names(roster, silent)}.",
    ]
    :committed(session) => ["{who} committed {timetable_text(session.timetable)}."]
  }
}

fn consequence(roster: Roster, verdict: Verdict) -> List<Text> {
  if not verdict.allows_change() { return ["The change is refused."] }
  if verdict.unresolved.is_empty() { return [] }
  ["The change builds on {attempt_name(roster, verdict.newest())}, so as not to undo it."]
}
