// Words the answers to a script's instructions. story.stet tells what the messages of a change did.
import ./group { Group, PanelId, Share }
import ./memory { Session, installation }
import ./network { Network }
import ./ranking { Ranking }
import ./script { Roster, Stage }
import ./timetable { Change, Timetable }
import ./verdict { Verdict }

pub const nothing_paused: Text = "Nothing is paused."
pub const regroup_waits: Text = "The regroup waits for resume."

pub fn regroup_line(roster: Roster, leader: PanelId) -> Text {
  "{roster.names[leader]} starts a regroup."
}

pub fn no_power_line(roster: Roster, leader: PanelId, change: Change) -> Text {
  "{roster.names[leader]} has no power, so the {change_noun(change)} can't be entered there."
}

pub fn paused_line(roster: Roster, leader: PanelId, stage: Stage) -> Text {
  "{roster.names[leader]} sent the {stage.name}, which is paused on its way."
}

pub fn mode_line(is_automatic: Bool) -> Text {
  "Automatic regrouping is {if is_automatic { "on" } else { "off" }}."
}

pub fn prefer_lines(roster: Roster, ranking: Ranking, is_automatic: Bool) -> List<Text> {
  var lines: List<Text> = [ranking_line(roster, ranking)]
  if not is_automatic {
    lines.push("A new ranking counts only once a change or a regroup is committed.")
  }

  lines
}

fn ranking_line(roster: Roster, ranking: Ranking) -> Text {
  "The ranking is {names(roster, ranking.order)}."
}

pub fn status_lines(roster: Roster, network: Network, is_automatic: Bool) -> List<Text> {
  var lines = List<Text>()
  if is_automatic { lines.push(mode_line(is_automatic)) }
  if network.ranking != Ranking.new(roster.names.size) {
    lines.push(ranking_line(roster, network.ranking))
  }

  lines + panel_lines(roster, network) + group_lines(roster, network)
}

fn panel_lines(roster: Roster, network: Network) -> List<Text> {
  var lines = List<Text>()
  for id, panel in network.panels {
    power = if network.wiring.has_power(id) { "on" } else { "off" }
    timetable = timetable_text(panel.memory.committed.timetable)
    lines.push("{roster.names[id]} is {power}, with {timetable}.")
    for attempt in panel.memory.attempts {
      lines.push("  It remembers {attempt_name(roster, attempt)}.")
    }
  }

  lines
}

// The verdict on each group of panels that can hear each other.
pub fn group_lines(roster: Roster, network: Network) -> List<Text> {
  claim network.verdicts().is_empty()
    or result
      == network.verdicts().flat_map(verdict => verdict_lines(roster, network.ranking, verdict))

  verdicts = network.verdicts()
  if verdicts.is_empty() { return ["No panel has power."] }
  verdicts.flat_map(verdict => verdict_lines(roster, network.ranking, verdict))
}

// Whether the group may make changes, and then each reason, indented.
pub fn verdict_lines(roster: Roster, ranking: Ranking, verdict: Verdict) -> List<Text> {
  group = verdict.group
  may = if verdict.allows_change() { "may" } else { "may not" }
  var lines: List<Text> = ["{names(roster, group.members)} {may} make changes."]

  committed = verdict.committed
  how = if committed.round == installation { "installed on" } else { "decided by" }
  deciders = names(roster, committed.group.members)
  lines.push("  Timetable {committed.timetable.version} was {how} {deciders}.")
  lines.push("    {share_sentence(roster, ranking, group, committed)}")

  for attempt in verdict.unresolved {
    members = names(roster, attempt.group.members)
    lines.push("  {attempt_name(roster, attempt)}, among {members}, may have succeeded.")
    lines.push("    {share_sentence(roster, ranking, group, attempt)}")
  }

  for failure in verdict.failed {
    witness = roster.names[failure.witness]
    lines.push(
      "  {attempt_name(roster, failure.attempt)} failed, since {witness} never recorded it."
    )

    if verdict.carries_forward(failure) {
      heir = attempt_name(roster, verdict.newest())
      lines.push("    But {heir} built on it, so its change may still take effect.")
    }
  }

  fixed_majority = roster.names.size / 2 + 1
  if verdict.allows_change() and group.members.size < fixed_majority {
    lines.push("  A fixed majority would have needed {fixed_majority} of all {roster.names.size}.")
  }

  lines
}

fn share_sentence(roster: Roster, ranking: Ranking, group: Group, earlier: Session) -> Text {
  count = "This group has {group.votes_from(earlier.group)} of {earlier.group.members.size}"
  match group.share_of(earlier.group, earlier.top_ranked) {
    :majority => "{count}, a majority."
    :half_with_top => "{count}, exactly half, with {tie_breaker(roster, ranking, earlier)}."
    :half_without_top => "{count}, exactly half, but lacks {tie_breaker(roster, ranking, earlier)}."
    :minority => "{count}, which is too few."
  }
}

fn tie_breaker(roster: Roster, ranking: Ranking, earlier: Session) -> Text {
  is_still_top = ranking.top_of(earlier.group) == earlier.top_ranked
  rank = if is_still_top { "top-ranked" } else { "formerly top-ranked" }
  "the {rank} {roster.names[earlier.top_ranked]}"
}

pub fn change_noun(change: Change) -> Str {
  if change is :regroup { "regroup" } else { "change" }
}

pub fn attempt_name(roster: Roster, attempt: Session) -> Text {
  name = "{roster.names[attempt.round.leader]}'s attempt at timetable {attempt.timetable.version}"
  if attempt.try_number == 1 { name } else { "{name} (try {attempt.try_number})" }
}

// As in "timetable 2: 06:00 21°C, 22:30 16.5°C".
pub fn timetable_text(timetable: Timetable) -> Text {
  settings = timetable.settings.map(setting => {
    (hour, minute) = (setting.from / 60, setting.from % 60)
    degrees = setting.temperature.text().without_trailing_zeros()
    "{hour.zero_pad(2)}:{minute.zero_pad(2)} {degrees}°C"
  })

  "timetable {timetable.version}: {if settings.is_empty() { "no heating" } else { settings.join(", ") }}"
}

// As in "Alder, Birch and Cedar".
pub fn names(roster: Roster, panels: [PanelId]) -> Text {
  last = roster.names[panels.last() else panic("there's someone to name")]
  others = panels[..panels.size - 1].map(panel => roster.names[panel])
  if others.is_empty() { last } else { "{others.join(", ")} and {last}" }
}
