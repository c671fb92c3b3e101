// A plain model of SPEC.md and NOTES.md, which says every line that the command should print. It
// has no rounds, replies or network, and shares no code with the program.

pub const panel_names: List<Text> = ["A", "B", "C", "D", "E", "F"]
const auto_is_on: Text = "Automatic regrouping is on."
const ranking_waits: Text = "A new ranking counts only once a change or a regroup is committed."

pub type Pause = attempt | commit

pub type Command =
  | off(List<Int>)
  | on(List<Int>)
  | split(List<List<Int>>)  // with no parts, a join
  | change(leader: Int, hour: Int, degrees: Int, until: Pause?)
  | regroup(leader: Int, until: Pause?)
  | prefer(Int)
  | auto(Bool)
  | resume
  | status

// `number` is its place among all the changes that were entered, and `changes` is its timetable's
// whole history, as hours and degrees, with none for a regroup. `preferred` is every panel that had
// been preferred when it was entered. `earlier_tries` counts its leader's earlier attempts at the
// same timetable number. `ancestors` has the number of every decision that it was built on.
data Decision {
  number: Int,
  leader: Int,
  members: List<Int>,
  changes: List<(Int, Int)?>,
  preferred: List<Int> = [],
  earlier_tries: Int = 0,
  ancestors: List<Int> = [],
}

fn Decision.top(self) -> Int { ranked(@members, @preferred)[0] }

// The panel that was preferred last comes first, and those that never were come last.
fn ranked(ids: [Int], preferred: [Int]) -> List<Int> {
  ids.sorted_by(id => -(preferred.find_last_where(each => each == id) else -1))
}

data Building {
  is_on: Bool = true,
  side: Int = 0,
  last: Decision,
  attempts: List<Decision> = [],
  answered: Int = 0,          // the number of the last change that it was asked about
  leading: Decision? = none,  // the attempt that it's waiting to hear back about
}

pub type Model {
  buildings: List<Building>,
  entered: Int = 0,
  sent: List<Decision> = [],
  paused: List<(Pause, Decision)> = [],
  is_auto: Bool = false,
  preferred: List<Int> = [],  // oldest first
}

pub fn Model.new(count: Int) -> Model {
  last = Decision { number: 0, leader: 0, members: List.filled_by(count, id => id), changes: [] }
  Model { buildings: List.filled(count, Building { last }) }
}

pub fn Model.play(edit self, command: Command) -> List<Text> {
  match command {
    :change(leader, hour, degrees, until) => return @change(leader, (hour, degrees), until)
    :regroup(leader, until) => return @change(leader, none, until)
    :prefer(id) => {
      @preferred.push(id)
      return [@describe_ranking()] + if @is_auto { @keep_up() } else { [ranking_waits] }
    }
    :auto(is_auto) => {
      @is_auto = is_auto
      return if is_auto { [auto_is_on] + @keep_up() } else { ["Automatic regrouping is off."] }
    }
    :resume => return @resume() + @keep_up()
    :status if @is_auto => return [auto_is_on] + @describe_buildings() + @describe_groups()
    :status => return @describe_buildings() + @describe_groups()
    :off(ids) => for id in ids {
      (@buildings[id].is_on, @buildings[id].leading) = (false, none)
    }
    :on(ids) => for id in ids { @buildings[id].is_on = true }
    :split(parts) => for id in 0..@buildings.size {
      @buildings[id].side = parts.find_where(part => part.has(id)) else -1
    }
  }

  @describe_groups() + @keep_up()
}

fn Model.keep_up(edit self) -> List<Text> {
  if not @is_auto { return [] }
  for id in 0..@buildings.size {
    group = @group_of(id)
    if group.first() != id or not @may_change(group) or @is_settled(group) { continue }
    if not @paused.is_empty() { return ["The regroup waits for resume."] }
    explained = @describe_group(group).size
    leader = ranked(group, @preferred)[0]
    return ["{panel_names[leader]} starts a regroup."] + @change(leader, none, none)[explained..]
  }

  []
}

fn Model.is_settled(self, group: [Int]) -> Bool {
  held = Set.of(group.map(id => @buildings[id].last)).keys()
  held.size == 1
    and held[0].members == group
    and held[0].top() == ranked(group, @preferred)[0]
    and group.all(id => @buildings[id].attempts.is_empty())
}

fn Model.group_of(self, id: Int) -> List<Int> {
  List.filled_by(@buildings.size, other => other).filter(other => {
    @buildings[other].is_on and @buildings[other].side == @buildings[id].side
  })
}

fn Model.last_change(self, group: [Int]) -> Decision {
  group.map(id => @buildings[id].last).max_by(each => each.number) else panic("no members")
}

// The attempts that the group remembers since its last change, oldest first.
fn Model.attempts(self, group: [Int]) -> List<Decision> {
  remembered = Set.of(group.flat_map(id => @buildings[id].attempts)).keys()
  since = @last_change(group).number
  remembered.filter(attempt => attempt.number > since).sorted_by(attempt => attempt.number)
}

// The first of the group that the attempt needed, and that never recorded it.
fn Model.witness(self, group: [Int], attempt: Decision) -> Int? {
  group.first_where(id => attempt.members.has(id) and not @buildings[id].attempts.has(attempt))
}

fn Model.unresolved(self, group: [Int]) -> List<Decision> {
  @attempts(group).filter(attempt => @witness(group, attempt) is none)
}

fn Model.may_change(self, group: [Int]) -> Bool {
  ([@last_change(group)] + @unresolved(group)).all(earlier => {
    twice = 2 * group.count(id => earlier.members.has(id))
    twice > earlier.members.size or (twice == earlier.members.size and group.has(earlier.top()))
  })
}

fn Model.change(edit self, leader: Int, change: (Int, Int)?, until: Pause?) -> List<Text> {
  name = panel_names[leader]
  what = if change is none { "regroup" } else { "change" }
  if not @buildings[leader].is_on {
    return ["{name} has no power, so the {what} can't be entered there."]
  }

  members = @group_of(leader)
  @entered += 1
  for id in members { @buildings[id].answered = @entered }
  @buildings[leader].leading = none
  var lines = @describe_group(members)
  if not @may_change(members) { return lines + ["The {what} is refused."] }

  var parent = @last_change(members)
  if @unresolved(members).last() is some(attempt) {
    lines.push("The {what} builds on {title(attempt)}, so as not to undo it.")
    parent = attempt
  }

  changes = parent.changes + [change]
  decision = Decision {
    number: @entered,
    leader,
    members,
    changes,
    preferred: @preferred,
    earlier_tries: @sent.count(each => each.leader == leader and each.changes.size == changes.size),
    ancestors: parent.ancestors + [parent.number],
  }

  @sent.push(decision)
  @buildings[leader].leading = decision
  if until != :attempt { lines += @deliver(:attempt, decision) }
  if until is some(pause) {
    @paused.push((pause, decision))
    return lines + ["{name} sent the {pause.name}, which is paused on its way."]
  }

  lines + @deliver(:commit, decision)
}

// The paused messages arrive in order, and then the commits that they lead to.
fn Model.resume(edit self) -> List<Text> {
  if @paused.is_empty() { return ["Nothing is paused."] }
  var lines = List<Text>(), decided = List<Decision>()
  var silent = Map<Decision, List<Int>>()
  for (pause, decision) in replace(edit @paused, []) {
    was_led = @buildings[decision.leader].leading == decision
    lines += @deliver(pause, decision)
    silent[decision] = @yet_to_record(decision)
    if was_led and silent[decision].is_empty() { decided.push(decision) }
  }

  for decision in decided { lines += @deliver(:commit, decision) }
  for id in 0..@buildings.size {
    attempt = @buildings[id].leading.take() else continue
    lines.push(
      "{panel_names[id]} gave up on timetable {attempt.changes.size}, with no word from {listed(silent[attempt])}."
    )
  }

  lines + @describe_groups()
}

fn Model.yet_to_record(self, attempt: Decision) -> List<Int> {
  attempt.members.filter(id => not @buildings[id].attempts.has(attempt))
}

// Hands the attempt or the commit to each member. Those that do the same thing share a line.
fn Model.deliver(edit self, message: Pause, decision: Decision) -> List<Text> {
  reached = @group_of(decision.leader)
  var deeds = Map<Text, List<Int>>()
  for id in decision.members {
    deed = match message {
      :attempt if reached.has(id) => @buildings[id].record(decision)
      :commit if reached.has(id) => @buildings[id].commit(decision)
      :attempt => "missed {title(decision)}"
      :commit => "missed the commit of timetable {decision.changes.size}"
    }

    deeds.get_or_insert(deed, []).push(id)
  }

  if @buildings[decision.leader].leading == decision and @yet_to_record(decision).is_empty() {
    @buildings[decision.leader].leading = none
  }

  deeds.map((deed, ids) => "{listed(ids)} {deed}.")
}

fn Building.record(edit self, attempt: Decision) -> Text {
  if @answered > attempt.number {
    return "declined {title(attempt)}, having answered a later request"
  }

  @attempts.push(attempt)
  "recorded {title(attempt)}"
}

fn Building.commit(edit self, decision: Decision) -> Text {
  if @last.number > decision.number {
    return "ignored the commit of timetable {decision.changes.size}, having a later one"
  }

  @last = decision
  @attempts.retain(attempt => attempt.number > decision.number)
  "committed {timetable_of(decision)}"
}

fn Model.ranking(self) -> List<Int> {
  ranked(List.filled_by(@buildings.size, id => id), @preferred)
}

fn Model.describe_ranking(self) -> Text { "The ranking is {listed(@ranking())}." }

fn Model.describe_buildings(self) -> List<Text> {
  var lines = List<Text>()
  if not @ranking().is_sorted() { lines.push(@describe_ranking()) }
  for id, building in @buildings {
    power = if building.is_on { "on" } else { "off" }
    lines.push("{panel_names[id]} is {power}, with {timetable_of(building.last)}.")
    lines += building.attempts.map(attempt => "  It remembers {title(attempt)}.")
  }

  lines
}

pub fn Model.describe_groups(self) -> List<Text> {
  var lines = List<Text>()
  for id in 0..@buildings.size {
    if @group_of(id).first() == id { lines += @describe_group(@group_of(id)) }
  }

  if lines.is_empty() { ["No panel has power."] } else { lines }
}

fn Model.describe_group(self, group: [Int]) -> List<Text> {
  (last, may) = (@last_change(group), @may_change(group))
  how = if last.number == 0 { "installed on" } else { "decided by" }
  var lines: List<Text> = [
    "{listed(group)} {if may { "may" } else { "may not" }} make changes.",
    "  Timetable {last.changes.size} was {how} {listed(last.members)}.",
    @share(group, last),
  ]

  for attempt in @unresolved(group) {
    lines.push("  {title(attempt)}, among {listed(attempt.members)}, may have succeeded.")
    lines.push(@share(group, attempt))
  }

  for attempt in @attempts(group) {
    witness = @witness(group, attempt) else continue
    lines.push("  {title(attempt)} failed, since {panel_names[witness]} never recorded it.")
    if @unresolved(group).last() is some(newest) and newest.ancestors.has(attempt.number) {
      lines.push("    But {title(newest)} built on it, so its change may still take effect.")
    }
  }

  all = @buildings.size
  if may and 2 * group.size <= all {
    lines.push("  A fixed majority would have needed {(all + 1).ceil_div(2)} of all {all}.")
  }

  lines
}

fn Model.share(self, group: [Int], decision: Decision) -> Text {
  earlier = decision.members
  present = group.count(id => earlier.has(id))
  is_outranked = ranked(earlier, @preferred)[0] != decision.top()
  top = "the {if is_outranked { "formerly " } else { "" }}top-ranked {panel_names[decision.top()]}"
  judgement = match (2 * present - earlier.size).sign() {
    1 => "a majority"
    0 if group.has(decision.top()) => "exactly half, with {top}"
    0 => "exactly half, but lacks {top}"
    else => "which is too few"
  }

  "    This group has {present} of {earlier.size}, {judgement}."
}

fn title(attempt: Decision) -> Text {
  name = "{panel_names[attempt.leader]}'s attempt at timetable {attempt.changes.size}"
  if attempt.earlier_tries == 0 { name } else { "{name} (try {attempt.earlier_tries + 1})" }
}

fn timetable_of(decision: Decision) -> Text {
  entered = decision.changes.filter_map(change => change)
  var settings = List<Text>()
  for hour in 0..24 {
    (_, degrees) = entered.last_where(change => change.0 == hour) else continue
    settings.push("{hour.zero_pad(2)}:00 {degrees}°C")
  }

  heating = if settings.is_empty() { "no heating" } else { settings.join(", ") }
  "timetable {decision.changes.size}: {heating}"
}

fn listed(ids: [Int]) -> Text {
  with_commas = ids.map(id => panel_names[id]).join(", ")
  (others, some(last)) = with_commas.cut_last(',') else return with_commas
  "{others} and{last}"
}
