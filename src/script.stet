// Reads the lines of a script of outages, repairs and changes.
import unicode
import ./group { Group, PanelId }
import ./timetable { Celsius, Change, Degrees, MinuteOfDay, Setting }

// The panels' names, in the order of the `panels` line.
pub type Roster { pub readonly names: List<Text>, ids: Map<Text, PanelId> }

// A change can be paused just as its leader has sent out the messages of this stage.
pub type Stage = attempt | commit

pub type Instruction =
  | off(Group)
  | on(Group)
  | split(List<Group>)
  | join
  | change(leader: PanelId, Change, until: Stage?)
  | prefer(PanelId)
  | auto(is_on: Bool)
  | resume
  | status

pub type Mistake =
  | not_utf8
  | stray_return
  | numbered_comment(Text)
  | usage(Text)
  | panels_not_first
  | panels_again
  | bad_name(Text)
  | blank_in_name(Text, Char)
  | unknown_panel(Text)
  | named_twice(Text)
  | unknown_instruction(Text)
  | bad_time(Text)
  | bad_temperature(Text)

pub fn Mistake.message(self) -> Text {
  match self {
    :not_utf8 => "the line isn't UTF-8"
    :stray_return => "the line has a carriage return inside it, and only a line feed ends a line"
    :numbered_comment(word) =>
      "`{word}` can't be a name, and a comment here can't begin with # and a digit"
    :usage(form) => "expected `{form}`"
    :panels_not_first => "a script begins with `panels NAME...`"
    :panels_again => "the panels have been named already"
    :bad_name(name) =>
      "`{name}` can't be a name, since it has a comma, a bar, a # or a control character"
    :blank_in_name(name, blank) => {
      code = Int(blank).hex(4).upper_ascii()
      "`{name}` can't be a name, since it has the blank character U+{code}"
    }
    :unknown_panel(name) => "there's no panel called `{name}`"
    :named_twice(name) => "`{name}` is named twice"
    :unknown_instruction(word) => "`{word}` isn't an instruction (see --help)"
    :bad_time(word) => "`{word}` isn't a time from 00:00 to 23:59"
    :bad_temperature(word) => "`{word}` isn't a temperature such as 21 or 18.5, from 0 to 40"
  }
}

// The words before any comment, which starts at a word that begins with #. It's a mistake if that
// word has a digit after its #, unless it's the line's first. A bar is a word, with or without
// spaces around it.
pub fn words_of(line: [u8]) -> List<Text> {
  text = line.utf8() else fail Mistake.not_utf8
  if text.trim().has('\r') { fail Mistake.stray_return }
  var words = text.replace("|", " | ").words().map(word => copy word)
  comment = words.find_where(word => word.starts_with("#")) else return words

  // In `panels Block #1 Block #2`, a comment would silently take the panels with it.
  if comment > 0 and words[comment].get(1) is some('0'..='9') {
    fail Mistake.numbered_comment(words[comment])
  }

  words.truncate(comment)
  words
}

// Reads a script's first instruction.
pub fn Roster.parse(words: [Text]) -> Roster {
  ["panels", ..] = words else fail Mistake.panels_not_first
  names = words[1..]
  if names.is_empty() { fail Mistake.usage("panels NAME...") }
  var ids = Map<Text, PanelId>()
  for id, name in names {
    if name.chars.any(c => c is ',' | '|' | '#' or c.is_unsafe_to_print()) {
      fail Mistake.bad_name(name)
    }

    if misleading_blank(name) is some(blank) { fail Mistake.blank_in_name(name, blank) }
    if ids.put(name, id) is not none { fail Mistake.named_twice(name) }
  }

  Roster { names, ids }
}

// A space of another kind makes one panel look like two, and an invisible name looks like none.
// Invisible characters are fine among others, since some languages join their letters with them.
fn misleading_blank(name: Str) -> Char? {
  is_invisible = name.chars.all(c => unicode.is_default_ignorable(c))
  name.chars.first_where(c => is_invisible or c.is_space())
}

pub fn Instruction.parse(words: [Text], roster: Roster) -> Instruction {
  require not words.is_empty()

  operands = words[1..]
  match words[0] {
    "off" => :off(roster.group_of(operands) else fail Mistake.usage("off PANEL..."))
    "on" => :on(roster.group_of(operands) else fail Mistake.usage("on PANEL..."))
    "split" => :split(parse_parts(operands, roster))
    "change" => parse_change(operands, roster)
    "regroup" => parse_regroup(operands, roster)
    "prefer" if operands is [name] => :prefer(roster.id_of(name))
    "prefer" => fail Mistake.usage("prefer PANEL")
    "auto" if operands is ["on" | "off"] => :auto(operands[0] == "on")
    "auto" => fail Mistake.usage("auto on|off")
    "join" if operands.is_empty() => :join
    "resume" if operands.is_empty() => :resume
    "status" if operands.is_empty() => :status
    "join" | "resume" | "status" => fail Mistake.usage(words[0])
    "panels" => fail Mistake.panels_again
    else => fail Mistake.unknown_instruction(words[0])
  }
}

fn Roster.id_of(self, name: Str) -> PanelId { @ids.get(name) else fail Mistake.unknown_panel(name) }

// Returns none if there are no names.
fn Roster.group_of(self, names: [Text]) -> Group? {
  if names.is_empty() { return none }
  Group.of(names.map(name => @id_of(name)))
}

fn parse_parts(operands: [Text], roster: Roster) -> List<Group> {
  var seen = Set<Text>(), parts = List<Group>()
  for names in operands.split_where(word => word == "|") {
    parts.push(roster.group_of(names) else fail Mistake.usage("split PANEL... [| PANEL...]..."))
    for name in names {
      if not seen.add(name) { fail Mistake.named_twice(name) }
    }
  }

  parts
}

fn parse_change(operands: [Text], roster: Roster) -> Instruction {
  usage = Mistake.usage("change PANEL HH:MM DEGREES [until attempt|commit]")
  [name, time, degrees, ..] = operands else fail usage
  until = parse_until(operands[3..], usage)
  leader = roster.id_of(name)
  from = parse_time(time) else fail Mistake.bad_time(time)
  temperature = parse_temperature(degrees) else fail Mistake.bad_temperature(degrees)
  :change(leader, :set(Setting { from, temperature }), until)
}

fn parse_regroup(operands: [Text], roster: Roster) -> Instruction {
  usage = Mistake.usage("regroup PANEL [until attempt|commit]")
  [name, ..] = operands else fail usage
  until = parse_until(operands[1..], usage)
  :change(roster.id_of(name), :regroup, until)
}

fn parse_until(ending: [Text], usage: Mistake) -> Stage? {
  match ending {
    [] => none
    ["until", stage] => Stage.from_name(stage) else fail usage
    else => fail usage
  }
}

fn parse_time(word: Str) -> MinuteOfDay? {
  (hours, some(minutes)) = word.cut(':') else return none
  if hours.size > 2 or minutes.size != 2 { return none }
  (hour, minute) = (try hours.parse_digits(10), try minutes.parse_digits(10))
  if hour >= 24 or minute >= 60 { return none }
  Int(hour) * 60 + Int(minute)
}

fn parse_temperature(word: Str) -> Celsius? { Celsius.of(try Degrees.read(word)) }
