import unicode

fn parse(line: Str) -> Instruction {
  Instruction.parse(words_of(line), Roster.parse(words_of("panels A B Č")))
}

fn complaint(line: Str) -> Text {
  _ = parse(line) catch mistake { return mistake.message() }
  "accepted"
}

test parse {
  "off Č A  # a comment"          => :off(Group.of([0, 2]))
  "\ton B"                        => :on(Group.of([1]))
  "split A|B Č"                   => :split([Group.of([0]), Group.of([1, 2])])
  "join"                          => :join
  "change B 6:30 18.5"            => :change(1, :set(Setting { from: 390, temperature: 18.5 }), none)
  "change A 23:59 40"             => :change(0, :set(Setting { from: 1439, temperature: 40.0 }), none)
  "change A 00:00 5 until commit" => :change(0, :set(Setting { from: 0, temperature: 5.0 }), :commit)
  "regroup Č"                     => :change(2, :regroup, none)
  "regroup A until attempt"       => :change(0, :regroup, :attempt)
  "regroup B until commit"        => :change(1, :regroup, :commit)
  "prefer Č"                      => :prefer(2)
  "auto on"                       => :auto(true)
  "auto off"                      => :auto(false)
  "resume"                        => :resume
}

test complaint {
  "off"                   => "expected `off PANEL...`"
  "on"                    => "expected `on PANEL...`"
  "change A 06:00"        => "expected `change PANEL HH:MM DEGREES [until attempt|commit]`"
  "change A 24:00 20"     => "`24:00` isn't a time from 00:00 to 23:59"
  "regroup"               => "expected `regroup PANEL [until attempt|commit]`"
  "regroup A B"           => "expected `regroup PANEL [until attempt|commit]`"
  "regroup A 06:00 20"    => "expected `regroup PANEL [until attempt|commit]`"
  "regroup D"             => "there's no panel called `D`"
  "prefer"                => "expected `prefer PANEL`"
  "prefer A B"            => "expected `prefer PANEL`"
  "prefer A until commit" => "expected `prefer PANEL`"
  "prefer D"              => "there's no panel called `D`"
  "auto"                  => "expected `auto on|off`"
  "auto ON"               => "expected `auto on|off`"
  "auto on A"             => "expected `auto on|off`"
  "on D"                  => "there's no panel called `D`"
  "split"                 => "expected `split PANEL... [| PANEL...]...`"
  "split A |"             => "expected `split PANEL... [| PANEL...]...`"
  "split A B | B"         => "`B` is named twice"
  "join A"                => "expected `join`"
  "panels D"              => "the panels have been named already"
  "heat"                  => "`heat` isn't an instruction (see --help)"
  "change A 06:00 18.25"  => "`18.25` isn't a temperature such as 21 or 18.5, from 0 to 40"
}

type Piece = letter | digit | hash | bar | space

// The line's words, or the message if it's a mistake.
fn reading_of(line: Str) -> (List<Text>, Text) {
  words = words_of(line) catch mistake { return ([], mistake.message()) }
  (words, "")
}

test "a line's words come whole up to its comment, which can't swallow a number" (
  pieces: List<Piece>,
) {
  var line = "", words = List<Text>(), is_in_word = false
  for piece in pieces {
    char = ["a", "7", "#", "|", " "][Int(piece)]
    line.add(char)
    if piece is :letter | :digit | :hash and is_in_word {
      words[words.size - 1].add(char)
    } else if piece is not :space {
      words.push(char)
    }

    is_in_word = piece is :letter | :digit | :hash
  }

  comment = words.find_where(word => word.starts_with("#")) else words.size
  if 0 < comment < words.size and words[comment].starts_with("#7") {
    expect reading_of(line).1.starts_with("`{words[comment]}` ")
  } else {
    expect words_of(line) == words[..comment]
  }
}

test "after any instruction, only a digit from 0 to 9 keeps a # from starting a comment" {
  instruction = each("panels A", "off A", "split A|", "change A 06:00 21", "status")
  for char in "0123456789".chars {
    expect reading_of("{instruction} #{char}b c").1.starts_with("`#{char}b` ")
  }

  for char in "/:-#a ٣²１".chars {
    expect words_of("{instruction} #{char}1 #2") == words_of(instruction)
  }
}

test "a change or a regroup pauses only at a stage" {
  ending = each("until", "until dawn", "before commit", "until commit now")
  expect parse("change A 06:00 20 {ending}") fails :usage(_)
  expect parse("regroup A {ending}") fails :usage(_)
}

test "a time is hours and minutes of one day" {
  time = each("24:00", "06:60", "6", "6:0", ":30", "-1:00", "006:00", "06:00:00")
  expect parse("change A {time} 20") fails :bad_time(_)
}

test "a temperature is taken as written just if it's from 0 to 40" {
  for tenths in -3000..=3000 {
    line = "change A 06:00 {Degrees.units(tenths)}"
    if 0 <= tenths <= 400 {
      expect parse(line) is :change(_, :set(setting), _) and setting.temperature.units == tenths
    } else {
      expect parse(line) fails :bad_temperature(_)
    }
  }
}

test "the panels come first, and have distinct, printable names" {
  expect Roster.parse(words_of("off A")) fails :panels_not_first
  expect Roster.parse(words_of("panels")) fails :usage(_)
  expect Roster.parse(words_of("panels A B A")) fails :named_twice("A")
  expect Roster.parse(words_of(each("panels A, B", "panels A|B", "panels \u{1b}"))) fails :bad_name(
    _
  )
  expect words_of([0xff]) fails :not_utf8
}

test "a name may have a joiner among its letters" {
  expect panels_in("panels خانه\u{200c}ها B") == ["خانه\u{200c}ها", "B"]
}

test "names that only look alike are different names" {
  alike: List<Text> = ["Caf\u{e9}", "Cafe\u{301}", "A", "A\u{200b}", "\u{410}"]
  expect panels_in("panels {alike.join(" ")}") == alike
}

// The panels that the line sets up, or none if it's a mistake.
fn panels_in(line: Str) -> List<Text>? {
  roster = Roster.parse(words_of(line)) catch _ { return none }
  roster.names
}

// The words after `panels` that someone would see on this line of the screen.
fn visible_names(line: Str) -> List<Text> {
  (first_line, _) = line.cut('\r')
  words = unicode.words(first_line)[1..].map(word => copy word)
  words.filter(word => word.chars.any(c => not unicode.is_default_ignorable(c)))
}

fn may_be_refused(char: Char) -> Bool {
  char is ',' | '|'
    or unicode.is_default_ignorable(char)
    or unicode.category(char).label is "Cc" | "Zs" | "Zl" | "Zp"  // controls and spaces
    or 0x10fe80 <= Int(char) <= 0x10feff                          // these stand for invalid bytes
}

test "with any character, the panels are the ones that can be seen, or it's a mistake" {
  set_time_limit(120s)
  for code in 0..=0x10ffff {
    char = Char.of(u32(code)) else continue
    if char is '\n' | '#' { continue }  // These end the line, or may start its comment.
    for line in ["panels Ash{char}Elm Oak", "panels Ash {char} Elm"] {
      if panels_in(line) is some(panels) {
        expect panels == visible_names(line)
      } else {
        expect may_be_refused(char)
      }
    }
  }
}
