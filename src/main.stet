// Plays a script a line at a time, so that it can also be typed at a terminal.
import cli
import io
import system
import ./explain
import ./script { Instruction, Mistake, Roster }
import ./simulation { Simulation }

// Simulates heating control panels that use dynamic voting, and explains their decisions.
//
// The script has one instruction on each line. A word that begins with # starts a comment, but
// after an instruction, one that begins with # and a digit is a mistake.
//
//   panels NAME...                name the panels, highest rank first
//   off PANEL...                  cut their power
//   on PANEL...                   restore it
//   split PANEL... | PANEL...     cut the links between these parts and the rest
//   join                          repair every link
//   change PANEL HH:MM DEGREES    enter a change at a panel, with DEGREES from 0 to 40
//   change ... until attempt      pause it with its attempt still on the way
//   change ... until commit       pause it with its commit still on the way
//   regroup PANEL                 enter a change that sets nothing, to renew the deciding group
//   regroup ... until attempt     pause it as a change is paused, or with until commit
//   prefer PANEL                  rank it first, for the changes and regroups that follow
//   auto on, auto off             regroup automatically after outages, repairs and prefer, or not
//   resume                        deliver the paused messages where they can still arrive
//   status                        show what each panel remembers
//
data Options {
  script: cli.FileOrDash?,  // the script to play, or else standard input
}

Options is cli.Cli { script as "SCRIPT" }

// There's no simulation until the script has named its panels.
fn play(edit started: Simulation?, words: [Text]) -> List<Text> {
  if edit started is some(simulation) {
    return simulation.run(Instruction.parse(words, simulation.roster))
  }

  simulation = Simulation.new(Roster.parse(words))
  lines = explain.group_lines(simulation.roster, simulation.network)
  started = simulation
  lines
}

fn report_mistake(place: Str, mistake: Mistake) -> u8 {
  io.report(1, "majority: {system.unquoted_line("{place}: {mistake.message()}")}")
}

fn main() -> u8 {
  options = cli.read<Options>("majority") catch e { return cli.report(e) }
  var started: Simulation? = none, line_number = 0
  io.reader_or_stdin(options.script?.path()).each_line(line => {
    line_number += 1
    words = script.words_of(line)
    if words.is_empty() { return }
    answer = play(edit started, words)
    Console.print("> {words.join(" ")}\n{answer.join("\n")}\n")
  }) catch e {
    return match e {
      Mistake(mistake) => report_mistake("line {line_number}", mistake)
      io.Error(reason) => io.report(2, "majority: {reason}")
    }
  }

  if started is none { return report_mistake("nothing to play", :panels_not_first) }
  0
}
