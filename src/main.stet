// The command line. This is the only module that reads or prints anything.
import cli
import io
import system
import ./audit { Audit }
import ./batches
import ./economy { Economy, Mistake }
import ./ledger { Replay }
import ./meaning { can_leak }
import ./parse
import ./repair { Repair }
import ./report
import ./rounding { Batch }
import ./script { BadStep }
import ./search { Length, Loop }

// Finds where rounding lets a game's players make gold or materials from nothing.
// Exits with 0 if there's no leak, 1 if there is, 2 for bad input and 3 if output was lost.
data Options { command: Command }

Options is cli.Cli { command as "COMMAND" }

type Command =
  | check(file: cli.File, Coverage)       // search for loops that return more than they consume
  | fix(file: cli.File, Fixing)           // plan changes that close the rounding leaks together
  | batches(file: cli.File, Comparison)   // list the actions whose rate depends on the batch size
  | replay(file: cli.File, steps: Steps)  // play steps, each written as ACTION:BATCHxTIMES

data Coverage {
  max_length: Length = default_max_length,  // the most different actions in a loop
  max_batch: Batch = default_max_batch,     // the largest batch to try
}

data Fixing {
  max_length: Length = default_max_length,  // the most different actions in a loop
  max_batch: Batch = default_max_batch,     // the largest batch to try
  keep: List<Int>,                          // don't change any rule on this line
}

data Comparison {
  max_batch: Batch = default_max_batch,  // the largest batch to try
}

Coverage is cli.Cli
Fixing is cli.Cli { keep as "--keep LINE" }
Comparison is cli.Cli

const default_max_length = 5
const default_max_batch = 1000

type Steps = List<Text> where it.size > 0

data Answer { text: Text, has_leak: Bool }

fn Command.file(self) -> cli.File {
  match self {
    :check(file, _) | :fix(file, _) | :batches(file, _) | :replay(file, _) => file
  }
}

fn answer(command: Command, game: Economy) -> Answer {
  // `check` says that a game is clean only if no loop within the limits that it was given leaks.
  claim if succeeds and not result.has_leak and command is :check(_, options) {
    every actions: Loop {
      actions.size > options.max_length or not can_leak(game, actions, options.max_batch)
    }
  }

  match command {
    :check(file, options) => {
      checked = Audit(game, options.max_length, options.max_batch)
      text = report.check_report(file.text(), checked)
      Answer { text, has_leak: not checked.findings.is_empty() }
    }
    :fix(_, options) => {
      repaired = Repair(game, options.max_length, options.max_batch, options.keep)
      Answer { text: report.fix_report(repaired), has_leak: not repaired.still_open.is_empty() }
    }
    :batches(_, options) => {
      var gaps = List<batches.Gap>()
      for action in 0..game.actions.size {
        gaps.append(batches.gaps(game, action, options.max_batch))
      }

      Answer { text: report.batches_report(game, gaps, options.max_batch), has_leak: false }
    }
    :replay(_, steps) => {
      replay = Replay(steps.map(word => script.read_step(game, word)))
      Answer { text: report.replay_report(game, replay), has_leak: replay.is_leak() }
    }
  }
}

fn report_error(exit_code: u8, message: Str) -> u8 {
  io.report(exit_code, "leaks: {system.unquoted_line(message)}")
}

fn main() -> u8 {
  options = cli.read<Options>("leaks") catch e { return cli.report(e) }
  file = options.command.file()
  found = answer(options.command, parse.parse_economy(io.read(file.path()))) catch e {
    return report_error(2, match e {
      io.Error(error) => "{error}"
      Mistake(mistake) => "{file.text()}:{mistake.line_number}: {mistake.message}"
      BadStep(step) => "{step.word}: {step.reason}"
    })
  }

  io.with_stdout(add => add(found.text)) catch e {
    return report_error(3, "the output is incomplete: {e.text()}")
  }

  if found.has_leak { 1 } else { 0 }
}
