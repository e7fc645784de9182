// The command line. This is the only module that reads, writes or prints anything.
import cli
import io
import system
import ./audit { Audit }
import ./batches
import ./economy { Economy, Mistake, Overflow }
import ./ledger { Replay }
import ./meaning { can_leak, has_intended_loop }
import ./parse
import ./plan { Plan, kept_rules, with_plan }
import ./repair { Repair }
import ./report
import ./rewrite { rewrite }
import ./rounding { Batch }
import ./script { BadStep }
import ./search { Length, Loop }

// No file that already exists is ever altered, since `save_new` refuses a name that's taken.
claim never uses files except [io.read, io.exists, io.save_new]

// Finds where rounding lets a game's players make gold or materials from nothing.
// Exits with 0 if there's no leak, 1 if there is, 2 for bad input and 3 if output was lost.
data Options { command: Command }

Options is cli.Cli { command as "COMMAND" }

type Command =
  | check(file: cli.File, Coverage)       // search for loops that return more than they consume
  | fix(file: cli.File, Fixing)           // plan changes that close the rounding leaks together
  | batches(file: cli.File, Comparison)   // list the actions whose rate depends on the batch size
  | replay(file: cli.File, steps: Steps)  // play steps, each written as ACTION:BATCHxTIMES

data Coverage {
  max_length: Length = default_max_length,  // the most different actions in a loop
  max_batch: Batch = default_max_batch,     // the largest batch to try
}

data Fixing {
  max_length: Length = default_max_length,  // the most different actions in a loop
  max_batch: Batch = default_max_batch,     // the largest batch to try
  keep: List<Int>,                          // don't change any rule on this line
  write: cli.File?,                         // save a copy of FILE with the plan applied
}

data Comparison {
  max_batch: Batch = default_max_batch,  // the largest batch to try
}

Coverage is cli.Cli
Fixing is cli.Cli { keep as "--keep LINE", write as "--write NEW" }
Comparison is cli.Cli

const default_max_length = 5
const default_max_batch = 1000

type Steps = List<Text> where it.size > 0

data Answer { text: Text, has_leak: Bool, plan: Plan = Map() }

fn Command.file(self) -> cli.File {
  match self {
    :check(file, _) | :fix(file, _) | :batches(file, _) | :replay(file, _) => file
  }
}

fn Command.new_file(self) -> cli.File? {
  if self is :fix(_, options) { options.write } else { none }
}

fn answer(command: Command, game: Economy) -> Answer {
  // `check` says that a game is clean only if no loop within the limits that it was given leaks,
  // unless it has an intended loop inside it.
  claim if succeeds and not result.has_leak and command is :check(_, options) {
    every actions: Loop {
      if actions.size <= options.max_length and can_leak(game, actions, options.max_batch) {
        has_intended_loop(game, actions, options.max_batch)
      }
    }
  }

  // The same goes for `fix`, of the game with its plan applied.
  claim if succeeds and not result.has_leak and command is :fix(_, options) {
    every actions: Loop {
      if actions.size <= options.max_length
          and can_leak(with_plan(game, result.plan), actions, options.max_batch) {
        has_intended_loop(with_plan(game, result.plan), actions, options.max_batch)
      }
    }
  }

  claim if succeeds and command is :fix(_, options) {
    every id, rule in game.rules {
      not (result.plan.has(id) and options.keep.has(rule.line_number))
    }
  }

  match command {
    :check(file, options) => {
      checked = Audit(game, options.max_length, options.max_batch)
      text = report.check_report(file.text(), checked)
      Answer { text, has_leak: not checked.listed.leaks.is_empty() }
    }
    :fix(_, options) => {
      kept = kept_rules(game, options.keep)
      repaired = Repair(game, options.max_length, options.max_batch, kept)
      text = report.fix_report(repaired)
      Answer { text, has_leak: not repaired.after.leaks.is_empty(), plan: repaired.plan }
    }
    :batches(_, options) => {
      var gaps = List<batches.Gap>()
      for action in 0..game.actions.size {
        gaps.append(batches.gaps(game, action, options.max_batch))
      }

      Answer { text: report.batches_report(game, gaps, options.max_batch), has_leak: false }
    }
    :replay(_, steps) => {
      replay = Replay(steps.map(word => script.read_step(game, word)))
      Answer { text: report.replay_report(game, replay), has_leak: replay.is_leak() }
    }
  }
}

fn describe_mistake(file: cli.File, mistake: Mistake) -> Text {
  "{file.text()}:{mistake.line_number}: {mistake.message}"
}

fn report_error(exit_code: u8, message: Str) -> u8 {
  io.report(exit_code, "leaks: {system.unquoted_line(message)}")
}

// If the name can't even be looked up, saving the file will fail, and say why.
fn is_taken(file: cli.File) -> Bool {
  io.exists(file.path()) catch _ { false }
}

fn refuse_to_replace(file: cli.File) -> u8 {
  report_error(2, "{file.text()} already exists. --write needs a new name")
}

fn main() -> u8 {
  options = cli.read<Options>("leaks") catch e { return cli.report(e) }
  file = options.command.file()
  new_file = options.command.new_file()
  if new_file is some(target) and is_taken(target) { return refuse_to_replace(target) }

  contents = io.read(file.path()) catch e { return report_error(2, "{e}") }
  found = answer(options.command, parse.parse_economy(contents)) catch e {
    return report_error(2, match e {
      Mistake(mistake) => describe_mistake(file, mistake)
      Overflow(overflow) => describe_mistake(file, overflow.mistake)
      BadStep(step) => "{step.word}: {step.reason}"
    })
  }

  if new_file is some(target) {
    io.save_new(target.path(), rewrite(contents, found.plan)) catch e {
      if e.reason is :exists { return refuse_to_replace(target) }
      return report_error(3, "the copy couldn't be written: {e}")
    }
  }

  io.with_stdout(add => add(found.text)) catch e {
    return report_error(3, "the output is incomplete: {e.text()}")
  }

  if found.has_leak { 1 } else { 0 }
}
