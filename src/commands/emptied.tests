// The warnings of lines that a change leaves at 0, in `check` and in `fix`.
import server/scenarios { CommandResult, read_file, run_command, write_file }
import ../main { with_tool }
import ../model
import ../parse
import ../samples { Sample }
import ./printed { coverage, with_change }

const ore_in_tens = """
  items gold ore

  shop sell-ore
    pay 1 ore
    get 9.5 gold, round floor to 10

  shop buy-ore
    pay 9.9 gold, round floor
    get 1 ore

  """

// Returns the number and the subject of each line that comes to 0 in a changed copy of the sample.
fn emptied_in(text: Str, sample: Sample, max_batch: Int) -> List<(Int, Text)> {
  model.emptied_lines(sample.game, parse.parse_economy(text), max_batch).map(((id, at)) => {
    action = sample.game.actions[id]
    (action.line_number + 1 + at, "{sample.game.items[action.formulas[at].item]} in {action.name}")
  })
}

test "check warns of a change that makes a shop pay nothing, and lists it last" with scenarios {
  stdout = """
    Leak 1: buy-ore -> sell-ore
      Step      Batch  Times  Pays each  Gets each  gold  ore
      (start)                                         99    0
      buy-ore       1     11  9 gold     1 ore         0   11
      sell-ore     11      1  11 ore     100 gold    100    0
      Result: +1 gold
      Replay: leaks replay e.txt buy-ore:1x11 sell-ore:11
      Cause: rounding. With exact amounts, these actions couldn't gain.
      Batch size matters:
        sell-ore: 20 units come to +190 gold in batches of 20, but 0 in batches of 1
        buy-ore: 10 units come to -90 gold in batches of 1, but -99 in batches of 10
      Single rounding changes that close it (5 of 11 tried):
        line 8, gold in buy-ore: floor per batch -> ceil per batch
        line 8, gold in buy-ore: floor per batch -> half-up per batch
        line 8, gold in buy-ore: floor per batch -> half-down per batch
        line 8, gold in buy-ore: floor per batch -> half-even per batch
        line 5, gold in sell-ore: floor to 10 per batch -> floor to 10 per unit, BUT then line 5 always comes to 0

    1 leak found in 2 actions.
    {coverage(larger_in: 2)}
    """
  with_tool(() => {
    write_file("e.txt", ore_in_tens)
    expect run_command("check e.txt") == CommandResult { exit_code: 1, stdout }
  })
}

test "a warning of an emptied line follows one of leaks" with scenarios {
  with_tool(() => {
    write_file(
      "e.txt",
      """
        items gold ore fur
        fee tax 0%, round total ceil
        shop sell-ore, batch 1
          pay 1 ore
          get 0.4 gold, tax
        shop buy-ore, batch 1
          pay 1 gold
          get 2 ore
        shop buy-fur, batch 1
          pay 0.5 gold, tax
          get 1 fur
        """,
    )
    expect run_command("check e.txt").stdout
        .lines()
        .filter_map(line => line.cut_text("batch -> ").1)
      == [
        "half-up per batch, BUT then line 5 always comes to 0",
        "floor per batch, BUT then buy-fur leaks, BUT then line 5 always comes to 0",
        "half-down per batch, BUT then buy-fur leaks, BUT then line 5 always comes to 0",
        "half-even per batch, BUT then buy-fur leaks, BUT then line 5 always comes to 0",
      ]
  })
}

test "fix makes a shop pay nothing only if it has to, and then warns" with scenarios {
  (options, changes): (Str, Text) = each(
    ("", "Change line 8, gold in buy-ore: floor per batch -> half-up per batch"),
    (
      "--keep 8",
      """
        Change line 5, gold in sell-ore: floor to 10 per batch -> floor to 10 per unit
        Warning: line 5, gold in sell-ore, now always comes to 0.
        """,
    ),
  )
  with_tool(() => {
    write_file("e.txt", ore_in_tens)
    expect run_command("fix e.txt {options}") == CommandResult {
      stdout: "{changes}\nChanges: 1. Leaks closed: 1 of 1.\n{coverage(larger_in: 2)}",
    }
  })
}

test "in a random file, every change and plan warns of just the lines that it empties"
    with scenarios {
  set_time_limit(120s)
  with_tool(() => {
    var by_check = 0, by_fix = 0
    for seed in 0..60 {
      sample = Sample(u32(seed))
      max_batch = 1 + seed % 4
      write_file("e.txt", sample.text)
      check = run_command("check e.txt --max-batch {max_batch}")
      for change in check.stdout.lines().filter_map(line => line.strip_prefix("    line ")) {
        if emptied_in(with_change(sample.text, change), sample, max_batch).first() is some(first) {
          expect change.ends_with(", BUT then line {first.0} always comes to 0")
          by_check += 1
        } else {
          expect not change.contains("comes to 0")
        }
      }

      fix = run_command("fix e.txt --max-batch {max_batch} --write {seed}.txt")
      warnings = emptied_in(read_file("{seed}.txt") else panic("it was written"), sample, max_batch)
        .map(((number, subject)) => "Warning: line {number}, {subject}, now always comes to 0.")
      changes = fix.stdout.lines().filter(line => line.starts_with("Change line "))
      expect fix.stdout.starts_with((changes.map(line => "{line}") + warnings).join("\n"))
      expect fix.stdout.count("Warning") == warnings.size
      by_fix += warnings.size
    }

    // The samples are only worth something if both commands have to warn.
    expect by_check > 0 and by_fix > 0
  })
}
