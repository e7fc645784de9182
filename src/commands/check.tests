// The report of `check`: its leaks, its replay commands and the single changes that it offers.
import shlex
import system
import server/scenarios { CommandResult, run_command, write_file }
import ../main { with_tool }
import ../model { Model }
import ../parse
import ../samples { FewActions, Sample, SmallBatch }
import ./economies { update }
import ./printed { coverage, play_table, with_change }

const update_report: [u8] = embed "../../examples/update.report.txt"

test "the example's whole report" with scenarios {
  with_tool(() => {
    expect run_command("check update.txt")
      == CommandResult { exit_code: 1, stdout: update_report.utf8_lossy() }
  })
}

test "a clean report states what it covered" with scenarios {
  stdout = "No leaks found in 9 actions.\n{coverage(max_length: 2, max_batch: "1", larger_in: 9)}"
  with_tool(() => {
    expect run_command("check update.txt --max-length 2 --max-batch 1") == CommandResult { stdout }
    expect run_command("check update.txt --max-length 0").exit_code == 2
  })
}

test "a random file's printed report agrees with the model" (
  seed: u32,
  max_length: FewActions,
  max_batch: SmallBatch,
) with scenarios {
  sample = Sample(seed)
  expected = Model(sample.game, max_batch).leaking_loops(max_length)
  unrounded = Model(sample.game, max_batch, rounds: false)
  with_tool(() => {
    write_file("random.txt", sample.text)
    check = run_command("check random.txt --max-length {max_length} --max-batch {max_batch}")
    expect check.exit_code == Int(not expected.is_empty())

    parts = check.stdout.split_text("\n\n")
    expect parts.size == expected.size + 1
    for at, actions in expected {
      expect play_table(parts[at], sample.game, max_batch) == actions
      expect parts[at].contains("Cause: the prices") == unrounded.leaks(actions)
    }

    summary = parts[expected.size]
    expect summary.starts_with("No leaks found") == expected.is_empty()
    expect summary.contains(coverage(max_length, "{max_batch}"))
  })
}

test "each leak's printed command replays it" with scenarios {
  with_tool(() => {
    write_file("1월 update.txt", update)
    check = run_command("check '1월 update.txt'")
    commands = check.stdout.lines().filter_map(line => line.strip_prefix("  Replay: leaks "))
    results = check.stdout.lines().filter_map(line => line.strip_prefix("  Result: "))
    expect check.exit_code == 1 and commands.size == 3
    for at, command in commands {
      expect run_command(command).stdout.ends_with("Result: {results[at]}. This is a leak.\n")
    }
  })
}

test "a name with a line break, or in CP949, is escaped in the printed command" with scenarios {
  (name, spelling) = each(
    (
      system.decode_file_name(concat([[0xb0, 0xe6, 0xc1, 0xa6], ".txt"])),
      `$'\xb0\xe6\xc1\xa6.txt'`,
    ),
    ("two\nlines.txt", `$'two\x0alines.txt'`),
    ("-it's\r", `$'./-it\x27s\x0d'`),
  )
  with_tool(() => {
    write_file(name, update)
    expect run_command(shlex.join(["check", "--", name])).stdout
      .contains("\n  Replay: leaks replay {spelling} 화살_구매:1x2 화살_판매:2\n")
  })
}

test "a leak may have no single change that closes it" with scenarios {
  with_tool(() => {
    write_file(
      "shop.txt",
      """
        items gold ore token
        shop buy
          pay 2.5 gold, round floor
          get 1 ore
        shop sell
          pay 2 ore
          get 5 gold
          get 1 token
        """,
    )
    expect run_command("check shop.txt").stdout
      .contains("No single rounding change closes it (5 tried).")
  })
}

test "a change says if a longer loop leaks after it" with scenarios {
  with_tool(() => {
    write_file(
      "shop.txt",
      """
        items gold ore token
        shop buy
          pay 2.9 gold, round floor
          get 1 ore
        shop sell
          pay 2 ore
          get 5 gold
          get 1 token
        shop redeem
          pay 1 token
          get 1 gold
        """,
    )
    expect run_command("check shop.txt").stdout.contains(
      "line 3, gold in buy: floor per batch -> ceil per batch, BUT then buy + sell + redeem leaks\n"
    )
  })
}

test "a change says which of its line's rules it changes" with scenarios {
  with_tool(() => {
    write_file(
      "shop.txt",
      """
        items gold ore
        discount guild 10%, unrounded
        shop buy
          pay 3.5 gold, round floor, guild, round floor
          get 1 ore
        shop sell
          pay 2 ore
          get 5 gold
        """,
    )

    // The same change to the first `round` leaves the price of one ore at 2.
    expect run_command("check shop.txt").stdout.lines().filter(line => line.contains("half-down"))
      == ["    line 4, gold in buy (round 2 of 2): floor per batch -> half-down per batch"]
  })
}

test "both of a line's rules are tried, from left to right" with scenarios {
  text = """
    items gold ore
    discount guild 10%, unrounded

    shop buy-ore, batch 1
      pay 3.5 gold, round floor, guild, round floor
      get 1 ore

    shop sell-ore, batch 1
      pay 2 ore
      get 5 gold

    """
  stdout = """
    Leak 1: buy-ore -> sell-ore
      Step      Batch  Times  Pays each  Gets each  gold  ore
      (start)                                          4    0
      buy-ore       1      2  2 gold     1 ore         0    2
      sell-ore      1      1  2 ore      5 gold        5    0
      Result: +1 gold
      Replay: leaks replay e.txt buy-ore:1x2 sell-ore:1
      Cause: rounding. With exact amounts, these actions couldn't gain.
      Single rounding changes that close it (7 of 10 tried):
        line 5, gold in buy-ore (round 1 of 2): floor per batch -> ceil per batch
        line 5, gold in buy-ore (round 1 of 2): floor per batch -> half-up per batch
        line 5, gold in buy-ore (round 1 of 2): floor per batch -> half-even per batch
        line 5, gold in buy-ore (round 2 of 2): floor per batch -> ceil per batch
        line 5, gold in buy-ore (round 2 of 2): floor per batch -> half-up per batch
        line 5, gold in buy-ore (round 2 of 2): floor per batch -> half-down per batch
        line 5, gold in buy-ore (round 2 of 2): floor per batch -> half-even per batch

    1 leak found in 2 actions.
    {coverage()}
    """
  with_tool(() => {
    write_file("e.txt", text)
    expect run_command("check e.txt") == CommandResult { exit_code: 1, stdout }
  })
}

test "a change that opens two loops names the first, and counts the other" with scenarios {
  text = """
    items gold ore fur gem
    fee tax 10%, round total floor

    shop buy-ore, batch 1
      pay 13 gold, tax
      get 1 ore

    shop sell-ore, batch 1
      pay 5 ore
      get 71 gold

    shop buy-fur, batch 1
      pay 15 gold
      get 1 fur

    shop sell-fur, batch 1
      pay 1 fur
      get 17 gold, tax

    shop buy-gem, batch 1
      pay 24 gold
      get 1 gem

    shop sell-gem, batch 1
      pay 1 gem
      get 27 gold, tax

    """
  stdout = """
    Leak 1: buy-ore -> sell-ore
      Step      Batch  Times  Pays each  Gets each  gold  ore
      (start)                                         70    0
      buy-ore       1      5  14 gold    1 ore         0    5
      sell-ore      1      1  5 ore      71 gold      71    0
      Result: +1 gold
      Replay: leaks replay e.txt buy-ore:1x5 sell-ore:1
      Cause: rounding. With exact amounts, these actions couldn't gain.
      Single rounding changes that close it (1 of 5 tried):
        line 2, the total after tax: floor per batch -> ceil per batch, BUT then buy-fur + sell-fur and 1 other loop leak

    1 leak found in 6 actions.
    {coverage()}
    """
  with_tool(() => {
    write_file("e.txt", text)
    expect run_command("check e.txt") == CommandResult { exit_code: 1, stdout }
  })
}

test "each printed change closes its leak when it's made in the file" (seed: u32) with scenarios {
  sample = Sample(seed)
  with_tool(() => {
    write_file("random.txt", sample.text)
    parts = run_command("check random.txt --max-batch 4").stdout.split_text("\n\n")
    for leak in parts[..parts.size - 1] {
      actions = play_table(leak, sample.game, 4)
      for change in leak.lines().filter_map(line => line.strip_prefix("    line ")) {
        expect not Model(parse.parse_economy(with_change(sample.text, change)), 4).leaks(actions)
      }
    }
  })
}
