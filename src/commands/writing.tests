// The copy that `fix --write` saves.
import server/scenarios { CommandResult, main_host, read_file, run_command, write_file }
import ../main { with_tool }
import ../model { Model }
import ../parse
import ../samples { FewActions, Sample, SmallBatch }
import ./economies { fur_shop, guild_shop, lost_shop_line }
import ./printed { coverage, play_table, refusal, with_change }

test "the written copy has the plan's changes, and checks clean" with scenarios {
  with_tool(() => {
    write_file("shop.txt", guild_shop)
    expect run_command("fix shop.txt --write new.txt") == run_command("fix shop.txt")
    expect read_file("new.txt") == guild_shop.replace("total 버림", "total 반올림")
    expect read_file("shop.txt") == guild_shop
    expect run_command("check new.txt")
      == CommandResult { stdout: "No leaks found in 4 actions.\n{coverage()}" }

    // An empty plan is written too.
    expect run_command("fix new.txt --write again.txt").exit_code == 0
    expect read_file("again.txt") == read_file("new.txt")
  })
}

test "a random file's copy has just the printed changes, and just the printed leaks" (
  seed: u32,
  max_length: FewActions,
  max_batch: SmallBatch,
) with scenarios {
  sample = Sample(seed)
  kept = sample.game.rules[Int(seed) % sample.game.rules.size].line_number
  limits = "--max-length {max_length} --max-batch {max_batch}"
  with_tool(() => {
    write_file("random.txt", sample.text)
    fix = run_command("fix random.txt {limits} --keep {kept} --write new.txt")
    changes = fix.stdout.lines().filter_map(line => line.strip_prefix("Change line "))
    expect not changes.any(change => change.starts_with("{kept},"))

    var by_hand = copy sample.text
    for change in changes { by_hand = with_change(by_hand, change) }
    game = parse.parse_economy(read_file("new.txt") else panic("the copy was written"))
    expect game == parse.parse_economy(by_hand)

    parts = run_command("check new.txt {limits}").stdout.split_text("\n\n")
    open = parts[..parts.size - 1].map(leak => {
      names = play_table(leak, game, max_batch).map(action => game.actions[action].name)
      blamed = if leak.contains("Cause: rounding") { "rounding" } else { "prices" }
      "Still open: {names.join(" + ")} ({blamed})"
    })

    expect fix.stdout.lines().filter(line => line.starts_with("Still")).join("\n")
      == open.join("\n")
    expect fix.exit_code == Int(not open.is_empty())

    total = Model(sample.game, max_batch).leaking_loops(max_length).size
    expect fix.stdout.contains(
      "Changes: {changes.size}. Leaks closed: {total - open.size} of {total}.\n"
    )
  })
}

test "a file that exists is refused, and left untouched" with scenarios {
  name = each("new.txt", "shop.txt")
  with_tool(() => {
    write_file("shop.txt", guild_shop)
    write_file("new.txt", "")
    expect run_command("fix shop.txt --keep 2 --write {name}")
      == refusal("{name} already exists. --write needs a new name")
    expect read_file("shop.txt") == guild_shop and read_file("new.txt") == ""
  })
}

test "a refusal writes nothing" with scenarios {
  command = each("fix lost.txt", "fix missing.txt", "fix update.txt --keep 1")
  with_tool(() => {
    write_file("lost.txt", lost_shop_line)
    refused = run_command("{command} --write new.txt")
    expect refused.exit_code == 2 and refused.stdout == "" and read_file("new.txt") is none
  })
}

test "a copy that can't be written exits with 3, and leaves no part" with scenarios {
  with_tool(() => {
    main_host().edit_disk(disk => { disk.free_bytes = 10 })
    failed = run_command("fix update.txt --max-batch 2 --write new.txt")
    expect failed.exit_code == 3 and failed.stdout == "" and failed.stderr.contains("new.txt")
    expect read_file("new.txt") is none
  })
}

test "the copy is whole or absent after a crash" with scenarios {
  with_tool(() => {
    write_file("shop.txt", fur_shop)
    scenarios.check_all_or_nothing("fix shop.txt --write new.txt")
  })
}

test "of two runs that write the same name at once, one is refused" with scenarios {
  with_tool(() => {
    write_file("shop.txt", fur_shop)
    scenarios.check_concurrent(
      "fix shop.txt --write new.txt",
      "fix shop.txt --keep 2 --write new.txt",
    )
  })
}
