// These tests run the real main on a simulated machine.
import shlex
import server/scenarios {
  CommandResult, main_host, read_file, run_command, start_command, write_file,
}
import ./model { Model }
import ./samples { Sample }

const update: [u8] = embed "../examples/update.txt"

fn with_tool(scene: fn()) {
  scenarios.run(main, autostart: false, () => {
    write_file("update.txt", update)
    scene()
  })
}

fn refusal(message: Str) -> CommandResult {
  CommandResult { exit_code: 2, stderr: "leaks: {message}\n" }
}

const update_report: [u8] = embed "../examples/update.report.txt"

test "the example's whole report" with scenarios {
  with_tool(() => {
    expect run_command("check update.txt")
      == CommandResult { exit_code: 1, stdout: update_report.utf8_lossy() }
  })
}

test "a leak may have no single fix" with scenarios {
  with_tool(() => {
    write_file(
      "shop.txt",
      """
        items gold ore token
        shop buy
          pay 2.5 gold, round floor
          get 1 ore
        shop sell
          pay 2 ore
          get 5 gold
          get 1 token
        """,
    )
    expect run_command("check shop.txt").stdout
      .contains("No single rounding change closes it (5 tried).")
  })
}

test "a fix says if a longer loop leaks after it" with scenarios {
  with_tool(() => {
    write_file(
      "shop.txt",
      """
        items gold ore token
        shop buy
          pay 2.9 gold, round floor
          get 1 ore
        shop sell
          pay 2 ore
          get 5 gold
          get 1 token
        shop redeem
          pay 1 token
          get 1 gold
        """,
    )
    expect run_command("check shop.txt").stdout.contains(
      "line 3, gold in buy: floor per batch -> ceil per batch, BUT then buy + sell + redeem leaks\n"
    )
  })
}

test "a fix says which of its line's rules it changes" with scenarios {
  with_tool(() => {
    write_file(
      "shop.txt",
      """
        items gold ore
        discount guild 10%, unrounded
        shop buy
          pay 3.5 gold, round floor, guild, round floor
          get 1 ore
        shop sell
          pay 2 ore
          get 5 gold
        """,
    )

    // The same change to the first `round` leaves the price of one ore at 2.
    expect run_command("check shop.txt").stdout.lines().filter(line => line.contains("half-down"))
      == ["    line 4, gold in buy (round 2 of 2): floor per batch -> half-down per batch"]
  })
}

test "a clean report states what it covered" with scenarios {
  stdout = "No leaks found in 9 actions.\n{coverage(max_length: 2, max_batch: "1", larger_in: 9)}"
  with_tool(() => {
    expect run_command("check update.txt --max-length 2 --max-batch 1") == CommandResult { stdout }
    expect run_command("check update.txt --max-length 0").exit_code == 2
  })
}

test "each leak's printed command replays it" with scenarios {
  with_tool(() => {
    write_file("1월 update.txt", update)
    check = run_command("check '1월 update.txt'")
    commands = check.stdout.lines().filter_map(line => line.strip_prefix("  Replay: leaks "))
    results = check.stdout.lines().filter_map(line => line.strip_prefix("  Result: "))
    expect check.exit_code == 1 and commands.size == 3
    for at, command in commands {
      expect run_command(command).stdout.ends_with("Result: {results[at]}. This is a leak.\n")
    }
  })
}

test "a name with a line break, or in CP949, is escaped in the printed command" with scenarios {
  (name, spelling) = each(
    (
      system.decode_file_name(concat([[0xb0, 0xe6, 0xc1, 0xa6], ".txt"])),
      `$'\xb0\xe6\xc1\xa6.txt'`,
    ),
    ("two\nlines.txt", `$'two\x0alines.txt'`),
    ("-it's\r", `$'./-it\x27s\x0d'`),
  )
  with_tool(() => {
    write_file(name, update)
    expect run_command(shlex.join(["check", "--", name])).stdout
      .contains("\n  Replay: leaks replay {spelling} 화살_구매:1x2 화살_판매:2\n")
  })
}

fn number_in(cell: Str) -> Int {
  cell.replace(",", "").to_int() else panic("{cell} is a number")
}

// Two spaces part the columns.
fn cells(line: Str) -> List<Str> {
  line.split_text("  ").map(cell => cell.trim()).filter(cell => not cell.is_empty())
}

// Reads a cell such as "4 ore + 30 gold", and returns an amount for every item.
fn amounts_in(cell: Str, game: Economy) -> List<Int> {
  var amounts = List.filled(game.items.size, 0)
  if cell == "nothing" { return amounts }
  for part in cell.split_text(" + ") {
    (amount, some(name)) = part.cut(' ') else panic("{part} has an amount and an item")
    amounts[item_named(name, game)] += number_in(amount)
  }

  amounts
}

fn item_named(name: Str, game: Economy) -> Size {
  game.items.find_where(item => item == name) else panic("{name} is an item")
}

// Plays a leak's printed table with the model's amounts, and returns the actions in it.
fn play_table(leak: Str, game: Economy, max_batch: Int) -> Loop {
  rows = leak.cut_text("\n  Result: ").0.lines().map(line => cells(line))
  columns = rows[1][5..].map(name => item_named(name, game))
  var start = List.filled(game.items.size, 0)
  for at, item in columns { start[item] = number_in(rows[2][at + 1]) }

  var held = copy start, actions = Loop()
  for row in rows[3..] {
    id = game.actions.find_where(action => action.name == row[0]) else panic("it's an action")
    batch = number_in(row[1])
    expect model.sizes_covered(game.actions[id], max_batch).has(batch)
    actions.push_unique(id)

    deal = model.deal(game, game.actions[id], batch)
    (paid, got) = (amounts_in(row[3], game), amounts_in(row[4], game))
    for item in 0..game.items.size {
      expect deal.paid[item].to_int() == paid[item] and deal.got[item].to_int() == got[item]
      for _ in 0..number_in(row[2]) {
        expect held[item] >= paid[item]
        held[item] += got[item] - paid[item]
      }
    }

    expect row[5..].map(cell => number_in(cell)) == columns.map(item => held[item])
  }

  expect held != start and columns.all(item => held[item] >= start[item])
  gains = columns
    .filter(item => held[item] != start[item])
    .map(item => "+{(held[item] - start[item]).with_commas()} {game.items[item]}")
  expect leak.contains("\n  Result: {gains.join(", ")}\n")
  actions.sorted()
}

type FewActions = Int where 1 <= it <= 6
type SmallBatch = Int where 1 <= it <= 40

test "a random file's printed report agrees with the model" (
  seed: u32,
  max_length: FewActions,
  max_batch: SmallBatch,
) with scenarios {
  sample = Sample(seed)
  expected = Model(sample.game, max_batch).leaking_loops(max_length)
  unrounded = Model(sample.game, max_batch, rounds: false)
  with_tool(() => {
    write_file("random.txt", sample.text)
    check = run_command("check random.txt --max-length {max_length} --max-batch {max_batch}")
    expect check.exit_code == Int(not expected.is_empty())

    parts = check.stdout.split_text("\n\n")
    expect parts.size == expected.size + 1
    for at, actions in expected {
      expect play_table(parts[at], sample.game, max_batch) == actions
      expect parts[at].contains("Cause: the prices") == unrounded.leaks(actions)
    }

    summary = parts[expected.size]
    expect summary.starts_with("No leaks found") == expected.is_empty()
    expect summary.contains(coverage(max_length, "{max_batch}"))
  })
}

// Makes a printed fix in the file's text, as a designer would. It has to point to just one rule.
fn with_fix(text: Str, fix: Str) -> Text {
  (place, some(change)) = fix.cut_text(": ") else panic("{fix} has a place and a change")
  (_, some(replacement)) = change.cut(',').0.cut_text(" -> ") else panic("{change} has an arrow")
  var lines = text.lines().map(line => "{line}")
  at = number_in(place.cut(',').0) - 1

  var clauses = lines[at].split_text(", ").map(clause => "{clause}")
  rules = List.filled_by(clauses.size, i => i).filter(i => clauses[i].starts_with("round "))
  meant = List
    .filled_by(rules.size, i => i)
    .filter(
      i => not place.contains("(round ") or place.ends_with("(round {i + 1} of {rules.size})")
    )
  expect meant.size == 1

  edit clause = clauses[rules[meant[0]]]
  what = ["total", "discount", "fee", "bonus"].first_where(word => clause.contains(word)) else ""
  clause = "round {what} {replacement}"
  lines[at] = clauses.join(", ")
  lines.join("\n")
}

test "each printed fix closes its leak when it's made in the file" (seed: u32) with scenarios {
  sample = Sample(seed)
  with_tool(() => {
    write_file("random.txt", sample.text)
    parts = run_command("check random.txt --max-batch 4").stdout.split_text("\n\n")
    for leak in parts[..parts.size - 1] {
      actions = play_table(leak, sample.game, 4)
      for fix in leak.lines().filter_map(line => line.strip_prefix("    line ")) {
        expect not Model(parse.parse_economy(with_fix(sample.text, fix)), 4).leaks(actions)
      }
    }
  })
}

test "replay shows what the player holds after each step" with scenarios {
  stdout = """
    Step       Batch  Times  Pays each  Gets each  골드  화살
    (start)                                           4     0
    화살_구매      1      2  2 골드     1 화살        0     2
    화살_판매      2      1  2 화살     5 골드        5     0

    Result: +1 골드. This is a leak.

    """
  with_tool(() => {
    expect run_command("replay update.txt 화살_구매:1x2 화살_판매:2")
      == CommandResult { exit_code: 1, stdout }

    honest = run_command("replay update.txt 화살_구매:10 화살_판매:10")
    expect honest.exit_code == 0
      and honest.stdout.ends_with("Result: -2 골드. This isn't a leak.\n")
  })
}

test "replay refuses a step that the game wouldn't allow" with scenarios {
  with_tool(() => {
    expect run_command("replay update.txt steal:1") == refusal("steal:1: there's no such action")
    expect run_command("replay update.txt 화살_구매:1000")
      == refusal("화살_구매:1000: its batches are 1 to 999")
    for word in ["화살_구매", "화살_구매:0", "화살_구매:1x0", "화살_구매:1x-2", "화살_구매:1.5"] {
      expect run_command("replay update.txt {word}")
        == refusal("{word}: expected ACTION:BATCH or ACTION:BATCHxTIMES, as in buy:5x3")
    }
  })
}

test "batches compares each action's best and worst size" with scenarios {
  stdout = """
    buy: 10 units come to -20 gold in batches of 1, but -27 in batches of 10

    {batch_coverage("50", larger_in: 1, above_limit: [("sell", 200)])}
    """
  with_tool(() => {
    write_file(
      "shop.txt",
      """
        items gold ore
        shop buy, batch 1..20
          pay 2.7 gold, round floor
          get 1 ore
        shop sell, batch 200..999
          pay 1 ore
          get 2 gold
        """,
    )
    expect run_command("batches shop.txt --max-batch 50") == CommandResult { stdout }
    expect run_command("batches shop.txt --max-batch 0").exit_code == 2
  })
}

test "a missing or mistaken file exits with 2" with scenarios {
  with_tool(() => {
    write_file("typo.txt", "items gold\nshop buy\npay 1 glod\n")
    expect run_command("replay typo.txt buy:1")
      == refusal("typo.txt:3: glod isn't in an `items` line above")
    write_file("huge.txt", "items a b\nshop buy\npay 5,000,000,000,000,000,000 a\nget 1 b\n")
    expect run_command("check huge.txt")
      == refusal("huge.txt:2: the numbers in buy are too large to work out for a batch of 2")
    expect run_command("replay x buy:1") == refusal("\"x\": no such file or folder")
  })
}

const lost_shop_line = """
  items gold arrow gem
  discount guild 10%, round total floor

  shop buy
    pay 3 gold, guild
    get 1 arrow

  shop sell
    pay 1 arrow
    get 2.5 gold, round floor

  # shop buy-gem
    pay 500 gold
    get 1 gem

  """

test "every command refuses a file that has lost a `shop` line" with scenarios {
  command = each("check shop.txt", "batches shop.txt", "replay shop.txt buy:1x2 sell:2")
  with_tool(() => {
    write_file("shop.txt", lost_shop_line)
    expect run_command(command) == refusal(
      "shop.txt:13: this `pay` is in no action, since sell was ended by line 11, which is blank"
    )
  })
}

test "a formula is refused once its action has ended, complete or not" with scenarios {
  (command, text, message) = each(
    (
      "batches shop.txt",
      "items gold ore\nshop buy\n  pay 40 gold\n  get 1 ore\nfee tax 5%, round fee floor\n  pay 1 ore\n  get 50 gold, tax\n",
      "6: this `pay` is in no action, since buy was ended by line 5, which is a declaration",
    ),
    (
      "replay shop.txt 구매:1",
      "items 골드 화살\r\nshop 구매\r\n  pay 3 골드\r\n  get 1 화살\r\n \t\r\n  get 4 골드\r\n  pay 1 화살\r\n",
      "6: this `get` is in no action, since 구매 was ended by line 5, which is blank",
    ),
    (
      "check shop.txt",
      "items gold ore\nrecipe smelt\n  pay 3 ore\nitems bar\n  get 1 bar\n",
      "5: this `get` is in no action, since smelt was ended by line 4, which is a declaration",
    ),
    (
      "check shop.txt",
      "items gold ore\nshop buy\n\n  pay 40 gold\n  get 1 ore\n",
      "4: this `pay` is in no action, since buy was ended by line 3, which is blank",
    ),
  )
  with_tool(() => {
    write_file("shop.txt", text)
    expect run_command(command) == refusal("shop.txt:{message}")
  })
}

test "one formula can be commented out" with scenarios {
  stdout = """
    Step     Batch  Times  Pays each  Gets each  ore  bar
    (start)                                        6    0
    smelt        2      1  6 ore      2 bar        0    2

    Result: -6 ore, +2 bar. This isn't a leak.

    """
  with_tool(() => {
    write_file(
      "shop.txt",
      "items gold ore bar\n\nrecipe smelt\n  pay 3 ore\n  # pay 50 gold flat\n#\n  get 1 bar\n",
    )
    expect run_command("replay shop.txt smelt:2") == CommandResult { stdout }
  })
}

test "a whole action can be commented out, and the others need no blank lines" with scenarios {
  stdout = "No leaks found in 3 actions.\n{coverage(larger_in: 3)}"
  with_tool(() => {
    write_file(
      "shop.txt",
      """
        items gold ore


        shop buy
          pay 40 gold
          get 1 ore
        fee tax 5%, round fee floor
        shop sell
          pay 1 ore
          get 42 gold, tax
        shop dump
          pay 1 ore
          get 1 gold

        # shop buy-gem
        #   pay 500 gold
        #   get 1 gem

        """,
    )
    expect run_command("check shop.txt") == CommandResult { stdout }
  })
}

test "a reader that goes away ends the tool with 141" with scenarios {
  with_tool(() => {
    process = start_command("replay update.txt 화살_구매:1")
    process.close_output()
    expect process.wait_for_exit(1m) == 141
  })
}

const guild_shop = """
  items 골드 화살 물약
  discount 길드 10%, round total 버림   # 버림은 서버 기본값

  shop 화살_구매, batch 1..20
    pay 3 골드, 길드
    get 1 화살

  shop 화살_판매, batch 1..20
    pay 1 화살
    get 2.5 골드, round floor

  shop 물약_구매, batch 1..20
    pay 12 골드, 길드
    get 1 물약

  shop 물약_판매, batch 1..20
    pay 1 물약
    get 10.5 골드, round floor

  """

test "fix mends a shared rule once" with scenarios {
  stdout = """
    Change line 2, the total after 길드: floor per batch -> half-up per batch
    Changes: 1. Leaks closed: 2 of 2.
    {coverage()}
    """
  with_tool(() => {
    write_file("shop.txt", guild_shop)
    expect run_command("fix shop.txt") == CommandResult { stdout }
  })
}

const herb_shop = """
  items gold herb potion gem

  recipe brew, batch 1..20
    pay 1.5 herb, round floor
    get 1 potion

  salvage boil, batch 1..20
    pay 1 potion
    get 1.4 herb, round ceil

  shop sell-gem, batch 1..20
    pay 1 gem
    get 100.5 gold, round floor

  shop buy-gem, batch 1..20
    pay 100 gold
    get 1 gem

  """

test "fix makes two changes for one leak, and none for a leak that prices cause" with scenarios {
  stdout = """
    Change line 4, herb in brew: floor per batch -> half-up per batch
    Change line 9, herb in boil: ceil per batch -> half-up per batch
    Still open: sell-gem + buy-gem (prices)
    Changes: 2. Leaks closed: 1 of 2.
    {coverage()}
    """
  with_tool(() => {
    write_file("shop.txt", herb_shop)
    expect run_command("fix shop.txt") == CommandResult { exit_code: 1, stdout }
  })
}

const fur_shop = """
  items gold ore fur
  fee tax 10%, round total floor

  shop buy-ore, batch 1
    pay 13 gold, tax
    get 1 ore

  shop sell-ore, batch 1
    pay 5 ore
    get 71 gold

  shop buy-fur, batch 1
    pay 15.4 gold, round floor
    get 1 fur

  shop sell-fur, batch 1
    pay 1 fur
    get 17 gold, tax

  """

test "one change closes what another opens" with scenarios {
  stdout = """
    Change line 2, the total after tax: floor per batch -> ceil per batch
    Change line 13, gold in buy-fur: floor per batch -> ceil per batch
    Changes: 2. Leaks closed: 1 of 1.
    {coverage()}
    """
  with_tool(() => {
    write_file("shop.txt", fur_shop)
    expect run_command("fix shop.txt") == CommandResult { stdout }
  })
}

const ore_shop = """
  items gold arrow ore
  discount guild 10%, round total floor

  shop buy-arrow
    pay 3 gold, guild
    get 1 arrow

  shop sell-arrow
    pay 1 arrow
    get 2.5 gold, round floor

  shop buy-ore
    pay 40 gold, guild
    get 1 ore

  shop sell-ore
    pay 1 ore
    get 33 gold, round ceil to 10

  """

test "fix prefers the plan that touches the fewest actions, and states its limits" with scenarios {
  stdout = """
    Change line 10, gold in sell-arrow: floor per batch -> floor per unit
    Change line 18, gold in sell-ore: ceil to 10 per batch -> ceil per batch
    Changes: 2. Leaks closed: 2 of 2.
    {coverage(max_length: 2, max_batch: "10", larger_in: 4)}
    """
  with_tool(() => {
    write_file("shop.txt", ore_shop)
    expect run_command("fix shop.txt --max-length 2 --max-batch 10") == CommandResult { stdout }
  })
}

test "fix has nothing to change in a clean file" with scenarios {
  with_tool(() => {
    write_file("shop.txt", guild_shop.replace("버림", "올림"))
    expect run_command("fix shop.txt")
      == CommandResult { stdout: "Changes: 0. Leaks closed: 0 of 0.\n{coverage()}" }
  })
}

test "fix refuses what check does" with scenarios {
  with_tool(() => {
    write_file("lost.txt", lost_shop_line)
    write_file("huge.txt", "items a b\nshop buy\npay 5,000,000,000,000,000,000 a\nget 1 b\n")
    for name in ["lost.txt", "huge.txt", "missing.txt"] {
      refused = run_command("fix {name}")
      expect refused.exit_code == 2 and refused == run_command("check {name}")
    }

    expect run_command("fix update.txt --max-length 0").exit_code == 2
    expect run_command("fix update.txt --max-batch 0").exit_code == 2
  })
}

test "fix changes no rule on a kept line" with scenarios {
  stdout = """
    Change line 10, 골드 in 화살_판매: floor per batch -> floor per unit
    Still open: 물약_구매 + 물약_판매 (rounding)
    Changes: 1. Leaks closed: 1 of 2.
    {coverage()}
    """
  with_tool(() => {
    write_file("shop.txt", guild_shop)
    expect run_command("fix shop.txt --keep 2 --keep 18") == CommandResult { exit_code: 1, stdout }
  })
}

test "a kept line has to have a rounding rule" with scenarios {
  line = each(13, 3, 0, -2, 999)
  with_tool(() => {
    write_file("shop.txt", guild_shop)
    expect run_command("fix shop.txt --keep {line}")
      == refusal("shop.txt:{line}: this line has no rounding rule to keep")
  })
}

test "the written copy has the plan's changes, and checks clean" with scenarios {
  with_tool(() => {
    write_file("shop.txt", guild_shop)
    expect run_command("fix shop.txt --write new.txt") == run_command("fix shop.txt")
    expect read_file("new.txt") == guild_shop.replace("total 버림", "total 반올림")
    expect read_file("shop.txt") == guild_shop
    expect run_command("check new.txt")
      == CommandResult { stdout: "No leaks found in 4 actions.\n{coverage()}" }

    // An empty plan is written too.
    expect run_command("fix new.txt --write again.txt").exit_code == 0
    expect read_file("again.txt") == read_file("new.txt")
  })
}

test "a file that exists is refused, and left untouched" with scenarios {
  name = each("new.txt", "shop.txt")
  with_tool(() => {
    write_file("shop.txt", guild_shop)
    write_file("new.txt", "")
    expect run_command("fix shop.txt --keep 2 --write {name}")
      == refusal("{name} already exists. --write needs a new name")
    expect read_file("shop.txt") == guild_shop and read_file("new.txt") == ""
  })
}

test "a refusal writes nothing" with scenarios {
  command = each("fix lost.txt", "fix missing.txt", "fix update.txt --keep 1")
  with_tool(() => {
    write_file("lost.txt", lost_shop_line)
    refused = run_command("{command} --write new.txt")
    expect refused.exit_code == 2 and refused.stdout == "" and read_file("new.txt") is none
  })
}

test "a copy that can't be written exits with 3, and leaves no part" with scenarios {
  with_tool(() => {
    main_host().edit_disk(disk => { disk.free_bytes = 10 })
    failed = run_command("fix update.txt --max-batch 2 --write new.txt")
    expect failed.exit_code == 3 and failed.stdout == "" and failed.stderr.contains("new.txt")
    expect read_file("new.txt") is none
  })
}

test "the copy is whole or absent after a crash" with scenarios {
  with_tool(() => {
    write_file("shop.txt", fur_shop)
    scenarios.check_all_or_nothing("fix shop.txt --write new.txt")
  })
}

test "of two runs that write the same name at once, one is refused" with scenarios {
  with_tool(() => {
    write_file("shop.txt", fur_shop)
    scenarios.check_concurrent(
      "fix shop.txt --write new.txt",
      "fix shop.txt --keep 2 --write new.txt",
    )
  })
}

test "a random file's copy has just the printed changes, and just the printed leaks" (
  seed: u32,
  max_length: FewActions,
  max_batch: SmallBatch,
) with scenarios {
  sample = Sample(seed)
  kept = sample.game.rules[Int(seed) % sample.game.rules.size].line_number
  limits = "--max-length {max_length} --max-batch {max_batch}"
  with_tool(() => {
    write_file("random.txt", sample.text)
    fix = run_command("fix random.txt {limits} --keep {kept} --write new.txt")
    changes = fix.stdout.lines().filter_map(line => line.strip_prefix("Change line "))
    expect not changes.any(change => change.starts_with("{kept},"))

    var by_hand = copy sample.text
    for change in changes { by_hand = with_fix(by_hand, change) }
    game = parse.parse_economy(read_file("new.txt") else panic("the copy was written"))
    expect game == parse.parse_economy(by_hand)

    parts = run_command("check new.txt {limits}").stdout.split_text("\n\n")
    open = parts[..parts.size - 1].map(leak => {
      names = play_table(leak, game, max_batch).map(action => game.actions[action].name)
      blamed = if leak.contains("Cause: rounding") { "rounding" } else { "prices" }
      "Still open: {names.join(" + ")} ({blamed})"
    })

    expect fix.stdout.lines().filter(line => line.starts_with("Still")).join("\n")
      == open.join("\n")
    expect fix.exit_code == Int(not open.is_empty())

    total = Model(sample.game, max_batch).leaking_loops(max_length).size
    expect fix.stdout.contains(
      "Changes: {changes.size}. Leaks closed: {total - open.size} of {total}.\n"
    )
  })
}

const silk_route = """
  items gold silk arrow

  shop buy-silk
    pay 100 gold
    get 1 silk

  shop sell-silk
    pay 1 silk
    get 120 gold

  """

test "replay and batches ignore an `intended` line" with scenarios {
  stdout = """
    Step       Batch  Times  Pays each  Gets each  gold  silk
    (start)                                         100     0
    buy-silk       1      1  100 gold   1 silk        0     1
    sell-silk      1      1  1 silk     120 gold    120     0

    Result: +20 gold. This is a leak.

    """
  with_tool(() => {
    write_file("e.txt", "{silk_route}\nintended buy-silk sell-silk\n")
    expect run_command("replay e.txt buy-silk:1 sell-silk:1")
      == CommandResult { exit_code: 1, stdout }

    write_file("marked.txt", concat([update, "\nintended 화살_구매 화살_판매\n"]))
    expect run_command("batches marked.txt") == run_command("batches update.txt")
  })
}

test "every command refuses an intended loop with an unknown action" with scenarios {
  command = each("check e.txt", "fix e.txt", "batches e.txt", "replay e.txt buy-silk:1")
  with_tool(() => {
    write_file("e.txt", "{silk_route}\nintended buy-silk sell-slik\n")
    expect run_command(command)
      == refusal("e.txt:11: sell-slik isn't a shop, recipe or salvage from above")
  })
}

// The limits that `check` and `fix` state. `larger_in` is how many actions allow larger batches.
fn coverage(max_length: Int = 5, max_batch: Str = "1,000", larger_in: Int = 0) -> Text {
  "Loop lengths covered: 1 to {max_length} different actions, each repeated any number of times.\n"
    + batch_coverage(max_batch, larger_in)
}

// `above_limit` has each action whose smallest batch is above `max_batch`, with that size.
fn batch_coverage(max_batch: Str, larger_in: Int, above_limit: [(Str, Int)] = []) -> Text {
  var text = "Batch sizes covered: 1 to {max_batch}, where the action allows them.\n"
  for (action, size) in above_limit {
    text.add("{action} allows none of those, and was tried only at {size}.\n")
  }

  if larger_in == 0 { return text }
  noun = if larger_in == 1 { "action" } else { "actions" }
  "{text}Not covered: larger batches, which are allowed in {larger_in} {noun}.\n"
}

test "an intended loop gets one line, and isn't counted" with scenarios {
  stdout = "Intended: buy-silk + sell-silk\nNo leaks found in 2 actions.\n{coverage(larger_in: 2)}"
  with_tool(() => {
    write_file("e.txt", "{silk_route}\nintended buy-silk sell-silk\n")
    expect run_command("check e.txt") == CommandResult { stdout }
  })
}

test "a leak is reported though it shares an action with an intended loop" with scenarios {
  stdout = """
    Leak 1: buy-silk -> refund
      Step      Batch  Times  Pays each  Gets each  gold  silk
      (start)                                        100     0
      buy-silk      1      1  100 gold   1 silk        0     1
      refund        1      1  1 silk     101 gold    101     0
      Result: +1 gold
      Replay: leaks replay e.txt buy-silk:1 refund:1
      Cause: the prices or yields. These actions would gain even with exact amounts.
      No single rounding change closes it (0 tried).

    Intended: buy-silk + sell-silk
    1 leak found in 3 actions.
    {coverage(max_length: 2, larger_in: 3)}
    """
  refund = "shop refund\n  pay 1 silk\n  get 101 gold\n"
  with_tool(() => {
    write_file("e.txt", "{silk_route}\nintended buy-silk sell-silk\n\n{refund}")
    expect run_command("check e.txt --max-length 2") == CommandResult { exit_code: 1, stdout }
  })
}

test "intended loops of either cause are listed once each, in the order of leaks" with scenarios {
  stdout = """
    Intended: 비단_구매 + 비단_판매
    Intended: 화살_구매 + 화살_판매
    No leaks found in 4 actions.
    {coverage(max_length: 2, larger_in: 4)}
    """
  with_tool(() => {
    write_file(
      "e.txt",
      """
        items 골드 비단 화살

        shop 비단_구매
          pay 100 골드
          get 1 비단

        shop 비단_판매
          pay 1 비단
          get 120 골드

        shop 화살_구매
          pay 2.7 골드, round 버림
          get 1 화살

        shop 화살_판매
          pay 1 화살
          get 2.5 골드, round 버림

        intended 화살_판매 화살_구매
        intended 비단_구매 비단_판매  # 무역로
        intended 비단_판매 비단_구매

        """,
    )
    expect run_command("check e.txt --max-length 2") == CommandResult { stdout }
  })
}

test "a line with fewer or more actions than a leak has no effect" with scenarios {
  stdout = """
    Leak 1: buy-silk -> sell-silk
      Step       Batch  Times  Pays each  Gets each  gold  silk
      (start)                                         100     0
      buy-silk       1      1  100 gold   1 silk        0     1
      sell-silk      1      1  1 silk     120 gold    120     0
      Result: +20 gold
      Replay: leaks replay e.txt buy-silk:1 sell-silk:1
      Cause: the prices or yields. These actions would gain even with exact amounts.
      No single rounding change closes it (0 tried).

    1 leak found in 3 actions.
    {coverage(max_length: 2, larger_in: 3)}
    """
  with_tool(() => {
    write_file(
      "e.txt",
      """
        {silk_route}
        shop buy-arrow
          pay 3 gold
          get 1 arrow

        intended buy-silk
        intended buy-silk sell-silk buy-arrow

        """,
    )
    expect run_command("check e.txt --max-length 2") == CommandResult { exit_code: 1, stdout }
  })
}

test "marking loops in a random file takes out just those, and leaves the rest word for word" (
  seed: u32,
  max_length: FewActions,
) with scenarios {
  sample = Sample(seed)
  found = Model(sample.game, 4).leaking_loops(max_length)
  marked = samples.with_intended(sample, found)
  command = "check e.txt --max-length {max_length} --max-batch 4"
  with_tool(() => {
    write_file("e.txt", sample.text)
    parts = run_command(command).stdout.split_text("\n\n")
    var leaks = "", intended = "", left_out = "", count = 0
    for at, actions in found {
      if marked.game.intended.has(actions) {
        names = actions.map(action => "a{action}").join(" + ")
        intended.add("Intended: {names}\n")
        if actions.size < max_length {
          left_out.add("Not covered: longer loops that contain the intended {names}.\n")
        }
      } else {
        count += 1
        leaks.add("{parts[at].replace("Leak {at + 1}:", "Leak {count}:")}\n\n")
      }
    }

    total: Text = if count == 0 { "No leaks" } else { count.with_noun("leak", "leaks") }
    covered = parts[found.size].cut('\n').1 else panic("the limits follow the count")
    write_file("e.txt", marked.text)
    expect run_command(command) == CommandResult {
      exit_code: Int(count > 0),
      stdout: "{leaks}{intended}{total} found in 7 actions.\n{covered}{left_out}",
    }
  })
}

const silk_and_arrows = """
  {silk_route}
  shop buy-arrow
    pay 2.7 gold, round floor
    get 1 arrow

  shop sell-arrow
    pay 1 arrow
    get 2.5 gold, round floor

  """

test "fix leaves an intended loop out of its report, and keeps its line in the copy"
    with scenarios {
  stdout = """
    Change line 12, gold in buy-arrow: floor per batch -> half-up per batch
    Changes: 1. Leaks closed: 1 of 1.
    {coverage(max_length: 2, larger_in: 4)}
    """
  text = "{silk_and_arrows}\nintended buy-silk sell-silk\n"
  with_tool(() => {
    write_file("e.txt", text)
    expect run_command("fix e.txt --max-length 2") == CommandResult { stdout }
    expect run_command("fix e.txt --max-length 2 --write new.txt") == CommandResult { stdout }
    expect read_file("new.txt") == text.replace("2.7 gold, round floor", "2.7 gold, round half-up")
    expect run_command("check new.txt --max-length 2").exit_code == 0
  })
}

test "fix makes no change for an intended loop that rounding causes" with scenarios {
  stdout = """
    Still open: buy-silk + sell-silk (prices)
    Changes: 0. Leaks closed: 0 of 1.
    {coverage(max_length: 2, larger_in: 4)}
    """
  with_tool(() => {
    write_file("e.txt", "{silk_and_arrows}\nintended buy-arrow sell-arrow\n")
    expect run_command("fix e.txt --max-length 2") == CommandResult { exit_code: 1, stdout }
  })
}

const coupon_route = """
  items gold silk coupon

  shop buy-silk
    pay 100 gold
    get 1 silk

  shop sell-silk
    pay 1 silk
    get 101 gold
    get 1 coupon

  shop redeem
    pay 1 coupon
    get 1 gold, round ceil to 1000

  intended buy-silk sell-silk

  """

const longer_silk_loops =
  "Not covered: longer loops that contain the intended buy-silk + sell-silk.\n"

test "a clean report says that it doesn't cover an intended loop's longer forms" with scenarios {
  (command, verdict) = each(
    ("check", "Intended: buy-silk + sell-silk\nNo leaks found in 3 actions."),
    ("fix", "Changes: 0. Leaks closed: 0 of 0."),
  )
  with_tool(() => {
    write_file("e.txt", coupon_route)
    expect run_command("{command} e.txt")
      == CommandResult { stdout: "{verdict}\n{coverage(larger_in: 3)}{longer_silk_loops}" }
    expect run_command("{command} e.txt --max-length 2")
      == CommandResult { stdout: "{verdict}\n{coverage(max_length: 2, larger_in: 3)}" }
  })
}

// Reads the loop on each line that begins with `prefix`, in a report on a Sample.
fn loops_after(prefix: Str, report: Str) -> List<Loop> {
  report.lines().filter_map(line => line.strip_prefix(prefix)).map(names => {
    names.trim_suffix(".").split_text(" + ").map(name => Size(number_in(name[1..])))
  })
}

// Holds a report to the file that it describes. Returns how many leaks it left out of its coverage.
fn expect_true_coverage(run: CommandResult, file: Str, max_length: Int) -> Int {
  game = parse.parse_economy(read_file(file) else panic("it was written"))
  slow = Model(game, 3)
  found = slow.leaking_loops(max_length)
  leaks = found.filter(actions => not game.intended.has(actions))
  expect run.exit_code == Int(not leaks.is_empty())

  var sets: List<Loop> = [[]]
  for action in 0..game.actions.size { sets.append(sets.map(set => set + [Size(action)])) }
  unreported = sets.filter(set => {
    set.size <= max_length
      and not game.intended.has(set)
      and not leaks.any(leak => Set.of(set).has_all(Set.of(leak)))
      and slow.leaks(set)
  })

  left_out = loops_after("Not covered: longer loops that contain the intended ", run.stdout)
  for set in unreported {
    expect left_out.any(inner => Set.of(set).has_all(Set.of(inner)))
  }

  expect left_out
    == found.filter(actions => game.intended.has(actions) and actions.size < max_length)
  unreported.size
}

test "whatever leaks in a random file is reported, marked, or said not to be covered"
    with scenarios {
  set_time_limit(120s)
  with_tool(() => {
    var by_check = 0, by_fix = 0
    for seed in 0..60 {
      plain = Sample(u32(seed))
      max_length = 2 + seed % 3
      found = Model(plain.game, 3).leaking_loops(max_length)
      write_file("e.txt", samples.with_intended(plain, found).text)

      limits = "--max-length {max_length} --max-batch 3"
      by_check += expect_true_coverage(run_command("check e.txt {limits}"), "e.txt", max_length)
      fix = run_command("fix e.txt {limits} --write {seed}.txt")
      by_fix += expect_true_coverage(fix, "{seed}.txt", max_length)
    }

    // The samples are only worth something if marks hide leaks, and some plans change which.
    expect by_check > 0 and by_fix > 0 and by_check != by_fix
  })
}

const ore_in_tens = """
  items gold ore

  shop sell-ore
    pay 1 ore
    get 9.5 gold, round floor to 10

  shop buy-ore
    pay 9.9 gold, round floor
    get 1 ore

  """

test "fix makes a shop pay nothing only if it has to, and then warns" with scenarios {
  (options, changes): (Str, Text) = each(
    ("", "Change line 8, gold in buy-ore: floor per batch -> half-up per batch"),
    (
      "--keep 8",
      """
        Change line 5, gold in sell-ore: floor to 10 per batch -> floor to 10 per unit
        Warning: line 5, gold in sell-ore, now always comes to 0.
        """,
    ),
  )
  with_tool(() => {
    write_file("e.txt", ore_in_tens)
    expect run_command("fix e.txt {options}") == CommandResult {
      stdout: "{changes}\nChanges: 1. Leaks closed: 1 of 1.\n{coverage(larger_in: 2)}",
    }
  })
}

test "check warns of a change that makes a shop pay nothing, and lists it last" with scenarios {
  stdout = """
    Leak 1: buy-ore -> sell-ore
      Step      Batch  Times  Pays each  Gets each  gold  ore
      (start)                                         99    0
      buy-ore       1     11  9 gold     1 ore         0   11
      sell-ore     11      1  11 ore     100 gold    100    0
      Result: +1 gold
      Replay: leaks replay e.txt buy-ore:1x11 sell-ore:11
      Cause: rounding. With exact amounts, these actions couldn't gain.
      Batch size matters:
        sell-ore: 20 units come to +190 gold in batches of 20, but 0 in batches of 1
        buy-ore: 10 units come to -90 gold in batches of 1, but -99 in batches of 10
      Single rounding changes that close it (5 of 11 tried):
        line 8, gold in buy-ore: floor per batch -> ceil per batch
        line 8, gold in buy-ore: floor per batch -> half-up per batch
        line 8, gold in buy-ore: floor per batch -> half-down per batch
        line 8, gold in buy-ore: floor per batch -> half-even per batch
        line 5, gold in sell-ore: floor to 10 per batch -> floor to 10 per unit, BUT then line 5 always comes to 0

    1 leak found in 2 actions.
    {coverage(larger_in: 2)}
    """
  with_tool(() => {
    write_file("e.txt", ore_in_tens)
    expect run_command("check e.txt") == CommandResult { exit_code: 1, stdout }
  })
}

test "a warning of an emptied line follows one of leaks" with scenarios {
  with_tool(() => {
    write_file(
      "e.txt",
      """
        items gold ore fur
        fee tax 0%, round total ceil
        shop sell-ore, batch 1
          pay 1 ore
          get 0.4 gold, tax
        shop buy-ore, batch 1
          pay 1 gold
          get 2 ore
        shop buy-fur, batch 1
          pay 0.5 gold, tax
          get 1 fur
        """,
    )
    expect run_command("check e.txt").stdout
        .lines()
        .filter_map(line => line.cut_text("batch -> ").1)
      == [
        "half-up per batch, BUT then line 5 always comes to 0",
        "floor per batch, BUT then buy-fur leaks, BUT then line 5 always comes to 0",
        "half-down per batch, BUT then buy-fur leaks, BUT then line 5 always comes to 0",
        "half-even per batch, BUT then buy-fur leaks, BUT then line 5 always comes to 0",
      ]
  })
}

// Returns the number and the subject of each line that comes to 0 in a changed copy of the sample.
fn emptied_in(text: Str, sample: Sample, max_batch: Int) -> List<(Int, Text)> {
  model.emptied_lines(sample.game, parse.parse_economy(text), max_batch).map(((id, at)) => {
    action = sample.game.actions[id]
    (action.line_number + 1 + at, "{sample.game.items[action.formulas[at].item]} in {action.name}")
  })
}

test "in a random file, every change and plan warns of just the lines that it empties"
    with scenarios {
  set_time_limit(120s)
  with_tool(() => {
    var by_check = 0, by_fix = 0
    for seed in 0..60 {
      sample = Sample(u32(seed))
      max_batch = 1 + seed % 4
      write_file("e.txt", sample.text)
      check = run_command("check e.txt --max-batch {max_batch}")
      for change in check.stdout.lines().filter_map(line => line.strip_prefix("    line ")) {
        if emptied_in(with_fix(sample.text, change), sample, max_batch).first() is some(first) {
          expect change.ends_with(", BUT then line {first.0} always comes to 0")
          by_check += 1
        } else {
          expect not change.contains("comes to 0")
        }
      }

      fix = run_command("fix e.txt --max-batch {max_batch} --write {seed}.txt")
      warnings = emptied_in(read_file("{seed}.txt") else panic("it was written"), sample, max_batch)
        .map(((number, subject)) => "Warning: line {number}, {subject}, now always comes to 0.")
      changes = fix.stdout.lines().filter(line => line.starts_with("Change line "))
      expect fix.stdout.starts_with((changes.map(line => "{line}") + warnings).join("\n"))
      expect fix.stdout.count("Warning") == warnings.size
      by_fix += warnings.size
    }

    // The samples are only worth something if both commands have to warn.
    expect by_check > 0 and by_fix > 0
  })
}

const silk_points = """
  items gold silk arrow point
  discount guild 10%, round total floor

  shop buy-silk
    pay 11 gold, guild
    get 1 silk
    get 1 point

  shop sell-silk
    pay 1 silk
    get 9.5 gold, round floor

  shop redeem
    pay 1 point
    get 1 gold

  shop buy-arrow
    pay 3 gold, guild
    get 1 arrow

  shop sell-arrow
    pay 1 arrow
    get 2.5 gold, round floor

  intended buy-silk sell-silk

  """

test "a change warns of the longer form of another loop that it closes" with scenarios {
  stdout = """
    Leak 1: buy-arrow -> sell-arrow
      Step        Batch  Times  Pays each  Gets each  gold  arrow
      (start)                                            4      0
      buy-arrow       1      2  2 gold     1 arrow       0      2
      sell-arrow      2      1  2 arrow    5 gold        5      0
      Result: +1 gold
      Replay: leaks replay e.txt buy-arrow:1x2 sell-arrow:2
      Cause: rounding. With exact amounts, these actions couldn't gain.
      Batch size matters:
        buy-arrow: 10 units come to -20 gold in batches of 1, but -27 in batches of 10
        sell-arrow: 2 units come to +5 gold in batches of 2, but +4 in batches of 1
      Single rounding changes that close it (5 of 10 tried):
        line 23, gold in sell-arrow: floor per batch -> floor per unit
        line 2, the total after guild: floor per batch -> ceil per batch, BUT then buy-silk + sell-silk + redeem leaks
        line 2, the total after guild: floor per batch -> half-up per batch, BUT then buy-silk + sell-silk + redeem leaks
        line 2, the total after guild: floor per batch -> half-down per batch, BUT then buy-silk + sell-silk + redeem leaks
        line 2, the total after guild: floor per batch -> half-even per batch, BUT then buy-silk + sell-silk + redeem leaks

    Intended: buy-silk + sell-silk
    1 leak found in 5 actions.
    {coverage(larger_in: 5)}{longer_silk_loops}
    """
  with_tool(() => {
    write_file("e.txt", silk_points)
    expect run_command("check e.txt") == CommandResult { exit_code: 1, stdout }
  })
}

test "fix doesn't reopen a loop to hide its longer form" with scenarios {
  arrows = "Still open: buy-arrow + sell-arrow (rounding)"
  (text, stdout): (Text, Text) = each(
    (
      "{silk_points}",
      "{arrows}\nChanges: 0. Leaks closed: 0 of 1.\n{coverage(larger_in: 5)}{longer_silk_loops}",
    ),
    (
      silk_points.replace("intended", "# intended"),
      "Still open: buy-silk + sell-silk (rounding)\n"
        + "{arrows}\nChanges: 0. Leaks closed: 0 of 2.\n{coverage(larger_in: 5)}",
    ),
  )
  with_tool(() => {
    write_file("e.txt", text)
    expect run_command("fix e.txt --keep 23") == CommandResult { exit_code: 1, stdout }
  })
}

test "fix doesn't close a marked loop that a shorter leak had hidden" with scenarios {
  stdout = """
    Change line 4, gold in buy: floor per batch -> half-up per batch
    Changes: 1. Leaks closed: 1 of 1.
    {coverage(larger_in: 3)}
    """
  with_tool(() => {
    write_file(
      "e.txt",
      """
        items gold silk point

        shop buy
          pay 9.9 gold, round floor
          get 1 silk
          get 1 point

        shop sell
          pay 1 silk
          get 9.5 gold, round floor

        shop redeem
          pay 1 point
          get 0.9 gold, round floor

        intended buy sell redeem

        """,
    )
    expect run_command("fix e.txt") == CommandResult { stdout }
  })
}
