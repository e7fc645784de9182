// Intended loops: first in `check`, then in `fix`, in what both say they cover, and elsewhere.
import server/scenarios { CommandResult, read_file, run_command, write_file }
import ../main { with_tool }
import ../model { Model }
import ../parse
import ../samples { FewActions, Sample }
import ../search { Loop }
import ./economies { update }
import ./printed { coverage, number_in, refusal }

const silk_route = """
  items gold silk arrow

  shop buy-silk
    pay 100 gold
    get 1 silk

  shop sell-silk
    pay 1 silk
    get 120 gold

  """

const silk_and_arrows = """
  {silk_route}
  shop buy-arrow
    pay 2.7 gold, round floor
    get 1 arrow

  shop sell-arrow
    pay 1 arrow
    get 2.5 gold, round floor

  """

const coupon_route = """
  items gold silk coupon

  shop buy-silk
    pay 100 gold
    get 1 silk

  shop sell-silk
    pay 1 silk
    get 101 gold
    get 1 coupon

  shop redeem
    pay 1 coupon
    get 1 gold, round ceil to 1000

  intended buy-silk sell-silk

  """

const silk_points = """
  items gold silk arrow point
  discount guild 10%, round total floor

  shop buy-silk
    pay 11 gold, guild
    get 1 silk
    get 1 point

  shop sell-silk
    pay 1 silk
    get 9.5 gold, round floor

  shop redeem
    pay 1 point
    get 1 gold

  shop buy-arrow
    pay 3 gold, guild
    get 1 arrow

  shop sell-arrow
    pay 1 arrow
    get 2.5 gold, round floor

  intended buy-silk sell-silk

  """

const longer_silk_loops =
  "Not covered: longer loops that contain the intended buy-silk + sell-silk.\n"

// Reads the loop on each line that begins with `prefix`, in a report on a Sample.
fn loops_after(prefix: Str, report: Str) -> List<Loop> {
  report.lines().filter_map(line => line.strip_prefix(prefix)).map(names => {
    names.trim_suffix(".").split_text(" + ").map(name => Size(number_in(name[1..])))
  })
}

// Holds a report to the file that it describes. Returns how many leaks it left out of its coverage.
fn expect_true_coverage(run: CommandResult, file: Str, max_length: Int) -> Int {
  game = parse.parse_economy(read_file(file) else panic("it was written"))
  slow = Model(game, 3)
  found = slow.leaking_loops(max_length)
  leaks = found.filter(actions => not game.intended.has(actions))
  expect run.exit_code == Int(not leaks.is_empty())

  var sets: List<Loop> = [[]]
  for action in 0..game.actions.size { sets.append(sets.map(set => set + [Size(action)])) }
  unreported = sets.filter(set => {
    set.size <= max_length
      and not game.intended.has(set)
      and not leaks.any(leak => Set.of(set).has_all(Set.of(leak)))
      and slow.leaks(set)
  })

  left_out = loops_after("Not covered: longer loops that contain the intended ", run.stdout)
  for set in unreported {
    expect left_out.any(inner => Set.of(set).has_all(Set.of(inner)))
  }

  expect left_out
    == found.filter(actions => game.intended.has(actions) and actions.size < max_length)
  unreported.size
}

test "an intended loop gets one line, and isn't counted" with scenarios {
  stdout = "Intended: buy-silk + sell-silk\nNo leaks found in 2 actions.\n{coverage(larger_in: 2)}"
  with_tool(() => {
    write_file("e.txt", "{silk_route}\nintended buy-silk sell-silk\n")
    expect run_command("check e.txt") == CommandResult { stdout }
  })
}

test "a leak is reported though it shares an action with an intended loop" with scenarios {
  stdout = """
    Leak 1: buy-silk -> refund
      Step      Batch  Times  Pays each  Gets each  gold  silk
      (start)                                        100     0
      buy-silk      1      1  100 gold   1 silk        0     1
      refund        1      1  1 silk     101 gold    101     0
      Result: +1 gold
      Replay: leaks replay e.txt buy-silk:1 refund:1
      Cause: the prices or yields. These actions would gain even with exact amounts.
      No single rounding change closes it (0 tried).

    Intended: buy-silk + sell-silk
    1 leak found in 3 actions.
    {coverage(max_length: 2, larger_in: 3)}
    """
  refund = "shop refund\n  pay 1 silk\n  get 101 gold\n"
  with_tool(() => {
    write_file("e.txt", "{silk_route}\nintended buy-silk sell-silk\n\n{refund}")
    expect run_command("check e.txt --max-length 2") == CommandResult { exit_code: 1, stdout }
  })
}

test "intended loops of either cause are listed once each, in the order of leaks" with scenarios {
  stdout = """
    Intended: 비단_구매 + 비단_판매
    Intended: 화살_구매 + 화살_판매
    No leaks found in 4 actions.
    {coverage(max_length: 2, larger_in: 4)}
    """
  with_tool(() => {
    write_file(
      "e.txt",
      """
        items 골드 비단 화살

        shop 비단_구매
          pay 100 골드
          get 1 비단

        shop 비단_판매
          pay 1 비단
          get 120 골드

        shop 화살_구매
          pay 2.7 골드, round 버림
          get 1 화살

        shop 화살_판매
          pay 1 화살
          get 2.5 골드, round 버림

        intended 화살_판매 화살_구매
        intended 비단_구매 비단_판매  # 무역로
        intended 비단_판매 비단_구매

        """,
    )
    expect run_command("check e.txt --max-length 2") == CommandResult { stdout }
  })
}

test "a line with fewer or more actions than a leak has no effect" with scenarios {
  stdout = """
    Leak 1: buy-silk -> sell-silk
      Step       Batch  Times  Pays each  Gets each  gold  silk
      (start)                                         100     0
      buy-silk       1      1  100 gold   1 silk        0     1
      sell-silk      1      1  1 silk     120 gold    120     0
      Result: +20 gold
      Replay: leaks replay e.txt buy-silk:1 sell-silk:1
      Cause: the prices or yields. These actions would gain even with exact amounts.
      No single rounding change closes it (0 tried).

    1 leak found in 3 actions.
    {coverage(max_length: 2, larger_in: 3)}
    """
  with_tool(() => {
    write_file(
      "e.txt",
      """
        {silk_route}
        shop buy-arrow
          pay 3 gold
          get 1 arrow

        intended buy-silk
        intended buy-silk sell-silk buy-arrow

        """,
    )
    expect run_command("check e.txt --max-length 2") == CommandResult { exit_code: 1, stdout }
  })
}

test "marking loops in a random file takes out just those, and leaves the rest word for word" (
  seed: u32,
  max_length: FewActions,
) with scenarios {
  sample = Sample(seed)
  found = Model(sample.game, 4).leaking_loops(max_length)
  marked = samples.with_intended(sample, found)
  command = "check e.txt --max-length {max_length} --max-batch 4"
  with_tool(() => {
    write_file("e.txt", sample.text)
    parts = run_command(command).stdout.split_text("\n\n")
    var leaks = "", intended = "", left_out = "", count = 0
    for at, actions in found {
      if marked.game.intended.has(actions) {
        names = actions.map(action => "a{action}").join(" + ")
        intended.add("Intended: {names}\n")
        if actions.size < max_length {
          left_out.add("Not covered: longer loops that contain the intended {names}.\n")
        }
      } else {
        count += 1
        leaks.add("{parts[at].replace("Leak {at + 1}:", "Leak {count}:")}\n\n")
      }
    }

    total: Text = if count == 0 { "No leaks" } else { count.with_noun("leak", "leaks") }
    covered = parts[found.size].cut('\n').1 else panic("the limits follow the count")
    write_file("e.txt", marked.text)
    expect run_command(command) == CommandResult {
      exit_code: Int(count > 0),
      stdout: "{leaks}{intended}{total} found in 7 actions.\n{covered}{left_out}",
    }
  })
}

test "a change warns of the longer form of another loop that it closes" with scenarios {
  stdout = """
    Leak 1: buy-arrow -> sell-arrow
      Step        Batch  Times  Pays each  Gets each  gold  arrow
      (start)                                            4      0
      buy-arrow       1      2  2 gold     1 arrow       0      2
      sell-arrow      2      1  2 arrow    5 gold        5      0
      Result: +1 gold
      Replay: leaks replay e.txt buy-arrow:1x2 sell-arrow:2
      Cause: rounding. With exact amounts, these actions couldn't gain.
      Batch size matters:
        buy-arrow: 10 units come to -20 gold in batches of 1, but -27 in batches of 10
        sell-arrow: 2 units come to +5 gold in batches of 2, but +4 in batches of 1
      Single rounding changes that close it (5 of 10 tried):
        line 23, gold in sell-arrow: floor per batch -> floor per unit
        line 2, the total after guild: floor per batch -> ceil per batch, BUT then buy-silk + sell-silk + redeem leaks
        line 2, the total after guild: floor per batch -> half-up per batch, BUT then buy-silk + sell-silk + redeem leaks
        line 2, the total after guild: floor per batch -> half-down per batch, BUT then buy-silk + sell-silk + redeem leaks
        line 2, the total after guild: floor per batch -> half-even per batch, BUT then buy-silk + sell-silk + redeem leaks

    Intended: buy-silk + sell-silk
    1 leak found in 5 actions.
    {coverage(larger_in: 5)}{longer_silk_loops}
    """
  with_tool(() => {
    write_file("e.txt", silk_points)
    expect run_command("check e.txt") == CommandResult { exit_code: 1, stdout }
  })
}

test "fix leaves an intended loop out of its report, and keeps its line in the copy"
    with scenarios {
  stdout = """
    Change line 12, gold in buy-arrow: floor per batch -> half-up per batch
    Changes: 1. Leaks closed: 1 of 1.
    {coverage(max_length: 2, larger_in: 4)}
    """
  text = "{silk_and_arrows}\nintended buy-silk sell-silk\n"
  with_tool(() => {
    write_file("e.txt", text)
    expect run_command("fix e.txt --max-length 2") == CommandResult { stdout }
    expect run_command("fix e.txt --max-length 2 --write new.txt") == CommandResult { stdout }
    expect read_file("new.txt") == text.replace("2.7 gold, round floor", "2.7 gold, round half-up")
    expect run_command("check new.txt --max-length 2").exit_code == 0
  })
}

test "fix makes no change for an intended loop that rounding causes" with scenarios {
  stdout = """
    Still open: buy-silk + sell-silk (prices)
    Changes: 0. Leaks closed: 0 of 1.
    {coverage(max_length: 2, larger_in: 4)}
    """
  with_tool(() => {
    write_file("e.txt", "{silk_and_arrows}\nintended buy-arrow sell-arrow\n")
    expect run_command("fix e.txt --max-length 2") == CommandResult { exit_code: 1, stdout }
  })
}

test "fix doesn't reopen a loop to hide its longer form" with scenarios {
  arrows = "Still open: buy-arrow + sell-arrow (rounding)"
  (text, stdout): (Text, Text) = each(
    (
      "{silk_points}",
      "{arrows}\nChanges: 0. Leaks closed: 0 of 1.\n{coverage(larger_in: 5)}{longer_silk_loops}",
    ),
    (
      silk_points.replace("intended", "# intended"),
      "Still open: buy-silk + sell-silk (rounding)\n"
        + "{arrows}\nChanges: 0. Leaks closed: 0 of 2.\n{coverage(larger_in: 5)}",
    ),
  )
  with_tool(() => {
    write_file("e.txt", text)
    expect run_command("fix e.txt --keep 23") == CommandResult { exit_code: 1, stdout }
  })
}

test "fix doesn't close a marked loop that a shorter leak had hidden" with scenarios {
  stdout = """
    Change line 4, gold in buy: floor per batch -> half-up per batch
    Changes: 1. Leaks closed: 1 of 1.
    {coverage(larger_in: 3)}
    """
  with_tool(() => {
    write_file(
      "e.txt",
      """
        items gold silk point

        shop buy
          pay 9.9 gold, round floor
          get 1 silk
          get 1 point

        shop sell
          pay 1 silk
          get 9.5 gold, round floor

        shop redeem
          pay 1 point
          get 0.9 gold, round floor

        intended buy sell redeem

        """,
    )
    expect run_command("fix e.txt") == CommandResult { stdout }
  })
}

test "a clean report says that it doesn't cover an intended loop's longer forms" with scenarios {
  (command, verdict) = each(
    ("check", "Intended: buy-silk + sell-silk\nNo leaks found in 3 actions."),
    ("fix", "Changes: 0. Leaks closed: 0 of 0."),
  )
  with_tool(() => {
    write_file("e.txt", coupon_route)
    expect run_command("{command} e.txt")
      == CommandResult { stdout: "{verdict}\n{coverage(larger_in: 3)}{longer_silk_loops}" }
    expect run_command("{command} e.txt --max-length 2")
      == CommandResult { stdout: "{verdict}\n{coverage(max_length: 2, larger_in: 3)}" }
  })
}

test "whatever leaks in a random file is reported, marked, or said not to be covered"
    with scenarios {
  set_time_limit(120s)
  with_tool(() => {
    var by_check = 0, by_fix = 0
    for seed in 0..60 {
      plain = Sample(u32(seed))
      max_length = 2 + seed % 3
      found = Model(plain.game, 3).leaking_loops(max_length)
      write_file("e.txt", samples.with_intended(plain, found).text)

      limits = "--max-length {max_length} --max-batch 3"
      by_check += expect_true_coverage(run_command("check e.txt {limits}"), "e.txt", max_length)
      fix = run_command("fix e.txt {limits} --write {seed}.txt")
      by_fix += expect_true_coverage(fix, "{seed}.txt", max_length)
    }

    // The samples are only worth something if marks hide leaks, and some plans change which.
    expect by_check > 0 and by_fix > 0 and by_check != by_fix
  })
}

test "replay and batches ignore an `intended` line" with scenarios {
  stdout = """
    Step       Batch  Times  Pays each  Gets each  gold  silk
    (start)                                         100     0
    buy-silk       1      1  100 gold   1 silk        0     1
    sell-silk      1      1  1 silk     120 gold    120     0

    Result: +20 gold. This is a leak.

    """
  with_tool(() => {
    write_file("e.txt", "{silk_route}\nintended buy-silk sell-silk\n")
    expect run_command("replay e.txt buy-silk:1 sell-silk:1")
      == CommandResult { exit_code: 1, stdout }

    write_file("marked.txt", concat([update, "\nintended 화살_구매 화살_판매\n"]))
    expect run_command("batches marked.txt") == run_command("batches update.txt")
  })
}

test "every command refuses an intended loop with an unknown action" with scenarios {
  command = each("check e.txt", "fix e.txt", "batches e.txt", "replay e.txt buy-silk:1")
  with_tool(() => {
    write_file("e.txt", "{silk_route}\nintended buy-silk sell-slik\n")
    expect run_command(command)
      == refusal("e.txt:11: sell-slik isn't a shop, recipe or salvage from above")
  })
}
