// What the commands accept as an economy file, and how they refuse the rest.
import server/scenarios { CommandResult, run_command, write_file }
import ../main { with_tool }
import ../parse
import ./economies { gem_event, lost_shop_line, update }
import ./printed { coverage, refusal }

test "a missing or mistaken file exits with 2" with scenarios {
  with_tool(() => {
    write_file("typo.txt", "items gold\nshop buy\npay 1 glod\n")
    expect run_command("replay typo.txt buy:1")
      == refusal("typo.txt:3: glod isn't in an `items` line above")
    write_file("huge.txt", "items a b\nshop buy\npay 5,000,000,000,000,000,000 a\nget 1 b\n")
    expect run_command("check huge.txt")
      == refusal("huge.txt:2: the numbers in buy are too large to work out for a batch of 2")
    expect run_command("replay x buy:1") == refusal("\"x\": no such file or folder")
  })
}

test "fix refuses what check does" with scenarios {
  with_tool(() => {
    write_file("lost.txt", lost_shop_line)
    write_file("huge.txt", "items a b\nshop buy\npay 5,000,000,000,000,000,000 a\nget 1 b\n")
    for name in ["lost.txt", "huge.txt", "missing.txt"] {
      refused = run_command("fix {name}")
      expect refused.exit_code == 2 and refused == run_command("check {name}")
    }

    expect run_command("fix update.txt --max-length 0").exit_code == 2
    expect run_command("fix update.txt --max-batch 0").exit_code == 2
  })
}

test "every command refuses a file that has lost a `shop` line" with scenarios {
  command = each("check shop.txt", "batches shop.txt", "replay shop.txt buy:1x2 sell:2")
  with_tool(() => {
    write_file("shop.txt", lost_shop_line)
    expect run_command(command) == refusal(
      "shop.txt:13: this `pay` is in no action, since sell was ended by line 11, which is blank"
    )
  })
}

test "the example is refused if any action's first line is commented out" with scenarios {
  text = update.utf8_lossy()
  with_tool(() => {
    for action in parse.parse_economy(text).actions {
      first_line = text.lines()[action.line_number - 1]
      write_file("e.txt", text.replace(first_line, "# {first_line}"))
      refused = run_command("check e.txt")
      expect refused.exit_code == 2 and refused.stderr.contains("e.txt:{action.line_number + 1}:")
    }
  })
}

test "a formula is refused once its action has ended, complete or not" with scenarios {
  (command, text, message) = each(
    (
      "batches shop.txt",
      "items gold ore\nshop buy\n  pay 40 gold\n  get 1 ore\nfee tax 5%, round fee floor\n  pay 1 ore\n  get 50 gold, tax\n",
      "6: this `pay` is in no action, since buy was ended by line 5, which is a declaration",
    ),
    (
      "replay shop.txt 구매:1",
      "items 골드 화살\r\nshop 구매\r\n  pay 3 골드\r\n  get 1 화살\r\n \t\r\n  get 4 골드\r\n  pay 1 화살\r\n",
      "6: this `get` is in no action, since 구매 was ended by line 5, which is blank",
    ),
    (
      "check shop.txt",
      "items gold ore\nrecipe smelt\n  pay 3 ore\nitems bar\n  get 1 bar\n",
      "5: this `get` is in no action, since smelt was ended by line 4, which is a declaration",
    ),
    (
      "check shop.txt",
      "items gold ore\nshop buy\n\n  pay 40 gold\n  get 1 ore\n",
      "4: this `pay` is in no action, since buy was ended by line 3, which is blank",
    ),
  )
  with_tool(() => {
    write_file("shop.txt", text)
    expect run_command(command) == refusal("shop.txt:{message}")
  })
}

test "an unrounded percentage needs a later rounding, even if its result is whole" with scenarios {
  with_tool(() => {
    write_file("e.txt", gem_event.replace(", round half-even to 10", ""))
    expect run_command("check e.txt") == refusal(
      "e.txt:11: this can leave a fraction of gold. End it with a rule such as `, round floor`"
    )
  })
}

test "one formula can be commented out" with scenarios {
  stdout = """
    Step     Batch  Times  Pays each  Gets each  ore  bar
    (start)                                        6    0
    smelt        2      1  6 ore      2 bar        0    2

    Result: -6 ore, +2 bar. This isn't a leak.

    """
  with_tool(() => {
    write_file(
      "shop.txt",
      "items gold ore bar\n\nrecipe smelt\n  pay 3 ore\n  # pay 50 gold flat\n#\n  get 1 bar\n",
    )
    expect run_command("replay shop.txt smelt:2") == CommandResult { stdout }
  })
}

test "a whole action can be commented out, and the others need no blank lines" with scenarios {
  stdout = "No leaks found in 3 actions.\n{coverage(larger_in: 3)}"
  with_tool(() => {
    write_file(
      "shop.txt",
      """
        items gold ore


        shop buy
          pay 40 gold
          get 1 ore
        fee tax 5%, round fee floor
        shop sell
          pay 1 ore
          get 42 gold, tax
        shop dump
          pay 1 ore
          get 1 gold

        # shop buy-gem
        #   pay 500 gold
        #   get 1 gem

        """,
    )
    expect run_command("check shop.txt") == CommandResult { stdout }
  })
}
