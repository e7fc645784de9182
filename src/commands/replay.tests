// The `replay` command.
import server/scenarios { CommandResult, run_command, write_file }
import ../main { with_tool }
import ./economies { gem_event, smeltery }
import ./printed { refusal }

test "replay shows what the player holds after each step" with scenarios {
  stdout = """
    Step       Batch  Times  Pays each  Gets each  골드  화살
    (start)                                           4     0
    화살_구매      1      2  2 골드     1 화살        0     2
    화살_판매      2      1  2 화살     5 골드        5     0

    Result: +1 골드. This is a leak.

    """
  with_tool(() => {
    expect run_command("replay update.txt 화살_구매:1x2 화살_판매:2")
      == CommandResult { exit_code: 1, stdout }

    honest = run_command("replay update.txt 화살_구매:10 화살_판매:10")
    expect honest.exit_code == 0
      and honest.stdout.ends_with("Result: -2 골드. This isn't a leak.\n")
  })
}

test "replay charges a minimum fee for each unit, and rounds after a bonus" with scenarios {
  stdout = """
    Step     Batch  Times  Pays each  Gets each  gold  gem
    (start)                                       136    0
    buy          2      2  68 gold    2 gem         0    4
    sell         1      1  1 gem      20 gold      20    3
    sell         3      1  3 gem      80 gold     100    0

    Result: -36 gold. This isn't a leak.

    """
  with_tool(() => {
    write_file("e.txt", gem_event)
    expect run_command("replay e.txt buy:2x2 sell:1 sell:3") == CommandResult { stdout }
  })
}

test "replay refuses a step that the game wouldn't allow" with scenarios {
  with_tool(() => {
    expect run_command("replay update.txt steal:1") == refusal("steal:1: there's no such action")
    expect run_command("replay update.txt 화살_구매:1000")
      == refusal("화살_구매:1000: its batches are 1 to 999")
    for word in ["화살_구매", "화살_구매:0", "화살_구매:1x0", "화살_구매:1x-2", "화살_구매:1.5"] {
      expect run_command("replay update.txt {word}")
        == refusal("{word}: expected ACTION:BATCH or ACTION:BATCHxTIMES, as in buy:5x3")
    }
  })
}

test "`batch 50` allows no smaller batch" with scenarios {
  with_tool(() => {
    write_file("e.txt", smeltery)
    expect run_command("replay e.txt buy-ore:49") == refusal("buy-ore:49: its batches are 50 to 50")
  })
}
