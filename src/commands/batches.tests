// The `batches` command.
import server/scenarios { CommandResult, run_command, write_file }
import ../main { with_tool }
import ./economies { smeltery }
import ./printed { batch_coverage }

test "batches compares each action's best and worst size" with scenarios {
  stdout = """
    buy: 10 units come to -20 gold in batches of 1, but -27 in batches of 10

    {batch_coverage("50", larger_in: 1, above_limit: [("sell", 200)])}
    """
  with_tool(() => {
    write_file(
      "shop.txt",
      """
        items gold ore
        shop buy, batch 1..20
          pay 2.7 gold, round floor
          get 1 ore
        shop sell, batch 200..999
          pay 1 ore
          get 2 gold
        """,
    )
    expect run_command("batches shop.txt --max-batch 50") == CommandResult { stdout }
    expect run_command("batches shop.txt --max-batch 0").exit_code == 2
  })
}

test "a flat cost or a minimum fee makes the largest batch the best" with scenarios {
  stdout = """
    smelt: 4 units come to -10 gold in batches of 4, but -40 in batches of 1
    sell-bar: 6 units come to +57 gold in batches of 6, but +42 in batches of 1

    {batch_coverage("6", larger_in: 1, above_limit: [("buy-ore", 50)])}
    """
  with_tool(() => {
    write_file("e.txt", smeltery)
    expect run_command("batches e.txt --max-batch 6") == CommandResult { stdout }
  })
}
