// The `batches` command.
import server/scenarios { CommandResult, run_command, write_file }
import ../main { with_tool }
import ./printed { batch_coverage }

test "batches compares each action's best and worst size" with scenarios {
  stdout = """
    buy: 10 units come to -20 gold in batches of 1, but -27 in batches of 10

    {batch_coverage("50", larger_in: 1, above_limit: [("sell", 200)])}
    """
  with_tool(() => {
    write_file(
      "shop.txt",
      """
        items gold ore
        shop buy, batch 1..20
          pay 2.7 gold, round floor
          get 1 ore
        shop sell, batch 200..999
          pay 1 ore
          get 2 gold
        """,
    )
    expect run_command("batches shop.txt --max-batch 50") == CommandResult { stdout }
    expect run_command("batches shop.txt --max-batch 0").exit_code == 2
  })
}
