// The plan that `fix` prints, with and without `--keep`.
import server/scenarios { CommandResult, run_command, write_file }
import ../main { with_tool }
import ./economies { fur_shop, guild_shop }
import ./printed { coverage, refusal }

const herb_shop = """
  items gold herb potion gem

  recipe brew, batch 1..20
    pay 1.5 herb, round floor
    get 1 potion

  salvage boil, batch 1..20
    pay 1 potion
    get 1.4 herb, round ceil

  shop sell-gem, batch 1..20
    pay 1 gem
    get 100.5 gold, round floor

  shop buy-gem, batch 1..20
    pay 100 gold
    get 1 gem

  """

const ore_shop = """
  items gold arrow ore
  discount guild 10%, round total floor

  shop buy-arrow
    pay 3 gold, guild
    get 1 arrow

  shop sell-arrow
    pay 1 arrow
    get 2.5 gold, round floor

  shop buy-ore
    pay 40 gold, guild
    get 1 ore

  shop sell-ore
    pay 1 ore
    get 33 gold, round ceil to 10

  """

test "fix has nothing to change in a clean file" with scenarios {
  with_tool(() => {
    write_file("shop.txt", guild_shop.replace("버림", "올림"))
    expect run_command("fix shop.txt")
      == CommandResult { stdout: "Changes: 0. Leaks closed: 0 of 0.\n{coverage()}" }
  })
}

test "fix mends a shared rule once" with scenarios {
  stdout = """
    Change line 2, the total after 길드: floor per batch -> half-up per batch
    Changes: 1. Leaks closed: 2 of 2.
    {coverage()}
    """
  with_tool(() => {
    write_file("shop.txt", guild_shop)
    expect run_command("fix shop.txt") == CommandResult { stdout }
  })
}

test "fix makes two changes for one leak, and none for a leak that prices cause" with scenarios {
  stdout = """
    Change line 4, herb in brew: floor per batch -> half-up per batch
    Change line 9, herb in boil: ceil per batch -> half-up per batch
    Still open: sell-gem + buy-gem (prices)
    Changes: 2. Leaks closed: 1 of 2.
    {coverage()}
    """
  with_tool(() => {
    write_file("shop.txt", herb_shop)
    expect run_command("fix shop.txt") == CommandResult { exit_code: 1, stdout }
  })
}

test "one change closes what another opens" with scenarios {
  stdout = """
    Change line 2, the total after tax: floor per batch -> ceil per batch
    Change line 13, gold in buy-fur: floor per batch -> ceil per batch
    Changes: 2. Leaks closed: 1 of 1.
    {coverage()}
    """
  with_tool(() => {
    write_file("shop.txt", fur_shop)
    expect run_command("fix shop.txt") == CommandResult { stdout }
  })
}

test "a long plan closes each leak that its shared change opens" with scenarios {
  text = """
    items gold ore tin fur gem tea
    fee tax 10%, round total floor

    shop buy-ore, batch 1
      pay 13 gold, tax
      get 1 ore

    shop sell-ore, batch 1
      pay 5 ore
      get 71 gold

    shop buy-tin, batch 1
      pay 22 gold, tax
      get 1 tin

    shop sell-tin, batch 1
      pay 5 tin
      get 121 gold

    shop buy-fur, batch 1
      pay 15.4 gold, round floor
      get 1 fur

    shop sell-fur, batch 1
      pay 1 fur
      get 17 gold, tax

    shop buy-gem, batch 1
      pay 24.4 gold, round floor
      get 1 gem

    shop sell-gem, batch 1
      pay 1 gem
      get 27 gold, tax

    shop buy-tea, batch 1
      pay 6.4 gold, round floor
      get 1 tea

    shop sell-tea, batch 1
      pay 1 tea
      get 7 gold, tax

    """
  stdout = """
    Change line 2, the total after tax: floor per batch -> ceil per batch
    Change line 21, gold in buy-fur: floor per batch -> ceil per batch
    Change line 29, gold in buy-gem: floor per batch -> ceil per batch
    Change line 37, gold in buy-tea: floor per batch -> ceil per batch
    Changes: 4. Leaks closed: 2 of 2.
    {coverage()}
    """
  with_tool(() => {
    write_file("e.txt", text)
    expect run_command("fix e.txt") == CommandResult { stdout }
  })
}

test "fix passes over a change that would make another action overflow" with scenarios {
  text = """
    items gold ore castle
    fee tax 0%, round total floor to 10

    shop buy-ore, batch 1
      pay 19.5 gold, tax
      get 1 ore

    shop sell-ore, batch 1
      pay 2 ore
      get 39 gold

    shop buy-castle, batch 1
      pay 9,223,372,036,854,775,805 gold, tax
      get 1 castle

    """
  stdout = """
    Change line 2, the total after tax: floor to 10 per batch -> half-down to 10 per batch
    Changes: 1. Leaks closed: 1 of 1.
    {coverage()}
    """
  with_tool(() => {
    write_file("e.txt", text)
    expect run_command("fix e.txt") == CommandResult { stdout }
  })
}

test "fix prefers the plan that touches the fewest actions, and states its limits" with scenarios {
  stdout = """
    Change line 10, gold in sell-arrow: floor per batch -> floor per unit
    Change line 18, gold in sell-ore: ceil to 10 per batch -> ceil per batch
    Changes: 2. Leaks closed: 2 of 2.
    {coverage(max_length: 2, max_batch: "10", larger_in: 4)}
    """
  with_tool(() => {
    write_file("shop.txt", ore_shop)
    expect run_command("fix shop.txt --max-length 2 --max-batch 10") == CommandResult { stdout }
  })
}

test "fix changes no rule on a kept line" with scenarios {
  stdout = """
    Change line 10, 골드 in 화살_판매: floor per batch -> floor per unit
    Still open: 물약_구매 + 물약_판매 (rounding)
    Changes: 1. Leaks closed: 1 of 2.
    {coverage()}
    """
  with_tool(() => {
    write_file("shop.txt", guild_shop)
    expect run_command("fix shop.txt --keep 2 --keep 18") == CommandResult { exit_code: 1, stdout }
  })
}

test "a kept line has to have a rounding rule" with scenarios {
  line = each(13, 3, 0, -2, 999)
  with_tool(() => {
    write_file("shop.txt", guild_shop)
    expect run_command("fix shop.txt --keep {line}")
      == refusal("shop.txt:{line}: this line has no rounding rule to keep")
  })
}
