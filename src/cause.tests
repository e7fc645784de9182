import ./parse { parse_economy }

// Ore costs exactly 2.7, but 2 if it's bought singly.
fn cause_if_sold_for(proceeds: Str) -> Cause {
  game = parse_economy("""
    items gold ore
    discount guild 10%, round total floor
    shop buy
      pay 3 gold, guild
      get 1 ore
    shop sell
      pay 1 ore
      get {proceeds} gold, round floor
    """)
  of_leak(game, [0, 1], 1000)
}

test "a loop that would lose or break even without rounding is rounding's fault" {
  expect cause_if_sold_for(each("7/3", "2.7")) == :rounding
}

test "a loop that would gain anyway is the prices' fault" {
  expect cause_if_sold_for("2.7000001") == :prices
}
