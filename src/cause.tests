import ./model { Model }
import ./parse { parse_economy }
import ./samples

// Ore costs exactly 2.7, but 2 if it's bought singly.
fn cause_if_sold_for(proceeds: Str) -> Cause {
  game = parse_economy("""
    items gold ore
    discount guild 10%, round total floor
    shop buy
      pay 3 gold, guild
      get 1 ore
    shop sell
      pay 1 ore
      get {proceeds} gold, round floor
    """)
  of_leak(game, [0, 1], 1000)
}

test "a loop that would lose or break even without rounding is rounding's fault" {
  expect cause_if_sold_for(each("7/3", "2.7")) == :rounding
}

test "a loop that would gain anyway is the prices' fault" {
  expect cause_if_sold_for("2.7000001") == :prices
}

// The model tries every batch without rounding, where the real code tries only the largest.
test "the prices are blamed exactly when the model still leaks without rounding" {
  var causes_seen = Set<Cause>()
  for seed in 0..400 {
    game = samples.random_economy(u32(seed))
    max_batch = [1, 4, 12, 40, 100][seed % 5]
    unrounded = Model(game, max_batch, rounds: false)
    for actions in Model(game, max_batch).leaking_loops(5) {
      found = of_leak(game, actions, max_batch)
      expect (found is :prices) == unrounded.leaks(actions)
      causes_seen.add(found)
    }
  }

  expect causes_seen == Set.of(Cause.all)
}

test "a flat cost or a minimum fee is spread over the largest batch that's covered" {
  cost = each("pay 10 gold flat\nget 3 gold", "get 3 gold, tax")
  game = parse_economy("""
    items gold ore
    fee tax 1%, round fee floor, min 10
    shop buy
      pay 2.9 gold, round floor
      get 1 ore
    shop sell
      pay 1 ore
      {cost}
    """)
  expect of_leak(game, [0, 1], 100) == :rounding
  expect of_leak(game, [0, 1], 101) == :prices
}

test "decimals from a spreadsheet have a cause too" {
  game = parse_economy("""
    items gold ore
    discount third 33.3333333333333%, round total floor
    discount sixth 16.6666666666667%, round total floor
    shop buy, batch 1..999
      pay 8.33333333333333 gold, round floor, third, sixth
      get 1 ore
    shop sell
      pay 1 ore
      get 4.6 gold, round half-up
    """)
  expect of_leak(game, [0, 1], 1000) == :rounding
}

// A rate of up to 40%, in units of its 13th decimal place.
type LongRate = Int where 0 <= it <= 400_000_000_000_000
type Stack = List<(LongRate, Bool)> where it.size <= 12

test "any stack of percentages whose trades can be worked out has the model's cause" (
  stack: Stack,
  is_get: Bool,
  least: u8,
  price: u8,
) {
  var text = "items gold\n", stages = ""
  for at, (rate, is_fee) in stack {
    kind = if is_fee { "fee" } else if is_get { "bonus" } else { "discount" }
    text.add("{kind} p{at} {rate}/{10.pow(13)}%, round {kind} floor")
    text.add(if is_fee { ", min {least}\n" } else { "\n" })
    stages.add(", p{at}")
  }

  (paid, got) = if is_get { ("", stages) } else { (stages, "") }
  game = parse_economy("{text}shop swap, batch 7\npay 99 gold{paid}\nget {price} gold{got}")
  expect game.trade(0, 7).batch == 7
  expect (of_leak(game, [0], 7) is :prices) == Model(game, 7, rounds: false).leaks([0])
}
