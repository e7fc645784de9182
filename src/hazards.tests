import ./parse { parse_economy }
import ./rounding { Mode, Rounding }

test "a longer form of a leak occurs only once the shorter one is closed" {
  game = parse_economy("""
    items gold ore token
    shop buy
      pay 2.9 gold, round floor
      get 1 ore
    shop sell
      pay 2 ore
      get 5 gold
      get 1 token
    shop redeem
      pay 1 token
      get 1.5 gold, round ceil per unit
    """)

  // A batch of 10 costs exactly 29, at which the longer loop would gain however it's rounded.
  var hazards = Hazards(game, Market(game, 9), [[0, 1]], 3, 9), plan = Plan()
  hazards.add(:leak([0, 1]))
  hazards.add(:leak([0, 1, 2]))
  expect hazards.by_rule == [[0, 1], [1]]
  expect hazards.occurs(0, plan) and not hazards.occurs(1, plan)

  plan[0] = Rounding { mode: :ceil }
  expect not hazards.occurs(0, plan) and hazards.occurs(1, plan)

  plan[1] = Rounding { mode: :floor, is_per_unit: true }
  expect not hazards.occurs(0, plan) and not hazards.occurs(1, plan)
}
