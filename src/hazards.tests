import ./parse { parse_economy }
import ./rounding { Mode, Rounding }

test "a longer form of a leak occurs only once the shorter one is closed" {
  game = parse_economy("""
    items gold ore token
    shop buy
      pay 2.9 gold, round floor
      get 1 ore
    shop sell
      pay 2 ore
      get 5 gold
      get 1 token
    shop redeem
      pay 1 token
      get 1.5 gold, round ceil per unit
    """)

  // A batch of 10 costs exactly 29, at which the longer loop would gain however it's rounded.
  before = Survey(game, 3, 9)
  var hazards = Hazards(before, []), plan = Plan()
  hazards.add(:leak([0, 1]))
  hazards.add(:leak([0, 1, 2]))
  expect hazards.by_rule == [[0, 1], [1]]
  expect hazards.occurs(0, plan) and not hazards.occurs(1, plan)

  plan[0] = Rounding { mode: :ceil }
  expect not hazards.occurs(0, plan) and hazards.occurs(1, plan)

  plan[1] = Rounding { mode: :floor, is_per_unit: true }
  expect not hazards.occurs(0, plan) and not hazards.occurs(1, plan)
}

test "a change is needed if it rules out a new leak, even one that isn't known yet" {
  (price, is_needed) = each(("13", true), ("14", false), ("12", false))
  game = parse_economy("""
    items gold gem
    fee toll 10%, round total floor
    shop buy
      pay {price} gold, toll
      get 1 gem
    shop sell
      pay 1 gem
      get 14.4 gold, round floor
    """)

  before = Survey(game, 2, 1)
  var hazards = Hazards(before, [])
  var plan = Plan()
  for rule in 0..2 { plan[rule] = Rounding { mode: :ceil } }
  expect hazards.is_needed(0, plan) == is_needed and not hazards.is_needed(1, plan)
}
