import random
import ./model { Model }
import ./parse { parse_economy }
import ./plan { with_plan }
import ./samples

test "remembered verdicts agree with the model as a plan changes" (seed: u32) {
  game = samples.random_economy(seed)
  var rng = random.new(seed), verdicts = Verdicts(game, 6), plan = Plan()
  loops = Model(game, 6).leaking_loops(4) + [[0, 1, 2]]
  for _ in 0..10 {
    rule = rng.below(game.rules.size)
    match rounding.alternatives(game.rules[rule].rounding).get(rng.below(8)) {
      some(replacement) => plan[rule] = replacement
      none => plan.clear()
    }

    expected = Model(with_plan(game, plan), 6)
    for actions in loops {
      expect verdicts.leaks(actions, plan) == expected.leaks(actions)
    }
  }
}

test "a change can make an action overflow" {
  game = parse_economy("""
    items gold ore
    shop buy, batch 1
      pay 9,000,000,000,000,000,000 gold, round floor to 5,000,000,000,000,000,000
      get 1 ore
    """)
  var verdicts = Verdicts(game, 1), plan = Plan()
  plan[0] = Rounding { ..game.rules[0].rounding, mode: :ceil }
  expect verdicts.overflows(0, plan) and verdicts.leaks([0], plan)
  expect not verdicts.overflows(0, Plan()) and not verdicts.leaks([0], Plan())
}
