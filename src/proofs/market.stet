// Lemmas for the proof that a market hides none of its economy's leaks.
part of market

pub proof fn every_leak_has_a_suspect(shops: Market, steps: [Step], actions: [ActionId]) {
  require shops.allows(steps, actions), gains(steps)
  claim any step in steps { shops.is_suspect[step.trade.action] }

  if steps.all(step => not shops.is_suspect[step.trade.action]) {
    fair = steps.flat_map(step => shops.offers[step.trade.action].trades)
    judge.fair_prices_rule_out_leaks(shops.values.prices, fair, steps)
  }
}

proof fn trades_are_covered(shops: Market, steps: [Step], actions: [ActionId]) {
  require shops.allows(steps, actions)
  claim every step in steps {
    covers(shops.offers[step.trade.action].best_case, step.trade)
  }
}

pub proof fn allows_every_leak(shops: Market, game: Economy, max_batch: Batch) {
  require shops.stands_for(game, max_batch)
  claim every actions: List<ActionId> {
    every run: Run {
      if is_loop_of(game, run.steps, actions, max_batch) { shops.allows(run.steps, actions) }
    }
  }
}
