// Decides whether any loop can gain from a set of trades. The solver only proposes an answer, and
// it's checked here either way.
import big { Integer }
import ./batches { covers, is_as_good }
import ./integers { sign_of }
import ./ledger { Replay, Run, Step, change, gains }
import ./simplex
import ./trade { ItemId, Trade }

// No loop gains, however long it is, if it keeps to these trades or ones that are no better.
pub spec fn is_clean(trades: [Trade]) -> Bool {
  every run: Run {
    if run.steps.all(step => covers(trades, step.trade)) { not gains(run.steps) }
  }
}

pub fn find_leak(trades: [Trade]) -> Replay? {
  claim if result is some(leak) { gains(leak.steps) } else { is_clean(trades) }
  claim if result is some(leak) {
    every step in leak.steps { trades.has(step.trade) }
  }

  if decide(trades) is :leak(leak) { leak } else { none }
}

pub type Decision = leak(Replay) | fair_at(List<Price>)

pub fn decide(trades: [Trade]) -> Decision {
  claim if result is :leak(leak) { gains(leak.steps) } else { is_clean(trades) }
  claim if result is :leak(leak) {
    every step in leak.steps { trades.has(step.trade) }
  }

  items = ledger.items_in(trades)
  moves = trades.map(deal => items.map(item => Integer.from_int(deal.net(item))))
  match simplex.solve(moves, items.size) {
    :mix(counts) => {
      var steps = List<Step>()
      for at, times in counts {
        if sign_of(times) > 0 { steps.push(Step { trade: trades[at], times }) }
      }

      :leak(confirm(steps))
    }
    :prices(values) => {
      prices = List.filled_by(items.size, at => Price { item: items[at], value: values[at] })
      if not are_fair(prices, trades) { panic("the solver's prices let a trade profit") }
      prove every run: Run {
        if run.steps.all(step => covers(trades, step.trade)) { not gains(run.steps) }
      } by {
        fair_prices_rule_out_leaks(prices, trades, run.steps)
      }

      :fair_at(prices)
    }
  }
}

// Plays steps that were worked out to be a leak, and stops the program if they aren't one.
pub fn confirm(take steps: List<Step>) -> Replay {
  claim gains(result.steps) and result.steps == old steps

  replay = Replay(steps)
  if not replay.is_leak() { panic("a loop that should gain doesn't") }
  replay
}

// What an item is taken to be worth. This has nothing to do with any shop's price.
pub data Price { item: ItemId, value: Integer }

pub spec fn profit(prices: [Price], deal: Trade) -> Int {
  prices.sum(price => price.value.value() * deal.net(price.item))
}

spec fn loop_profit(prices: [Price], steps: [Step]) -> Int {
  prices.sum(price => price.value.value() * change(steps, price.item))
}

pub spec fn are_positive(prices: [Price]) -> Bool {
  every price in prices { price.value.value() > 0 }
}

pub spec fn is_priced(prices: [Price], item: ItemId) -> Bool {
  any price in prices { price.item == item }
}

// The trade gives no more than it takes, and gives nothing that has no price.
pub spec fn is_fair(prices: [Price], deal: Trade) -> Bool {
  profit(prices, deal) <= 0
    and (every item: ItemId { deal.net(item) <= 0 or is_priced(prices, item) })
}

pub fn are_fair(prices: [Price], trades: [Trade]) -> Bool {
  claim if result {
    are_positive(prices) and (every deal in trades { is_fair(prices, deal) })
  }

  prices.all(price => sign_of(price.value) > 0)
    and trades.all(deal => makes_no_profit(prices, deal))
}

fn makes_no_profit(prices: [Price], deal: Trade) -> Bool {
  claim if result { is_fair(prices, deal) }

  var total = Integer.from_int(0)
  for at, price in prices {
    invariant total.value() == profit(prices[..at], deal)

    net = deal.net(price.item)
    if net != 0 { total = total.add(price.value.mul_int(net)) }
  }

  sign_of(total) <= 0 and deal.flows.all(flow => prices.any(price => price.item == flow.item))
}

// A leak would be worth something at any positive prices, but a loop of fair trades isn't.
pub proof fn fair_prices_rule_out_leaks(prices: [Price], trades: [Trade], steps: [Step]) {
  require are_positive(prices), every deal in trades { is_fair(prices, deal) }
  require every step in steps { covers(trades, step.trade) }
  claim not gains(steps)

  prove every step in steps {
    every deal in trades {
      if is_as_good(deal, step.trade) { is_fair(prices, step.trade) }
    }
  } by {
    worse_trade_is_fair(prices, deal, step.trade)
  }

  fair_loop_makes_no_profit(prices, steps)

  // This is the contradiction: more of something and less of nothing is a profit.
  if gains(steps) { gain_is_profit(prices, steps) }
}

proof fn worse_trade_is_fair(prices: [Price], better: Trade, worse: Trade) {
  require are_positive(prices), is_as_good(better, worse), is_fair(prices, better)
  claim is_fair(prices, worse)

  worse_trade_profits_less(prices, better, worse)
}

proof fn worse_trade_profits_less(prices: [Price], better: Trade, worse: Trade) {
  require are_positive(prices), is_as_good(better, worse)
  claim profit(prices, better) * worse.batch >= profit(prices, worse) * better.batch

  if prices.size > 0 {
    worse_trade_profits_less(prices[..prices.size - 1], better, worse)
  }
}

proof fn fair_loop_makes_no_profit(prices: [Price], steps: [Step]) {
  require every step in steps { is_fair(prices, step.trade) }
  claim loop_profit(prices, steps) <= 0
  claim every item: ItemId { change(steps, item) <= 0 or is_priced(prices, item) }

  if steps.size > 0 {
    fair_loop_makes_no_profit(prices, steps[..steps.size - 1])
    last_step_adds_its_profit(prices, steps)
  }
}

proof fn last_step_adds_its_profit(prices: [Price], steps: [Step]) {
  require steps.size > 0

  spec last = steps[steps.size - 1]
  claim loop_profit(prices, steps)
    == loop_profit(prices, steps[..steps.size - 1])
      + last.times.value() * profit(prices, last.trade)

  if prices.size > 0 { last_step_adds_its_profit(prices[..prices.size - 1], steps) }
}

proof fn gain_is_profit(prices: [Price], steps: [Step]) {
  require are_positive(prices), every item: ItemId { change(steps, item) >= 0 }
  claim loop_profit(prices, steps) >= 0
  claim every price in prices {
    change(steps, price.item) == 0 or loop_profit(prices, steps) > 0
  }

  if prices.size > 0 { gain_is_profit(prices[..prices.size - 1], steps) }
}
