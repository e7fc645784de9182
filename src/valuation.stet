// Puts a value on every item, such that few actions return more value than they take.
//
// A leak gains value whatever the values are, so it has to use one of those few, and the search can
// start from them. The values are only guessed, in floats, but each action is then judged exactly.
// So a poor guess costs time, and can't hide a leak.
import big { Integer }
import ./integers { sign_of }
import ./judge { Price, are_positive, is_fair, profit }
import ./trade { Flow, ItemId, Trade }

// A trade that has moved the values this often is probably in a leak, and is left to profit.
const patience = 1000

// Each correction goes a little too far, so that the values settle instead of creeping.
const overshoot = 1.002

// Values stay in this range, so that they're positive and precise as whole numbers.
const least_value = 1e15
const first_value = 1e45
const most_value = 1e75

pub type Valuation { pub readonly prices: List<Price> }
  claim are_positive(@prices) and is_by_item(@prices)

spec fn is_by_item(prices: [Price]) -> Bool {
  every item, price in prices { price.item == item }
}

pub fn Valuation.new(trades: [Trade], item_count: Size) -> Valuation {
  values = guess_values(trades, item_count)
  if not values.all(value => sign_of(value) > 0) { panic("a value is at least least_value") }
  Valuation { prices: List.filled_by(values.size, item => Price { item, value: values[item] }) }
}

fn guess_values(trades: [Trade], item_count: Size) -> List<Integer> {
  var values = List.filled(item_count, first_value)
  var corrections = List.filled(trades.size, 0), is_settled = false
  while not is_settled {
    is_settled = true
    for at, deal in trades {
      if corrections[at] < patience and correct(edit values, deal) {
        corrections[at] += 1
        is_settled = false
      }
    }
  }

  values.map(value => Integer.from_float(value.floor()) else panic("a value is finite"))
}

// If the trade profits, makes what it takes dearer and what it gives cheaper, and returns true.
fn correct(edit values: [F64], deal: Trade) -> Bool {
  var taken = 0.0, given = 0.0
  for flow in deal.flows {
    worth = F64(flow.net()) * values[flow.item]
    if worth > 0.0 { given += worth } else { taken -= worth }
  }

  // No values can stop a trade that takes nothing.
  if given <= taken or taken == 0.0 { return false }

  // Each value moves by its share of the trade. Otherwise the few points that come with a purchase
  // would swing as far as the goods do, and never settle.
  factor = (given / taken).sqrt() * overshoot
  for flow in deal.flows {
    worth = F64(flow.net()) * values[flow.item]
    share = worth / if worth > 0.0 { given } else { taken }
    values[flow.item] = (values[flow.item] / factor.pow(share)).clamp(least_value, most_value)
  }

  true
}

pub fn Valuation.profits(self, deal: Trade) -> Bool {
  proved require deal.flows.all_distinct(flow => flow.item)
  claim result == not is_fair(@prices, deal)

  var total = Integer.from_int(0)
  for at, flow in deal.flows {
    invariant total.value() == worth(@prices, deal.flows[..at])
    invariant every done in deal.flows[..at] { done.item < @prices.size }

    total = total.add(@prices[flow.item].value.mul_int(flow.net()))
  }

  proof flows_add_up_to_profit(@prices, deal)
  sign_of(total) > 0
}

spec fn worth(prices: [Price], flows: [Flow]) -> Int {
  flows.sum(flow => if prices.get(flow.item) is some(price) {
    price.value.value() * flow.net()
  } else {
    0
  })
}

// The judge adds up over every item, and the code above over just the few that the trade names.
proof fn flows_add_up_to_profit(prices: [Price], deal: Trade) {
  require is_by_item(prices), deal.flows.all_distinct(flow => flow.item)
  claim worth(prices, deal.flows) == profit(prices, deal)

  if prices.size > 0 {
    flows_add_up_to_profit(prices[..prices.size - 1], deal)
    last_price_adds_one_flow(prices, deal.flows)
  }
}

proof fn last_price_adds_one_flow(prices: [Price], flows: [Flow]) {
  require prices.size > 0, flows.all_distinct(flow => flow.item)

  spec last = prices.size - 1
  claim worth(prices, flows)
    == worth(prices[..last], flows)
      + if flows.first_where(flow => flow.item == last) is some(flow) {
        prices[last].value.value() * flow.net()
      } else {
        0
      }

  if flows.size > 0 { last_price_adds_one_flow(prices, flows[..flows.size - 1]) }
}
