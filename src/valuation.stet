// Puts a value on every item, such that few actions return more value than they take.
//
// A leak gains value whatever the values are, so it has to use one of those few, and the search can
// start from them. The values are only guessed, in floats, but each action is then judged exactly.
// So a poor guess costs time, and can't hide a leak.
import big { Integer }
import ./trade { Trade }

// A trade that has moved the values this often is probably in a leak, and is left to profit.
const patience = 1000

// Each correction goes a little too far, so that the values settle instead of creeping.
const overshoot = 1.002

// Values stay in this range, so that they're positive and precise as whole numbers.
const least_value = 1e15
const first_value = 1e45
const most_value = 1e75

pub fn guess_values(trades: [Trade], item_count: Size) -> List<Integer> {
  var values = List.filled(item_count, first_value)
  var corrections = List.filled(trades.size, 0), is_settled = false
  while not is_settled {
    is_settled = true
    for at, deal in trades {
      if corrections[at] < patience and correct(edit values, deal) {
        corrections[at] += 1
        is_settled = false
      }
    }
  }

  values.map(value => Integer.from_float(value.floor()) else panic("a value is finite"))
}

// If the trade profits, makes what it takes dearer and what it gives cheaper, and returns true.
fn correct(edit values: [F64], deal: Trade) -> Bool {
  var taken = 0.0, given = 0.0
  for flow in deal.flows {
    worth = F64(flow.net()) * values[flow.item]
    if worth > 0.0 { given += worth } else { taken -= worth }
  }

  // No values can stop a trade that takes nothing.
  if given <= taken or taken == 0.0 { return false }

  factor = (given / taken).sqrt() * overshoot
  for flow in deal.flows {
    if flow.got > flow.paid {
      values[flow.item] = max(values[flow.item] / factor, least_value)
    }

    if flow.got < flow.paid {
      values[flow.item] = min(values[flow.item] * factor, most_value)
    }
  }

  true
}

pub fn profits(deal: Trade, values: [Integer]) -> Bool {
  var total = Integer.from_int(0)
  for flow in deal.flows { total = total.add(values[flow.item].mul_int(flow.net())) }

  total.sign() > 0
}
