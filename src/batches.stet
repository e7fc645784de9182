// Compares the batch sizes of one action.
import ./economy { Action, Batches, Economy }
import ./meaning { covers_batch, is_as_written }
import ./rounding { Batch }
import ./trade { ActionId, Flow, ItemId, Trade }

// Returns the sizes that the action allows, up to `max_batch`. If they're all above that, its
// smallest is still tried, so that no action is left out.
pub fn sizes_tried(action: Action, max_batch: Batch) -> Batches {
  claim every batch: Batch {
    (result.smallest <= batch <= result.largest) == covers_batch(action, batch, max_batch)
  }

  allowed = action.batches else return Batches { smallest: 1, largest: max_batch }
  Batches { ..allowed, largest: max_batch.clamp(allowed.smallest, allowed.largest) }
}

// Whether `a` leaves the player with more of the item than `b` does, unit for unit.
fn is_better(a: Trade, b: Trade, item: ItemId) -> Bool {
  i128(a.net(item)) * b.batch > i128(b.net(item)) * a.batch
}

// The smallest batches at which an action gives its best and its worst rate for an item.
pub data Gap { item: ItemId, best: Trade, worst: Trade }

// Returns a gap for each item whose rate depends on the batch size.
pub fn gaps(game: Economy, action: ActionId, max_batch: Batch) -> List<Gap> {
  sizes = sizes_tried(game.actions[action], max_batch)
  first = game.trade(action, sizes.smallest)
  var found = first.flows.map(flow => Gap { item: flow.item, best: first, worst: first })
  for batch in sizes.smallest..=sizes.largest {
    deal = game.trade(action, batch)
    for edit gap in found {
      if is_better(deal, gap.best, gap.item) { gap.best = deal }
      if is_better(gap.worst, deal, gap.item) { gap.worst = deal }
    }
  }

  found.filter(gap => gap.best.batch != gap.worst.batch)
}

// Unit for unit, `a` leaves the player with at least as much of everything as `b` does. A loop can
// then do without `b`, since its steps can be repeated.
pub spec fn is_as_good(a: Trade, b: Trade) -> Bool {
  every item: ItemId { a.net(item) * b.batch >= b.net(item) * a.batch }
}

// Compares two trades of one action, which name the same items in the same order.
pub fn can_replace(a: Trade, b: Trade) -> Bool {
  claim if result { is_as_good(a, b) }

  if a.flows.size != b.flows.size { return false }
  for at, ours in a.flows {
    invariant every i in 0..at { a.flows[i].item == b.flows[i].item }
    invariant every i in 0..at { a.flows[i].net() * b.batch >= b.flows[i].net() * a.batch }

    theirs = b.flows[at]
    if ours.item != theirs.item or i128(ours.net()) * b.batch < i128(theirs.net()) * a.batch {
      return false
    }
  }

  true
}

pub spec fn covers(trades: [Trade], other: Trade) -> Bool {
  any each in trades { is_as_good(each, other) }
}

pub spec fn is_among(game: Economy, deal: Trade, action: ActionId, sizes: Batches) -> Bool {
  is_as_written(game, deal)
    and deal.action == action
    and sizes.smallest <= deal.batch <= sizes.largest
}

// Returns the few batches that a player would choose among: often just one.
pub fn best_trades(game: Economy, action: ActionId, sizes: Batches) -> List<Trade> {
  // No batch size is dropped unless one that's kept is as good.
  claim every deal: Trade {
    if succeeds and is_among(game, deal, action, sizes) { covers(result, deal) }
  }

  claim if succeeds {
    every deal in result { is_among(game, deal, action, sizes) }
  }

  var best = List<Trade>()
  for below in sizes.smallest - 1..sizes.largest {
    invariant every deal: Trade {
      if is_among(game, deal, action, sizes) and deal.batch <= below { covers(best, deal) }
    }

    next = game.trade(action, below + 1)
    consider(edit best, next)
  }

  best
}

fn consider(edit best: List<Trade>, deal: Trade) {
  claim every kept in best { kept == deal or (old best).has(kept) }
  claim covers(best, deal)
  claim every other: Trade {
    if covers(old best, other) { covers(best, other) }
  }

  // A batch of about the same size is the likeliest to be as good, so we look from the end.
  if best.find_last_where(kept => can_replace(kept, deal)) is not none { return }

  best.retain(kept => not can_replace(deal, kept))
  best.push(deal)
}

// Returns a made-up trade that has the best rate for every item at once, among one action's trades.
// Returns none if its amounts would be too large.
pub fn best_case(trades: [Trade]) -> Trade? {
  claim if result is some(best) {
    every deal in trades { is_as_good(best, deal) }
  }

  largest = try trades.max_by(deal => deal.batch)
  items = largest.flows.map(flow => flow.item)
  if not trades.all(deal => deal.flows.all(flow => items.has(flow.item))) {
    panic("an action's trades all name the same items")
  }

  var flows = List<Flow>()
  for at, item in items {
    invariant flows.size == at and (every i in 0..at { flows[i].item == items[i] })
    invariant every flow in flows {
      every deal in trades {
        flow.net() * deal.batch >= deal.net(flow.item) * largest.batch
      }
    }

    net = try best_net(trades, item, largest.batch)
    flows.push(Flow { item, paid: max(-net, 0), got: max(net, 0) })
  }

  Trade { ..largest, flows }
}

// Returns what a batch would net at the best of the trades' rates for the item, rounded up.
fn best_net(trades: [Trade], item: ItemId, batch: Batch) -> Int? {
  claim if result is some(net) {
    every deal in trades { net * deal.batch >= deal.net(item) * batch }
  }

  var best = -Int.max_value()
  for deal in trades {
    best = max(best, try deal.net(item).mul_div(batch, deal.batch, :ceiling))
  }

  best
}

pub proof fn covering_is_transitive(better: [Trade], trades: [Trade], other: Trade) {
  require covers(trades, other), every deal in trades { covers(better, deal) }
  claim covers(better, other)
}
