// Compares the batch sizes of one action.
import ./economy { Action, Batches, Economy }
import ./rounding { Batch }
import ./trade { ActionId, ItemId, Trade }

// Returns the sizes that the action allows, up to `max_batch`. If they're all above that, its
// smallest is still tried, so that no action is left out.
pub fn sizes_tried(action: Action, max_batch: Batch) -> Batches {
  claim if action.batches is some(allowed) {
    result.smallest == allowed.smallest
      and min(allowed.largest, max_batch) <= result.largest <= allowed.largest
  } else {
    result.smallest == 1 and result.largest == max_batch
  }

  allowed = action.batches else return Batches { smallest: 1, largest: max_batch }
  Batches { ..allowed, largest: max_batch.clamp(allowed.smallest, allowed.largest) }
}

// Whether `a` leaves the player with more of the item than `b` does, unit for unit.
fn is_better(a: Trade, b: Trade, item: ItemId) -> Bool {
  i128(a.net(item)) * b.batch > i128(b.net(item)) * a.batch
}

// The smallest batches at which an action gives its best and its worst rate for an item.
pub data Gap { item: ItemId, best: Trade, worst: Trade }

// Returns a gap for each item whose rate depends on the batch size.
pub fn gaps(game: Economy, action: ActionId, max_batch: Batch) -> List<Gap> {
  sizes = sizes_tried(game.actions[action], max_batch)
  first = game.trade(action, sizes.smallest)
  var found = first.flows.map(flow => Gap { item: flow.item, best: first, worst: first })
  for batch in sizes.smallest..=sizes.largest {
    deal = game.trade(action, batch)
    for edit gap in found {
      if is_better(deal, gap.best, gap.item) { gap.best = deal }
      if is_better(gap.worst, deal, gap.item) { gap.worst = deal }
    }
  }

  found.filter(gap => gap.best.batch != gap.worst.batch)
}
