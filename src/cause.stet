// Tells a leak that rounding makes from one that the prices would have anyway.
import big { Integer }
import ./batches
import ./economy { Action, Economy }
import ./rounding { Batch }
import ./simplex
import ./trade { ActionId, ItemId }
import ./unrounded

pub type Cause = rounding | prices

pub fn of_leak(game: Economy, actions: [ActionId], max_batch: Batch) -> Cause {
  var items = List<ItemId>()
  for action in actions {
    for formula in game.actions[action].formulas { items.push_unique(formula.item) }
  }

  moves = actions.map(action => unrounded_move(game.actions[action], items, max_batch))
  if simplex.solve(moves, items.size) is :mix(_) { :prices } else { :rounding }
}

// Returns the action's exact effect on each item, scaled up to whole numbers. Without rounding the
// largest batch is the best, since only flat costs and minimum fees depend on the size.
fn unrounded_move(action: Action, items: [ItemId], max_batch: Batch) -> List<Integer> {
  batch = batches.sizes_tried(action, max_batch).largest
  var move = List.filled(items.size, Integer.from_int(0)), scale = Integer.from_int(1)
  for formula in action.formulas {
    total = unrounded.line_total(formula, batch)
    top = if formula.side is :get { total.top } else { total.top.neg() }
    for row, item in items {
      move[row] = move[row].mul(total.bottom)
      if item == formula.item { move[row] = move[row].add(top.mul(scale)) }
    }

    scale = scale.mul(total.bottom)
  }

  move
}
