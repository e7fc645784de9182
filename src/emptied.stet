// Finds the `pay` and `get` lines that a change of rules leaves at 0, whatever the batch.
import ./batches
import ./economy { Action, Economy, Formula, Rule }
import ./rounding { Batch }
import ./trade { ActionId, ItemId }

pub data Line { number: Int, action: ActionId, item: ItemId }

// Returns the actions' lines that come to 0 at every size that's covered, and didn't before.
pub fn emptied_lines(
  before: Economy,
  after: Economy,
  actions: [ActionId],
  max_batch: Batch,
) -> List<Line> {
  var lines = List<Line>()
  for id in actions {
    action = before.actions[id]
    for formula in action.formulas {
      if is_always_zero(action, formula, after.rules, max_batch)
          and not is_always_zero(action, formula, before.rules, max_batch) {
        lines.push(Line { number: formula.line_number, action: id, item: formula.item })
      }
    }
  }

  lines
}

fn is_always_zero(action: Action, formula: Formula, rules: [Rule], max_batch: Batch) -> Bool {
  sizes = batches.sizes_tried(action, max_batch)
  for batch in sizes.smallest..=sizes.largest {
    total = formula.total(batch, rules) catch _ { fail economy.too_large(action, batch) }
    if total.top != 0 { return false }
  }

  true
}
