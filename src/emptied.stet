// Finds the `pay` and `get` lines that a change of rules leaves at 0, whatever the batch.
import ./batches
import ./economy { Economy, Formula, Rule }
import ./meaning { is_empty_line }
import ./rounding { Batch }
import ./trade { ActionId, ItemId }

pub data Line { number: Int, action: ActionId, item: ItemId }

// `lines` has each of the action's lines that comes to 0 at every size covered, and didn't before.
pub spec fn names_each(
  lines: [Line],
  id: ActionId,
  before: Economy,
  after: Economy,
  max_batch: Batch,
) -> Bool {
  action = before.actions.get(id) else return true
  every formula in action.formulas {
    if is_empty_line(action, formula, after.rules, max_batch)
        and not is_empty_line(action, formula, before.rules, max_batch) {
      lines.has(Line { number: formula.line_number, action: id, item: formula.item })
    }
  }
}

pub fn emptied_lines(
  before: Economy,
  after: Economy,
  actions: [ActionId],
  max_batch: Batch,
) -> List<Line> {
  claim if succeeds {
    every id in actions { names_each(result, id, before, after, max_batch) }
  }

  var lines = List<Line>()
  for id in actions {
    action = before.actions[id]
    for formula in action.formulas {
      if is_always_zero(before, id, formula, after.rules, max_batch)
          and not is_always_zero(before, id, formula, before.rules, max_batch) {
        lines.push(Line { number: formula.line_number, action: id, item: formula.item })
      }
    }
  }

  lines
}

fn is_always_zero(
  game: Economy,
  id: ActionId,
  formula: Formula,
  rules: [Rule],
  max_batch: Batch,
) -> Bool {
  claim if succeeds {
    result == is_empty_line(game.actions[id], formula, rules, max_batch)
  }

  sizes = batches.sizes_tried(game.actions[id], max_batch)
  for batch in sizes.smallest..=sizes.largest {
    total = formula.total(batch, rules) catch _ { fail game.overflow(id, batch) }
    if total.top != 0 { return false }
  }

  true
}
