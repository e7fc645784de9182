// Facts about playing some of a loop's actions more often, and others less. It has no code.
import ../ledger { Step, change }
import ../trade { ActionId, ItemId }

// Weights are listed by action, and say how many times over to play that action's steps.
pub spec fn weight(weights: [Int], action: ActionId) -> Int { weights.get(action) else 0 }

pub spec fn weighted_change(steps: [Step], weights: [Int], item: ItemId) -> Int {
  steps.sum(
    step => weight(weights, step.trade.action) * (step.times.value() * step.trade.net(item))
  )
}

// Lists each step as often as its weight says.
pub spec fn repeated(steps: [Step], weights: [Int]) -> [Step] {
  claim every step in result { steps.has(step) and weight(weights, step.trade.action) > 0 }

  last = steps.last() else return []
  with_copies(repeated(steps[..steps.size - 1], weights), last, weight(weights, last.trade.action))
}

spec fn with_copies(steps: [Step], more: Step, count: Int) -> [Step] {
  claim every step in result { steps.has(step) or (step == more and count > 0) }

  if count <= 0 { steps } else { with_copies(steps, more, count - 1) + [more] }
}

proof fn copies_add_up(steps: [Step], more: Step, count: Int, item: ItemId) {
  require count >= 0
  claim change(with_copies(steps, more, count), item)
    == change(steps, item) + count * (more.times.value() * more.trade.net(item))

  if count > 0 { copies_add_up(steps, more, count - 1, item) }
}

pub proof fn repeats_add_up(steps: [Step], weights: [Int], item: ItemId) {
  require every step in steps { weight(weights, step.trade.action) >= 0 }
  claim change(repeated(steps, weights), item) == weighted_change(steps, weights, item)

  if steps.last() is some(last) {
    before = steps[..steps.size - 1]
    repeats_add_up(before, weights, item)
    copies_add_up(repeated(before, weights), last, weight(weights, last.trade.action), item)
  }
}

// Gives each of the first `count` actions the weight `base + x * a + y * b`.
pub spec fn blend(count: Size, base: Int, x: Int, a: [Int], y: Int, b: [Int]) -> [Int] {
  opaque

  claim result.size == count
  claim every action: ActionId {
    weight(result, action)
      == if action < count { base + x * weight(a, action) + y * weight(b, action) } else { 0 }
  }

  if count == 0 { return [] }
  blend(count - 1, base, x, a, y, b) + [base + x * weight(a, count - 1) + y * weight(b, count - 1)]
}

pub proof fn blends_add_up(
  steps: [Step],
  count: Size,
  base: Int,
  x: Int,
  a: [Int],
  y: Int,
  b: [Int],
  item: ItemId,
) {
  require every step in steps { step.trade.action < count }
  claim weighted_change(steps, blend(count, base, x, a, y, b), item)
    == base * change(steps, item)
      + x * weighted_change(steps, a, item)
      + y * weighted_change(steps, b, item)

  if steps.size > 0 {
    blends_add_up(steps[..steps.size - 1], count, base, x, a, y, b, item)
  }
}

// Some of these actions have a weight, no others do, and together they leave the items unchanged.
pub spec fn cancels(weights: [Int], steps: [Step], actions: [ActionId], items: [ItemId]) -> Bool {
  (any action in actions { weight(weights, action) != 0 })
    and (every action: ActionId { actions.has(action) or weight(weights, action) == 0 })
    and (every item in items { weighted_change(steps, weights, item) == 0 })
}

// With more unknowns than equations there's always a solution, which Gaussian elimination finds.
pub spec fn canceling(steps: [Step], count: Size, actions: [ActionId], items: [ItemId]) -> [Int] {
  decreases items.size

  item = items.last()
    else return range_list(0, count).map(action => if actions.has(action) { 1 } else { 0 })
  a = canceling(steps, count, actions, items[..items.size - 1])
  b = canceling(steps, count, without_one(actions, a), items[..items.size - 1])
  if weighted_change(steps, b, item) == 0 { return b }
  blend(count, 0, weighted_change(steps, b, item), a, -weighted_change(steps, a, item), b)
}

// Leaves out one action that has a weight.
spec fn without_one(actions: [ActionId], weights: [Int]) -> [ActionId] {
  at = actions.find_where(action => weight(weights, action) != 0) else return actions
  actions[..at] + actions[at + 1..]
}

pub proof fn more_actions_than_items_cancel(
  steps: [Step],
  count: Size,
  actions: [ActionId],
  items: [ItemId],
) {
  require every step in steps { step.trade.action < count }
  require every action in actions { action < count }
  require actions.all_distinct(action => action), items.size < actions.size
  decreases items.size
  claim cancels(canceling(steps, count, actions, items), steps, actions, items)

  if items.last() is some(last) {
    before = items[..items.size - 1]
    a = canceling(steps, count, actions, before)
    more_actions_than_items_cancel(steps, count, actions, before)
    b = canceling(steps, count, without_one(actions, a), before)
    more_actions_than_items_cancel(steps, count, without_one(actions, a), before)
    x = weighted_change(steps, b, last)
    y = -weighted_change(steps, a, last)
    prove any action in actions { weight(a, action) != 0 and weight(b, action) == 0 }
    prove every item in items {
      weighted_change(steps, blend(count, 0, x, a, y, b), item) == 0
    } by {
      blends_add_up(steps, count, 0, x, a, y, b, item)
    }
  }
}
