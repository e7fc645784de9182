// What an economy's formulas mean, as README.md describes them. Claims hold the code to this, so it
// mustn't call the code that works formulas out.
part proofs/meaning

import ./economy { Action, Adjustment, Economy, Formula, Kind, Minimum, Rule, RuleId, Side, Stage }
import ./fraction { Ratio }
import ./ledger { Run, Step, gains }
import ./rounding { Batch, Rounding }
import ./trade { ActionId, ItemId, Trade }

// With no rules, nothing is rounded.
pub spec fn after_rule(exact: Ratio, rule: RuleId, units: Batch, rules: [Rule]) -> Ratio {
  written = rules.get(rule) else return exact
  Ratio { top: written.rounding.rounded(exact, units) }
}

pub spec fn least_fee(minimum: Minimum, units: Batch) -> Int {
  if minimum.is_per_unit { minimum.amount * units } else { minimum.amount }
}

// The discount, fee or bonus itself.
pub spec fn percentage_of(
  base: Ratio,
  adjustment: Adjustment,
  units: Batch,
  rules: [Rule],
) -> Ratio {
  exact = base.times(adjustment.rate.value())
  part = if adjustment.rounded is :part(rule) {
    after_rule(exact, rule, units, rules)
  } else {
    exact
  }

  part.at_least(least_fee(adjustment.minimum, units))
}

// A fee always costs the player.
pub spec fn adjusted(base: Ratio, part: Ratio, kind: Kind, side: Side) -> Ratio {
  match (kind, side) {
    (:bonus, _) | (:fee, :pay) => base.plus(part)
    (:discount, _) | (:fee, :get) => base.left_after(part)
  }
}

pub spec fn after_adjustment(
  base: Ratio,
  adjustment: Adjustment,
  side: Side,
  units: Batch,
  rules: [Rule],
) -> Ratio {
  total = adjusted(base, percentage_of(base, adjustment, units, rules), adjustment.kind, side)
  if adjustment.rounded is :total(rule) { after_rule(total, rule, units, rules) } else { total }
}

pub spec fn after_stage(
  before: Ratio,
  stage: Stage,
  side: Side,
  units: Batch,
  rules: [Rule],
) -> Ratio {
  match stage {
    :round(rule) => after_rule(before, rule, units, rules)
    :adjust(adjustment) => after_adjustment(before, adjustment, side, units, rules)
  }
}

pub spec fn after_stages(
  start: Ratio,
  stages: [Stage],
  side: Side,
  units: Batch,
  rules: [Rule],
) -> Ratio {
  last = stages.last() else return start
  after_stage(
    after_stages(start, stages[..stages.size - 1], side, units, rules),
    last,
    side,
    units,
    rules,
  )
}

// What one `pay` or `get` line comes to.
pub spec fn line_total(formula: Formula, batch: Batch, rules: [Rule]) -> Ratio {
  units: Batch = if formula.is_flat { 1 } else { batch }
  start = formula.amount.value().times(Ratio { top: units })
  after_stages(start, formula.stages, formula.side, units, rules)
}

// No line leaves a fraction, so none is dropped without a rule.
pub spec fn end_whole(formulas: [Formula], batch: Batch, rules: [Rule]) -> Bool {
  every formula in formulas { line_total(formula, batch, rules).is_whole() }
}

// What the lines on one side come to for an item.
pub spec fn item_total(
  formulas: [Formula],
  side: Side,
  item: ItemId,
  batch: Batch,
  rules: [Rule],
) -> Int {
  formulas.sum(formula => {
    if formula.side == side and formula.item == item {
      line_total(formula, batch, rules).whole_part()
    } else {
      0
    }
  })
}

// The trade charges and gives just what its action's lines come to for its batch.
pub spec fn is_as_written(game: Economy, deal: Trade) -> Bool {
  opaque

  claim if result {
    deal.action < game.actions.size and deal.flows.all_distinct(flow => flow.item)
  }

  game.actions.get(deal.action) is some(action)
    and deal.flows.all_distinct(flow => flow.item)
    and (every item: ItemId {
      deal.flow(item).paid == item_total(action.formulas, :pay, item, deal.batch, game.rules)
        and deal.flow(item).got == item_total(action.formulas, :get, item, deal.batch, game.rules)
    })
}

pub spec fn allows_batch(action: Action, batch: Batch) -> Bool {
  if action.batches is some(sizes) { sizes.smallest <= batch <= sizes.largest } else { true }
}

// An action's smallest batch is covered even if it's above the limit.
pub spec fn covers_batch(action: Action, batch: Batch, max_batch: Batch) -> Bool {
  allows_batch(action, batch) and (batch <= max_batch or action.batches?.smallest == batch)
}

// The line comes to 0 at every batch size that's covered.
pub spec fn is_empty_line(
  action: Action,
  formula: Formula,
  rules: [Rule],
  max_batch: Batch,
) -> Bool {
  every batch: Batch {
    if covers_batch(action, batch, max_batch) { line_total(formula, batch, rules).top == 0 }
  }
}

// The file's own trade, at a batch size that its action allows and the report covers.
pub spec fn is_offered(game: Economy, deal: Trade, max_batch: Batch) -> Bool {
  is_as_written(game, deal) and covers_batch(game.actions[deal.action], deal.batch, max_batch)
}

// A loop that a player could make with just these actions.
pub spec fn is_loop_of(
  game: Economy,
  steps: [Step],
  actions: [ActionId],
  max_batch: Batch,
) -> Bool {
  every step in steps {
    actions.has(step.trade.action) and is_offered(game, step.trade, max_batch)
  }
}

// Some loop of these actions ends with more of something and less of nothing.
pub spec fn can_leak(game: Economy, actions: [ActionId], max_batch: Batch) -> Bool {
  any run: Run {
    is_loop_of(game, run.steps, actions, max_batch) and gains(run.steps)
  }
}

// The outer loop has all of the inner one's actions, with or without more.
pub spec fn is_inside(inner: [ActionId], outer: [ActionId]) -> Bool {
  every action in inner { outer.has(action) }
}

// Some or all of the actions are a loop that's marked as intended, and that does pay.
pub spec fn has_intended_loop(game: Economy, actions: [ActionId], max_batch: Batch) -> Bool {
  any marked in game.intended {
    can_leak(game, marked, max_batch) and is_inside(marked, actions)
  }
}

pub spec fn with_rule(game: Economy, rule: RuleId, rounding: Rounding) -> Economy {
  written = game.rules.get(rule) else return game
  Economy { ..game, rules: game.rules.with_item_at(rule, Rule { ..written, rounding }) }
}

pub spec fn stage_uses(stage: Stage, rule: RuleId) -> Bool {
  match stage {
    :round(used) => used == rule
    :adjust(adjustment) => adjustment.rounded == :part(rule) or adjustment.rounded == :total(rule)
  }
}

pub spec fn action_uses(action: Action, rule: RuleId) -> Bool {
  any formula in action.formulas {
    any stage in formula.stages { stage_uses(stage, rule) }
  }
}

// No other action uses the rule.
pub spec fn has_all_users(actions: [ActionId], game: Economy, rule: RuleId) -> Bool {
  every id in 0..game.actions.size { actions.has(id) or not action_uses(game.actions[id], rule) }
}
