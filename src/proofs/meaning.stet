// Lemmas about what formulas mean.
part of meaning

// Equal amounts are still equal after a rule, or any other stage.
pub proof fn rules_agree(a: Ratio, same_a: Ratio, rule: RuleId, units: Batch, rules: [Rule]) {
  require a.equals(same_a)
  claim after_rule(a, rule, units, rules).equals(after_rule(same_a, rule, units, rules))

  if rules.get(rule) is some(written) {
    rounding.roundings_agree(written.rounding, a, same_a, units)
  }
}

pub proof fn stages_agree(
  a: Ratio,
  same_a: Ratio,
  stage: Stage,
  side: Side,
  units: Batch,
  rules: [Rule],
) {
  require a.equals(same_a)
  claim after_stage(a, stage, side, units, rules)
    .equals(after_stage(same_a, stage, side, units, rules))

  match stage {
    :round(rule) => rules_agree(a, same_a, rule, units, rules)
    :adjust(adjustment) => {
      part = percentage_of(a, adjustment, units, rules)
      same_part = percentage_of(same_a, adjustment, units, rules)
      percentages_agree(a, same_a, adjustment, units, rules)
      fraction.sums_agree(a, same_a, part, same_part)
      if adjustment.rounded is :total(rule) {
        rules_agree(
          adjusted(a, part, adjustment.kind, side),
          adjusted(same_a, same_part, adjustment.kind, side),
          rule,
          units,
          rules,
        )
      }
    }
  }
}

proof fn percentages_agree(
  a: Ratio,
  same_a: Ratio,
  adjustment: Adjustment,
  units: Batch,
  rules: [Rule],
) {
  require a.equals(same_a)
  claim percentage_of(a, adjustment, units, rules)
    .equals(percentage_of(same_a, adjustment, units, rules))

  rate = adjustment.rate.value()
  least = least_fee(adjustment.minimum, units)
  fraction.minimums_agree(a.times(rate), same_a.times(rate), least)
  if adjustment.rounded is :part(rule) {
    rules_agree(a.times(rate), same_a.times(rate), rule, units, rules)
  }
}

pub proof fn a_rule_changes_only_its_users(
  game: Economy,
  rule: RuleId,
  rounding: Rounding,
  deal: Trade,
) {
  require deal.action < game.actions.size, not action_uses(game.actions[deal.action], rule)
  claim is_as_written(game, deal) == is_as_written(with_rule(game, rule, rounding), deal)

  changed = with_rule(game, rule, rounding)
  formulas = game.actions[deal.action].formulas
  prove every formula in formulas {
    line_total(formula, deal.batch, game.rules) == line_total(formula, deal.batch, changed.rules)
  } by {
    other_lines_are_unchanged(game, rule, rounding, formula, deal.batch)
  }

  prove every side: Side {
    every item: ItemId {
      item_total(formulas, side, item, deal.batch, game.rules)
        == item_total(formulas, side, item, deal.batch, changed.rules)
    }
  }
}

pub proof fn other_lines_are_unchanged(
  game: Economy,
  rule: RuleId,
  rounding: Rounding,
  formula: Formula,
  batch: Batch,
) {
  spec changed = with_rule(game, rule, rounding)

  require every stage in formula.stages { not stage_uses(stage, rule) }

  claim line_total(formula, batch, game.rules) == line_total(formula, batch, changed.rules)

  units: Batch = if formula.is_flat { 1 } else { batch }
  start = formula.amount.value().times(Ratio { top: units })
  other_stages_are_unchanged(
    start, formula.stages, formula.side, units, game.rules, changed.rules, rule,
  )
}

proof fn other_stages_are_unchanged(
  start: Ratio,
  stages: [Stage],
  side: Side,
  units: Batch,
  before: [Rule],
  after: [Rule],
  rule: RuleId,
) {
  require every other: RuleId { other == rule or before.get(other) == after.get(other) }
  require every stage in stages { not stage_uses(stage, rule) }
  claim after_stages(start, stages, side, units, before)
    == after_stages(start, stages, side, units, after)

  if stages.size > 0 {
    other_stages_are_unchanged(start, stages[..stages.size - 1], side, units, before, after, rule)
  }
}

pub proof fn longer_forms_leak(
  game: Economy,
  inner: [ActionId],
  outer: [ActionId],
  max_batch: Batch,
) {
  require can_leak(game, inner, max_batch), is_inside(inner, outer)
  claim can_leak(game, outer, max_batch)
}
