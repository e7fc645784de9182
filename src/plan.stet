// Changes to several rounding rules, which are made together.
import ./economy { Economy, Rule, RuleId }
import ./rounding { Rounding }

// Has the replacement for each rule that's changed.
pub type Plan = Map<RuleId, Rounding>

pub fn with_plan(game: Economy, plan: Plan) -> Economy {
  claim result.items == game.items and result.actions == game.actions
  claim result.intended == game.intended
  claim result.rules.size == game.rules.size
    and (every id, rule in game.rules {
      result.rules[id].rounding == (plan.get(id) else rule.rounding)
    })

  rules = List.filled_by(game.rules.size, id => {
    if plan.get(id) is some(rounding) {
      Rule { ..game.rules[id], rounding }
    } else {
      game.rules[id]
    }
  })

  Economy { ..game, rules }
}
