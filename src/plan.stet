// Changes to several rounding rules, which are made together.
import ./economy { Economy, Mistake, Rule, RuleId }
import ./rounding { Rounding }

// Has the replacement for each rule that's changed.
pub type Plan = Map<RuleId, Rounding>

pub fn with_plan(game: Economy, plan: Plan) -> Economy {
  claim result.items == game.items and result.actions == game.actions
  claim result.intended == game.intended
  claim result.rules.size == game.rules.size
    and (every id, rule in game.rules {
      result.rules[id].rounding == (plan.get(id) else rule.rounding)
    })

  rules = List.filled_by(game.rules.size, id => {
    if plan.get(id) is some(rounding) {
      Rule { ..game.rules[id], rounding }
    } else {
      game.rules[id]
    }
  })

  Economy { ..game, rules }
}

// Returns the rules on the lines that `--keep` names, and refuses a line that has none.
pub fn kept_rules(game: Economy, lines: [Int]) -> List<RuleId> {
  claim if succeeds {
    every id, rule in game.rules { result.has(id) == lines.has(rule.line_number) }
  }

  for line_number in lines {
    if not game.rules.any(rule => rule.line_number == line_number) {
      fail Mistake { line_number, message: "this line has no rounding rule to keep" }
    }
  }

  List
    .filled_by(game.rules.size, id => RuleId(id))
    .filter(id => lines.has(game.rules[id].line_number))
}
