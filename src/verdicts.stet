// Judges single loops under many different plans. A loop feels only the rules that it uses, so each
// answer is remembered by how those are set, and serves every plan that agrees on them.
import ./batches
import ./economy { Economy, Mistake, RuleId }
import ./judge
import ./plan { Plan }
import ./rounding { Batch, Rounding }
import ./search { Loop }
import ./trade { ActionId, Trade }

// `overflows` means that an amount is too large to work out, so `check` would refuse the file.
pub type Verdict = clean | leaks | overflows

// Some actions, and the changes to the rules that they use.
data Question { actions: Loop, changes: List<(RuleId, Rounding)> }

pub type Verdicts {
  game: Economy,
  max_batch: Batch,
  rules_of: List<List<RuleId>>,
  answers: Map<Question, Verdict> = Map(),
  best_trades: Map<Question, List<Trade>?> = Map(),  // none if the action overflows
}

pub fn Verdicts.new(game: Economy, max_batch: Batch) -> Verdicts {
  Verdicts { game, max_batch, rules_of: game.actions.map(action => action.rules()) }
}

pub fn Verdicts.rules_used(self, actions: [ActionId]) -> List<RuleId> {
  var rules = List<RuleId>()
  for action in actions {
    for rule in @rules_of[action] { rules.push_unique(rule) }
  }

  rules
}

pub fn Verdicts.of(edit self, actions: [ActionId], plan: Plan) -> Verdict {
  question = @question(actions, plan)
  if @answers.get(question) is some(verdict) { return verdict }

  verdict = @work_out(actions, plan)
  @answers[question] = verdict
  verdict
}

fn Verdicts.question(self, actions: [ActionId], plan: Plan) -> Question {
  Question { actions, changes: @rules_used(actions).filter_map(rule => (rule, try plan.get(rule))) }
}

fn Verdicts.work_out(edit self, actions: [ActionId], plan: Plan) -> Verdict {
  var trades = List<Trade>()
  for action in actions {
    question = @question([action], plan)
    if not @best_trades.has(question) {
      found = @trades_after(action, question.changes)
      @best_trades[question] = found
    }

    trades.extend(@best_trades[question] else return :overflows)
  }

  if judge.find_leak(trades) is none { :clean } else { :leaks }
}

// The changes are made in place and then undone, since the economy is too large to copy each time.
fn Verdicts.trades_after(
  edit self,
  action: ActionId,
  changes: [(RuleId, Rounding)],
) -> List<Trade>? {
  written = changes.map(((rule, _)) => (rule, @game.rules[rule].rounding))
  for (rule, rounding) in changes { @game.rules[rule].rounding = rounding }

  sizes = batches.sizes_tried(@game.actions[action], @max_batch)
  trades: List<Trade>? = batches.best_trades(@game, action, sizes) catch Mistake(_) { none }
  for (rule, rounding) in written { @game.rules[rule].rounding = rounding }
  trades
}
