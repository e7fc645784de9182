// Judges single loops under many different plans. A loop feels only the rules that it uses, so each
// answer is remembered by how those are set, and serves every plan that agrees on them.
import ./economy { Economy, Overflow, RuleId }
import ./emptied { emptied_lines }
import ./judge { Price }
import ./market { Offer }
import ./plan { Plan }
import ./rounding { Batch, Rounding }
import ./search { Loop }
import ./trade { ActionId, Trade }

// Some actions, and the changes to the rules that they use.
data Question { actions: Loop, changes: List<(RuleId, Rounding)> }

pub type Verdicts {
  // It's too large to copy for each plan, so an action's rules are set just before it's worked out.
  game: Economy,
  written: Economy,
  max_batch: Batch,
  rules_by_action: List<List<RuleId>>,
  leaky_sizes: List<List<Batch>>,  // each action's batches in the leaks seen so far
  fair_prices: Map<Loop, List<List<Price>>> = Map(),  // those that have cleared each loop so far
  answers: Map<Question, Bool> = Map(),
  offers: Map<Question, Frozen<Offer>?> = Map(),  // none if the action overflows
  emptied_counts: Map<Question, Size?> = Map(),
}

pub fn Verdicts.new(game: Economy, max_batch: Batch) -> Verdicts {
  Verdicts {
    game,
    written: game,
    max_batch,
    rules_by_action: game.actions.map(action => action.rules()),
    leaky_sizes: List.filled(game.actions.size, List<Batch>()),
  }
}

pub fn Verdicts.rules_used(self, actions: [ActionId]) -> List<RuleId> {
  var rules = List<RuleId>()
  for action in actions {
    for rule in @rules_by_action[action] { rules.push_unique(rule) }
  }

  rules
}

// Whether an amount is too large to work out, so that `check` would refuse the file.
pub fn Verdicts.overflows(edit self, action: ActionId, plan: Plan) -> Bool {
  @offer(action, plan) is none
}

// Returns how many of the action's lines the plan empties, or none if one of them overflows.
pub fn Verdicts.emptied_count(edit self, action: ActionId, plan: Plan) -> Size? {
  question = @question([action], plan)
  if not @emptied_counts.has(question) {
    @set_rules(action, plan)
    count: Size? = (emptied_lines(@written, @game, [action], @max_batch).size) catch Overflow(_) {
      none
    }

    @emptied_counts[question] = count
  }

  @emptied_counts[question]
}

// A loop that overflows counts as leaking.
pub fn Verdicts.leaks(edit self, actions: [ActionId], plan: Plan) -> Bool {
  question = @question(actions, plan)
  if @answers.get(question) is some(answer) { return answer }

  answer = @leaks_as_before(actions, plan) or @leaks_at_any_size(actions, plan)
  @answers[question] = answer
  answer
}

fn Verdicts.question(self, actions: [ActionId], plan: Plan) -> Question {
  Question { actions, changes: @rules_used(actions).filter_map(rule => (rule, try plan.get(rule))) }
}

// Most plans leave a loop leaking at the same few batch sizes, which are far quicker to try.
fn Verdicts.leaks_as_before(edit self, actions: [ActionId], plan: Plan) -> Bool {
  var trades = List<Trade>()
  for action in actions {
    @set_rules(action, plan)
    for batch in @leaky_sizes[action] {
      trades.push(@game.trade(action, batch) catch Overflow(_) { return true })
    }
  }

  judge.find_leak(trades) is not none
}

fn Verdicts.leaks_at_any_size(edit self, actions: [ActionId], plan: Plan) -> Bool {
  var offers = List<Frozen<Offer>>()
  for action in actions { offers.push(@offer(action, plan) else return true) }

  // Prices that cleared the loop under one plan usually clear it under the next.
  edit known = @fair_prices.get_or_insert(actions, [])
  if known.find_last_where(prices => offers.all(offer => offer.is_fair_at(prices))) is not none {
    return false
  }

  // A recipe can have hundreds of best batches, and most closed loops lose even in their best case.
  var decision = judge.decide(offers.flat_map(offer => offer.best_case))
  if decision is :leak(_) {
    decision = judge.decide(offers.flat_map(offer => offer.trades))
  }

  match decision {
    :fair_at(prices) => known.push(prices)
    :leak(leak) => for step in leak.steps {
      @leaky_sizes[step.trade.action].push_unique(step.trade.batch)
    }
  }

  decision is :leak(_)
}

// Returns none if the action overflows.
pub fn Verdicts.offer(edit self, action: ActionId, plan: Plan) -> Frozen<Offer>? {
  question = @question([action], plan)
  if not @offers.has(question) {
    @set_rules(action, plan)
    offer: Frozen<Offer>? = Frozen.of(Offer(@game, action, @max_batch)) catch Overflow(_) { none }
    @offers[question] = offer
  }

  @offers[question]
}

fn Verdicts.set_rules(edit self, action: ActionId, plan: Plan) {
  for rule in @rules_by_action[action] {
    @game.rules[rule].rounding = plan.get(rule) else @written.rules[rule].rounding
  }
}
