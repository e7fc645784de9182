// A game's formulas, and what they charge and give for a batch.
import ./fraction { Fraction, Ratio, TooLarge }
import ./meaning
import ./rounding { Batch, Rounding }
import ./trade { ActionId, Amount, Flow, ItemId, Trade }

// Formulas refer to `rules` by position, so changing a shared fee's rule changes all its uses.
pub data Economy {
  items: List<Text> = [],
  actions: List<Action> = [],
  rules: List<Rule> = [],
  intended: List<List<ActionId>> = [],  // the loops that are meant to pay, each in order of its ids
}

pub type RuleId = Size

// One place in the economy file that says how to round.
pub data Rule { line_number: Int, subject: Text, rounding: Rounding }

// A purchase, a sale, a recipe or a salvage.
pub data Action {
  name: Text,
  line_number: Int,
  batches: Batches? = none,  // none if the game allows any size
  formulas: List<Formula> = [],
}

pub data Batches { smallest: Batch, largest: Batch } where smallest <= largest

pub type Side = pay | get

// How much of one item the player pays or gets: `amount` for each unit, then each stage in turn.
pub data Formula {
  line_number: Int,
  side: Side,
  item: ItemId,
  amount: Fraction,
  is_flat: Bool = false,  // charged once, whatever the batch
  stages: List<Stage> = [],
}

pub type Stage = round(RuleId) | adjust(Adjustment)

pub type Kind = discount | fee | bonus

// Games differ in whether they round the fee itself or the total after it.
pub type Rounded = nothing | part(RuleId) | total(RuleId)

// A percentage that's added to an amount or taken off it.
pub data Adjustment { kind: Kind, rate: Fraction, rounded: Rounded, minimum: Minimum = Minimum {} }

pub data Minimum { amount: Amount = 0, is_per_unit: Bool = false }

// A mistake in the economy file.
pub data Mistake { line_number: Int, message: Text }

// An action has an amount that's too large to work out. That's a mistake if the file has it, but a
// change that's only being tried can cause one too.
pub data Overflow { action: ActionId, mistake: Mistake }

// The actions have to be in order of their ids, as a search returns them.
pub fn Economy.intends(self, actions: List<ActionId>) -> Bool { @intended.has(actions) }

pub fn Economy.action_ids(self) -> List<ActionId> {
  List.filled_by(@actions.size, id => ActionId(id))
}

// Returns what the game charges and gives for one batch.
pub fn Economy.trade(self, action: ActionId, batch: Batch) -> Trade {
  claim if succeeds { result.action == action and result.batch == batch }
  claim if succeeds { meaning.is_as_written(self, result) }
  claim if succeeds { meaning.end_whole(@actions[action].formulas, batch, @rules) }

  flows = whole_flows(@actions[action].formulas, batch, @rules) catch _ {
    fail @overflow(action, batch)
  }

  Trade { action, batch, flows }
}

pub fn Economy.overflow(self, id: ActionId, batch: Batch) -> Overflow {
  action = @actions[id]
  message = "the numbers in {action.name} are too large to work out for a batch of {batch}"
  Overflow { action: id, mistake: Mistake { line_number: action.line_number, message } }
}

fn whole_flows(formulas: [Formula], batch: Batch, rules: [Rule]) -> List<Flow> {
  claim if succeeds {
    result.all_distinct(flow => flow.item) and adds_up(result, formulas, batch, rules)
  }

  claim if succeeds { meaning.end_whole(formulas, batch, rules) }

  var flows = List<Flow>()
  for at, formula in formulas {
    invariant flows.all_distinct(flow => flow.item) and adds_up(flows, formulas[..at], batch, rules)

    total = formula.total(batch, rules)
    if not total.is_whole() {
      panic("the parser refuses a formula that can end in a fraction")
    }

    proof fraction.whole_parts_agree(total.value(), meaning.line_total(formula, batch, rules))
    more = Amount.of(total.top / total.bottom) else fail TooLarge {}
    add_to_flow(edit flows, formula.side, formula.item, more)
  }

  flows
}

spec fn moved(flows: [Flow], side: Side, item: ItemId) -> Int {
  flow = flows.first_where(each => each.item == item) else return 0
  if side is :pay { flow.paid } else { flow.got }
}

spec fn adds_up(flows: [Flow], formulas: [Formula], batch: Batch, rules: [Rule]) -> Bool {
  every side: Side {
    every item: ItemId {
      moved(flows, side, item) == meaning.item_total(formulas, side, item, batch, rules)
    }
  }
}

fn add_to_flow(edit flows: List<Flow>, side: Side, item: ItemId, more: Amount) {
  claim if (old flows).all_distinct(flow => flow.item) { flows.all_distinct(flow => flow.item) }
  claim if succeeds {
    every way: Side {
      every other: ItemId {
        moved(flows, way, other)
          == moved(old flows, way, other) + if way == side and other == item { more } else { 0 }
      }
    }
  }

  at = flows.find_where(flow => flow.item == item) else flows.size
  if at == flows.size { flows.push(Flow { item }) }
  edit amount = if side is :pay { flows[at].paid } else { flows[at].got }
  amount = amount.checked_add(more) else fail TooLarge {}
}

// Works out the formula for a batch.
pub fn Formula.total(self, batch: Batch, rules: [Rule]) -> Fraction {
  claim if succeeds {
    result.value().equals(meaning.line_total(self, batch, rules))
  }

  units: Batch = if @is_flat { 1 } else { batch }
  var total = @amount.times(Fraction { top: units })
  spec start = @amount.value().times(Ratio { top: units })
  for at, stage in @stages {
    spec exact = meaning.after_stages(start, @stages[..at], @side, units, rules)

    // The two are equal as numbers, though their tops and bottoms may differ.
    invariant total.value().equals(exact)

    spec next = meaning.after_stage(total.value(), stage, @side, units, rules)
    proof meaning.stages_agree(total.value(), exact, stage, @side, units, rules)
    total = match stage {
      :round(rule) => round(total, rule, units, rules)
      :adjust(adjustment) => adjustment.apply(total, @side, units, rules)
    }

    proof fraction.equals_is_transitive(
      total.value(),
      next,
      meaning.after_stages(start, @stages[..at + 1], @side, units, rules),
    )
  }

  total
}

fn Adjustment.apply(self, base: Fraction, side: Side, units: Batch, rules: [Rule]) -> Fraction {
  claim if succeeds {
    result.value().equals(meaning.after_adjustment(base.value(), self, side, units, rules))
  }

  part = @percentage_of(base, units, rules)
  total = if is_added(@kind, side) { base.plus(part) } else { base.left_after(part) }

  spec exact_part = meaning.percentage_of(base.value(), self, units, rules)
  proof fraction.sums_agree(base.value(), base.value(), part.value(), exact_part)
  if @rounded is :total(rule) { round(total, rule, units, rules) } else { total }
}

fn Adjustment.percentage_of(self, base: Fraction, units: Batch, rules: [Rule]) -> Fraction {
  claim if succeeds {
    result.value().equals(meaning.percentage_of(base.value(), self, units, rules))
  }

  var part = base.times(@rate)
  if @rounded is :part(rule) { part = round(part, rule, units, rules) }
  prove @minimum.total(units) == meaning.least_fee(@minimum, units)
  part.at_least(@minimum.total(units))
}

fn round(amount: Fraction, rule: RuleId, units: Batch, rules: [Rule]) -> Fraction {
  claim every exact: Ratio {
    if succeeds and amount.value().equals(exact) {
      result.value().equals(meaning.after_rule(exact, rule, units, rules))
    }
  } by {
    meaning.rules_agree(amount.value(), exact, rule, units, rules)
  }

  rules[rule].rounding.apply(amount, units)
}

pub table is_added(kind: Kind, side: Side) -> Bool {
  :discount | _    => false
  :bonus    | _    => true
  :fee      | :pay => true
  :fee      | :get => false
}

pub fn Minimum.total(self, units: Batch) -> i128 {
  if @is_per_unit { i128(@amount) * units } else { @amount }
}

fn Stage.rule(self) -> RuleId? {
  match self {
    :round(rule) => rule
    :adjust(adjustment) => match adjustment.rounded {
      :nothing => none
      :part(rule) | :total(rule) => rule
    }
  }
}

// Returns the actions that use each rule.
pub fn Economy.rule_users(self) -> List<List<ActionId>> {
  claim result.size == @rules.size
  claim every rule in 0..@rules.size { meaning.has_all_users(result[rule], self, rule) }

  var users = List.filled(@rules.size, List<ActionId>())
  for id, action in @actions {
    used = action.rules()
    for at, rule in used {
      invariant every done in used[..at] { done < users.size and users[done].has(id) }

      if users[rule].last() != id { users[rule].push(id) }
    }
  }

  users
}

pub fn Action.rules(self) -> List<RuleId> {
  claim every rule: RuleId { result.has(rule) == meaning.action_uses(self, rule) }

  @formulas.flat_map(formula => formula.stages.filter_map(stage => stage.rule()))
}
