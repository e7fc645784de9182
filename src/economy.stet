// A game's formulas, and what they charge and give for a batch.
import ./fraction { Fraction, TooLarge }
import ./rounding { Batch, Rounding }
import ./trade { ActionId, Amount, Flow, ItemId, Trade }

// Formulas refer to `rules` by position, so changing a shared fee's rule changes all its uses.
pub data Economy { items: List<Text> = [], actions: List<Action> = [], rules: List<Rule> = [] }

pub type RuleId = Size

// One place in the economy file that says how to round.
pub data Rule { line_number: Int, subject: Text, rounding: Rounding }

// A purchase, a sale, a recipe or a salvage.
pub data Action {
  name: Text,
  line_number: Int,
  batches: Batches? = none,  // none if the game allows any size
  formulas: List<Formula> = [],
}

pub data Batches { smallest: Batch, largest: Batch } where smallest <= largest

pub type Side = pay | get

// How much of one item the player pays or gets: `amount` for each unit, then each stage in turn.
pub data Formula {
  side: Side,
  item: ItemId,
  amount: Fraction,
  is_flat: Bool = false,  // charged once, whatever the batch
  stages: List<Stage> = [],
}

pub type Stage = round(RuleId) | adjust(Adjustment)

pub type Kind = discount | fee | bonus

// Games differ in whether they round the fee itself or the total after it.
pub type Rounded = nothing | part(RuleId) | total(RuleId)

// A percentage that's added to an amount or taken off it.
pub data Adjustment { kind: Kind, rate: Fraction, rounded: Rounded, minimum: Minimum = Minimum {} }

pub data Minimum { amount: Amount = 0, is_per_unit: Bool = false }

// A mistake in the economy file.
pub data Mistake { line_number: Int, message: Text }

// Returns what the game charges and gives for one batch.
pub fn Economy.trade(self, action: ActionId, batch: Batch) -> Trade {
  claim if succeeds { result.action == action and result.batch == batch }

  flows = whole_flows(@actions[action].formulas, batch, @rules) catch _ {
    fail too_large(@actions[action], batch)
  }

  Trade { action, batch, flows }
}

fn too_large(action: Action, batch: Batch) -> Mistake {
  Mistake {
    line_number: action.line_number,
    message: "the numbers in {action.name} are too large to work out for a batch of {batch}",
  }
}

fn whole_flows(formulas: [Formula], batch: Batch, rules: [Rule]) -> List<Flow> {
  var flows = List<Flow>()
  for formula in formulas {
    total = formula.total(batch, (rule, exact, units) => rules[rule].rounding.apply(exact, units))
    if not total.is_whole() {
      panic("the parser refuses a formula that can end in a fraction")
    }

    at = flows.find_where(flow => flow.item == formula.item) else flows.size
    if at == flows.size { flows.push(Flow { item: formula.item }) }
    edit amount = if formula.side is :pay { flows[at].paid } else { flows[at].got }
    more = Amount.of(total.top / total.bottom) else fail TooLarge {}
    amount = amount.checked_add(more) else fail TooLarge {}
  }

  flows
}

// Works out the formula for a batch. `round` applies a rule to the amount for so many units.
fn Formula.total(
  self,
  batch: Batch,
  round: fn(RuleId, Fraction, Batch) -> Fraction fails TooLarge,
) -> Fraction {
  units: Batch = if @is_flat { 1 } else { batch }
  var total = @amount.times(Fraction { top: units })
  for stage in @stages {
    match stage {
      :round(rule) => total = round(rule, total, units)
      :adjust(adjustment) => {
        var part = total.times(adjustment.rate)
        if adjustment.rounded is :part(rule) { part = round(rule, part, units) }
        part = part.at_least(adjustment.minimum.total(units))
        total = if is_added(adjustment.kind, @side) {
          total.plus(part)
        } else {
          total.left_after(part)
        }

        if adjustment.rounded is :total(rule) { total = round(rule, total, units) }
      }
    }
  }

  total
}

table is_added(kind: Kind, side: Side) -> Bool {
  :discount | _    => false
  :bonus    | _    => true
  :fee      | :pay => true
  :fee      | :get => false
}

fn Minimum.total(self, units: Batch) -> i128 {
  if @is_per_unit { i128(@amount) * units } else { @amount }
}

fn Stage.rule(self) -> RuleId? {
  match self {
    :round(rule) => rule
    :adjust(adjustment) => match adjustment.rounded {
      :nothing => none
      :part(rule) | :total(rule) => rule
    }
  }
}

// Returns the actions that use each rule.
pub fn Economy.rule_users(self) -> List<List<ActionId>> {
  var users = List.filled(@rules.size, List<ActionId>())
  for id, action in @actions {
    for formula in action.formulas {
      for stage in formula.stages {
        if stage.rule() is some(rule) and users[rule].last() != id { users[rule].push(id) }
      }
    }
  }

  users
}

// Returns what each of the action's formulas would come to if the game never rounded.
pub fn Action.unrounded_totals(self, batch: Batch) -> List<Fraction> {
  @formulas.map(formula => formula.total(batch, (_, exact, _) => exact.in_lowest_terms())) catch _ {
    fail too_large(self, batch)
  }
}
