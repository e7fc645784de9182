import ./model
import ./rounding { Mode }

// An economy of one action, whose only rule rounds down.
fn with_formulas(take formulas: List<Formula>) -> Economy {
  Economy {
    items: ["gold"],
    actions: [Action { name: "deal", line_number: 7, formulas }],
    rules: [Rule { line_number: 1, subject: "rule", rounding: Rounding { mode: :floor } }],
  }
}

fn gold(side: Side, price: Amount, take stages: List<Stage> = []) -> Formula {
  Formula { line_number: 8, side, item: 0, amount: Fraction { top: price }, stages }
}

fn tenth(kind: Kind, rounded: Rounded, minimum: Minimum = Minimum {}) -> Stage {
  :adjust(Adjustment { kind, rate: Fraction { top: 1, bottom: 10 }, rounded, minimum })
}

fn net(take formula: Formula, batch: Batch = 1) -> Int {
  with_formulas([formula]).trade(0, batch).net(0)
}

test "rounding a discount differs from rounding the discounted price" {
  expect net(gold(:pay, 15, [tenth(:discount, :part(0))])) == -14
  expect net(gold(:pay, 15, [tenth(:discount, :total(0))])) == -13
  expect net(gold(:pay, 15, [tenth(:discount, :total(0))]), 2) == -27
}

test "a fee always costs the player, and a bonus adds" {
  expect net(gold(:pay, 25, [tenth(:fee, :part(0))])) == -27
  expect net(gold(:get, 25, [tenth(:fee, :part(0))])) == 23
  expect net(gold(:get, 25, [tenth(:bonus, :part(0))])) == 27
}

test "stacked discounts can be rounded once, at the end" {
  expect net(gold(:pay, 15, [tenth(:discount, :total(0)), tenth(:discount, :total(0))])) == -11
  expect net(gold(:pay, 15, [tenth(:discount, :nothing), tenth(:discount, :nothing), :round(0)]))
    == -12
}

test "a minimum fee takes no more than the proceeds" {
  expect net(gold(:get, 5, [tenth(:fee, :part(0), Minimum { amount: 2 })]), 3) == 13
  expect net(gold(:get, 5, [tenth(:fee, :part(0), Minimum { amount: 2, is_per_unit: true })]), 3)
    == 9
  expect net(gold(:get, 5, [tenth(:fee, :part(0), Minimum { amount: 9 })])) == 0
}

test "a flat cost is charged once, and what's paid is kept apart from what comes back" {
  economy =
    with_formulas([gold(:pay, 2), Formula { ..gold(:pay, 100), is_flat: true }, gold(:get, 3)])
  expect economy.trade(0, 5).flows == [Flow { item: 0, paid: 110, got: 15 }]
}

test "an amount beyond 64 bits is refused" {
  expect net(gold(:get, Int.max_value())) == Int.max_value()
  expect net(gold(:get, Int.max_value()), 2) fails Overflow {
    action: 0,
    mistake: Mistake { line_number: 7, .. },
  }

  two_lines = with_formulas([gold(:pay, Int.max_value()), gold(:pay, 1)])
  expect two_lines.trade(0, 1) fails Overflow { action: 0, mistake: Mistake { line_number: 7, .. } }
}

// These are small enough that no formula of them may be refused.
type Price = Int where 0 <= it <= 2000
type Divisor = Int where 1 <= it <= 12
type Percent = Int where 0 <= it <= 150
type Units = Int where 1 <= it <= 1000
type Pick = Int where 0 <= it <= 2

data DrawnRule { mode: Mode, multiple: Divisor, is_per_unit: Bool }

data DrawnAdjustment {
  kind: Kind,
  percent: Percent,
  rounded: Pick,
  least: Price,
  is_per_unit: Bool,
}

data DrawnStage { rule: Pick, adjustment: DrawnAdjustment? }
type DrawnStages = List<DrawnStage> where it.size <= 4

data DrawnLine {
  side: Side,
  item: Pick,
  top: Price,
  bottom: Divisor,
  is_flat: Bool,
  stages: DrawnStages,
}

type DrawnLines = List<DrawnLine> where it.size <= 5

fn DrawnStage.stage(self) -> Stage {
  drawn = @adjustment else return :round(@rule)
  choices: List<Rounded> = [:nothing, :part(@rule), :total(@rule)]
  :adjust(Adjustment {
    kind: drawn.kind,
    rate: Fraction { top: drawn.percent, bottom: 100 },
    rounded: choices[drawn.rounded],
    minimum: Minimum { amount: drawn.least, is_per_unit: drawn.is_per_unit },
  })
}

// It ends with rule 3, which makes the amount whole and hides little of what came before.
fn DrawnLine.formula(self) -> Formula {
  Formula {
    line_number: 8,
    side: @side,
    item: @item,
    amount: Fraction { top: @top, bottom: @bottom },
    is_flat: @is_flat,
    stages: @stages.map(each => each.stage()) + [Stage.round(3)],
  }
}

test "drawn formulas come to what the plain model says" (
  lines: DrawnLines,
  drawn: [DrawnRule; 3],
  last_mode: Mode,
  batch: Units,
) {
  var roundings = drawn.map(rule => Rounding {
    mode: rule.mode,
    multiple: rule.multiple,
    is_per_unit: rule.is_per_unit,
  })

  roundings.push(Rounding { mode: last_mode })
  action = Action { name: "deal", line_number: 7, formulas: lines.map(line => line.formula()) }
  game = Economy {
    items: ["gold", "ore", "gem"],
    actions: [action],
    rules: roundings.map(rounding => Rule { line_number: 1, subject: "rule", rounding }),
  }

  real = game.trade(0, batch)
  plain = model.deal(game, action, batch)
  for item in 0..3 {
    expect plain.paid[item].to_int() == real.flow(item).paid
    expect plain.got[item].to_int() == real.flow(item).got
  }
}
