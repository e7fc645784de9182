// An economy of one action, whose only rule rounds down.
fn with_formulas(take formulas: List<Formula>) -> Economy {
  Economy {
    items: ["gold"],
    actions: [Action { name: "deal", line_number: 7, formulas }],
    rules: [Rule { line_number: 1, subject: "rule", rounding: Rounding { mode: :floor } }],
  }
}

fn gold(side: Side, price: Amount, take stages: List<Stage> = []) -> Formula {
  Formula { side, item: 0, amount: Fraction { top: price }, stages }
}

fn tenth(kind: Kind, rounded: Rounded, minimum: Minimum = Minimum {}) -> Stage {
  :adjust(Adjustment { kind, rate: Fraction { top: 1, bottom: 10 }, rounded, minimum })
}

fn net(take formula: Formula, batch: Batch = 1) -> Int {
  with_formulas([formula]).trade(0, batch).net(0)
}

test "rounding a discount differs from rounding the discounted price" {
  expect net(gold(:pay, 15, [tenth(:discount, :part(0))])) == -14
  expect net(gold(:pay, 15, [tenth(:discount, :total(0))])) == -13
  expect net(gold(:pay, 15, [tenth(:discount, :total(0))]), 2) == -27
}

test "a fee always costs the player, and a bonus adds" {
  expect net(gold(:pay, 25, [tenth(:fee, :part(0))])) == -27
  expect net(gold(:get, 25, [tenth(:fee, :part(0))])) == 23
  expect net(gold(:get, 25, [tenth(:bonus, :part(0))])) == 27
}

test "stacked discounts can be rounded once, at the end" {
  expect net(gold(:pay, 15, [tenth(:discount, :total(0)), tenth(:discount, :total(0))])) == -11
  expect net(gold(:pay, 15, [tenth(:discount, :nothing), tenth(:discount, :nothing), :round(0)]))
    == -12
}

test "a minimum fee takes no more than the proceeds" {
  expect net(gold(:get, 5, [tenth(:fee, :part(0), Minimum { amount: 2 })]), 3) == 13
  expect net(gold(:get, 5, [tenth(:fee, :part(0), Minimum { amount: 2, is_per_unit: true })]), 3)
    == 9
  expect net(gold(:get, 5, [tenth(:fee, :part(0), Minimum { amount: 9 })])) == 0
}

test "a flat cost is charged once, and what's paid is kept apart from what comes back" {
  economy =
    with_formulas([gold(:pay, 2), Formula { ..gold(:pay, 100), is_flat: true }, gold(:get, 3)])
  expect economy.trade(0, 5).flows == [Flow { item: 0, paid: 110, got: 15 }]
}

test "an amount beyond 64 bits is refused" {
  expect net(gold(:get, Int.max_value())) == Int.max_value()
  expect net(gold(:get, Int.max_value()), 2) fails Mistake { line_number: 7, .. }
  expect with_formulas([gold(:pay, Int.max_value()), gold(:pay, 1)]).trade(0, 1) fails Mistake {
    line_number: 7,
    ..,
  }
}
