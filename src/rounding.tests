fn round_tenths(rounding: Rounding, tenths: Int, batch: Batch = 1) -> Int {
  Int(rounding.apply(Fraction { top: tenths, bottom: 10 }, batch).top)
}

fn samples(mode: Mode) -> List<Int> {
  [0, 20, 24, 25, 26, 35].map(tenths => round_tenths(Rounding { mode }, tenths))
}

test "each mode, on both sides of a tie" {
  expect samples(:floor) == [0, 2, 2, 2, 2, 3]
  expect samples(:ceil) == [0, 2, 3, 3, 3, 4]
  expect samples(:half_up) == [0, 2, 2, 3, 3, 4]
  expect samples(:half_down) == [0, 2, 2, 2, 3, 3]
  expect samples(:half_even) == [0, 2, 2, 2, 3, 4]
}

test "rounding to tens" {
  expect round_tenths(Rounding { mode: :floor, multiple: 10 }, 1299) == 120
  expect round_tenths(Rounding { mode: :half_up, multiple: 10 }, 1250) == 130
}

test "half-even takes a tie to an even number of multiples" {
  tens = Rounding { mode: :half_even, multiple: 10 }
  expect [1250, 1251, 1349, 1350].map(tenths => round_tenths(tens, tenths)) == [120, 130, 130, 140]
}

test "rounding per unit gives a batch what its units would get singly" (
  mode: Mode,
  tenths: u16,
  more_units: u8,
) {
  batch = Int(more_units) + 1
  multiple = each(1, 10)
  expect round_tenths(Rounding { mode, multiple, is_per_unit: true }, tenths * batch, batch)
    == batch * round_tenths(Rounding { mode, multiple }, tenths)
}

test "a change of mode, of scope or of multiple counts as one" {
  expect alternatives(Rounding { mode: :floor, multiple: 10 }).map(each => "{each}") == [
    "ceil to 10 per batch",
    "half-up to 10 per batch",
    "half-down to 10 per batch",
    "half-even to 10 per batch",
    "floor to 10 per unit",
    "floor per batch",
  ]
}
