// The ways in which a game turns an exact amount into whole items or coins.
import ./fraction { Fraction, product }

// How many units one transaction handles.
pub type Batch = Int where it >= 1

pub table Mode | word: Str   | korean: Str | direction: Round {
  floor        | "floor"     | "버림"      | :floor
  ceil         | "ceil"      | "올림"      | :ceiling
  half_up      | "half-up"   | "반올림"    | :half_up
  half_down    | "half-down" | "오사육입"  | :half_down
  half_even    | "half-even" | "오사오입"  | :half_even
}

pub type Multiple = Int where it >= 1

pub data Rounding {
  mode: Mode,
  multiple: Multiple = 1,     // 10 rounds to tens
  is_per_unit: Bool = false,  // round one unit's share and multiply, instead of the batch's total
}

// Prints it as an economy file spells it.
pub Rounding is Shown {
  fn text(self) -> Text {
    multiple = if @multiple == 1 { "" } else { " to {@multiple}" }
    "{@mode.word}{multiple} per {if @is_per_unit { "unit" } else { "batch" }}"
  }
}

// Whether rounding may move a batch's amount by `error / bottom`: never the wrong way, and never by
// more than the mode calls for.
spec fn Rounding.allows_error(self, error: Int, bottom: Int, batch: Int) -> Bool {
  step = bottom * (if @is_per_unit { @multiple * batch } else { @multiple })
  match @mode {
    :floor => -step < error <= 0
    :ceil => 0 <= error < step
    :half_up => -step < 2 * error <= step
    :half_down => -step <= 2 * error < step
    :half_even => -step <= 2 * error <= step
  }
}

// Rounds `exact`, which is the amount for a whole batch.
pub fn Rounding.apply(self, exact: Fraction, batch: Batch) -> Fraction {
  claim if succeeds {
    result.bottom == 1 and @allows_error(result.top * exact.bottom - exact.top, exact.bottom, batch)
  }

  // Rounding each unit's share is the same as rounding the total to a multiple of the batch.
  grain: i128 = if @is_per_unit { i128(@multiple) * batch } else { @multiple }
  grains = exact.top.div_round(product(exact.bottom, grain), @mode.direction)
    else panic("the divisor is positive")
  Fraction { top: product(grains, grain) }
}
