// The ways in which a game turns an exact amount into whole items or coins.
part proofs/rounding

import ./fraction { Fraction, Ratio, product }

// How many units one transaction handles.
pub type Batch = Int where it >= 1

pub table Mode | word: Str   | korean: Str | direction: Round {
  floor        | "floor"     | "버림"      | :floor
  ceil         | "ceil"      | "올림"      | :ceiling
  half_up      | "half-up"   | "반올림"    | :half_up
  half_down    | "half-down" | "오사육입"  | :half_down
  half_even    | "half-even" | "오사오입"  | :half_even
}

pub type Multiple = Int where it >= 1

pub data Rounding {
  mode: Mode,
  multiple: Multiple = 1,     // 10 rounds to tens
  is_per_unit: Bool = false,  // round one unit's share and multiply, instead of the batch's total
}

// Prints it as an economy file spells it.
pub Rounding is Shown {
  fn text(self) -> Text {
    multiple = if @multiple == 1 { "" } else { " to {@multiple}" }
    "{@mode.word}{multiple} per {if @is_per_unit { "unit" } else { "batch" }}"
  }
}

// A batch's amount is rounded to a multiple of this.
pub spec fn Rounding.grain(self, batch: Batch) -> Int {
  claim result >= 1

  if @is_per_unit { @multiple * batch } else { @multiple }
}

// Whether the mode may round `top / bottom` to `whole`: never the wrong way, never by more than it
// calls for, and to the right side of a tie.
pub spec fn Mode.allows(self, top: Int, bottom: Int, whole: Int) -> Bool {
  error = whole * bottom - top
  match self {
    :floor => -bottom < error <= 0
    :ceil => 0 <= error < bottom
    :half_up => -bottom < 2 * error <= bottom
    :half_down => -bottom <= 2 * error < bottom
    :half_even => if whole % 2 == 0 {
      -bottom <= 2 * error <= bottom
    } else {
      -bottom < 2 * error < bottom
    }
  }
}

// So a claim that an answer is allowed says exactly what that answer is.
pub proof fn only_one_is_allowed(mode: Mode, exact: Ratio, a: Int, b: Int) {
  require mode.allows(exact.top, exact.bottom, a), mode.allows(exact.top, exact.bottom, b)
  claim a == b
}

// The one answer that the mode allows.
pub spec fn Mode.rounded(self, exact: Ratio) -> Int {
  opaque

  claim result >= 0 and @allows(exact.top, exact.bottom, result)

  below = exact.whole_part()
  if @allows(exact.top, exact.bottom, below) { below } else { below + 1 }
}

pub spec fn Rounding.rounded(self, exact: Ratio, batch: Batch) -> Int {
  claim result >= 0

  @mode.rounded(exact.times(Ratio { top: 1, bottom: @grain(batch) })) * @grain(batch)
}

// Rounds `exact`, which is the amount for a whole batch.
pub fn Rounding.apply(self, exact: Fraction, batch: Batch) -> Fraction {
  claim if succeeds {
    result.bottom == 1
      and result.top % @grain(batch) == 0
      and @mode.allows(exact.top, exact.bottom * @grain(batch), result.top / @grain(batch))
  }

  claim if succeeds { result.top == @rounded(exact.value(), batch) }

  // Rounding each unit's share is the same as rounding the total to a multiple of the batch.
  grain: i128 = if @is_per_unit { i128(@multiple) * batch } else { @multiple }
  grains = exact.top.div_round(product(exact.bottom, grain), @mode.direction)
    else panic("the divisor is positive")
  spec share = exact.value().times(Ratio { top: 1, bottom: grain })
  proof only_one_is_allowed(@mode, share, grains, @mode.rounded(share))
  Fraction { top: product(grains, grain) }
}

// Each differs from `current` in just one way.
pub fn alternatives(current: Rounding) -> List<Rounding> {
  var all = Mode.all.map(mode => Rounding { ..current, mode })
  all.push(Rounding { ..current, is_per_unit: not current.is_per_unit })
  all.push(Rounding { ..current, multiple: 1 })
  all.filter(each => each != current)
}
