// What a formula would come to if the game never rounded. With no rounding to keep them small, its
// fractions grow at each stage, so these are of any size.
import big { Integer }
import ./economy { Adjustment, Formula, Side }
import ./fraction { Ratio }
import ./integers { sign_of }
import ./meaning
import ./rounding { Batch }

pub data BigFraction { top: Integer, bottom: Integer } where sign_of(top) >= 0, sign_of(bottom) > 0

pub spec fn BigFraction.value(self) -> Ratio {
  Ratio { top: @top.value(), bottom: @bottom.value() }
}

pub fn line_total(formula: Formula, batch: Batch) -> BigFraction {
  claim result.value().equals(meaning.line_total(formula, batch, []))

  units: Batch = if formula.is_flat { 1 } else { batch }
  var total = BigFraction {
    top: Integer.from_i128(formula.amount.top).mul_int(units),
    bottom: Integer.from_i128(formula.amount.bottom),
  }

  spec start = formula.amount.value().times(Ratio { top: units })
  for at, stage in formula.stages {
    spec exact = meaning.after_stages(start, formula.stages[..at], formula.side, units, [])

    // The two are equal as numbers, though their tops and bottoms may differ.
    invariant total.value().equals(exact)

    spec next = meaning.after_stage(total.value(), stage, formula.side, units, [])
    proof meaning.stages_agree(total.value(), exact, stage, formula.side, units, [])
    if stage is :adjust(adjustment) { total = adjusted(total, adjustment, formula.side, units) }
    proof fraction.equals_is_transitive(
      total.value(),
      next,
      meaning.after_stages(start, formula.stages[..at + 1], formula.side, units, []),
    )
  }

  total
}

fn adjusted(base: BigFraction, adjustment: Adjustment, side: Side, units: Batch) -> BigFraction {
  claim result.value().equals(meaning.after_adjustment(base.value(), adjustment, side, units, []))

  // `whole` and `part` are both over `bottom`.
  scale = Integer.from_i128(adjustment.rate.bottom)
  (whole, bottom) = (base.top.mul(scale), base.bottom.mul(scale))
  share = base.top.mul(Integer.from_i128(adjustment.rate.top))
  least = bottom.mul(Integer.from_i128(adjustment.minimum.total(units)))
  part = if share.compare(least) < 0 { least } else { share }

  spec exact_part = meaning.percentage_of(base.value(), adjustment, units, [])
  proof fraction.tops_add_up(base.value(), exact_part, whole.value(), part.value(), bottom.value())
  top = if economy.is_added(adjustment.kind, side) { whole.add(part) } else { whole.sub(part) }
  BigFraction { top: if sign_of(top) < 0 { Integer.from_int(0) } else { top }, bottom }
}
