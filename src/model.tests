// A slow, plain version of the tool, written from README.md and NOTES.md. It shares the economy's
// data types with the real one, and none of its code.
import big { Integer }
import ./economy { Action, Economy, Formula }
import ./fraction { Fraction }
import ./rounding { Rounding }

pub data Exact { top: Integer, bottom: Integer }

fn integer(number: Int) -> Integer { Integer.from_int(number) }

fn whole(number: Int) -> Exact { Exact { top: integer(number), bottom: integer(1) } }

fn exact(number: Fraction) -> Exact {
  Exact { top: Integer.from_i128(number.top), bottom: Integer.from_i128(number.bottom) }
}

fn Exact.times(self, other: Exact) -> Exact {
  Exact { top: @top.mul(other.top), bottom: @bottom.mul(other.bottom) }
}

fn Exact.over(self, divisor: Int) -> Exact { Exact { top: @top, bottom: @bottom.mul_int(divisor) } }

fn Exact.plus(self, other: Exact) -> Exact {
  Exact {
    top: @top.mul(other.bottom).add(other.top.mul(@bottom)),
    bottom: @bottom.mul(other.bottom),
  }
}

fn Exact.minus(self, other: Exact) -> Exact { @plus(Exact { ..other, top: other.top.neg() }) }

fn larger(a: Exact, b: Exact) -> Exact {
  if a.minus(b).top.negative { b } else { a }
}

// Returns none for a fraction, or a number beyond 64 bits.
pub fn Exact.to_int(self) -> Int? {
  division = try @top.div_rem_floor(@bottom)
  if division.remainder.is_zero() { division.quotient.to_int() } else { none }
}

// With no rule, it leaves the amount as it is.
fn rounded(amount: Exact, rule: Rounding?, units: Int) -> Exact {
  how = rule else return amount
  shares = if how.is_per_unit { units } else { 1 }
  share = amount.over(shares).over(how.multiple)
  division = share.top.div_rem_floor(share.bottom) else panic("a bottom is positive")
  versus_half = division.remainder.mul_int(2).compare(share.bottom)
  goes_up = match how.mode {
    :floor => false
    :ceil => not division.remainder.is_zero()
    :half_up => versus_half >= 0
    :half_down => versus_half > 0
    :half_even => versus_half > 0 or (versus_half == 0 and division.quotient.magnitude.is_odd())
  }

  top = division.quotient.add_int(Int(goes_up)).mul_int(how.multiple).mul_int(shares)
  Exact { top, bottom: integer(1) }
}

fn line_total(formula: Formula, batch: Int, rules: [Rounding?]) -> Exact {
  units = if formula.is_flat { 1 } else { batch }
  var total = exact(formula.amount).times(whole(units))
  for stage in formula.stages {
    match stage {
      :round(rule) => total = rounded(total, rules[rule], units)
      :adjust(adjustment) => {
        var part = total.times(exact(adjustment.rate))
        if adjustment.rounded is :part(rule) { part = rounded(part, rules[rule], units) }

        charges = if adjustment.minimum.is_per_unit { units } else { 1 }
        part = larger(part, whole(adjustment.minimum.amount).times(whole(charges)))
        raises = adjustment.kind is :bonus or (adjustment.kind is :fee and formula.side is :pay)
        total = if raises { total.plus(part) } else { larger(total.minus(part), whole(0)) }
        if adjustment.rounded is :total(rule) { total = rounded(total, rules[rule], units) }
      }
    }
  }

  total
}

// Each list has an amount for every item.
pub data Deal { paid: List<Exact>, got: List<Exact> }

pub fn deal(game: Economy, action: Action, batch: Int, rounds: Bool = true) -> Deal {
  var rules = List<Rounding?>()
  for rule in game.rules {
    rules.push(if rounds { rule.rounding } else { none })
  }

  nothing = List.filled(game.items.size, whole(0))
  var totals = Deal { paid: nothing, got: nothing }
  for formula in action.formulas {
    edit total = if formula.side is :pay {
      totals.paid[formula.item]
    } else {
      totals.got[formula.item]
    }

    total = total.plus(line_total(formula, batch, rules))
  }

  totals
}
