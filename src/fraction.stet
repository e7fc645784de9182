// Exact fractions, for the amounts in a formula before they're rounded.

// A number in a formula has outgrown its type.
pub data TooLarge {}

// It isn't kept in lowest terms, so `==` can tell equal values apart.
pub data Fraction { top: i128, bottom: i128 = 1 } where top >= 0, bottom >= 1

pub fn product(a: i128, b: i128) -> i128 { a.checked_mul(b) else fail TooLarge {} }

pub fn Fraction.is_whole(self) -> Bool { @top % @bottom == 0 }

pub fn Fraction.in_lowest_terms(self) -> Fraction {
  var divisor = @bottom, rest = @top
  while rest != 0 { (divisor, rest) = (rest, divisor % rest) }
  Fraction { top: @top / divisor, bottom: @bottom / divisor }
}

pub fn Fraction.times(self, other: Fraction) -> Fraction {
  Fraction { top: product(@top, other.top), bottom: product(@bottom, other.bottom) }
}

// Returns the two numerators over a shared denominator, and that denominator. An amount usually
// meets a percentage of itself, whose denominator already serves both.
fn over_one_bottom(a: Fraction, b: Fraction) -> (i128, i128, i128) {
  if b.bottom % a.bottom == 0 {
    return (product(a.top, b.bottom / a.bottom), b.top, b.bottom)
  }

  (product(a.top, b.bottom), product(b.top, a.bottom), product(a.bottom, b.bottom))
}

pub fn Fraction.plus(self, other: Fraction) -> Fraction {
  (a, b, bottom) = over_one_bottom(self, other)
  Fraction { top: a.checked_add(b) else fail TooLarge {}, bottom }
}

// Returns what's left after taking `other` away, which is nothing if `other` is the larger.
pub fn Fraction.left_after(self, other: Fraction) -> Fraction {
  (a, b, bottom) = over_one_bottom(self, other)
  Fraction { top: max(a - b, 0), bottom }
}

pub fn Fraction.at_least(self, least: i128) -> Fraction {
  if @top / @bottom < least { Fraction { top: least } } else { self }
}
