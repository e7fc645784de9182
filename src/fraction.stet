// Exact fractions, for the amounts in a formula before they're rounded.
part proofs/fraction

// A number in a formula has outgrown its type.
pub data TooLarge {}

// It isn't kept in lowest terms, so `==` can tell equal values apart.
pub data Fraction { top: i128, bottom: i128 = 1 } where top >= 0, bottom >= 1

// What claims measure a Fraction against: school arithmetic, on numbers of any size.
pub spec data Ratio { top: Int, bottom: Int = 1 } where top >= 0, bottom >= 1

pub spec fn Ratio.times(self, other: Ratio) -> Ratio {
  Ratio { top: @top * other.top, bottom: @bottom * other.bottom }
}

pub spec fn Ratio.plus(self, other: Ratio) -> Ratio {
  Ratio { top: @top * other.bottom + other.top * @bottom, bottom: @bottom * other.bottom }
}

pub spec fn Ratio.left_after(self, other: Ratio) -> Ratio {
  Ratio { top: max(@top * other.bottom - other.top * @bottom, 0), bottom: @bottom * other.bottom }
}

pub spec fn Ratio.at_least(self, least: Int) -> Ratio {
  if @top < least * @bottom { Ratio { top: least } } else { self }
}

pub spec fn Ratio.whole_part(self) -> Int { @top / @bottom }

pub spec fn Ratio.is_whole(self) -> Bool { @whole_part() * @bottom == @top }

pub spec fn Ratio.equals(self, other: Ratio) -> Bool { @top * other.bottom == other.top * @bottom }

pub spec fn Fraction.value(self) -> Ratio { Ratio { top: @top, bottom: @bottom } }

pub fn product(a: i128, b: i128) -> i128 { a.checked_mul(b) else fail TooLarge {} }

pub fn Fraction.is_whole(self) -> Bool { @top % @bottom == 0 }

pub fn Fraction.in_lowest_terms(self) -> Fraction {
  claim result.value().equals(@value())

  var divisor = @bottom, rest = @top

  // The top and the bottom are each so many divisors and so many rests.
  spec var top = (0, 1), bottom = (1, 0)
  while rest != 0 {
    invariant @top == top.0 * divisor + top.1 * rest
    invariant @bottom == bottom.0 * divisor + bottom.1 * rest

    spec top = (top.0 * (divisor / rest) + top.1, top.0)
    spec bottom = (bottom.0 * (divisor / rest) + bottom.1, bottom.0)
    (divisor, rest) = (rest, divisor % rest)
  }

  prove @top / divisor == top.0 and @bottom / divisor == bottom.0
  Fraction { top: @top / divisor, bottom: @bottom / divisor }
}

pub fn Fraction.times(self, other: Fraction) -> Fraction {
  claim if succeeds { result.value().equals(@value().times(other.value())) }

  Fraction { top: product(@top, other.top), bottom: product(@bottom, other.bottom) }
}

// Returns the two numerators over a shared denominator, and that denominator. An amount usually
// meets a percentage of itself, whose denominator already serves both.
fn over_one_bottom(a: Fraction, b: Fraction) -> (i128, i128, i128) {
  claim if succeeds {
    result.0 >= 0
      and result.1 >= 0
      and result.2 >= 1
      and result.0 * a.bottom == a.top * result.2
      and result.1 * b.bottom == b.top * result.2
  }

  if b.bottom % a.bottom == 0 {
    return (product(a.top, b.bottom / a.bottom), b.top, b.bottom)
  }

  (product(a.top, b.bottom), product(b.top, a.bottom), product(a.bottom, b.bottom))
}

pub fn Fraction.plus(self, other: Fraction) -> Fraction {
  claim if succeeds { result.value().equals(@value().plus(other.value())) }

  (a, b, bottom) = over_one_bottom(self, other)
  Fraction { top: a.checked_add(b) else fail TooLarge {}, bottom }
}

// Returns what's left after taking `other` away, which is nothing if `other` is the larger.
pub fn Fraction.left_after(self, other: Fraction) -> Fraction {
  claim if succeeds { result.value().equals(@value().left_after(other.value())) }

  (a, b, bottom) = over_one_bottom(self, other)
  proof zero_floors_agree(
    a - b,
    bottom,
    @top * other.bottom - other.top * @bottom,
    @bottom * other.bottom,
  )
  Fraction { top: max(a - b, 0), bottom }
}

pub fn Fraction.at_least(self, least: i128) -> Fraction {
  claim result.value().equals(@value().at_least(least))

  if @top / @bottom < least { Fraction { top: least } } else { self }
}
