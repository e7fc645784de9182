const third = Fraction { top: 1, bottom: 3 }
const half = Fraction { top: 1, bottom: 2 }
const sixth = Fraction { top: 1, bottom: 6 }

test "arithmetic is exact" {
  expect third.times(half) == sixth
  expect third.plus(half) == Fraction { top: 5, bottom: 6 }
  expect third.plus(sixth).in_lowest_terms() == half
  expect half.left_after(third) == sixth
  expect half.plus(half).is_whole() and not half.is_whole()
}

test "nothing is left after taking too much" { expect third.left_after(half).top == 0 }

test "a minimum only raises what's below it" {
  expect half.at_least(1) == Fraction { top: 1 }
  expect Fraction { top: 3, bottom: 2 }.at_least(1) == Fraction { top: 3, bottom: 2 }
}

test "a number that's too large is refused" {
  huge = Fraction { top: i128.max_value() }
  expect huge.times(huge) fails TooLarge {}
  expect huge.plus(huge) fails TooLarge {}
}
