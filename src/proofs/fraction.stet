// Lemmas which show that it doesn't matter which of several equal ratios is used.
part of fraction

pub proof fn equals_is_transitive(a: Ratio, b: Ratio, c: Ratio) {
  require a.equals(b), b.equals(c)
  claim a.equals(c)
}

pub proof fn sums_agree(a: Ratio, same_a: Ratio, b: Ratio, same_b: Ratio) {
  require a.equals(same_a), b.equals(same_b)
  claim a.plus(b).equals(same_a.plus(same_b))
  claim a.left_after(b).equals(same_a.left_after(same_b))

  zero_floors_agree(
    a.top * b.bottom - b.top * a.bottom,
    a.bottom * b.bottom,
    same_a.top * same_b.bottom - same_b.top * same_a.bottom,
    same_a.bottom * same_b.bottom,
  )
}

pub proof fn tops_add_up(a: Ratio, b: Ratio, a_top: Int, b_top: Int, bottom: Int) {
  require a_top >= 0, b_top >= 0, bottom >= 1
  require Ratio { top: a_top, bottom }.equals(a), Ratio { top: b_top, bottom }.equals(b)
  claim Ratio { top: a_top + b_top, bottom }.equals(a.plus(b))
  claim Ratio { top: max(a_top - b_top, 0), bottom }.equals(a.left_after(b))

  zero_floors_agree(a_top - b_top, bottom, a.top * b.bottom - b.top * a.bottom, a.bottom * b.bottom)
}

proof fn zero_floors_agree(a: Int, a_bottom: Int, b: Int, b_bottom: Int) {
  require a_bottom >= 1, b_bottom >= 1, a * b_bottom == b * a_bottom
  claim max(a, 0) * b_bottom == max(b, 0) * a_bottom
}

pub proof fn minimums_agree(a: Ratio, same_a: Ratio, least: Int) {
  require a.equals(same_a)
  claim a.at_least(least).equals(same_a.at_least(least))
}

pub proof fn whole_parts_agree(a: Ratio, same_a: Ratio) {
  require a.equals(same_a)
  claim a.whole_part() == same_a.whole_part()
  claim if a.is_whole() { same_a.is_whole() }
}
