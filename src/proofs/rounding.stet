// Lemmas which show that equal amounts are rounded alike.
part of rounding

pub proof fn roundings_agree(rule: Rounding, a: Ratio, same_a: Ratio, batch: Batch) {
  require a.equals(same_a)
  claim rule.rounded(a, batch) == rule.rounded(same_a, batch)

  share = Ratio { top: 1, bottom: rule.grain(batch) }
  modes_agree(rule.mode, a.times(share), same_a.times(share))
}

proof fn modes_agree(mode: Mode, a: Ratio, same_a: Ratio) {
  require a.equals(same_a)
  claim mode.rounded(a) == mode.rounded(same_a)

  whole = mode.rounded(a)
  errors_agree(
    whole * a.bottom - a.top,
    a.bottom,
    whole * same_a.bottom - same_a.top,
    same_a.bottom,
  )
}

proof fn errors_agree(a: Int, a_bottom: Int, b: Int, b_bottom: Int) {
  require a_bottom >= 1, b_bottom >= 1, a * b_bottom == b * a_bottom
  claim (a < 0) == (b < 0) and (a > 0) == (b > 0)
  claim (a < a_bottom) == (b < b_bottom) and (a > -a_bottom) == (b > -b_bottom)
  claim (2 * a < a_bottom) == (2 * b < b_bottom) and (2 * a > a_bottom) == (2 * b > b_bottom)
  claim (2 * a < -a_bottom) == (2 * b < -b_bottom) and (2 * a > -a_bottom) == (2 * b > -b_bottom)
}
