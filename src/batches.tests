import ./parse { parse_economy }

// Returns the best and worst batch for each item whose rate varies.
fn extremes(action: Str, max_batch: Batch = 100) -> List<(Int, Int)> {
  gaps(parse_economy("items gold ore\n{action}"), 0, max_batch)
    .map(gap => (Int(gap.best.batch), Int(gap.worst.batch)))
}

test "rounding a batch's total favors some sizes" {
  expect extremes("shop buy\npay 2.7 gold, round floor\nget 1 ore") == [(1, 10)]
  expect extremes("shop buy\npay 2.7 gold, round ceil\nget 1/3 ore, round floor")
    == [(10, 1), (3, 1)]
}

test "rounding per unit favors none" {
  expect extremes("shop buy\npay 2.7 gold, round floor per unit\nget 1 ore").is_empty()
}

test "only the sizes within both limits are compared" {
  buy = "shop buy, batch 2..9\npay 2.7 gold, round floor\nget 1 ore"
  expect extremes(buy) == [(2, 3)]
  expect extremes(buy, max_batch: each(1, 2)).is_empty()
}
