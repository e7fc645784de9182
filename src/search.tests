import ./model { Model }
import ./parse { parse_economy }
import ./samples

test "the search finds what trying every set of actions does" {
  set_time_limit(120s)
  var lengths_seen = Set<Int>()
  for seed in 0..400 {
    game = samples.random_economy(u32(seed))
    max_length = 2 + seed % 5
    found = leaking_loops(Market(game, 4), max_length)
    expect found == Model(game, 4).leaking_loops(max_length)
    lengths_seen.add(found.last()?.size else 0)
  }

  // The samples are only worth something if some are clean, and some have long leaks.
  expect lengths_seen.has_all(Set.of([0, 1, 2, 3, 4, 5]))
}

type Limit = Int where 1 <= it <= 1000

test "the search agrees with the model on larger batches too" (seed: u32, max_batch: Limit) {
  set_time_limit(120s)
  game = samples.random_economy(seed)
  expect leaking_loops(Market(game, max_batch), 5) == Model(game, max_batch).leaking_loops(5)
}

test "a loop is found at its own length, and not below it" {
  var text = "items i0 i1 i2 i3 i4 i5 i6\n"
  for at in 0..6 { text.add("recipe r{at}\npay 1 i{at}\nget 1 i{at + 1}\n") }
  shops = Market(parse_economy("{text}salvage back\npay 1 i6\nget 1.001 i0, round floor"), 1000)
  expect leaking_loops(shops, 6).is_empty()
  expect leaking_loops(shops, 7).map(actions => Int(actions.size)) == [7]
}

test "two harmless loops leak together if each pays for the other" {
  game = parse_economy("""
    items gold gem ore herb
    shop buy-ore
      pay 2 gold
      get 1 ore
    shop sell-ore
      pay 1 ore
      get 1 gold
      get 2 gem
    shop buy-herb
      pay 2 gem
      get 1 herb
    shop sell-herb
      pay 1 herb
      get 1 gem
      get 1 gold
    """)
  expect leaking_loops(Market(game, 3), 4).map(actions => Int(actions.size)) == [4]
}

test "a leak through three currencies is found, though nothing uses what it buys" {
  game = parse_economy("""
    items gold point gem hat cape
    shop buy-hat
      pay 10 gold
      get 1 hat
      get 1 point
    shop buy-cape
      pay 1 point
      get 1 cape
      get 1 gem
    shop sell-gem
      pay 1 gem
      get 10 gold
    """)
  expect leaking_loops(Market(game, 3), 5).map(actions => Int(actions.size)) == [3]
}
