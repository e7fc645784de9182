import ./parse { parse_economy }
import ./samples

// Describes the fixes for an economy's only leak.
fn fixes_for(text: Str) -> List<Text> {
  game = parse_economy(text)
  shops = Market(game, 100)
  all = try_all(game, shops, search.leaking_loops(shops, 4), 4, 100)
  [trials] = all else panic("there's one leak")
  trials.fixes.map(fix => "{game.rules[fix.rule].line_number}: {fix.replacement} {fix.other_leaks}")
}

test "a change of mode, of scope or of multiple counts as one" {
  expect alternatives(Rounding { mode: :floor, multiple: 10 }).map(each => "{each}") == [
    "ceil to 10 per batch",
    "half-up to 10 per batch",
    "half-down to 10 per batch",
    "half-even to 10 per batch",
    "floor to 10 per unit",
    "floor per batch",
  ]
}

test "a change that only moves the leak to another batch size isn't a fix" {
  // Rounding the price to the nearest stops a batch of 1, but a batch of 2 then costs 5.
  expect fixes_for("""
    items gold ore
    shop buy
      pay 2.7 gold, round floor
      get 1 ore
    shop sell
      pay 5 ore
      get 13 gold
    """)
    == ["3: ceil per batch []"]
}

test "a fix to a shared rule names the leak that it opens" {
  expect fixes_for("""
    items gold ore gem
    fee tax 10%, round total floor
    shop buy-ore
      pay 4 gold, tax
      get 1 ore
    shop sell-ore
      pay 5 ore
      get 21 gold
    shop buy-gem
      pay 14 gold
      get 3 gem
    shop sell-gem
      pay 1 gem
      get 5 gold, tax
    """)
    == ["2: ceil per batch [[2, 3]]"]
}

test "a change that would overflow is no fix" {
  expect fixes_for("""
    items gold ore
    shop buy, batch 1
      pay 9,000,000,000,000,000,000 gold, round floor to 5,000,000,000,000,000,000
      get 1 ore
    shop sell, batch 1
      pay 1 ore
      get 6,000,000,000,000,000,000 gold
    """)
    == ["3: floor per batch []"]
}

test "the fixes are those that making each change and searching slowly finds" {
  set_time_limit(120s)
  for seed in 0..60 {
    game = samples.random_economy(u32(seed))
    shops = Market(game, 4)
    leaks = search.leaking_loops(shops, 4)
    for at, trials in try_all(game, shops, leaks, 4, 4) {
      var expected = List<(RuleId, Rounding, Set<Loop>)>()
      for rule, written in game.rules {
        for replacement in alternatives(written.rounding) {
          var changed = copy game
          changed.rules[rule].rounding = replacement
          if samples.leaks_slowly(changed, leaks[at], 4) { continue }
          others = samples.loops_slowly(changed, 4, 4).filter(other => {
            leaks[at].all(action => other.has(action)) or not samples.leaks_slowly(game, other, 4)
          })

          expected.push((rule, replacement, Set.of(others)))
        }
      }

      expect trials.fixes.map(fix => (fix.rule, fix.replacement, Set.of(fix.other_leaks)))
        == expected
    }
  }
}
