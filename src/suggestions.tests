import ./model { Model }
import ./parse { parse_economy }
import ./samples

// Describes the suggestions for an economy's only leak.
fn suggestions_for(text: Str) -> List<Text> {
  game = parse_economy(text)
  [trials] = try_all(Survey(game, 4, 100)).values() else panic("there's one leak")
  trials.suggestions.map(
    suggestion => "{game.rules[suggestion.rule].line_number}: {suggestion.replacement} {suggestion.other_leaks}"
  )
}

test "a change that only moves the leak to another batch size isn't suggested" {
  // Rounding the price to the nearest stops a batch of 1, but a batch of 2 then costs 5.
  expect suggestions_for("""
    items gold ore
    shop buy
      pay 2.7 gold, round floor
      get 1 ore
    shop sell
      pay 5 ore
      get 13 gold
    """)
    == ["3: ceil per batch []"]
}

test "a change to a shared rule names the leak that it opens" {
  expect suggestions_for("""
    items gold ore gem
    fee tax 10%, round total floor
    shop buy-ore
      pay 4 gold, tax
      get 1 ore
    shop sell-ore
      pay 5 ore
      get 21 gold
    shop buy-gem
      pay 14 gold
      get 3 gem
    shop sell-gem
      pay 1 gem
      get 5 gold, tax
    """)
    == ["2: ceil per batch [[2, 3]]"]
}

test "a warning names its own leak's longer form, or else a loop that couldn't gain before" {
  outcome = Outcome { uncovered: [[0, 1, 4], [2, 3, 4]], opened: [[5, 6]] }
  expect outcome.warnings_for([2, 3]) == [[2, 3, 4], [5, 6], [0, 1, 4]]
  expect outcome.warnings_for([7, 8]) == [[5, 6], [0, 1, 4], [2, 3, 4]]
}

test "a change that would overflow isn't suggested" {
  expect suggestions_for("""
    items gold ore
    shop buy, batch 1
      pay 9,000,000,000,000,000,000 gold, round floor to 5,000,000,000,000,000,000
      get 1 ore
    shop sell, batch 1
      pay 1 ore
      get 6,000,000,000,000,000,000 gold
    """)
    == ["3: floor per batch []"]
}

// Makes each change in turn, and searches the whole model again. Returns how many suggestions there
// were, and how many of those had a warning.
fn compare_with_model(game: Economy, max_batch: Batch) -> (Int, Int) {
  before = Survey(game, 4, max_batch)
  leaks = before.loops
  var expected = List.filled(leaks.size, List<(RuleId, Rounding, Set<Loop>)>())
  for rule, written in game.rules {
    if leaks.is_empty() { break }
    for replacement in rounding.alternatives(written.rounding) {
      var changed = copy game
      changed.rules[rule].rounding = replacement
      after = Model(changed, max_batch)
      if leaks.all(leak => after.leaks(leak)) { continue }

      others = after.leaking_loops(4).filter(other => not leaks.has(other))
      for at, leak in leaks {
        if after.leaks(leak) { continue }
        expected[at].push((rule, replacement, Set.of(others)))
      }
    }
  }

  by_leak = try_all(before)
  expect by_leak.keys() == leaks

  all = by_leak.values()
  expect all.map(
    trials => trials.suggestions.map(
      suggestion => (suggestion.rule, suggestion.replacement, Set.of(suggestion.other_leaks))
    )
  ) == expected
  found = all.flat_map(trials => trials.suggestions)
  (found.size, found.count(suggestion => not suggestion.other_leaks.is_empty()))
}

test "the suggestions are those that making each change and searching slowly finds" {
  set_time_limit(120s)
  (first_seed, seed_count, max_batch) = each((0, 60, 4), (60, 40, 12), (100, 20, 40), (120, 6, 200))
  counts = List.filled_by(
    seed_count,
    at => compare_with_model(samples.random_economy(u32(first_seed + at)), max_batch),
  )

  // The samples are only worth something if some suggestions have a warning, and some don't.
  expect 0 < counts.sum(count => count.1) < counts.sum(count => count.0)
}
