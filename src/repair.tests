import ./parse { parse_economy }
import ./plan_model { Change, PlanModel, ways }
import ./sample_shops { penny_shops, point_shops, random_shops }
import ./samples

fn Repair.changes(self) -> List<Change> {
  @plan
    .map((id, replacement) => {
      (id, Int(ways(@game.rules[id].rounding).find(replacement) else panic("it's one change")))
    })
    .sorted()
}

// Samples are only worth something if the hard cases come up, so each test looks for its own here.
data Comparison {
  repair: Repair,
  slow: PlanModel,
  best: List<Change>?,  // none if no plan that the model tried closes every rounding leak
}

// Holds a plan to every rule that the model has. The model tries all plans of up to `best_up_to`
// changes, which has to be below 3 if the economy has many rules.
fn compare_with_model(
  game: Economy,
  max_length: Length,
  max_batch: Batch,
  kept_lines: [Int] = [],
  best_up_to: Int = 3,
) -> Comparison {
  slow = PlanModel(game, max_length, max_batch, kept_lines)
  repair = Repair(game, max_length, max_batch, plan.kept_rules(game, kept_lines))
  after = slow.leaks_after(repair.changes())
  expect repair.before.leaks == slow.leaks.filter(leak => not game.intended.has(leak))
  expect repair.after.leaks == after.filter(leak => not game.intended.has(leak))
  expect repair.after.intended == after.filter(leak => game.intended.has(leak))
  slow.expect_settled(repair.changes())

  best = slow.best(best_up_to)
  expect best is none or best == repair.changes()
  Comparison { repair, slow, best }
}

fn some_lines(game: Economy, seed: Int) -> List<Int> {
  game.rules.map(rule => rule.line_number).filter(line => (line + seed) % 11 < 2)
}

test "where one change is enough, it's the model's" {
  set_time_limit(120s)
  var count = 0
  for seed in 0..100 {
    compared = compare_with_model(samples.random_economy(u32(seed)), 4, 3, best_up_to: 1)
    if compared.best is some(best) { count += best.size }
  }

  expect count >= 10
}

test "where three changes are enough, they're the model's" {
  set_time_limit(240s)
  var sizes_seen = Set<Int>()
  for seed in 0..200 {
    game = random_shops(seed, 3 + seed % 5 / 2)
    compared = compare_with_model(game, 2 + seed % 2, 1 + seed % 3, some_lines(game, seed))
    if compared.best is some(best) { sizes_seen.add(best.size) }
  }

  expect sizes_seen == Set.of([0, 1, 2, 3])
}

test "of the shortest plans, the one that empties the fewest lines wins" {
  set_time_limit(120s)
  var counts_seen = Set<Int>()
  for seed in 0..100 {
    game = penny_shops(seed)
    compared = compare_with_model(game, 2, 1 + seed % 3, some_lines(game, seed))
    if compared.best is some(best) { counts_seen.add(compared.slow.emptied_count(best)) }
  }

  expect counts_seen.has_all(Set.of([0, 1, 2]))
}

test "a longer plan has no spare change, and no two more would close another leak" {
  set_time_limit(480s)
  var long_plans = 0, partial_plans = 0
  for seed in 0..60 {
    game = random_shops(seed, 10)
    Comparison { repair, slow, .. } =
      compare_with_model(game, 2 + seed % 2, 1 + seed % 3, some_lines(game, seed), best_up_to: 1)
    long_plans += Int(repair.plan.size > 3)
    partial_plans += Int(repair.after.leaks.any(leak => slow.rounding_leaks.has(leak)))
  }

  expect long_plans > 0 and partial_plans > 0
}

test "the same holds where loops are long, and overlap" (seed: u32) {
  set_time_limit(120s)
  _ = compare_with_model(samples.random_economy(seed), 4, 2, best_up_to: 1)
}

test "with loops marked as intended, the plan is still the model's" {
  set_time_limit(120s)
  var shorter_plans = 0, side_effects = 0
  for seed in 0..80 {
    (item_count, best_up_to) = if seed % 8 == 0 { (10, 1) } else { (4, 3) }
    (max_length, max_batch) = (2 + seed % 2, 1 + seed % 3)
    var game = random_shops(seed, item_count)
    unmarked = Repair(game, max_length, max_batch, [])

    // Some of these leak by rounding, some by prices, and some not at all.
    game.intended = [[0, 1], [4, 5]]
    Comparison { repair, slow, .. } =
      compare_with_model(game, max_length, max_batch, [], best_up_to)
    shorter_plans += Int(repair.plan.size < unmarked.plan.size)
    side_effects += game.intended.count(
      marked => slow.leaks.has(marked) and not repair.after.intended.has(marked)
    )
  }

  expect shorter_plans > 0 and side_effects > 0
}

test "no change is made for an intended loop that overlaps others" (seed: u32) {
  set_time_limit(120s)
  plain = samples.Sample(seed)
  game = samples.with_intended(plain, PlanModel(plain.game, 4, 2).leaks).game
  _ = compare_with_model(game, 4, 2, best_up_to: 1)
}

test "where leaks hide longer ones, each change still stops a loop from gaining" {
  set_time_limit(480s)
  var marks_uncovered = 0
  for seed in 0..200 {
    (item_count, best_up_to) = if seed % 8 == 0 { (7, 1) } else { (3, 3) }
    game = point_shops(seed, item_count)
    Comparison { repair, slow, .. } =
      compare_with_model(game, 3, 2 + seed % 3, some_lines(game, seed), best_up_to)
    marks_uncovered += repair.after.intended.count(marked => not slow.leaks.has(marked))
  }

  expect marks_uncovered > 0
}

// The remaining tests write out each economy, and the plan that it should get.
fn plan_for(text: Str) -> List<Text> {
  repair = Repair(parse_economy(text), 5, 20, [])
  repair.plan.keys().sorted().map(id => "{repair.game.rules[id].line_number}: {repair.plan[id]}")
}

// Returns goods that are each bought and sold by these two formulas.
fn goods(name: Str, count: Size, paid: Str, got: Str) -> Text {
  var text = ""
  for at in 0..count {
    item = "{name}{at}"
    text.add("items {item}\nshop buy-{item}, batch 1\npay {paid}\nget 1 {item}\n")
    text.add("shop sell-{item}, batch 1\npay 1 {item}\nget {got}\n")
  }

  text
}

const shared_rules = """
  items gold
  fee tax 10%, round total floor
  bonus event 10%, round total ceil

  """

// Only rounding the tax up closes this leak.
const taxed_ore = """
  items ore
  shop buy-ore, batch 1
    pay 13 gold, tax
    get 1 ore
  shop sell-ore, batch 1
    pay 5 ore
    get 71 gold

  """

test "a change that would overflow is passed over, even in an action that doesn't leak" {
  expect plan_for("""
    items gold ore gem
    fee tax 0%, round total floor to 10
    shop buy, batch 1
      pay 9.5 gold, tax
      get 1 ore
    shop sell, batch 1
      pay 1 ore
      get 10 gold
    shop buy-gem, batch 1
      pay 9,223,372,036,854,775,805 gold, tax
      get 1 gem
    """)
    == ["2: half-down to 10 per batch"]
}

test "a longer form of a leak is closed too, or else the leak stays" {
  (proceeds, expected): (Str, List<Text>) =
    each(("1.5", ["3: ceil per batch", "11: half-down per unit"]), ("2.5", []))
  expect plan_for("""
    items gold ore token
    shop buy, batch 1..9
      pay 2.9 gold, round floor
      get 1 ore
    shop sell
      pay 2 ore
      get 5 gold
      get 1 token
    shop redeem
      pay 1 token
      get {proceeds} gold, round ceil per unit
    """)
    == expected
}

test "a shared rule is mended once, even if that opens leaks which need changes of their own" {
  ores = goods("ore", 9, "13 gold, tax", "14.2 gold, round ceil")
  furs = goods("fur", 3, "15.4 gold, round floor", "17 gold, tax")
  found = plan_for("{shared_rules}{ores}{furs}")
  expect found.size == 4 and found[0] == "2: ceil per batch"
}

test "a shared rule is left alone if it would open more than it closes, unless nothing else works" {
  (got, size) = each(("14.2 gold, round ceil", 4), ("15 gold\npay 0.5 gold, tax", 7))
  ores = goods("ore", 4, "13.2 gold, tax", got)
  furs = goods("fur", 6, "15.8 gold, round floor", "17.5 gold, tax")
  expect plan_for("{shared_rules}{ores}{furs}").size == size
}

test "two shared rules are mended together, though neither helps alone" {
  ores = goods("ore", 6, "13 gold, tax", "10.1 gold, event\nget 2.4 gold, round ceil to 4")
  herbs = goods("herb", 2, "2.7 gold, round floor", "2.6 gold, round half-up")
  expect plan_for("{shared_rules}{ores}{herbs}") == [
    "2: ceil per batch",
    "3: half-up per batch",
    "54: half-up per batch",
    "61: half-up per batch",
  ]
}

test "leaks that each need two changes share one of them" {
  ores = goods("ore", 5, "1.9 gold, round floor\npay 1.9 gold, round floor", "3.4 gold, event")
  found = plan_for("{shared_rules}{ores}")
  expect found.size == 6 and found[0] == "3: floor per batch"
}

test "the last leak of a long plan can have three changes" {
  ores = goods(
    "ore",
    1,
    "1.9 gold, round floor\npay 1.9 gold, round floor",
    "1.2 gold, round ceil\nget 1.2 gold, round ceil\nget 0.2 gold, round ceil",
  )
  herbs = goods("herb", 2, "2.7 gold, round floor", "2.6 gold, round half-up")
  repair = Repair(parse_economy("{shared_rules}{ores}{herbs}"), 5, 20, [])
  expect repair.plan.size == 5 and repair.after.leaks.is_empty()
}

test "a plan doesn't open a loop, even one that's marked as intended" {
  furs = goods("fur", 1, "15.4 gold, round floor", "17 gold, tax")
  expect plan_for("{shared_rules}{taxed_ore}{furs}intended buy-fur0 sell-fur0")
    == ["2: ceil per batch", "13: ceil per batch"]
}

test "a plan may close an intended loop, but not if a longer form of it would then leak" {
  (tokens, expected): (Str, List<Text>) = each(("0", ["2: ceil per batch"]), ("1", []))
  expect plan_for("""
    {shared_rules}{taxed_ore}
    items silk token
    shop buy, batch 1
      pay 13 gold, tax
      get 1 silk
    shop sell, batch 1
      pay 2 silk
      get 29 gold
      get {tokens} token
    shop redeem, batch 1
      pay 1 token
      get 2 gold
    intended buy sell
    """)
    == expected
}

test "a longer plan avoids emptying lines too" {
  var text = "items gold\n"
  for at in 0..5 {
    text.add("items i{at}\nshop sell{at}, batch 1\npay 1 i{at}\nget 0.4 gold, round ceil\n")
    text.add("shop buy{at}, batch 1\npay 1.7 gold, round floor\nget 2 i{at}\n")
  }

  repair = Repair(parse_economy(text), 5, 20, [])
  expect repair.plan.size == 5 and repair.emptied.is_empty() and repair.after.leaks.is_empty()
}

test "a change that hides a leak is allowed if it also closes one" {
  (gem_count, expected): (Size, List<Text>) =
    each((0, []), (1, ["2: ceil per batch", "4: ceil per batch", "5: ceil per batch"]))

  // Rounding the toll up reopens the silk, and opens the fur. Rounding the levy up closes the fur,
  // and would open the gem but for the toll.
  furs = goods("fur", 1, "13 gold, levy", "16 gold, toll")
  gems = goods("gem", gem_count, "13 gold, toll", "16 gold, levy")
  silks = goods("silk", 1, "13 gold, tax\nget 1 point", "16 gold, toll")
  expect plan_for("""
    {shared_rules}fee toll 10%, round total floor
    fee levy 10%, round total floor
    items point
    shop redeem
      pay 1 point
      get 2 gold
    {taxed_ore}{silks}{furs}{gems}
    intended buy-silk0 sell-silk0
    """)
    == expected
}
