import random
import ./parse { parse_economy }
import ./plan_model { Change, PlanModel, ways }
import ./rounding { Mode }
import ./samples

fn Repair.changes(self) -> List<Change> {
  @plan
    .map((id, replacement) => {
      (id, Int(ways(@game.rules[id].rounding).find(replacement) else panic("it's one change")))
    })
    .sorted()
}

fn plan_for(text: Str) -> List<Text> {
  repair = Repair(parse_economy(text), 5, 20, [])
  repair.plan.keys().sorted().map(id => "{repair.game.rules[id].line_number}: {repair.plan[id]}")
}

test "where one change is enough, it's the model's" {
  set_time_limit(120s)
  var count = 0
  for seed in 0..100 {
    game = samples.random_economy(u32(seed))
    slow = PlanModel(game, 4, 3)
    repair = Repair(game, 4, 3, [])
    expect repair.leaks == slow.leaks and repair.still_open == slow.leaks_after(repair.changes())
    best = slow.best(1) else continue
    expect repair.changes() == best
    count += best.size
  }

  expect count >= 10
}

fn pick(edit rng: random.Rng, options: [Str]) -> Text { options[rng.below(options.size)] }

fn random_rule(edit rng: random.Rng) -> Text {
  extra = pick(edit rng, ["", "", "", " per unit", " to 2"])
  "{Mode.all[rng.below(Mode.all.size)].word}{extra}"
}

// Unlike a Sample, it has few enough rules to try every plan, and most of its leaks are rounding's.
// Each of the goods is bought and sold at about the same price, for gold or for the one before it.
fn random_shops(seed: Int, goods: Int) -> Economy {
  var rng = random.new(u32(seed))
  var text = "items i0\nfee tax 5%, round total {random_rule(edit rng)}\n"
  text.add("discount guild 5%, round total {random_rule(edit rng)}\n")
  for item in 1..=goods {
    money = if rng.below(4) == 0 { item - 1 } else { 0 }
    ask = pick(edit rng, ["3.3", "3.5", "3.7"])
    bid = pick(edit rng, ["3.1", "3.3", "3.3", "3.5"])
    paid = pick(edit rng, ["tax", "guild", "round {random_rule(edit rng)}"])
    got = pick(edit rng, ["tax", "round {random_rule(edit rng)}"])
    text.add("items i{item}\nshop buy{item}\npay {ask} i{money}, {paid}\nget 1 i{item}\n")
    text.add("shop sell{item}\npay 1 i{item}\nget {bid} i{money}, {got}\n")
    if rng.below(5) == 0 {
      text.add("get 0.1 i{item - 1}, round {random_rule(edit rng)}\n")
    }
  }

  parse_economy(text)
}

fn some_lines(game: Economy, seed: Int) -> List<Int> {
  game.rules.map(rule => rule.line_number).filter(line => (line + seed) % 11 < 2)
}

test "where three changes are enough, they're the model's" {
  set_time_limit(120s)
  var sizes_seen = Set<Int>()
  for seed in 0..200 {
    game = random_shops(seed, 3 + seed % 5 / 2)
    (max_length, max_batch) = (2 + seed % 2, 1 + seed % 3)
    kept = some_lines(game, seed)
    slow = PlanModel(game, max_length, max_batch, kept)
    repair = Repair(game, max_length, max_batch, kept)
    expect repair.still_open == slow.leaks_after(repair.changes())
    best = slow.best(3) else continue
    expect repair.changes() == best
    sizes_seen.add(best.size)
  }

  expect sizes_seen == Set.of([0, 1, 2, 3])
}

// Its amounts are so small that many changes make a line come to 0.
fn penny_shops(seed: Int) -> Economy {
  var rng = random.new(u32(seed))
  var text = "items gold\nfee tax 5%, round total {random_rule(edit rng)}\n"
  for name in ["ore", "fur", "gem"] {
    paid = pick(edit rng, ["tax", "round {random_rule(edit rng)}"])
    got = pick(edit rng, ["tax", "round {random_rule(edit rng)}"])
    text.add("items {name}\nshop sell-{name}\npay 1 {name}\nget 0.{2 + rng.below(6)} gold, {got}\n")
    text.add("shop buy-{name}\npay 1.7 gold, {paid}\nget 2 {name}\n")
  }

  parse_economy(text)
}

test "of the shortest plans, the one that empties the fewest lines wins" {
  set_time_limit(120s)
  var counts_seen = Set<Int>()
  for seed in 0..100 {
    game = penny_shops(seed)
    max_batch = 1 + seed % 3
    kept = some_lines(game, seed)
    slow = PlanModel(game, 2, max_batch, kept)
    best = slow.best(3) else continue
    expect Repair(game, 2, max_batch, kept).changes() == best
    counts_seen.add(slow.emptied_count(best))
  }

  expect counts_seen.has_all(Set.of([0, 1, 2]))
}

test "a longer plan has no spare change, and no two more would close another leak" {
  set_time_limit(120s)
  var long_plans = 0, partial_plans = 0
  for seed in 0..60 {
    game = random_shops(seed, 10)
    (max_length, max_batch) = (2 + seed % 2, 1 + seed % 3)
    kept = some_lines(game, seed)
    slow = PlanModel(game, max_length, max_batch, kept)
    repair = Repair(game, max_length, max_batch, kept)
    expect repair.still_open == slow.leaks_after(repair.changes())
    slow.expect_settled(repair.changes())
    long_plans += Int(repair.plan.size > 3)
    partial_plans += Int(repair.still_open.any(leak => slow.rounding_leaks.has(leak)))
  }

  // The samples are only worth something if both kinds come up.
  expect long_plans > 0 and partial_plans > 0
}

test "the same holds where loops are long, and overlap" (seed: u32) {
  set_time_limit(120s)
  game = samples.random_economy(seed)
  PlanModel(game, 4, 2).expect_settled(Repair(game, 4, 2, []).changes())
}

test "with loops marked as intended, the plan is still the model's" {
  set_time_limit(120s)
  var shorter_plans = 0, side_effects = 0
  for seed in 0..80 {
    // Some of these leak by rounding, some by prices, and some not at all.
    var game = random_shops(seed, if seed % 8 == 0 { 10 } else { 4 })
    (max_length, max_batch) = (2 + seed % 2, 1 + seed % 3)
    unmarked = Repair(game, max_length, max_batch, [])
    game.intended = [[0, 1], [4, 5]]

    slow = PlanModel(game, max_length, max_batch)
    repair = Repair(game, max_length, max_batch, [])
    after = slow.leaks_after(repair.changes())
    expect repair.leaks == slow.leaks.filter(leak => not game.intended.has(leak))
    expect repair.still_open == after.filter(leak => not game.intended.has(leak))
    slow.expect_settled(repair.changes())
    if seed % 8 != 0 and slow.best(3) is some(best) { expect repair.changes() == best }

    shorter_plans += Int(repair.plan.size < unmarked.plan.size)
    side_effects += game.intended.count(leak => slow.leaks.has(leak) and not after.has(leak))
  }

  // The samples are only worth something if both kinds come up.
  expect shorter_plans > 0 and side_effects > 0
}

test "no change is made for an intended loop that overlaps others" (seed: u32) {
  set_time_limit(120s)
  plain = samples.Sample(seed)
  game = samples.with_intended(plain, PlanModel(plain.game, 4, 2).leaks).game
  PlanModel(game, 4, 2).expect_settled(Repair(game, 4, 2, []).changes())
}

// Some purchases earn points, so many of its leaks have a longer form, which also redeems those.
fn point_shops(seed: Int, goods: Int) -> Economy {
  var rng = random.new(u32(seed))
  var text = "items gold point\nfee tax 5%, round total {random_rule(edit rng)}\n"
  text.add("discount guild 5%, round total floor\n")
  worth = pick(edit rng, ["1 gold", "0.4 gold, round {random_rule(edit rng)}"])
  text.add("shop redeem\npay 1 point\nget {worth}\n")
  for item in 0..goods {
    ask = pick(edit rng, ["3.5", "3.7", "3.9"])
    bid = pick(edit rng, ["3.1", "3.3", "3.5"])
    paid = pick(edit rng, ["tax", "guild", "guild", "round {random_rule(edit rng)}"])
    got = pick(edit rng, ["tax", "round floor", "round {random_rule(edit rng)}"])
    text.add("items i{item}\nshop buy{item}\npay {ask} gold, {paid}\nget 1 i{item}\n")
    if rng.below(2) == 0 { text.add("get 1 point\n") }
    text.add("shop sell{item}\npay 1 i{item}\nget {bid} gold, {got}\n")
    mark = "intended buy{item} sell{item}"
    text.add(pick(edit rng, ["", "", "{mark}\n", "{mark} redeem\n"]))
  }

  parse_economy(text)
}

test "where leaks hide longer ones, each change still stops a loop from gaining" {
  set_time_limit(300s)
  var uncovered = 0
  for seed in 0..200 {
    game = point_shops(seed, if seed % 8 == 0 { 7 } else { 3 })
    max_batch = 2 + seed % 3
    kept = some_lines(game, seed)
    slow = PlanModel(game, 3, max_batch, kept)
    repair = Repair(game, 3, max_batch, kept)
    after = slow.leaks_after(repair.changes())
    expect repair.still_open == after.filter(leak => not game.intended.has(leak))
    expect repair.intended_loops == after.filter(leak => game.intended.has(leak))
    slow.expect_settled(repair.changes())
    if seed % 8 != 0 and slow.best(3) is some(best) { expect repair.changes() == best }

    uncovered += repair.intended_loops.count(marked => not slow.leaks.has(marked))
  }

  // The samples are only worth something if a plan brings a marked loop to light.
  expect uncovered > 0
}

test "a change that would overflow is passed over, even in an action that doesn't leak" {
  expect plan_for("""
    items gold ore gem
    fee tax 0%, round total floor to 10
    shop buy, batch 1
      pay 9.5 gold, tax
      get 1 ore
    shop sell, batch 1
      pay 1 ore
      get 10 gold
    shop buy-gem, batch 1
      pay 9,223,372,036,854,775,805 gold, tax
      get 1 gem
    """)
    == ["2: half-down to 10 per batch"]
}

test "a longer form of a leak is closed too, or else the leak stays" {
  (proceeds, expected): (Str, List<Text>) =
    each(("1.5", ["3: ceil per batch", "11: half-down per unit"]), ("2.5", []))
  expect plan_for("""
    items gold ore token
    shop buy, batch 1..9
      pay 2.9 gold, round floor
      get 1 ore
    shop sell
      pay 2 ore
      get 5 gold
      get 1 token
    shop redeem
      pay 1 token
      get {proceeds} gold, round ceil per unit
    """)
    == expected
}

// Adds goods that are each bought and sold by these two formulas.
fn goods(name: Str, count: Size, paid: Str, got: Str) -> Text {
  var text = ""
  for at in 0..count {
    item = "{name}{at}"
    text.add("items {item}\nshop buy-{item}, batch 1\npay {paid}\nget 1 {item}\n")
    text.add("shop sell-{item}, batch 1\npay 1 {item}\nget {got}\n")
  }

  text
}

const shared_rules = """
  items gold
  fee tax 10%, round total floor
  bonus event 10%, round total ceil

  """

test "a shared rule is mended once, even if that opens leaks which need changes of their own" {
  ores = goods("ore", 9, "13 gold, tax", "14.2 gold, round ceil")
  furs = goods("fur", 3, "15.4 gold, round floor", "17 gold, tax")
  found = plan_for("{shared_rules}{ores}{furs}")
  expect found.size == 4 and found[0] == "2: ceil per batch"
}

test "a shared rule is left alone if it would open more than it closes, unless nothing else works" {
  (got, size) = each(("14.2 gold, round ceil", 4), ("15 gold\npay 0.5 gold, tax", 7))
  ores = goods("ore", 4, "13.2 gold, tax", got)
  furs = goods("fur", 6, "15.8 gold, round floor", "17.5 gold, tax")
  expect plan_for("{shared_rules}{ores}{furs}").size == size
}

test "two shared rules are mended together, though neither helps alone" {
  ores = goods("ore", 6, "13 gold, tax", "10.1 gold, event\nget 2.4 gold, round ceil to 4")
  herbs = goods("herb", 2, "2.7 gold, round floor", "2.6 gold, round half-up")
  expect plan_for("{shared_rules}{ores}{herbs}") == [
    "2: ceil per batch",
    "3: half-up per batch",
    "54: half-up per batch",
    "61: half-up per batch",
  ]
}

test "leaks that each need two changes share one of them" {
  ores = goods("ore", 5, "1.9 gold, round floor\npay 1.9 gold, round floor", "3.4 gold, event")
  found = plan_for("{shared_rules}{ores}")
  expect found.size == 6 and found[0] == "3: floor per batch"
}

test "the last leak of a long plan can have three changes" {
  ores = goods(
    "ore",
    1,
    "1.9 gold, round floor\npay 1.9 gold, round floor",
    "1.2 gold, round ceil\nget 1.2 gold, round ceil\nget 0.2 gold, round ceil",
  )
  herbs = goods("herb", 2, "2.7 gold, round floor", "2.6 gold, round half-up")
  repair = Repair(parse_economy("{shared_rules}{ores}{herbs}"), 5, 20, [])
  expect repair.plan.size == 5 and repair.still_open.is_empty()
}

// Only rounding the tax up closes this leak.
const taxed_ore = """
  items ore
  shop buy-ore, batch 1
    pay 13 gold, tax
    get 1 ore
  shop sell-ore, batch 1
    pay 5 ore
    get 71 gold

  """

test "a plan doesn't open a loop, even one that's marked as intended" {
  furs = goods("fur", 1, "15.4 gold, round floor", "17 gold, tax")
  expect plan_for("{shared_rules}{taxed_ore}{furs}intended buy-fur0 sell-fur0")
    == ["2: ceil per batch", "13: ceil per batch"]
}

test "a plan may close an intended loop, but not if a longer form of it would then leak" {
  (tokens, expected): (Str, List<Text>) = each(("0", ["2: ceil per batch"]), ("1", []))
  expect plan_for("""
    {shared_rules}{taxed_ore}
    items silk token
    shop buy, batch 1
      pay 13 gold, tax
      get 1 silk
    shop sell, batch 1
      pay 2 silk
      get 29 gold
      get {tokens} token
    shop redeem, batch 1
      pay 1 token
      get 2 gold
    intended buy sell
    """)
    == expected
}

test "a longer plan avoids emptying lines too" {
  var text = "items gold\n"
  for at in 0..5 {
    text.add("items i{at}\nshop sell{at}, batch 1\npay 1 i{at}\nget 0.4 gold, round ceil\n")
    text.add("shop buy{at}, batch 1\npay 1.7 gold, round floor\nget 2 i{at}\n")
  }

  repair = Repair(parse_economy(text), 5, 20, [])
  expect repair.plan.size == 5 and repair.emptied.is_empty() and repair.still_open.is_empty()
}

test "a change that hides a leak is allowed if it also closes one" {
  (gem_count, expected): (Size, List<Text>) =
    each((0, []), (1, ["2: ceil per batch", "4: ceil per batch", "5: ceil per batch"]))

  // Rounding the toll up reopens the silk, and opens the fur. Rounding the levy up closes the fur,
  // and would open the gem but for the toll.
  furs = goods("fur", 1, "13 gold, levy", "16 gold, toll")
  gems = goods("gem", gem_count, "13 gold, toll", "16 gold, levy")
  silks = goods("silk", 1, "13 gold, tax\nget 1 point", "16 gold, toll")
  expect plan_for("""
    {shared_rules}fee toll 10%, round total floor
    fee levy 10%, round total floor
    items point
    shop redeem
      pay 1 point
      get 2 gold
    {taxed_ore}{silks}{furs}{gems}
    intended buy-silk0 sell-silk0
    """)
    == expected
}
