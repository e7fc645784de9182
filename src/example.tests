import ./market { Market }
import ./parse { parse_economy }
import ./samples
import ./script
import ./search

fn example_for(actions: Str) -> Text {
  game = parse_economy("items gold ore bar\n{actions}")
  replay = small_example(game, List.filled_by(game.actions.size, action => ActionId(action)), 1000)
  replay.steps.map(step => script.write_step(game, step)).join(" ")
}

test "an example has the smallest batches that leak" {
  expect example_for(
    "shop buy\npay 2.7 gold, round floor\nget 1 ore\nshop sell\npay 1 ore\nget 2.01 gold, round floor"
  ) == "buy:1x100 sell:100"
}

test "an example has few repeats, and starts from the currency" {
  actions = """
    shop sell
      pay 1 bar
      get 3,000 gold
    recipe smelt
      pay 3 ore
      get 1 bar
    shop buy
      pay 997 gold
      get 1 ore
    """
  expect example_for(actions) == "buy:1x3 smelt:1 sell:1"
}

test "a leak that needs very many repeats is still shown" {
  actions = """
    shop buy
      pay 1,000,000,000,001 gold
      get 1,000,000,000,000 ore
    shop sell
      pay 618,033,988,749 ore
      get 618,033,988,750 gold
    """
  expect example_for(actions).starts_with("buy:1x")
}

test "every printed example gains when it's played a transaction at a time" (seed: u32) {
  game = samples.random_economy(seed)
  for actions in search.leaking_loops(Market(game, 4), 5) {
    replay = small_example(game, actions, 4)
    var start = List.filled(game.items.size, 0)
    for account in replay.accounts {
      start[account.item] = account.held[0].to_int() else panic("it's small")
    }

    var held = copy start
    for shown in replay.steps {
      step = script.read_step(game, script.write_step(game, shown))
      smallest = game.actions[step.trade.action].batches?.smallest else 1
      expect step == shown and (step.trade.batch <= 4 or step.trade.batch == smallest)
      for _ in 0..(step.times.to_int() else panic("it's small")) {
        for flow in step.trade.flows {
          expect held[flow.item] >= flow.paid
          held[flow.item] += flow.got - flow.paid
        }
      }
    }

    expect Set.of(replay.steps.map(step => step.trade.action)) == Set.of(actions)
    expect held != start
    for item, amount in held { expect amount >= start[item] }
  }
}
