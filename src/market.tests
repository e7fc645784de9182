import ./parse { parse_economy }

fn suspects_if_bars_sell_for(price: Int) -> List<ActionId> {
  game = parse_economy("""
    items gold ore bar herb
    shop buy-herb
      pay 9,000,000,000 gold
      get 1 herb
    shop sell-herb
      pay 1 herb
      get 8,000,000,000 gold
    shop buy-ore
      pay 100 gold
      get 1 ore
    recipe smelt
      pay 3 ore
      get 1 bar
    shop sell-bar
      pay 1 bar
      get {price} gold
    """)
  Market(game, 10).suspects()
}

test "a sound economy leaves nothing to search" { expect suspects_if_bars_sell_for(290).is_empty() }

test "a leak has a suspect in it" {
  expect suspects_if_bars_sell_for(301).any(action => action >= 2)
}
