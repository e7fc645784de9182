import ./parse { parse_economy }

fn suspects_if_bars_sell_for(price: Int) -> List<ActionId> {
  game = parse_economy("""
    items gold ore bar herb
    shop buy-herb
      pay 9,000,000,000 gold
      get 1 herb
    shop sell-herb
      pay 1 herb
      get 8,000,000,000 gold
    shop buy-ore
      pay 100 gold
      get 1 ore
    recipe smelt
      pay 3 ore
      get 1 bar
    shop sell-bar
      pay 1 bar
      get {price} gold
    """)
  Market(game, 10).suspects()
}

test "a sound economy leaves nothing to search" { expect suspects_if_bars_sell_for(290).is_empty() }

test "points on every purchase still leave nothing to search" {
  var text = "items gold point\nshop redeem\npay 1 point\nget 1 gold\n"
  for at in 1..=200 {
    text.add("items i{at}\nshop buy{at}\npay {100 * at} gold\nget 1 i{at}\nget {at} point\n")
    text.add("shop sell{at}\npay 1 i{at}\nget {90 * at} gold\n")
  }

  expect Market(parse_economy(text), 1).suspects().is_empty()
}

test "a leak has a suspect in it" {
  expect suspects_if_bars_sell_for(301).any(action => action >= 2)
}

test "an action whose best case would overflow is judged on its own batches" {
  game = parse_economy("""
    items gold ore
    shop buy, batch 1..2
      pay 1 ore flat
      get 1 gold, round ceil to 5,000,000,000,000,000,000
    shop sell, batch 1
      pay 4,999,999,999,999,999,999 gold
      get 1 ore
    """)
  shops = Market(game, 2)
  expect batches.best_case(shops.offers[0].trades) is none
  expect shops.leaks([0, 1]) and not shops.leaks([0])
}
