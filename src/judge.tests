import ./economy { Economy }
import ./parse { parse_economy }

fn arrows() -> Economy {
  parse_economy("""
    items gold arrow
    shop buy
      pay 2.7 gold, round floor
      get 1 arrow
    shop sell
      pay 1 arrow
      get 2.5 gold, round floor
    """)
}

test "the same two actions leak or not, depending on the batches" {
  game = arrows()
  expect find_leak([game.trade(0, 1), game.trade(1, 1)]) is none
  expect find_leak([game.trade(0, 2), game.trade(1, 2)]) is none
  expect find_leak([game.trade(0, 1), game.trade(1, 2)]) is not none
  expect find_leak([]) is none
}

fn price(item: ItemId, value: Int) -> Price { Price { item, value: Integer.from_int(value) } }

test "the check refuses prices that allow a profit, are 0 or leave an item out" {
  trades = [arrows().trade(0, 1)]
  expect are_fair([price(0, 1), price(1, 2)], trades)
  expect not are_fair([price(0, 1), price(1, 3)], trades)
  expect not are_fair([price(0, 1), price(1, 0)], trades)
  expect not are_fair([price(0, 1)], trades)
}
