// An economy as the search sees it: each action's best trades, and who makes and takes each item.
import ./batches
import ./economy { Economy }
import ./ledger
import ./rounding { Batch }
import ./trade { ActionId, ItemId, Trade }

pub data Offer {
  trades: List<Trade>,
  needs: List<ItemId>,  // every one of the trades uses these up
  takes: List<ItemId>,  // some of them do
  makes: List<ItemId>,  // some of them leave the player with more
}

pub fn Offer.new(game: Economy, action: ActionId, max_batch: Batch) -> Offer {
  trades = batches.best_trades(game, action, batches.sizes_tried(game.actions[action], max_batch))
  items = ledger.items_in(trades)
  Offer {
    needs: items.filter(item => trades.all(deal => deal.net(item) < 0)),
    takes: items.filter(item => trades.any(deal => deal.net(item) < 0)),
    makes: items.filter(item => trades.any(deal => deal.net(item) > 0)),
    trades,
  }
}

pub data Market {
  offers: List<Frozen<Offer>>,
  makers: List<List<ActionId>>,
  takers: List<List<ActionId>>,
}

pub fn Market.new(game: Economy, max_batch: Batch) -> Market {
  offers = List.filled_by(game.actions.size, action => Frozen.of(Offer(game, action, max_batch)))
  Market.of(offers, game.items.size)
}

pub fn Market.of(take offers: List<Frozen<Offer>>, item_count: Size) -> Market {
  var makers = List.filled(item_count, List<ActionId>())
  var takers = List.filled(item_count, List<ActionId>())
  for action, offer in offers {
    for item in offer.makes { makers[item].push(action) }
    for item in offer.takes { takers[item].push(action) }
  }

  Market { offers, makers, takers }
}

pub fn Market.trades(self, actions: [ActionId]) -> List<Trade> {
  actions.flat_map(action => @offers[action].trades)
}
