// An economy as the search sees it: each action's best trades, and who makes and takes each item.
import big { Integer }
import ./batches
import ./economy { Economy }
import ./judge
import ./ledger
import ./meaning { is_offered }
import ./rounding { Batch }
import ./trade { ActionId, ItemId, Trade }
import ./valuation

pub data Offer {
  trades: List<Trade> = [],
  best_case: List<Trade> = [],  // fewer trades, which are at least as good
  needs: List<ItemId> = [],     // every one of the trades uses these up
  takes: List<ItemId> = [],     // some of them do
  makes: List<ItemId> = [],     // some of them leave the player with more
}

pub fn Offer.new(game: Economy, action: ActionId, max_batch: Batch) -> Offer {
  claim if succeeds {
    every deal in result.trades { deal.action == action and is_offered(game, deal, max_batch) }
  }

  trades = batches.best_trades(game, action, batches.sizes_tried(game.actions[action], max_batch))
  items = ledger.items_in(trades)
  Offer {
    needs: items.filter(item => trades.all(deal => deal.net(item) < 0)),
    takes: items.filter(item => trades.any(deal => deal.net(item) < 0)),
    makes: items.filter(item => trades.any(deal => deal.net(item) > 0)),
    best_case: if batches.best_case(trades) is some(deal) { [deal] } else { trades },
    trades,
  }
}

pub type Market {
  pub readonly offers: List<Offer>,
  pub readonly makers: List<List<ActionId>>,
  pub readonly takers: List<List<ActionId>>,
  values: List<Integer>,
  // Whether each action can profit at those values. Every leak uses one that can.
  pub readonly is_suspect: List<Bool>,
}

pub fn Market.new(game: Economy, max_batch: Batch) -> Market {
  offers = List.filled_by(game.actions.size, action => Offer(game, action, max_batch))
  var shops = Market {
    offers: List.filled(offers.size, Offer {}),
    makers: List.filled(game.items.size, List<ActionId>()),
    takers: List.filled(game.items.size, List<ActionId>()),
    values: valuation.guess_values(offers.flat_map(offer => offer.trades), game.items.size),
    is_suspect: List.filled(offers.size, false),
  }

  for action, offer in take offers { shops.set_offer(action, offer) }
  shops
}

pub fn Market.set_offer(edit self, action: ActionId, take offer: Offer) {
  for item in @offers[action].makes { @makers[item].retain(other => other != action) }
  for item in @offers[action].takes { @takers[item].retain(other => other != action) }
  for item in offer.makes { @makers[item].push(action) }
  for item in offer.takes { @takers[item].push(action) }
  @is_suspect[action] = offer.trades.any(deal => valuation.profits(deal, @values))
  @offers[action] = offer
}

pub fn Market.suspects(self) -> List<ActionId> {
  List.filled_by(@offers.size, action => ActionId(action)).filter(action => @is_suspect[action])
}

// Whether some loop of these actions gains. Most sets lose even in their best case, which is much
// quicker to judge.
pub fn Market.leaks(self, actions: [ActionId]) -> Bool {
  actions.any(action => @is_suspect[action])
    and judge.find_leak(actions.flat_map(action => @offers[action].best_case)) is not none
    and judge.find_leak(actions.flat_map(action => @offers[action].trades)) is not none
}
