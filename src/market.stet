// An economy as the search sees it: each action's best trades, and who makes and takes each item.
part proofs/market

import ./batches { covers }
import ./economy { Economy }
import ./judge { Price, are_fair, is_fair }
import ./ledger { Run, Step, gains }
import ./meaning { can_leak, is_loop_of, is_offered }
import ./rounding { Batch }
import ./trade { ActionId, ItemId, Trade }
import ./valuation { Valuation }

pub type Offer {
  pub readonly trades: List<Trade> = [],
  pub readonly best_case: List<Trade> = [],  // fewer trades, which are at least as good
  pub readonly needs: List<ItemId> = [],     // every one of the trades uses these up
  pub readonly takes: List<ItemId> = [],     // some of them do
  pub readonly makes: List<ItemId> = [],     // some of them leave the player with more
}
  claim every deal in @trades {
    covers(@best_case, deal) and deal.flows.all_distinct(flow => flow.item)
  }
  claim every deal in @trades {
    every item: ItemId {
      (deal.net(item) < 0 or not @needs.has(item))
        and (deal.net(item) >= 0 or @takes.has(item))
        and (deal.net(item) <= 0 or @makes.has(item))
    }
  }

// It has a trade that's as good as any that the action offers.
pub spec fn Offer.stands_for(self, game: Economy, action: ActionId, max_batch: Batch) -> Bool {
  every deal: Trade {
    if deal.action == action and is_offered(game, deal, max_batch) { covers(@trades, deal) }
  }
}

pub fn Offer.new(game: Economy, action: ActionId, max_batch: Batch) -> Offer {
  claim if succeeds {
    every deal in result.trades { deal.action == action and is_offered(game, deal, max_batch) }
  }

  claim if succeeds { result.stands_for(game, action, max_batch) }

  trades = batches.best_trades(game, action, batches.sizes_tried(game.actions[action], max_batch))
  items = ledger.items_in(trades)
  Offer {
    needs: items.filter(item => trades.all(deal => deal.net(item) < 0)),
    takes: items.filter(item => trades.any(deal => deal.net(item) < 0)),
    makes: items.filter(item => trades.any(deal => deal.net(item) > 0)),
    best_case: if batches.best_case(trades) is some(deal) { [deal] } else { trades },
    trades,
  }
}

pub fn Offer.is_fair_at(self, prices: [Price]) -> Bool {
  are_fair(prices, @best_case) or are_fair(prices, @trades)
}

pub type Market {
  pub readonly offers: List<Offer>,
  pub readonly makers: List<List<ActionId>>,
  pub readonly takers: List<List<ActionId>>,
  values: Valuation,
  // Whether each action can profit at those values. Every leak uses one that can.
  pub readonly is_suspect: List<Bool>,
}
  claim @is_suspect.size == @offers.size
  claim every action, offer in @offers {
    @is_suspect[action] or (every deal in offer.trades { is_fair(@values.prices, deal) })
  }
  claim every action, offer in @offers {
    (every item in offer.makes { lists(@makers, item, action) })
      and (every item in offer.takes { lists(@takers, item, action) })
  }

// The action is on the item's list.
pub spec fn lists(index: [List<ActionId>], item: ItemId, action: Int) -> Bool {
  index.get(item) is some(actions) and (any each in actions { each == action })
}

pub spec fn Market.stands_for(self, game: Economy, max_batch: Batch) -> Bool {
  @offers.size == game.actions.size
    and (every action in 0..@offers.size { @offers[action].stands_for(game, action, max_batch) })
}

// It has no trade that the economy doesn't offer.
pub spec fn Market.keeps_to(self, game: Economy, max_batch: Batch) -> Bool {
  every action, offer in @offers {
    every deal in offer.trades { deal.action == action and is_offered(game, deal, max_batch) }
  }
}

// A player could make this leak, in the economy that the market is from.
pub spec fn Market.is_real_leak(self, actions: [ActionId]) -> Bool {
  every game: Economy {
    every max_batch: Batch {
      if @keeps_to(game, max_batch) { can_leak(game, actions, max_batch) }
    }
  }
}

// Each step is one of these actions, and is no better than one of its best trades.
pub spec fn Market.allows(self, steps: [Step], actions: [ActionId]) -> Bool {
  every step in steps {
    actions.has(step.trade.action)
      and @offers.get(step.trade.action) is some(offer)
      and covers(offer.trades, step.trade)
  }
}

pub fn Market.new(game: Economy, max_batch: Batch) -> Market {
  claim if succeeds {
    result.stands_for(game, max_batch) and result.keeps_to(game, max_batch)
  }

  var offers = List<Offer>()
  for action in 0..game.actions.size {
    invariant offers.size == action
      and (every done in 0..action { offers[done].stands_for(game, done, max_batch) })

    invariant every done, offer in offers {
      every deal in offer.trades { deal.action == done and is_offered(game, deal, max_batch) }
    }

    offers.push(Offer(game, action, max_batch))
  }

  var shops = Market {
    offers: List.filled(offers.size, Offer {}),
    makers: List.filled(game.items.size, List<ActionId>()),
    takers: List.filled(game.items.size, List<ActionId>()),
    values: Valuation(offers.flat_map(offer => offer.trades), game.items.size),
    is_suspect: List.filled(offers.size, false),
  }

  spec all = offers
  for action, offer in take offers {
    invariant shops.offers.size == all.size
      and (every done in 0..action { shops.offers[done] == all[done] })

    shops.set_offer(action, offer)
  }

  shops
}

pub fn Market.set_offer(edit self, action: ActionId, take offer: Offer) {
  claim @offers == (old @offers).with_item_at(action, old offer)

  relist(edit @makers, action, @offers[action].makes, offer.makes)
  relist(edit @takers, action, @offers[action].takes, offer.takes)
  @is_suspect[action] = offer.trades.any(deal => @values.profits(deal))
  @offers[action] = offer
}

// Takes the action off the lists of the items in `before`, and puts it on those in `after`.
fn relist(edit index: List<List<ActionId>>, action: ActionId, before: [ItemId], after: [ItemId]) {
  claim every item in after { lists(index, item, action) }
  claim keeps_others(old index, index, action)

  for item in before { index[item].retain(other => other != action) }

  for item in after { index[item].push(action) }
}

spec fn keeps_others(before: [List<ActionId>], after: [List<ActionId>], action: ActionId) -> Bool {
  before.size == after.size
    and (every item in 0..before.size {
      every other in before[item] { other == action or after[item].has(other) }
    })
}

pub fn Market.suspects(self) -> List<ActionId> {
  claim every action in 0..@offers.size { result.has(action) == @is_suspect[action] }

  List.filled_by(@offers.size, action => ActionId(action)).filter(action => @is_suspect[action])
}

// Whether some loop of these actions gains. Most sets lose even in their best case, which is much
// quicker to judge.
pub fn Market.leaks(self, actions: [ActionId]) -> Bool {
  // Neither shortcut hides a leak.
  claim every run: Run {
    if @allows(run.steps, actions) and gains(run.steps) { result }
  } by {
    every_leak_has_a_suspect(self, run.steps, actions)
    trades_are_covered(self, run.steps, actions)
  }

  claim if result { @is_real_leak(actions) }

  actions.any(action => @is_suspect[action])
    and judge.find_leak(actions.flat_map(action => @offers[action].best_case)) is not none
    and judge.find_leak(actions.flat_map(action => @offers[action].trades)) is not none
}
