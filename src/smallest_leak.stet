// Facts about a leak that can't spare any of its steps, which the search relies on. It has no code.
import ./batches { covers, is_as_good }
import ./ledger { Run, Step, change, gains }
import ./market { Market, lists }
import ./trade { ActionId, Flow, ItemId, Trade }

pub spec fn plays(steps: [Step], action: ActionId) -> Bool {
  any step in steps { step.trade.action == action }
}

pub spec fn plays_all(steps: [Step], actions: [ActionId]) -> Bool {
  every action in actions { plays(steps, action) }
}

pub spec fn plays_only(steps: [Step], actions: [ActionId]) -> Bool {
  every step in steps { actions.has(step.trade.action) }
}

// The step is no better than one of its action's best trades, and uses up only what they do.
pub spec fn is_listed(shops: Market, step: Step) -> Bool {
  shops.offers.get(step.trade.action) is some(offer)
    and covers(offer.trades, step.trade)
    and (every item: ItemId { step.trade.net(item) >= 0 or offer.takes.has(item) })
}

spec fn is_part(part: [Step], steps: [Step]) -> Bool {
  part.size < steps.size and (every step in part { steps.has(step) })
}

pub spec fn is_smallest_leak(shops: Market, steps: [Step]) -> Bool {
  opaque

  claim if result {
    gains(steps) and (every step in steps { is_listed(shops, step) })
  }

  gains(steps)
    and (every step in steps { is_listed(shops, step) })
    and (every part: Run { not (is_part(part.steps, steps) and gains(part.steps)) })
}

proof fn no_part_gains(shops: Market, steps: [Step], part: Run) {
  require is_smallest_leak(shops, steps), is_part(part.steps, steps)
  claim not gains(part.steps) by { unfold is_smallest_leak(shops, steps) 1 }
}

// Whatever leaks has a smallest leak inside it.
pub proof fn has_a_smallest(shops: Market, steps: [Step], actions: [ActionId]) {
  require shops.allows(steps, actions), gains(steps)
  claim any smallest: Run {
    is_smallest_leak(shops, smallest.steps) and plays_only(smallest.steps, actions)
  }

  better = steps.map(step => forgiven(shops, step))
  prove every step in steps { is_listed(shops, forgiven(shops, step)) } by {
    forgiven_step_is_listed(shops, step)
  }

  prove every item: ItemId { change(better, item) >= change(steps, item) }

  drop_spare_steps(shops, Run { steps: better }, actions)
}

// A poor batch can use up an item that none of the best ones do. This lets it off that item.
spec fn forgiven(shops: Market, step: Step) -> Step {
  opaque

  claim result.times == step.times
    and result.trade.action == step.trade.action
    and result.trade.batch == step.trade.batch
  claim every item: ItemId {
    result.trade.net(item)
      == if takes(shops, step, item) { step.trade.net(item) } else { max(step.trade.net(item), 0) }
  }

  flows = step.trade.flows.map(flow => {
    if takes(shops, step, flow.item) or flow.got >= flow.paid {
      flow
    } else {
      Flow { item: flow.item }
    }
  })

  Step { ..step, trade: Trade { ..step.trade, flows } }
}

spec fn takes(shops: Market, step: Step, item: ItemId) -> Bool {
  shops.offers.get(step.trade.action) is some(offer) and offer.takes.has(item)
}

proof fn forgiven_step_is_listed(shops: Market, step: Step) {
  require step.trade.action < shops.offers.size,
    covers(shops.offers[step.trade.action].trades, step.trade)
  claim is_listed(shops, forgiven(shops, step))
}

proof fn drop_spare_steps(shops: Market, run: Run, actions: [ActionId]) {
  spec steps = run.steps

  require gains(steps), plays_only(steps, actions), every step in steps { is_listed(shops, step) }
  decreases steps.size

  claim any smallest: Run {
    is_smallest_leak(shops, smallest.steps) and plays_only(smallest.steps, actions)
  }

  prove every part: Run {
    if is_part(part.steps, steps) and gains(part.steps) {
      any smallest: Run {
        is_smallest_leak(shops, smallest.steps) and plays_only(smallest.steps, actions)
      }
    }
  } by {
    drop_spare_steps(shops, part, actions)
  }

  // If no part gains, these steps are the smallest leak themselves.
  prove is_smallest_leak(shops, steps)
      or (any part: Run { is_part(part.steps, steps) and gains(part.steps) }) by {
    unfold is_smallest_leak(shops, steps) 1
  }
}

// An action that isn't chosen is among those that `index` lists for the item.
pub spec fn rest_is_in(
  index: [List<ActionId>],
  item: ItemId,
  steps: [Step],
  chosen: [ActionId],
) -> Bool {
  any step in steps {
    not chosen.has(step.trade.action) and lists(index, item, step.trade.action)
  }
}

// One of the actions uses the item up, and none of them makes it.
pub spec fn is_missing(shops: Market, chosen: [ActionId], item: ItemId) -> Bool {
  (any action in chosen {
    shops.offers.get(action) is some(offer) and offer.needs.has(item)
  })
    and (every action in chosen {
      shops.offers.get(action) is some(offer) and not offer.makes.has(item)
    })
}

pub proof fn the_rest_makes_what_is_missing(
  shops: Market,
  steps: [Step],
  chosen: [ActionId],
  item: ItemId,
) {
  require is_smallest_leak(shops, steps), plays_all(steps, chosen), is_missing(shops, chosen, item)
  claim rest_is_in(shops.makers, item, steps, chosen)

  prove every step in steps { follows_its_offer(shops, step, item) }

  signs_add_up(steps, item)
}

// The chosen actions are short of the item, and the rest have it to spare.
pub spec fn flows_in(shops: Market, steps: [Step], chosen: [ActionId], item: ItemId) -> Bool {
  (any action in chosen {
    shops.offers.get(action) is some(offer) and offer.takes.has(item)
  }) and rest_is_in(shops.makers, item, steps, chosen)
}

pub spec fn flows_out(shops: Market, steps: [Step], chosen: [ActionId], item: ItemId) -> Bool {
  (any action in chosen {
    shops.offers.get(action) is some(offer) and offer.makes.has(item)
  }) and rest_is_in(shops.takers, item, steps, chosen)
}

// Neither part leaks alone, so each is short of an item that the other has to spare.
pub proof fn the_parts_swap_two_items(shops: Market, steps: [Step], chosen: [ActionId]) {
  require is_smallest_leak(shops, steps), plays_all(steps, chosen)
  require chosen.size > 0, not plays_only(steps, chosen)
  claim any taken: ItemId {
    any made: ItemId {
      taken != made
        and flows_in(shops, steps, chosen, taken)
        and flows_out(shops, steps, chosen, made)
    }
  }

  ours = steps.filter(step => chosen.has(step.trade.action))
  rest = steps.filter(step => not chosen.has(step.trade.action))
  prove plays(steps, chosen[0])

  // Each part has a step, so the other is smaller than the whole.
  prove is_part(ours, steps) and is_part(rest, steps)
  no_part_gains(shops, steps, Run { steps: ours })
  no_part_gains(shops, steps, Run { steps: rest })
  prove every item: ItemId {
    change(steps, item) == change(ours, item) + change(rest, item)
  }

  // If one part were short of nothing, it would break even, and the other would leak alone.
  prove (any item: ItemId { change(ours, item) < 0 })
    and (any item: ItemId { change(rest, item) < 0 })
  prove every item: ItemId {
    if change(ours, item) < 0 { flows_in(shops, steps, chosen, item) }
  } by {
    a_change_is_listed(shops, ours, item)
    a_change_is_listed(shops, rest, item)
  }

  prove every item: ItemId {
    if change(rest, item) < 0 { flows_out(shops, steps, chosen, item) }
  } by {
    a_change_is_listed(shops, ours, item)
    a_change_is_listed(shops, rest, item)
  }
}

proof fn a_change_is_listed(shops: Market, steps: [Step], item: ItemId) {
  require every step in steps { is_listed(shops, step) }
  claim if change(steps, item) > 0 {
    any step in steps {
      shops.offers[step.trade.action].makes.has(item)
        and lists(shops.makers, item, step.trade.action)
    }
  }

  claim if change(steps, item) < 0 {
    any step in steps {
      shops.offers[step.trade.action].takes.has(item)
        and lists(shops.takers, item, step.trade.action)
    }
  }

  signs_add_up(steps, item)
}

spec fn follows_its_offer(shops: Market, step: Step, item: ItemId) -> Bool {
  offer = shops.offers.get(step.trade.action) else return false
  net = step.trade.net(item)
  (net < 0 or not offer.needs.has(item))
    and (net <= 0 or (offer.makes.has(item) and lists(shops.makers, item, step.trade.action)))
    and (net >= 0 or (offer.takes.has(item) and lists(shops.takers, item, step.trade.action)))
}

proof fn signs_add_up(steps: [Step], item: ItemId) {
  claim if steps.all(step => step.trade.net(item) >= 0) { change(steps, item) >= 0 }
  claim if steps.all(step => step.trade.net(item) <= 0) {
    change(steps, item) <= 0
      and (change(steps, item) < 0 or steps.all(step => step.trade.net(item) == 0))
  }

  if steps.size > 0 { signs_add_up(steps[..steps.size - 1], item) }
}
