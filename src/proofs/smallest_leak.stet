// Facts about a leak that can't spare any of its steps, which the search relies on. It has no code.
import ../batches { covers, is_as_good }
import ../ledger { Run, Step, change, gains }
import ../market { Market, lists }
import ../trade { ActionId, Flow, ItemId, Trade }
import ./weights { weight, weighted_change }

pub spec fn plays(steps: [Step], action: ActionId) -> Bool {
  any step in steps { step.trade.action == action }
}

pub spec fn plays_all(steps: [Step], actions: [ActionId]) -> Bool {
  every action in actions { plays(steps, action) }
}

pub spec fn plays_only(steps: [Step], actions: [ActionId]) -> Bool {
  every step in steps { actions.has(step.trade.action) }
}

// The step is no better than one of its action's best trades, and uses up only what they do.
pub spec fn is_listed(shops: Market, step: Step) -> Bool {
  shops.offers.get(step.trade.action) is some(offer)
    and covers(offer.trades, step.trade)
    and (every item: ItemId { step.trade.net(item) >= 0 or offer.takes.has(item) })
}

// It leaves out one of the steps, and may play the others any number of times.
spec fn is_part(part: [Step], steps: [Step]) -> Bool {
  (any step in steps { not part.has(step) }) and (every step in part { steps.has(step) })
}

pub spec fn is_smallest_leak(shops: Market, steps: [Step]) -> Bool {
  opaque

  claim if result {
    gains(steps) and (every step in steps { is_listed(shops, step) })
  }

  gains(steps)
    and (every step in steps { is_listed(shops, step) })
    and (every part: Run { not (is_part(part.steps, steps) and gains(part.steps)) })
}

proof fn no_part_gains(shops: Market, steps: [Step], part: Run) {
  require is_smallest_leak(shops, steps), is_part(part.steps, steps)
  claim not gains(part.steps)
}

// Whatever leaks has a smallest leak inside it.
pub proof fn has_a_smallest(shops: Market, steps: [Step], actions: [ActionId]) {
  require shops.allows(steps, actions), gains(steps)
  claim any smallest: Run {
    is_smallest_leak(shops, smallest.steps) and plays_only(smallest.steps, actions)
  }

  better = steps.map(step => forgiven(shops, step))
  prove every step in steps { is_listed(shops, forgiven(shops, step)) } by {
    forgiven_step_is_listed(shops, step)
  }

  prove every item: ItemId { change(better, item) >= change(steps, item) }

  drop_spare_steps(shops, Run { steps: better }, better, actions)
}

// A poor batch can use up an item that none of the best ones do. This lets it off that item.
spec fn forgiven(shops: Market, step: Step) -> Step {
  opaque

  claim result.times == step.times
    and result.trade.action == step.trade.action
    and result.trade.batch == step.trade.batch
  claim every item: ItemId {
    result.trade.net(item)
      == if takes(shops, step, item) { step.trade.net(item) } else { max(step.trade.net(item), 0) }
  }

  flows = step.trade.flows.map(flow => {
    if takes(shops, step, flow.item) or flow.got >= flow.paid {
      flow
    } else {
      Flow { item: flow.item }
    }
  })

  Step { ..step, trade: Trade { ..step.trade, flows } }
}

spec fn takes(shops: Market, step: Step, item: ItemId) -> Bool {
  shops.offers.get(step.trade.action) is some(offer) and offer.takes.has(item)
}

proof fn forgiven_step_is_listed(shops: Market, step: Step) {
  require step.trade.action < shops.offers.size,
    covers(shops.offers[step.trade.action].trades, step.trade)
  claim is_listed(shops, forgiven(shops, step))
}

// A part can be longer than the whole, so what shrinks is the list of the steps that it may use.
proof fn drop_spare_steps(shops: Market, run: Run, usable: [Step], actions: [ActionId]) {
  spec steps = run.steps

  require gains(steps), plays_only(steps, actions), every step in steps { is_listed(shops, step) }
  require every step in steps { usable.has(step) }
  decreases usable.size

  claim any smallest: Run {
    is_smallest_leak(shops, smallest.steps) and plays_only(smallest.steps, actions)
  }

  prove every part: Run {
    if is_part(part.steps, steps) and gains(part.steps) {
      any smallest: Run {
        is_smallest_leak(shops, smallest.steps) and plays_only(smallest.steps, actions)
      }
    }
  } by {
    drop_spare_steps(shops, part, usable.filter(step => part.steps.has(step)), actions)
  }

  // If no part gains, these steps are the smallest leak themselves.
  prove is_smallest_leak(shops, steps)
    or (any part: Run { is_part(part.steps, steps) and gains(part.steps) })
}

// An action that isn't chosen is among those that `index` lists for the item.
pub spec fn rest_is_in(
  index: [List<ActionId>],
  item: ItemId,
  steps: [Step],
  chosen: [ActionId],
) -> Bool {
  any step in steps {
    not chosen.has(step.trade.action) and lists(index, item, step.trade.action)
  }
}

// One of the actions uses the item up, and none of them makes it.
pub spec fn is_missing(shops: Market, chosen: [ActionId], item: ItemId) -> Bool {
  (any action in chosen {
    shops.offers.get(action) is some(offer) and offer.needs.has(item)
  })
    and (every action in chosen {
      shops.offers.get(action) is some(offer) and not offer.makes.has(item)
    })
}

pub proof fn the_rest_makes_what_is_missing(
  shops: Market,
  steps: [Step],
  chosen: [ActionId],
  item: ItemId,
) {
  require is_smallest_leak(shops, steps), plays_all(steps, chosen), is_missing(shops, chosen, item)
  claim rest_is_in(shops.makers, item, steps, chosen)

  prove every step in steps { follows_its_offer(shops, step, item) }

  signs_add_up(steps, item)
}

// The chosen actions are short of the item, and the rest have it to spare.
pub spec fn flows_in(shops: Market, steps: [Step], chosen: [ActionId], item: ItemId) -> Bool {
  (any action in chosen {
    shops.offers.get(action) is some(offer) and offer.takes.has(item)
  }) and rest_is_in(shops.makers, item, steps, chosen)
}

pub spec fn flows_out(shops: Market, steps: [Step], chosen: [ActionId], item: ItemId) -> Bool {
  (any action in chosen {
    shops.offers.get(action) is some(offer) and offer.makes.has(item)
  }) and rest_is_in(shops.takers, item, steps, chosen)
}

// Neither part leaks alone, so each is short of an item that the other has to spare.
pub proof fn the_parts_swap_two_items(shops: Market, steps: [Step], chosen: [ActionId]) {
  require is_smallest_leak(shops, steps), plays_all(steps, chosen)
  require chosen.size > 0, not plays_only(steps, chosen)
  claim any taken: ItemId {
    any made: ItemId {
      taken != made
        and flows_in(shops, steps, chosen, taken)
        and flows_out(shops, steps, chosen, made)
    }
  }

  ours = steps.filter(step => chosen.has(step.trade.action))
  rest = steps.filter(step => not chosen.has(step.trade.action))
  prove plays(steps, chosen[0])

  // Each part has a step, so the other is smaller than the whole.
  prove is_part(ours, steps) and is_part(rest, steps)

  // So neither gains.
  no_part_gains(shops, steps, Run { steps: ours })
  no_part_gains(shops, steps, Run { steps: rest })
  prove every item: ItemId {
    change(steps, item) == change(ours, item) + change(rest, item)
  }

  // If one part were short of nothing, it would break even, and the other would leak alone.
  prove (any item: ItemId { change(ours, item) < 0 })
    and (any item: ItemId { change(rest, item) < 0 })
  prove every item: ItemId {
    if change(ours, item) < 0 { flows_in(shops, steps, chosen, item) }
  } by {
    a_change_is_listed(shops, ours, item)
    a_change_is_listed(shops, rest, item)
  }

  prove every item: ItemId {
    if change(rest, item) < 0 { flows_out(shops, steps, chosen, item) }
  } by {
    a_change_is_listed(shops, ours, item)
    a_change_is_listed(shops, rest, item)
  }
}

proof fn a_change_is_listed(shops: Market, steps: [Step], item: ItemId) {
  require every step in steps { is_listed(shops, step) }
  claim if change(steps, item) > 0 {
    any step in steps {
      shops.offers[step.trade.action].makes.has(item)
        and lists(shops.makers, item, step.trade.action)
    }
  }

  claim if change(steps, item) < 0 {
    any step in steps {
      shops.offers[step.trade.action].takes.has(item)
        and lists(shops.takers, item, step.trade.action)
    }
  }

  signs_add_up(steps, item)
}

spec fn follows_its_offer(shops: Market, step: Step, item: ItemId) -> Bool {
  offer = shops.offers.get(step.trade.action) else return false
  net = step.trade.net(item)
  (net < 0 or not offer.needs.has(item))
    and (net <= 0 or (offer.makes.has(item) and lists(shops.makers, item, step.trade.action)))
    and (net >= 0 or (offer.takes.has(item) and lists(shops.takers, item, step.trade.action)))
}

proof fn signs_add_up(steps: [Step], item: ItemId) {
  claim if steps.all(step => step.trade.net(item) >= 0) { change(steps, item) >= 0 }
  claim if steps.all(step => step.trade.net(item) <= 0) {
    change(steps, item) <= 0
      and (change(steps, item) < 0 or steps.all(step => step.trade.net(item) == 0))
  }

  if steps.size > 0 { signs_add_up(steps[..steps.size - 1], item) }
}

pub spec fn moves_only(shops: Market, chosen: [ActionId], taken: [ItemId], made: [ItemId]) -> Bool {
  every action in chosen {
    action < shops.offers.size
      and (every item in shops.offers[action].takes { taken.has(item) })
      and (every item in shops.offers[action].makes { made.has(item) })
  }
}

// If the chosen actions passed fewer items than there are of them, some could stand in for the
// others, and the leak wouldn't be a smallest one.
pub proof fn a_part_passes_enough_items(
  shops: Market,
  steps: [Step],
  chosen: [ActionId],
  taken: [ItemId],
  made: [ItemId],
  ignored: [ItemId],
) {
  require is_smallest_leak(shops, steps), plays_all(steps, chosen), not plays_only(steps, chosen)
  require chosen.all_distinct(action => action), moves_only(shops, chosen, taken, made)
  require ignored.size < chosen.size,
    every item in taken { ignored.has(item) or not made.has(item) }

  spec has_another = (any item in taken {
    not ignored.has(item) and rest_is_in(shops.makers, item, steps, chosen)
  })
    or (any item in made {
      not ignored.has(item) and rest_is_in(shops.takers, item, steps, chosen)
    })

  claim has_another

  if not has_another {
    shift = weights.canceling(steps, shops.offers.size, chosen, ignored)
    weights.more_actions_than_items_cancel(steps, shops.offers.size, chosen, ignored)
    prove every item: ItemId { is_spared(steps, shift, item) } by {
      if not ignored.has(item) {
        an_open_end_is_spared(shops, steps, chosen, taken, made, shift, item)
      }
    }

    no_shift_is_harmless(shops, steps, shift)
  }
}

// Shifting the steps' counts by these weights can't leave the player short of the item.
spec fn is_spared(steps: [Step], shift: [Int], item: ItemId) -> Bool {
  weighted_change(steps, shift, item) == 0 or (every step in steps { step.trade.net(item) >= 0 })
}

proof fn an_open_end_is_spared(
  shops: Market,
  steps: [Step],
  chosen: [ActionId],
  taken: [ItemId],
  made: [ItemId],
  shift: [Int],
  item: ItemId,
) {
  require is_smallest_leak(shops, steps), moves_only(shops, chosen, taken, made)
  require every action: ActionId { chosen.has(action) or weight(shift, action) == 0 }
  require not (taken.has(item)
    and (made.has(item) or rest_is_in(shops.makers, item, steps, chosen)))
  require not (made.has(item) and rest_is_in(shops.takers, item, steps, chosen))
  claim is_spared(steps, shift, item)

  prove every step in steps { follows_its_offer(shops, step, item) }

  signs_add_up(steps, item)
}

// If a shift spares every item, and leaves one of the actions alone, it leaves them all alone.
proof fn no_shift_is_harmless(shops: Market, steps: [Step], shift: [Int]) {
  require is_smallest_leak(shops, steps), every item: ItemId { is_spared(steps, shift, item) }
  require any step in steps { weight(shift, step.trade.action) == 0 }
  claim every step in steps { weight(shift, step.trade.action) == 0 }

  back = weights.blend(shops.offers.size, 0, -1, shift, 0, [])
  prove every item: ItemId {
    weighted_change(steps, back, item) == -weighted_change(steps, shift, item)
  } by {
    weights.blends_add_up(steps, shops.offers.size, 0, -1, shift, 0, [], item)
  }

  what_is_left_breaks_even(shops, steps, shift)
  what_is_left_breaks_even(shops, steps, back)
}

spec fn heaviest(steps: [Step], shift: [Int]) -> Int {
  claim result >= 0 and (every step in steps { weight(shift, step.trade.action) <= result })
  claim result == 0 or (any step in steps { weight(shift, step.trade.action) == result })

  last = steps.last() else return 0
  max(heaviest(steps[..steps.size - 1], shift), weight(shift, last.trade.action))
}

// Play the leak as many times as the heaviest weight, and take the shift away. That drops a step
// and is short of nothing, so it can't have more of anything either.
proof fn what_is_left_breaks_even(shops: Market, steps: [Step], shift: [Int]) {
  require is_smallest_leak(shops, steps), every item: ItemId { is_spared(steps, shift, item) }
  require any step in steps { weight(shift, step.trade.action) == 0 }

  spec most = heaviest(steps, shift)
  claim every item: ItemId {
    weighted_change(steps, shift, item) == most * change(steps, item)
  }

  counts = weights.blend(shops.offers.size, most, -1, shift, 0, [])
  left = weights.repeated(steps, counts)
  prove every item: ItemId {
    change(left, item) == most * change(steps, item) - weighted_change(steps, shift, item)
      and change(left, item) >= 0
  } by {
    weights.repeats_add_up(steps, counts, item)
    weights.blends_add_up(steps, shops.offers.size, most, -1, shift, 0, [], item)
  }

  no_part_gains(shops, steps, Run { steps: left })
}
