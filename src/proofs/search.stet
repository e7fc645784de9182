// Terms and lemmas for the proof that the search misses no leak.
part of search

spec fn Search.bars(self, action: ActionId) -> Bool { @is_barred.get(action) is some(true) }

spec fn Search.bars_none(self) -> Bool {
  every action: ActionId { not @bars(action) }
}

// The steps play all of some loop's actions.
pub spec fn extends_one(steps: [Step], loops: [Loop]) -> Bool {
  any actions in loops { plays_all(steps, actions) }
}

// No action is chosen twice, or can be.
spec fn Search.is_in_order(self) -> Bool {
  @chosen.all_distinct(action => action) and (every action in @chosen { @bars(action) })
}

// The chosen actions can still grow into those that the steps play.
spec fn Search.can_reach(self, steps: [Step]) -> Bool {
  plays_all(steps, @chosen)
    and (every step in steps {
      @chosen.has(step.trade.action) or not @bars(step.trade.action)
    })
}

spec fn Search.has_found(self, steps: [Step]) -> Bool {
  any leak in @found + @given { plays_all(steps, leak) }
}

// Nothing that was found earlier has been forgotten.
spec fn Search.follows(self, earlier: Search) -> Bool {
  @max_length == earlier.max_length
    and @given == earlier.given
    and (every leak in earlier.found { @found.has(leak) })
}

spec fn Search.adds_only_leaks(self, earlier: Search, shops: Market) -> Bool {
  every leak in @found { earlier.found.has(leak) or shops.is_real_leak(leak) }
}

spec fn Search.is_smallest(self, actions: [ActionId]) -> Bool {
  every leak in @found + @given { leak.size >= actions.size or not is_inside(leak, actions) }
}

spec fn Search.bars_also(self, earlier: Search, tried: [ActionId]) -> Bool {
  @is_barred.size == earlier.is_barred.size
    and (every action: ActionId { @bars(action) == (earlier.bars(action) or tried.has(action)) })
    and (every action in tried { not earlier.bars(action) })
}

spec fn Search.is_looking_for(self, shops: Market, steps: [Step]) -> Bool {
  @is_in_order() and is_wanted(shops, steps, @max_length) and @can_reach(steps)
}

// One of the lead's actions is in the steps, and isn't chosen yet.
spec fn Lead.reaches(self, shops: Market, steps: [Step], chosen: [ActionId]) -> Bool {
  (any item in @makers_of { rest_is_in(shops.makers, item, steps, chosen) })
    or (any item in @takers_of { rest_is_in(shops.takers, item, steps, chosen) })
}

// The chosen actions are some of a smallest leak's, but not all.
spec fn is_unfinished(shops: Market, steps: [Step], chosen: [ActionId]) -> Bool {
  is_smallest_leak(shops, steps)
    and chosen.size > 0
    and chosen.all_distinct(action => action)
    and plays_all(steps, chosen)
    and not plays_only(steps, chosen)
}

spec fn has_next(candidates: [ActionId], steps: [Step], chosen: [ActionId]) -> Bool {
  any action in candidates { plays(steps, action) and not chosen.has(action) }
}

proof fn has_a_smallest(search: Search, leak: Loop) {
  require (search.found + search.given).has(leak)
  decreases leak.size
  claim any kept in search.found + search.given {
    search.is_smallest(kept) and is_inside(kept, leak)
  }

  if (search.found + search.given).first_where(
    other => other.size < leak.size and is_inside(other, leak)
  ) is some(smaller) {
    has_a_smallest(search, smaller)
  }
}

proof fn starts_from_a_suspect(shops: Market, steps: [Step]) {
  require is_smallest_leak(shops, steps)
  claim any step in steps { shops.is_suspect.get(step.trade.action) is some(true) }

  market.every_leak_has_a_suspect(shops, steps, steps.map(step => step.trade.action))
}

proof fn has_room(steps: [Step], chosen: [ActionId], actions: [ActionId]) {
  require chosen.all_distinct(action => action), plays_all(steps, chosen)
  require plays_only(steps, actions), not plays_only(steps, chosen)
  claim chosen.size < actions.size

  pigeonhole(chosen, action => action, actions)
}
