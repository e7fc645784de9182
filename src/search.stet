// Finds every smallest set of actions that leaks.
//
// It grows a set one action at a time. To stay complete without trying every set, it only needs a
// list of actions of which any smallest leak that contains the set must have one more.
part proofs/search

import ./ledger { Run, Step, gains }
import ./market { Market }
import ./meaning { is_inside }
import ./proofs/smallest_leak {
  is_missing, is_smallest_leak, plays, plays_all, plays_only, rest_is_in,
}
import ./trade { ActionId, ItemId }

// The actions that a loop uses, in order of their ids.
pub type Loop = List<ActionId>

pub type Length = Int where it >= 1

type Search {
  max_length: Length,
  chosen: List<ActionId> = [],
  // An action is barred while it's chosen, and once the sets that add it have been tried.
  is_barred: List<Bool>,
  // The leaks that are known, each under one of its actions.
  known: List<List<Loop>>,
  found: List<Loop> = [],
  given: List<Loop>,  // those that were known from the start
}
  claim every leaks in @known {
    every leak in leaks { @found.has(leak) or @given.has(leak) }
  }

// A leak that the search has to find.
pub spec fn is_wanted(shops: Market, steps: [Step], max_length: Length) -> Bool {
  is_smallest_leak(shops, steps)
    and (any actions: Loop { actions.size <= max_length and plays_only(steps, actions) })
}

pub spec fn has_loop_within(loops: [Loop], actions: [ActionId]) -> Bool {
  any leak in loops { is_inside(leak, actions) }
}

pub spec fn misses_none(loops: [Loop], shops: Market, max_length: Length) -> Bool {
  every actions: Loop {
    every run: Run {
      if actions.size <= max_length and shops.allows(run.steps, actions) and gains(run.steps) {
        has_loop_within(loops, actions)
      }
    }
  }
}

// Returns the leaking loops that have no shorter one inside them, shortest first.
pub fn leaking_loops(shops: Market, max_length: Length) -> List<Loop> {
  claim misses_none(result, shops, max_length)
  claim every leak in result { shops.is_real_leak(leak) }

  var search = Search(shops, max_length, [])
  suspects = shops.suspects()
  prove every run: Run {
    if is_wanted(shops, run.steps, max_length) {
      search.can_reach(run.steps) and has_next(suspects, run.steps, search.chosen)
    }
  } by {
    starts_from_a_suspect(shops, run.steps)
  }

  search.try_each(shops, suspects)

  prove every actions: Loop {
    every run: Run {
      if actions.size <= max_length
          and is_smallest_leak(shops, run.steps)
          and plays_only(run.steps, actions) {
        has_loop_within(search.found, actions)
      }
    }
  }

  prove every actions: Loop {
    every run: Run {
      if actions.size <= max_length and shops.allows(run.steps, actions) and gains(run.steps) {
        has_loop_within(search.found, actions)
      }
    }
  } by {
    smallest_leak.has_a_smallest(shops, run.steps, actions)
  }

  search.smallest_found()
}

// What a change did to a market's actions and leaks.
pub data Effects {
  improved: List<ActionId>,  // the actions that may give the player more than before
  closed: List<Loop>,
  still_open: List<Loop>,
}

// Returns what `leaking_loops` would add to `still_open`. Each of those either uses an improved
// action, or leaked before too, and was left out for having a loop inside it that's now closed.
pub fn new_leaking_loops(shops: Market, effects: Effects, max_length: Length) -> List<Loop> {
  claim every leak in result { shops.is_real_leak(leak) }
  claim every run: Run {
    if is_wanted(shops, run.steps, max_length)
        and (any action in effects.improved { plays(run.steps, action) }) {
      any leak in result + effects.still_open { plays_all(run.steps, leak) }
    }
  }

  claim every run: Run {
    if is_wanted(shops, run.steps, max_length) and extends_one(run.steps, effects.closed) {
      any leak in result + effects.still_open { plays_all(run.steps, leak) }
    }
  }

  var search = Search(shops, max_length, effects.still_open)
  suspects = shops.suspects()
  prove every run: Run {
    if is_wanted(shops, run.steps, max_length) {
      search.can_reach(run.steps) and has_next(suspects, run.steps, search.chosen)
    }
  } by {
    starts_from_a_suspect(shops, run.steps)
  }

  search.try_each(
    shops,
    if suspects.size < effects.improved.size { suspects } else { effects.improved },
  )

  for actions in effects.closed {
    invariant every leak in search.found { shops.is_real_leak(leak) }

    search.try_longer_forms(shops, actions)
  }

  search.smallest_found()
}

fn Search.try_longer_forms(edit self, shops: Market, actions: Loop) {
  proved require @bars_none()
  require actions.size > 0
  claim @adds_only_leaks(old self, shops)
  claim @follows(old self) and @bars_none()
  claim every run: Run {
    if is_wanted(shops, run.steps, @max_length) and plays_all(run.steps, actions) {
      @has_found(run.steps)
    }
  }

  @chosen.clear()
  for at, action in actions {
    invariant @is_in_order()
      and (every other: ActionId {
        @bars(other) == actions[..at].has(other) and @bars(other) == @chosen.has(other)
      })

    @chosen.push_unique(action)
    @is_barred[action] = true
  }

  @try_chosen(shops)
  for action in actions { @is_barred[action] = false }
}

fn Search.new(shops: Market, max_length: Length, given: [Loop]) -> Search {
  claim result.max_length == max_length and result.given == given and result.chosen.is_empty()
  claim result.found.is_empty()
  claim every action: ActionId { not result.bars(action) }

  count = shops.offers.size
  var known = List.filled(count, List<Loop>())
  for leak in given { file_leak(edit known, leak) }

  Search { max_length, is_barred: List.filled(count, false), known, given: copy given }
}

// An exchange can be in hundreds of leaks, so we use the action that has the fewest.
fn file_leak(edit known: List<List<Loop>>, leak: Loop) {
  action = leak.min_by(each => known[each].size) else panic("a leak has an action")
  known[action].push(leak)
}

// A loop can be found before a shorter one that's inside it.
fn Search.smallest_found(self) -> List<Loop> {
  claim every leak in result { @found.has(leak) }
  claim every leak in @found {
    has_loop_within(result, leak) or has_loop_within(@given, leak)
  } by {
    has_a_smallest(self, leak)
  }

  claim every run: Run {
    if @has_found(run.steps) {
      any leak in result + @given { plays_all(run.steps, leak) }
    }
  }

  @found
    .filter(actions => not @knows_leak_in(actions, actions.size - 1))
    .sorted_by(actions => (actions.size, actions[..]))
}

fn Search.knows_leak_in(self, actions: [ActionId], max_size: Int) -> Bool {
  claim if result {
    any leak in @found + @given { leak.size <= max_size and is_inside(leak, actions) }
  }

  actions.any(
    action => @known[action].any(leak => leak.size <= max_size and is_within(leak, actions))
  )
}

pub fn is_within(inner: [ActionId], outer: [ActionId]) -> Bool {
  inner.all(action => outer.has(action))
}

fn Search.try_each(edit self, shops: Market, candidates: [ActionId]) {
  claim @adds_only_leaks(old self, shops)
  claim @follows(old self) and @chosen == old @chosen and @is_barred == old @is_barred
  claim every run: Run {
    if (old self).is_looking_for(shops, run.steps) and has_next(candidates, run.steps, @chosen) {
      @has_found(run.steps)
    }
  }

  var tried = List<ActionId>()
  for at, action in candidates {
    invariant @follows(old self) and @chosen == old @chosen and @bars_also(old self, tried)
    invariant every done in candidates[..at] { @bars(done) }
    invariant every run: Run {
      if (old self).is_looking_for(shops, run.steps) and has_next(tried, run.steps, @chosen) {
        @has_found(run.steps)
      }
    }

    if @is_barred[action] { continue }
    @is_barred[action] = true
    tried.push(action)

    @chosen.push(action)
    @try_chosen(shops)
    _ = @chosen.pop()
  }

  spec after = self
  for at, action in tried {
    invariant every other in 0..@is_barred.size {
      @is_barred[other] == (after.is_barred[other] and not tried[..at].has(other))
    }

    @is_barred[action] = false
  }
}

fn Search.try_chosen(edit self, shops: Market) {
  claim @adds_only_leaks(old self, shops)
  claim @follows(old self) and @chosen == old @chosen and @is_barred == old @is_barred
  claim every run: Run {
    if (old self).is_looking_for(shops, run.steps) and @chosen.size > 0 { @has_found(run.steps) }
  }

  if @knows_leak_in(@chosen, @chosen.size) { return }

  missing = missing_items(shops, @chosen)
  if missing.is_empty() and shops.leaks(@chosen) {
    leak = @chosen.sorted()
    file_leak(edit @known, leak)
    @found.push(leak)
    return
  }

  // So any leak that's wanted has one more action, and there's room for it.
  prove every run: Run {
    if @is_looking_for(shops, run.steps) and @chosen.size > 0 {
      is_unfinished(shops, run.steps, @chosen) and @chosen.size < @max_length
    }
  } by {
    if missing.size > 0 {
      smallest_leak.the_rest_makes_what_is_missing(shops, run.steps, @chosen, missing[0])
    }

    prove every actions: Loop {
      if plays_only(run.steps, actions) { @chosen.size < actions.size }
    } by {
      has_room(run.steps, @chosen, actions)
    }
  }

  if @chosen.size < @max_length { @try_each(shops, next_actions(shops, @chosen, missing)) }
}

// Returns what one of the actions uses up and none of them makes.
fn missing_items(shops: Market, actions: [ActionId]) -> List<ItemId> {
  claim every item in result { is_missing(shops, actions, item) }

  var missing = List<ItemId>()
  for action in actions {
    for item in shops.offers[action].needs {
      if not actions.any(other => shops.offers[other].makes.has(item)) { missing.push_unique(item) }
    }
  }

  missing
}

// Stands for the actions that make one of some items or take one of some others.
data Lead { makers_of: List<ItemId> = [], takers_of: List<ItemId> = [] }

fn Lead.action_count(self, shops: Market) -> Int {
  @makers_of.sum(item => shops.makers[item].size) + @takers_of.sum(item => shops.takers[item].size)
}

fn Lead.actions(self, shops: Market) -> List<ActionId> {
  claim every item in @makers_of {
    every action in shops.makers[item] { result.has(action) }
  }

  claim every item in @takers_of {
    every action in shops.takers[item] { result.has(action) }
  }

  @makers_of.flat_map(item => shops.makers[item]) + @takers_of.flat_map(item => shops.takers[item])
}

// Follows the narrowest lead.
fn next_actions(shops: Market, chosen: [ActionId], missing: [ItemId]) -> List<ActionId> {
  proved require every item in missing { is_missing(shops, chosen, item) }
  claim every run: Run {
    if is_unfinished(shops, run.steps, chosen) { has_next(result, run.steps, chosen) }
  }

  all = leads(shops, chosen, missing)
  lead = all.min_by(each => each.action_count(shops)) else panic("there are at least two leads")
  lead.actions(shops)
}

// Split a smallest leak into the chosen actions and the rest. Neither part leaks alone, so each is
// short of an item that the other has to spare. So each of these leads reaches one of the rest.
fn leads(shops: Market, chosen: [ActionId], missing: [ItemId]) -> List<Lead> {
  proved require every item in missing { is_missing(shops, chosen, item) }
  claim every run: Run {
    if is_unfinished(shops, run.steps, chosen) {
      every lead in result { lead.reaches(shops, run.steps, chosen) }
    }
  } by {
    smallest_leak.the_parts_swap_two_items(shops, run.steps, chosen)
    prove every item in missing { rest_is_in(shops.makers, item, run.steps, chosen) } by {
      smallest_leak.the_rest_makes_what_is_missing(shops, run.steps, chosen, item)
    }
  }

  var taken = List<ItemId>(), made = List<ItemId>()
  for action in chosen {
    for item in shops.offers[action].takes { taken.push_unique(item) }
    for item in shops.offers[action].makes { made.push_unique(item) }
  }

  prove smallest_leak.moves_only(shops, chosen, taken, made)

  var all = missing.map(item => Lead { makers_of: [item] })
  all.push(Lead { makers_of: taken })
  all.push(Lead { takers_of: made })

  // The two parts are short of different items, so looking both ways can ignore any one item.
  // Ignoring the currency keeps every shop from being paired with every other.
  touched = taken + made
  if touched.max_by(item => shops.makers[item].size + shops.takers[item].size) is some(busiest) {
    all.push(Lead {
      makers_of: taken.filter(item => item != busiest),
      takers_of: made.filter(item => item != busiest),
    })
  }

  if open_ends(shops, chosen, taken, made) is some(lead) { all.push(lead) }
  all
}

// An item is passed if one action makes it and another takes it. Any n actions that are part of a
// smallest leak pass at least n items, among themselves or with the rest. So a lead can ignore n -
// 1 items, if those include all that they pass among themselves. This keeps a second currency, such
// as points that every purchase earns, from joining every shop to every other.
fn open_ends(shops: Market, chosen: [ActionId], taken: [ItemId], made: [ItemId]) -> Lead? {
  proved require smallest_leak.moves_only(shops, chosen, taken, made)
  claim every run: Run {
    if result is some(lead) and is_unfinished(shops, run.steps, chosen) {
      lead.reaches(shops, run.steps, chosen)
    }
  }

  passed = taken.filter(item => made.has(item))
  if passed.size >= chosen.size { return none }

  busiest_first = (taken + made)
    .filter(item => not passed.has(item))
    .sorted_by(
      item => -(if taken.has(item) { shops.makers[item].size } else { shops.takers[item].size })
    )
  ignored = passed + busiest_first.first_items(chosen.size - 1 - passed.size)
  lead = Lead {
    makers_of: taken.filter(item => not ignored.has(item)),
    takers_of: made.filter(item => not ignored.has(item)),
  }

  prove every run: Run {
    if is_unfinished(shops, run.steps, chosen) { lead.reaches(shops, run.steps, chosen) }
  } by {
    smallest_leak.a_part_passes_enough_items(shops, run.steps, chosen, taken, made, ignored)
  }

  lead
}
