// Finds every smallest set of actions that leaks.
//
// It grows a set one action at a time. To stay complete without trying every set, it only needs a
// list of actions of which any smallest leak that contains the set must have one more.
import ./market { Market }
import ./trade { ActionId, ItemId }

// The actions that a loop uses, in order of their ids.
pub type Loop = List<ActionId>

pub type Length = Int where it >= 1

type Search {
  max_length: Length,
  chosen: List<ActionId> = [],
  // An action is barred while it's chosen, and once the sets that add it have been tried.
  is_barred: List<Bool>,
  // The leaks that are known, each under its first action.
  known: List<List<Loop>>,
  found: List<Loop> = [],
}

// Returns the leaking loops that have no shorter one inside them, shortest first.
pub fn leaking_loops(shops: Market, max_length: Length) -> List<Loop> {
  var search = Search(shops, max_length)
  search.try_each(shops, shops.suspects())
  search.smallest_found()
}

// What a change did to a market's actions and leaks.
pub data Effects {
  improved: List<ActionId>,  // the actions that may give the player more than before
  closed: List<Loop>,
  still_open: List<Loop>,
}

// Returns what `leaking_loops` would add to `still_open`. Each of those either uses an improved
// action, or leaked before too, and was left out for having a loop inside it that's now closed.
pub fn new_leaking_loops(shops: Market, effects: Effects, max_length: Length) -> List<Loop> {
  var search = Search(shops, max_length)
  for leak in effects.still_open { search.known[leak[0]].push(leak) }

  suspects = shops.suspects()
  search.try_each(
    shops,
    if suspects.size < effects.improved.size { suspects } else { effects.improved },
  )
  for actions in effects.closed {
    search.chosen = actions
    for action in actions { search.is_barred[action] = true }
    search.try_chosen(shops)
    for action in actions { search.is_barred[action] = false }
  }

  search.smallest_found()
}

fn Search.new(shops: Market, max_length: Length) -> Search {
  count = shops.offers.size
  Search {
    max_length,
    is_barred: List.filled(count, false),
    known: List.filled(count, List<Loop>()),
  }
}

// A loop can be found before a shorter one that's inside it.
fn Search.smallest_found(self) -> List<Loop> {
  @found
    .filter(actions => not @knows_leak_in(actions, actions.size - 1))
    .sorted_by(actions => (actions.size, actions[..]))
}

fn Search.knows_leak_in(self, actions: [ActionId], max_size: Int) -> Bool {
  actions.any(
    first => @known[first].any(leak => leak.size <= max_size and is_within(leak, actions))
  )
}

pub fn is_within(inner: [ActionId], outer: [ActionId]) -> Bool {
  inner.all(action => outer.has(action))
}

fn Search.try_each(edit self, shops: Market, candidates: [ActionId]) {
  var tried = List<ActionId>()
  for action in candidates {
    if @is_barred[action] { continue }
    @is_barred[action] = true
    tried.push(action)

    @chosen.push(action)
    @try_chosen(shops)
    _ = @chosen.pop()
  }

  for action in tried { @is_barred[action] = false }
}

fn Search.try_chosen(edit self, shops: Market) {
  if @knows_leak_in(@chosen, @chosen.size) { return }

  missing = missing_items(shops, @chosen)
  if missing.is_empty() and shops.leaks(@chosen) {
    leak = @chosen.sorted()
    @known[leak[0]].push(leak)
    @found.push(leak)
  } else if @chosen.size < @max_length {
    @try_each(shops, next_actions(shops, @chosen, missing))
  }
}

// Returns what one of the actions uses up and none of them makes.
fn missing_items(shops: Market, actions: [ActionId]) -> List<ItemId> {
  var missing = List<ItemId>()
  for action in actions {
    for item in shops.offers[action].needs {
      if not actions.any(other => shops.offers[other].makes.has(item)) { missing.push_unique(item) }
    }
  }

  missing
}

// Stands for the actions that make one of some items or take one of some others.
data Lead { makers_of: List<ItemId> = [], takers_of: List<ItemId> = [] }

fn Lead.action_count(self, shops: Market) -> Int {
  @makers_of.sum(item => shops.makers[item].size) + @takers_of.sum(item => shops.takers[item].size)
}

// Split a smallest leak into the chosen actions and the rest. Neither part leaks alone, so each is
// short of an item that the other has to spare. So each of these leads reaches one of the rest,
// and we follow the narrowest.
fn next_actions(shops: Market, chosen: [ActionId], missing: [ItemId]) -> List<ActionId> {
  var taken = List<ItemId>(), made = List<ItemId>()
  for action in chosen {
    for item in shops.offers[action].takes { taken.push_unique(item) }
    for item in shops.offers[action].makes { made.push_unique(item) }
  }

  var leads = missing.map(item => Lead { makers_of: [item] })
  leads.push(Lead { makers_of: taken })
  leads.push(Lead { takers_of: made })

  // The two parts are short of different items, so looking both ways can ignore any one item.
  // Ignoring the currency keeps every shop from being paired with every other.
  touched = taken + made
  if touched.max_by(item => shops.makers[item].size + shops.takers[item].size) is some(busiest) {
    leads.push(Lead {
      makers_of: taken.filter(item => item != busiest),
      takers_of: made.filter(item => item != busiest),
    })
  }

  lead = leads.min_by(each => each.action_count(shops)) else panic("there are at least two leads")
  lead.makers_of.flat_map(item => shops.makers[item])
    + lead.takers_of.flat_map(item => shops.takers[item])
}
