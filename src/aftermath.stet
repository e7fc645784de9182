// Finds what leaks once some rules have changed. A whole search can take as long as `check` does,
// so we search only where the change could have made a difference.
part proofs/aftermath

import ./batches { covers }
import ./ledger { Run, gains }
import ./market { Market, Offer }
import ./proofs/smallest_leak { is_smallest_leak, plays, plays_all, plays_only }
import ./search { Effects, Length, Loop, extends_one, has_loop_within, is_wanted, misses_none }
import ./survey { Survey }
import ./trade { ActionId }

pub spec fn differs_only_in(after: Market, before: Market, actions: [ActionId]) -> Bool {
  after.offers.size == before.offers.size
    and (every action in 0..after.offers.size {
      actions.has(action) or after.offers[action] == before.offers[action]
    })
}

// Returns the loops that a search would find in `after`, and that the survey didn't. `still_open`
// are those of the survey's loops that can still gain.
pub fn newly_found(
  before: Survey,
  after: Market,
  changed: [ActionId],
  still_open: [Loop],
) -> List<Loop> {
  claim every leak in result { after.is_real_leak(leak) }
  claim if differs_only_in(after, before.shops, changed) {
    misses_none(result + still_open, after, before.max_length)
  }

  improved =
    changed.filter(action => may_improve(before.shops.offers[action], after.offers[action]))
  open_loops = Set.of(still_open)
  closed = before.loops.filter(leak => not open_loops.has(leak))
  effects = Effects { improved, closed, still_open }
  found = search.new_leaking_loops(after, effects, before.max_length)
  prove if differs_only_in(after, before.shops, changed) {
    misses_none(found + still_open, after, before.max_length)
  } by {
    a_leak_is_improved_or_old(before.shops, after, effects, before.loops, found, before.max_length)
  }

  found
}

pub fn may_improve(before: Offer, after: Offer) -> Bool {
  claim result or (every deal in after.trades { covers(before.trades, deal) })

  not after.trades.all(deal => before.trades.any(had => batches.can_replace(had, deal)))
}
