// Lemmas for the proof that the search after a change misses no leak.
part of aftermath

spec fn improves_only(before: Market, after: Market, improved: [ActionId]) -> Bool {
  before.offers.size == after.offers.size
    and (every action in 0..after.offers.size {
      improved.has(action)
        or (every deal in after.offers[action].trades {
          covers(before.offers[action].trades, deal)
        })
    })
}

// A leak that plays no improved action would have gained before too, so it has an old leak in it.
proof fn a_leak_is_improved_or_old(
  before: Market,
  after: Market,
  effects: Effects,
  leaks: [Loop],
  opened: [Loop],
  max_length: Length,
) {
  spec found = opened + effects.still_open
  spec improved = effects.improved

  require misses_none(leaks, before, max_length), improves_only(before, after, improved)
  require every run: Run {
    if is_wanted(after, run.steps, max_length)
        and (any action in improved { plays(run.steps, action) }) {
      extends_one(run.steps, found)
    }
  }

  require every run: Run {
    if is_wanted(after, run.steps, max_length) and extends_one(run.steps, leaks) {
      extends_one(run.steps, found)
    }
  }

  claim misses_none(found, after, max_length)

  prove every actions: Loop {
    every run: Run {
      if actions.size <= max_length
          and is_smallest_leak(after, run.steps)
          and plays_only(run.steps, actions) {
        has_loop_within(found, actions)
      }
    }
  } by {
    if improved.all(action => not plays(run.steps, action)) {
      prove every step in run.steps {
        covers(before.offers[step.trade.action].trades, step.trade)
      } by {
        batches.covering_is_transitive(
          before.offers[step.trade.action].trades,
          after.offers[step.trade.action].trades,
          step.trade,
        )
      }

      plays_a_known_leak(before, leaks, run, actions, max_length)
    }
  }

  prove every actions: Loop {
    every run: Run {
      if actions.size <= max_length and after.allows(run.steps, actions) and gains(run.steps) {
        has_loop_within(found, actions)
      }
    }
  } by {
    smallest_leak.has_a_smallest(after, run.steps, actions)
  }
}

proof fn plays_a_known_leak(
  shops: Market,
  leaks: [Loop],
  run: Run,
  actions: Loop,
  max_length: Length,
) {
  require misses_none(leaks, shops, max_length), actions.size <= max_length
  require shops.allows(run.steps, actions), gains(run.steps)
  claim any leak in leaks { plays_all(run.steps, leak) }

  played = actions.filter(action => plays(run.steps, action))
  prove shops.allows(run.steps, played)

  // Unlike a known leak within `actions`, one within these has no action that goes unplayed.
  prove has_loop_within(leaks, played)
}
