// Turns a leaking loop into an example that's small enough to try in the game.
import big { Integer }
import ./economy { Economy }
import ./judge
import ./ledger { Replay, Step, gains }
import ./market { Offer }
import ./meaning { is_loop_of, is_offered }
import ./rounding { Batch }
import ./trade { ActionId, ItemId, Trade }

// After this many tries at fewer repeats, the solver's own counts are shown. They leak too.
const max_tries = 2000

// The actions have to leak within `max_batch`.
pub fn small_example(game: Economy, actions: [ActionId], max_batch: Batch) -> Replay {
  claim if succeeds {
    gains(result.steps) and is_loop_of(game, result.steps, actions, max_batch)
  }

  leak = with_smallest_batches(game, actions, max_batch)
  judge.confirm(in_playing_order(with_fewer_repeats(leak.steps)))
}

fn with_smallest_batches(game: Economy, actions: [ActionId], max_batch: Batch) -> Replay {
  claim if succeeds { is_loop_of(game, result.steps, actions, max_batch) }

  var low: Batch = 1, high = max_batch
  while low < high {
    // Most leaks show in small batches, which are also the quickest to try.
    limit = low + min(low - 1, (high - low) / 2)
    if leak_within(game, actions, limit) is none { low = limit + 1 } else { high = limit }
  }

  leak_within(game, actions, low) else panic("the loop leaks within max_batch")
}

fn leak_within(game: Economy, actions: [ActionId], limit: Batch) -> Replay? {
  claim if succeeds and result is some(leak) { is_loop_of(game, leak.steps, actions, limit) }

  var trades = List<Trade>()
  for action in actions { trades.extend(Offer(game, action, limit).trades) }

  judge.find_leak(trades)
}

// Starts with each step once, and repeats whichever makes up a shortfall. No step goes beyond its
// count in `leak`, so one can always be repeated until the loop gains.
fn with_fewer_repeats(leak: [Step]) -> List<Step> {
  claim result.size == leak.size and (every at, step in result { step.trade == leak[at].trade })

  var steps = leak.map(step => Step { ..step, times: Integer.from_int(1) })
  for _ in 0..max_tries {
    replay = Replay(copy steps)
    if replay.is_leak() { return steps }

    wanted = steps.map(step => repeats_wanted(replay, step))
    at = List
        .filled_by(steps.size, i => i)
        .filter(i => wanted[i].sign() > 0 and steps[i].times != leak[i].times)
        .min_by(i => steps[i].times.divide_to_float(leak[i].times) else panic("it's at most 1"))
      else panic("the full counts leave no shortfall")
    times = steps[at].times.add(wanted[at])

    // allow(slow-guard): it compares one small number with 0.
    steps[at].times = if times.compare(leak[at].times) < 0 { times } else { leak[at].times }
  }

  copy leak
}

// How many more times the step would have to be played to cover the first shortfall, or 0 if it
// can't help. A loop that only breaks even can try any step once more.
fn repeats_wanted(replay: Replay, step: Step) -> Integer {
  short = replay.accounts.first_where(account => account.gain().sign() < 0)
    else return Integer.from_int(1)
  made = step.trade.net(short.item)
  if made <= 0 { return Integer.from_int(0) }
  short.gain().neg().div_rounded(Integer.from_int(made), :ceiling) else panic("made is positive")
}

// Any order gains the same. We prefer one that starts with the fewest kinds of item, and then with
// those that the file names first, which is usually the currency.
fn in_playing_order(steps: [Step]) -> List<Step> {
  claim is_permutation(result, steps)

  orders = List.filled_by(steps.size, first => order_from(steps, first))
  orders.min_by(order => stake_rank(order)) else panic("a leak has a step")
}

fn order_from(steps: [Step], first: Size) -> List<Step> {
  claim is_permutation(result, steps)

  var rest = copy steps
  var order: List<Step> = [rest.remove(first)]
  while rest.find_min_by(step => stake_rank((copy order) + [step])) is some(next) {
    invariant is_permutation(order + rest, steps)

    order.push(rest.remove(next))
  }

  order
}

fn stake_rank(steps: [Step]) -> (Int, List<ItemId>) {
  staked = Replay(copy steps).accounts.filter(account => not account.held[0].is_zero())
  (staked.size, staked.map(account => account.item))
}
