// Plays a loop, and keeps account of what the player holds.
import big { Integer }
import ./integers { sign_of }
import ./trade { ItemId, Trade }

// The same transaction, so many times in a row.
pub data Step { trade: Trade, times: Integer } where sign_of(times) > 0

// Steps for claims to range over. Unlike a plain list, it may be longer than a machine could hold.
pub spec data Run { steps: List<Step> }

// How much more of the item the player has after the steps.
pub spec fn change(steps: [Step], item: ItemId) -> Int {
  steps.sum(step => step.times.value() * step.trade.net(item))
}

// What makes a loop a leak: it ends with more of something and less of nothing.
pub spec fn gains(steps: [Step]) -> Bool {
  (any item: ItemId { change(steps, item) > 0 })
    and (every item: ItemId { change(steps, item) >= 0 })
}

// A player who begins the step with `held` can pay for each of its transactions when it comes.
spec fn can_pay(step: Step, item: ItemId, held: Int) -> Bool {
  every done in 0..step.times.value() {
    held + done * step.trade.net(item) >= step.trade.flow(item).paid
  }
}

// How much of one item the player holds at the start, and then after each step.
pub data Account { item: ItemId, held: List<Integer> } where held.size > 0

spec fn is_true_account(account: Account, steps: [Step]) -> Bool {
  account.held.size == steps.size + 1
    and (every at in 0..=steps.size {
      account.held[at].value() == account.held[0].value() + change(steps[..at], account.item)
    })
}

pub fn Account.gain(self) -> Integer { @held[@held.size - 1].sub(@held[0]) }

pub type Replay { pub readonly steps: List<Step>, pub readonly accounts: List<Account> }
  // Every item that a step names has an account, and the accounts add up.
  claim every step in @steps {
    every flow in step.trade.flows { @accounts.any(account => account.item == flow.item) }
  }
  claim every account in @accounts { is_true_account(account, @steps) }
  // No step spends what the player lacks.
  claim every account in @accounts {
    every at in 0..@steps.size {
      can_pay(
        @steps[at],
        account.item,
        account.held[0].value() + change(@steps[..at], account.item),
      )
    }
  }
  // The player is never in debt.
  claim every account in @accounts {
    every held in account.held { held.value() >= 0 }
  }

// Plays the steps, starting with the least that they need.
pub fn Replay.new(take steps: List<Step>) -> Replay {
  claim result.steps == old steps

  accounts = items_in(steps.map(step => step.trade)).map(item => account_for(steps, item))
  Replay { steps, accounts }
}

pub fn Replay.is_leak(self) -> Bool {
  claim result == gains(@steps)

  prove every item: ItemId {
    change(@steps, item) == 0 or @accounts.any(account => account.item == item)
  }

  var has_gained = false
  for at, account in @accounts {
    invariant every done in @accounts[..at] { change(@steps, done.item) >= 0 }
    invariant has_gained == (any done in @accounts[..at] { change(@steps, done.item) > 0 })

    sign = sign_of(account.gain())
    if sign < 0 { return false }
    if sign > 0 { has_gained = true }
  }

  has_gained
}

// Returns the items that the trades name, each once and in order.
pub fn items_in(trades: [Trade]) -> List<ItemId> {
  claim every each in trades {
    every flow in each.flows { result.has(flow.item) }
  }

  var items = List<ItemId>()
  for each in trades {
    for flow in each.flows { items.push_unique(flow.item) }
  }

  items.sorted()
}

fn account_for(steps: [Step], item: ItemId) -> Account {
  claim result.item == item and is_true_account(result, steps)
  claim every at in 0..steps.size {
    can_pay(steps[at], item, result.held[0].value() + change(steps[..at], item))
  }

  claim every held in result.held { held.value() >= 0 }

  var stake = Integer.from_int(0), changes: List<Integer> = [Integer.from_int(0)]
  for at, step in steps {
    invariant changes.size == at + 1
    invariant every i in 0..=at { changes[i].value() == change(steps[..i], item) }
    invariant every i in 0..=at { stake.value() + changes[i].value() >= 0 }
    invariant every i in 0..at { can_pay(steps[i], item, stake.value() + changes[i].value()) }

    shortfall = step.needs(item).sub(changes[at])
    if shortfall.compare(stake) > 0 { stake = shortfall }
    changes.push(changes[at].add(step.times.mul_int(step.trade.net(item))))
  }

  Account { item, held: changes.map(so_far => stake.add(so_far)) }
}

// Returns the least of the item that the step can begin with. If the step gains the item, its first
// transaction is the hardest to pay for, and otherwise its last is.
fn Step.needs(self, item: ItemId) -> Integer {
  claim can_pay(self, item, result.value())
  claim result.value() + @times.value() * @trade.net(item) >= 0

  loss = max(-@trade.net(item), 0)
  @times.sub_int(1).mul_int(loss).add_int(@trade.flow(item).paid)
}
