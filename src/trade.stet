// One transaction, in whole items and coins.
import ./rounding { Batch }

// These are positions in an economy's lists. A currency is an item like any other.
pub type ItemId = Size
pub type ActionId = Size

pub type Amount = Int where it >= 0

// The player hands over `paid` before receiving `got`.
pub data Flow { item: ItemId, paid: Amount = 0, got: Amount = 0 }

pub fn Flow.net(self) -> Int { @got - @paid }

// It has one flow for each item that the action names.
pub data Trade { action: ActionId, batch: Batch, flows: List<Flow> }

pub fn Trade.flow(self, item: ItemId) -> Flow {
  // Other claims look up amounts by this function, so they'd share a slip in it.
  claim result.item == item
  claim if @flows.any(flow => flow.item == item) {
    @flows.has(result)
  } else {
    result.paid == 0 and result.got == 0
  }

  @flows.first_where(flow => flow.item == item) else Flow { item }
}

// Returns how much more of the item the player has afterward.
pub fn Trade.net(self, item: ItemId) -> Int {
  claim result == @flow(item).got - @flow(item).paid

  @flow(item).net()
}
