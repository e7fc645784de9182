// One transaction, in whole items and coins.
import ./rounding { Batch }

// These are positions in an economy's lists. A currency is an item like any other.
pub type ItemId = Size
pub type ActionId = Size

pub type Amount = Int where it >= 0

// The player hands over `paid` before receiving `got`.
pub data Flow { item: ItemId, paid: Amount = 0, got: Amount = 0 }

pub fn Flow.net(self) -> Int { @got - @paid }

// It has one flow for each item that the action names.
pub data Trade { action: ActionId, batch: Batch, flows: List<Flow> }

pub fn Trade.flow(self, item: ItemId) -> Flow {
  @flows.first_where(flow => flow.item == item) else Flow { item }
}

// Returns how much more of the item the player has afterward.
pub fn Trade.net(self, item: ItemId) -> Int { @flow(item).net() }
