// Random economies for the tests of plans. Unlike a Sample, they can have few enough rules to try
// every plan, and most of their leaks are rounding's.
import random
import ./economy { Economy }
import ./parse { parse_economy }
import ./rounding { Mode }

// Each item is bought and sold at about the same price, for i0 or for the item before it.
pub fn random_shops(seed: Int, item_count: Int) -> Economy {
  var shops = Shops(seed, "i0")
  shops.add("discount guild 5%, round total {shops.rule()}")
  for item in 1..=item_count {
    money = if shops.one_in(4) { item - 1 } else { 0 }
    ask = shops.pick(["3.3", "3.5", "3.7"])
    bid = shops.pick(["3.1", "3.3", "3.3", "3.5"])
    paid = "{ask} i{money}, {shops.stage(["tax", "guild"])}"
    got = "{bid} i{money}, {shops.stage(["tax"])}"
    shops.add("items i{item}")
    shops.add_purchase("i{item}", paid)
    shops.add_sale("i{item}", got)
    if shops.one_in(5) { shops.add("get 0.1 i{item - 1}, round {shops.rule()}") }
  }

  parse_economy(shops.text)
}

// Its amounts are so small that many changes make a line come to 0.
pub fn penny_shops(seed: Int) -> Economy {
  var shops = Shops(seed, "gold")
  for item in ["ore", "fur", "gem"] {
    (on_purchase, on_sale) = (shops.stage(["tax"]), shops.stage(["tax"]))
    shops.add("items {item}")
    shops.add_sale(item, "0.{2 + shops.rng.below(6)} gold, {on_sale}")
    shops.add_purchase(item, "1.7 gold, {on_purchase}", count: 2)
  }

  parse_economy(shops.text)
}

// Some purchases earn points, so many of its leaks have a longer form, which also redeems those.
pub fn point_shops(seed: Int, item_count: Int) -> Economy {
  var shops = Shops(seed, "gold point")
  shops.add("discount guild 5%, round total floor")
  shops.add_sale("point", shops.pick(["1 gold", "0.4 gold, round {shops.rule()}"]))
  for item in 0..item_count {
    ask = shops.pick(["3.5", "3.7", "3.9"])
    bid = shops.pick(["3.1", "3.3", "3.5"])
    paid = "{ask} gold, {shops.stage(["tax", "guild", "guild"])}"
    got = "{bid} gold, {shops.stage(["tax", "round floor"])}"
    shops.add("items i{item}")
    shops.add_purchase("i{item}", paid)
    if shops.one_in(2) { shops.add("get 1 point") }
    shops.add_sale("i{item}", got)
    mark = "intended buy-i{item} sell-i{item}"
    shops.text.add(shops.pick(["", "", "{mark}\n", "{mark} sell-point\n"]))
  }

  parse_economy(shops.text)
}

// An economy file that's being drawn.
type Shops { text: Text, rng: random.Rng }

fn Shops.new(seed: Int, currencies: Str) -> Shops {
  var shops = Shops { text: "items {currencies}\n", rng: random.new(u32(seed)) }
  shops.add("fee tax 5%, round total {shops.rule()}")
  shops
}

fn Shops.add(edit self, line: Str) { @text.add("{line}\n") }

fn Shops.add_purchase(edit self, item: Str, paid: Str, count: Int = 1) {
  @add("shop buy-{item}\npay {paid}\nget {count} {item}")
}

fn Shops.add_sale(edit self, item: Str, got: Str) {
  @add("shop sell-{item}\npay 1 {item}\nget {got}")
}

fn Shops.pick(edit self, options: [Str]) -> Text { options[@rng.below(options.size)] }

fn Shops.one_in(edit self, odds: Int) -> Bool { @rng.below(odds) == 0 }

fn Shops.rule(edit self) -> Text {
  extra = @pick(["", "", "", " per unit", " to 2"])
  "{Mode.all[@rng.below(Mode.all.size)].word}{extra}"
}

// Returns the end of a `pay` or `get` line, which is one of the options or a random rule.
fn Shops.stage(edit self, options: [Str]) -> Text {
  own = "round {@rule()}"
  @pick(options + [own[..]])
}
