// The economy files that several subjects' tests use.

pub const update: [u8] = embed "../../examples/update.txt"

pub const lost_shop_line = """
  items gold arrow gem
  discount guild 10%, round total floor

  shop buy
    pay 3 gold, guild
    get 1 arrow

  shop sell
    pay 1 arrow
    get 2.5 gold, round floor

  # shop buy-gem
    pay 500 gold
    get 1 gem

  """

pub const guild_shop = """
  items 골드 화살 물약
  discount 길드 10%, round total 버림   # 버림은 서버 기본값

  shop 화살_구매, batch 1..20
    pay 3 골드, 길드
    get 1 화살

  shop 화살_판매, batch 1..20
    pay 1 화살
    get 2.5 골드, round floor

  shop 물약_구매, batch 1..20
    pay 12 골드, 길드
    get 1 물약

  shop 물약_판매, batch 1..20
    pay 1 물약
    get 10.5 골드, round floor

  """

pub const fur_shop = """
  items gold ore fur
  fee tax 10%, round total floor

  shop buy-ore, batch 1
    pay 13 gold, tax
    get 1 ore

  shop sell-ore, batch 1
    pay 5 ore
    get 71 gold

  shop buy-fur, batch 1
    pay 15.4 gold, round floor
    get 1 fur

  shop sell-fur, batch 1
    pay 1 fur
    get 17 gold, tax

  """

pub const smeltery = """
  items gold ore bar
  fee tax 5%, round fee floor, min 3

  recipe smelt, batch 1..4
    pay 3 ore
    pay 10 gold flat
    get 1 bar

  shop sell-bar
    pay 1 bar
    get 10 gold, tax

  shop buy-ore, batch 50
    pay 2.5 gold, round ceil
    get 1 ore

  """

pub const gem_event = """
  items gold gem
  fee tax 5%, round fee floor, min 4 per unit
  bonus event 25%, unrounded

  shop buy
    pay 30 gold, tax
    get 1 gem

  shop sell
    pay 1 gem
    get 20 gold, event, round half-even to 10

  """
