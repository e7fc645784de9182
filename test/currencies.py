#!/usr/bin/env python3
"""Checks that economies with more than one currency get the right answer in good time."""
import random
from pathlib import Path

from economies import goods, guild_shop, lines, random_prices, random_weapons, recipe, salvage
from tool import leaks_in, run


def with_points(item, ask, bid):
    return f"items {item}\n" + guild_shop(item, ask, bid, reward=f"{ask}/100 point, round ceil")


def economy(seed, materials, weapons):
    """Returns a sound economy in which each purchase earns points, which are worth 1 gold each."""
    rng = random.Random(seed)
    text = lines(
        "items gold point",
        "discount guild 10%, round total floor",
        "fee tax 5%, round fee floor",
        "shop redeem\npay 1 point\nget 1 gold",
    )
    prices = random_prices(rng, materials)
    for item, price in prices.items():
        text += with_points(item, price, price * 8 // 10)
    for weapon in random_weapons(rng, weapons, prices, part_counts=(1, 4)):
        name, parts = weapon.name, weapon.parts.items()
        text += with_points(name, weapon.ask, weapon.bid)
        text += recipe(f"craft-{name}", name, [f"{count} {item}" for item, count in parts])
        text += salvage(f"melt-{name}", name, [
            f"{count * rng.randint(30, 70)}/100 {item}, round half-up" for item, count in parts])
    return text


def expect_leaks(text, expected):
    Path("economy.txt").write_text(text)
    found = leaks_in(run("check", "economy.txt", exit_code=1 if expected else 0))
    assert sorted(found) == sorted(map(sorted, expected)), found


expect_leaks(economy(1, materials=100, weapons=500), [])

# Each of these can go in the economy above. With it come the leaks that it adds.
GEMS = "items gem\nshop buy-gem\npay 100 gold\nget 1 gem\n" + "".join(
    f"shop gem-w{i}\npay 80 gem\nget 1 w{i}\n" for i in range(120))
ARROWS = goods("a", 20, "3 gold, guild", "2.5 gold, round floor", reward="0.03 point, round floor")
HERBS = goods("h", 20, "3 gold", "2.5 gold, round floor", reward="0.03 point, round ceil")
ADDITIONS = [
    (ARROWS, [[f"buy-a{i}", f"sell-a{i}"] for i in range(20)]),
    (HERBS, [[f"buy-h{i}", f"sell-h{i}", "redeem"] for i in range(20)]),
    (GEMS, []),
    (GEMS + "shop sell-gem\npay 1 gem\nget 100 gold", []),
    (GEMS + "shop sell-gem\npay 1 gem\nget 96 gold, round ceil to 30", [["buy-gem", "sell-gem"]]),
]

for seed, (addition, leaks) in enumerate(ADDITIONS):
    expect_leaks(economy(seed, materials=40, weapons=120) + addition, leaks)
