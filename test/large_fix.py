#!/usr/bin/env python3
"""Fixes economies of 2,200 actions with 44 leaks, and checks each copy that's written."""
import random
import re
from pathlib import Path

from economies import goods, guild_shop, random_prices, random_weapons, recipe, salvage
from tool import leaks_in, run

MATERIALS, WEAPONS = 100, 500


def sound_economy():
    rng = random.Random(1)
    text = "items gold\ndiscount guild 10%, round total floor\nfee tax 5%, round fee floor\n"
    prices = random_prices(rng, MATERIALS)
    for item, price in prices.items():
        text += f"items {item}\n" + guild_shop(item, price, price * 7 // 10)
    for weapon in random_weapons(rng, WEAPONS, prices, part_counts=(2, 9)):
        name, parts = weapon.name, weapon.parts.items()
        text += f"items {name}\n" + guild_shop(name, weapon.ask, weapon.bid)
        text += recipe(f"craft-{name}", name, [f"{count} {item}" for item, count in parts])
        text += salvage(f"melt-{name}", name, [
            f"{count}/2 {item}, round half-up" for item, count in parts])
    return text


def ring(name):
    """Returns a loop of five recipes, whose leak no three changes can close."""
    items = [f"{name}.{i}" for i in range(5)]
    return f"items {' '.join(items)}\n" + "".join(
        f"recipe make-{item}\npay 1.9 {items[at - 1]}, round floor\nget 1.8 {item}, round ceil\n"
        for at, item in enumerate(items))


def workshop(seed):
    """Returns a recipe and a salvage that leak through 16 rules, and have many best batch sizes."""
    rng = random.Random(seed)
    parts = {f"part{seed}.{i}": rng.randint(1100, 4900) for i in range(8)}
    return (f"items tool{seed} {' '.join(parts)}\nrecipe make-tool{seed}\nget 1 tool{seed}\n"
            + "".join(f"pay {n}/1000 {item}, round floor\n" for item, n in parts.items())
            + f"salvage break-tool{seed}\npay 1 tool{seed}\n"
            + "".join(f"get {n - 50}/1000 {item}, round half-up\n" for item, n in parts.items()))


def expect_plan(name, additions, changes, closed):
    Path(name).write_text(sound_economy() + additions)
    exit_code = 1 if closed < 44 else 0
    plan = run("fix", name, "--write", f"{name}.new", exit_code=exit_code)
    assert f"Changes: {changes}. Leaks closed: {closed} of 44.\n" in plan, plan

    report = run("check", f"{name}.new", exit_code=exit_code)
    listed = re.findall(r"^Still open: (.*) \(", plan, re.M)
    assert [sorted(loop.split(" + ")) for loop in listed] == leaks_in(report)


ARROW = ("3 gold, guild", "2.5 gold, round floor")  # The discount's rule closes all of these.
HERB = ("1.5 gold, round floor", "1.4 gold, round ceil")  # Each needs two changes of its own.
GEM = ("100 gold, guild", "120 gold, tax")  # Its prices are wrong.

expect_plan("shared", goods("arrow", 44, *ARROW), changes=1, closed=44)
expect_plan("separate", goods("herb", 44, *HERB), changes=88, closed=44)
expect_plan("mixed", goods("herb", 6, *HERB) + goods("arrow", 36, *ARROW) + goods("gem", 2, *GEM),
            changes=13, closed=42)

# For 12 of these, `check` finds no single change.
expect_plan("workshops", "".join(workshop(i) for i in range(44)), changes=56, closed=44)
expect_plan("stubborn", "".join(ring(f"ring{i}") for i in range(44)), changes=0, closed=0)

# These 200 loops are neither closed nor counted.
routes = goods("silk", 100, *GEM) + goods("tea", 100, *HERB) + "".join(
    f"intended sell-{name}{i} buy-{name}{i}\n" for name in ["silk", "tea"] for i in range(100))
expect_plan("intended", routes + goods("arrow", 44, *ARROW), changes=1, closed=44)
