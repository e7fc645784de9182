#!/usr/bin/env python3
"""Holds `fix` to five times as long as `check`, where weapons are made from the same ten materials."""
import os
import random
from pathlib import Path

from economies import guild_shop, random_prices, random_weapons, recipe, salvage
from tool import run


def economy(weapons, seed):
    rng = random.Random(seed)
    text = "items gold\ndiscount guild 10%, round total floor\nfee tax 5%, round fee floor\n"
    text += "discount mastery 15%, unrounded\n"
    prices = random_prices(rng, 10, lowest=5)
    for item, price in prices.items():
        text += f"items {item}\n" + guild_shop(item, price, price * 7 // 10)
    for weapon in random_weapons(rng, weapons, prices, part_counts=(1, 4)):
        name, parts = weapon.name, weapon.parts.items()
        text += f"items {name}\n" + guild_shop(name, weapon.ask, weapon.bid)
        text += recipe(f"craft{weapon.number}", name, [
            f"{count} {item}, mastery, round floor" for item, count in parts], fee=10)
        text += salvage(f"melt{weapon.number}", name, [
            f"{count}/2 {item}, round ceil" for item, count in parts])
    return text


def seconds_for(exit_code, *args):
    """Returns the processor time of a run, which other work on the machine affects least."""
    start = os.times().children_user
    run(*args, exit_code=exit_code, time_limit=300)
    return os.times().children_user - start


def expect_quick_plan(weapons, seed):
    name = f"weapons-{weapons}-{seed}"
    Path(name).write_text(economy(weapons, seed))
    check = seconds_for(1, "check", name)
    fix = seconds_for(0, "fix", name, "--write", f"{name}.new")
    times = f"{name}: check took {check:.1f} s, and fix {fix:.1f} s"
    assert fix <= 5 * check, times
    print(times)
    seconds_for(0, "check", f"{name}.new")


if __name__ == "__main__":
    expect_quick_plan(weapons=20, seed=1)
    for seed in range(2, 6):
        expect_quick_plan(weapons=6 + 2 * seed, seed=seed)
