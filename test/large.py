#!/usr/bin/env python3
"""Checks an economy of 2,200 actions, sound and then with mistakes planted in it.

Every example that's printed is played here a transaction at a time, with this script's own
arithmetic.
"""
import random
import re
from collections import Counter
from pathlib import Path

from economies import guild_shop, lines, random_prices, random_weapons, recipe, salvage
from tool import run

MATERIALS, WEAPONS = 100, 500
PLANTED = [7, 250, 499]


def discounted(gold):
    return gold * 925 // 1000


def taxed(gold):
    return gold - max(gold * 5 // 100, 1)


def economy(planted):
    """Returns the file's text, and for each action a function from a batch to (paid, got)."""
    rng = random.Random(1)
    names = [f"m{i}" for i in range(MATERIALS)] + [f"w{i} core{i}" for i in range(WEAPONS)]
    sections = [lines(
        "items gold " + " ".join(names),
        "discount guild 7.5%, round total floor",
        "fee tax 5%, round fee floor, min 1",
    )]
    model = {}

    def add_shop(item, ask, bid):
        sections.append(guild_shop(item, ask, bid))
        model[f"buy-{item}"] = lambda n: ({"gold": discounted(ask * n)}, {item: n})
        model[f"sell-{item}"] = lambda n: ({item: n}, {"gold": taxed(bid * n)})

    def add_workshop(weapon, parts, hundredths):
        costs = [f"{count} {item}" for item, count in parts.items()]
        yields = [f"{h}/100 {item}, round half-up" for item, h in hundredths.items()]
        sections.append(recipe(f"craft-{weapon}", weapon, costs))
        sections.append(salvage(f"melt-{weapon}", weapon, yields))
        model[f"craft-{weapon}"] = lambda n: (
            {"gold": 100, **{item: count * n for item, count in parts.items()}}, {weapon: n})
        model[f"melt-{weapon}"] = lambda n: (
            {weapon: n}, {item: (h * n + 50) // 100 for item, h in hundredths.items()})

    prices = random_prices(rng, MATERIALS)
    for item, price in prices.items():
        add_shop(item, price, price * 7 // 10)
    for weapon in random_weapons(rng, WEAPONS, prices, part_counts=(1, 9)):
        parts = weapon.parts
        hundredths = {item: count * rng.randint(30, 70) for item, count in parts.items()}
        add_shop(weapon.name, weapon.ask, weapon.bid)
        if weapon.number in planted:
            # Half a core is worth less than the weapon, but one weapon alone yields a whole core.
            core = f"core{weapon.number}"
            add_shop(core, weapon.value * 2, weapon.value * 13 // 10)
            parts[core] = 1
            hundredths = {core: 50}
        add_workshop(weapon.name, parts, hundredths)
    return "".join(sections), model


def play(leak, model):
    """Plays one leak's example from its printed start, and returns the actions that it used."""
    _, header, first_row = leak.splitlines()[:3]
    amounts = [int(amount.replace(",", "")) for amount in first_row.split()[1:]]
    start = Counter(dict(zip(header.split("Gets each")[1].split(), amounts)))
    held = Counter(start)
    steps = re.findall(r" (\S+):(\d+)x?(\d*)", re.search("Replay:(.*)", leak)[1])
    for action, batch, times in steps:
        paid, got = model[action](int(batch))
        for _ in range(int(times or 1)):
            held.subtract(paid)
            assert min(held.values()) >= 0, leak
            held.update(got)
    held.subtract(start)
    assert min(held.values()) >= 0 and max(held.values()) > 0, leak
    return sorted({action for action, _, _ in steps})


Path("sound.txt").write_text(economy([])[0])
report = run("check", "sound.txt", exit_code=0)
assert report.startswith("No leaks found in 2,200 actions."), report

text, model = economy(PLANTED)
Path("planted.txt").write_text(text)
report = run("check", "planted.txt", exit_code=1)
loops = [play(leak, model) for leak in report.split("\n\n")[:-1]]
assert loops == [[f"buy-w{i}", f"melt-w{i}", f"sell-core{i}"] for i in PLANTED], loops
assert report.count("Cause: rounding.") == len(PLANTED), report
for i in PLANTED:
    assert f"core{i} in melt-w{i}: half-up per batch -> floor per batch\n" in report, report
