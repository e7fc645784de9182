#!/usr/bin/env python3
"""Checks an economy of 2,200 actions, sound and then with mistakes planted in it.

Every example that's printed is played here a transaction at a time, with this script's own
arithmetic.
"""
import os
import random
import re
import subprocess
from collections import Counter

MATERIALS, WEAPONS = 100, 500
PLANTED = [7, 250, 499]


def discounted(gold):
    return gold * 925 // 1000


def taxed(gold):
    return gold - max(gold * 5 // 100, 1)


def economy(planted):
    """Returns the file's text, and for each action a function from a batch to (paid, got)."""
    rng = random.Random(1)
    names = [f"m{i}" for i in range(MATERIALS)] + [f"w{i} core{i}" for i in range(WEAPONS)]
    lines = [
        "items gold " + " ".join(names),
        "discount guild 7.5%, round total floor",
        "fee tax 5%, round fee floor, min 1",
    ]
    model = {}

    def shop(item, ask, bid):
        lines.append(f"shop buy-{item}\npay {ask} gold, guild\nget 1 {item}")
        lines.append(f"shop sell-{item}\npay 1 {item}\nget {bid} gold, tax")
        model[f"buy-{item}"] = lambda n: ({"gold": discounted(ask * n)}, {item: n})
        model[f"sell-{item}"] = lambda n: ({item: n}, {"gold": taxed(bid * n)})

    def workshop(weapon, parts, hundredths):
        lines.append(f"recipe craft-{weapon}\npay 100 gold flat\nget 1 {weapon}")
        lines.extend(f"pay {count} {item}" for item, count in parts.items())
        lines.append(f"salvage melt-{weapon}\npay 1 {weapon}")
        lines.extend(f"get {h}/100 {item}, round half-up" for item, h in hundredths.items())
        model[f"craft-{weapon}"] = lambda n: (
            {"gold": 100, **{item: count * n for item, count in parts.items()}}, {weapon: n})
        model[f"melt-{weapon}"] = lambda n: (
            {weapon: n}, {item: (h * n + 50) // 100 for item, h in hundredths.items()})

    prices = {f"m{i}": rng.randint(50, 500) for i in range(MATERIALS)}
    for item, price in prices.items():
        shop(item, price, price * 7 // 10)
    for i in range(WEAPONS):
        parts = {item: rng.randint(1, 9) for item in rng.sample(sorted(prices), 3)}
        hundredths = {item: count * rng.randint(30, 70) for item, count in parts.items()}
        value = sum(prices[item] * count for item, count in parts.items())
        shop(f"w{i}", value * 12 // 10, value * 6 // 10)
        if i in planted:
            # Half a core is worth less than the weapon, but one weapon alone yields a whole core.
            shop(f"core{i}", value * 2, value * 13 // 10)
            parts[f"core{i}"] = 1
            hundredths = {f"core{i}": 50}
        workshop(f"w{i}", parts, hundredths)
    return "\n".join(lines), model


def check(text):
    with open("large.txt", "w") as file:
        file.write(text)
    run = subprocess.run([os.environ["PROGRAM"], "check", "large.txt"], capture_output=True, text=True)
    return run.returncode, run.stdout


def play(leak, model):
    """Plays one leak's example from its printed start, and returns the actions that it used."""
    _, header, first_row = leak.splitlines()[:3]
    amounts = [int(amount.replace(",", "")) for amount in first_row.split()[1:]]
    start = Counter(dict(zip(header.split("Gets each")[1].split(), amounts)))
    held = Counter(start)
    steps = re.findall(r" (\S+):(\d+)x?(\d*)", re.search("Replay:(.*)", leak)[1])
    for action, batch, times in steps:
        paid, got = model[action](int(batch))
        for _ in range(int(times or 1)):
            held.subtract(paid)
            assert min(held.values()) >= 0, leak
            held.update(got)
    held.subtract(start)
    assert min(held.values()) >= 0 and max(held.values()) > 0, leak
    return sorted({action for action, _, _ in steps})


code, report = check(economy([])[0])
assert code == 0 and report.startswith("No leaks found in 2,200 actions."), report

text, model = economy(PLANTED)
code, report = check(text)
loops = [play(leak, model) for leak in report.split("\n\n")[:-1]]
assert code == 1, report
assert loops == [[f"buy-w{i}", f"melt-w{i}", f"sell-core{i}"] for i in PLANTED], loops
assert report.count("Cause: rounding.") == len(PLANTED), report
for i in PLANTED:
    assert f"core{i} in melt-w{i}: half-up per batch -> floor per batch\n" in report, report
