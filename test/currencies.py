#!/usr/bin/env python3
"""Checks that economies with more than one currency get the right answer in good time."""
import os
import random
import re
import subprocess

# Each check takes a few seconds at most. A search that has lost its way takes many minutes.
TIME_LIMIT = 60


def economy(seed, materials, weapons):
    """Returns a sound economy in which each purchase earns points, which are worth 1 gold each."""
    rng = random.Random(seed)
    lines = [
        "items gold point",
        "discount guild 10%, round total floor",
        "fee tax 5%, round fee floor",
        "shop redeem\npay 1 point\nget 1 gold",
    ]

    def shop(item, ask, bid):
        lines.append(f"items {item}")
        lines.append(f"shop buy-{item}\npay {ask} gold, guild\nget 1 {item}")
        lines.append(f"get {ask}/100 point, round ceil")
        lines.append(f"shop sell-{item}\npay 1 {item}\nget {bid} gold, tax")

    prices = {f"m{i}": rng.randint(50, 500) for i in range(materials)}
    for item, price in prices.items():
        shop(item, price, price * 8 // 10)
    for i in range(weapons):
        parts = {item: rng.randint(1, 4) for item in rng.sample(sorted(prices), 3)}
        value = sum(prices[item] * count for item, count in parts.items())
        shop(f"w{i}", value * 12 // 10, value * 6 // 10)
        lines.append(f"recipe craft-w{i}\npay 100 gold flat\nget 1 w{i}")
        lines.extend(f"pay {count} {item}" for item, count in parts.items())
        lines.append(f"salvage melt-w{i}\npay 1 w{i}")
        for item, count in parts.items():
            lines.append(f"get {count * rng.randint(30, 70)}/100 {item}, round half-up")
    return "\n".join(lines)


def expect_leaks(text, expected):
    with open("economy.txt", "w") as file:
        file.write(text)
    command = [os.environ["PROGRAM"], "check", "economy.txt"]
    run = subprocess.run(command, capture_output=True, text=True, timeout=TIME_LIMIT)
    found = [names.split(" -> ") for names in re.findall(r"^Leak \d+: (.*)", run.stdout, re.M)]
    assert sorted(map(sorted, found)) == sorted(map(sorted, expected)), found
    assert run.returncode == (1 if expected else 0), run.stderr


expect_leaks(economy(1, materials=100, weapons=500), [])

# Each of these can go in the economy above. With it come the leaks that it adds.
GEMS = "items gem\nshop buy-gem\npay 100 gold\nget 1 gem\n" + "\n".join(
    f"shop gem-w{i}\npay 80 gem\nget 1 w{i}" for i in range(120))
ARROWS = "\n".join(
    f"items a{i}\nshop buy-a{i}\npay 3 gold, guild\nget 1 a{i}\nget 0.03 point, round floor\n"
    f"shop sell-a{i}\npay 1 a{i}\nget 2.5 gold, round floor" for i in range(20))
HERBS = "\n".join(
    f"items h{i}\nshop buy-h{i}\npay 3 gold\nget 1 h{i}\nget 0.03 point, round ceil\n"
    f"shop sell-h{i}\npay 1 h{i}\nget 2.5 gold, round floor" for i in range(20))
ADDITIONS = [
    (ARROWS, [[f"buy-a{i}", f"sell-a{i}"] for i in range(20)]),
    (HERBS, [[f"buy-h{i}", f"sell-h{i}", "redeem"] for i in range(20)]),
    (GEMS, []),
    (GEMS + "\nshop sell-gem\npay 1 gem\nget 100 gold", []),
    (GEMS + "\nshop sell-gem\npay 1 gem\nget 96 gold, round ceil to 30", [["buy-gem", "sell-gem"]]),
]

for seed, (addition, leaks) in enumerate(ADDITIONS):
    expect_leaks(economy(seed, materials=40, weapons=120) + "\n" + addition, leaks)
