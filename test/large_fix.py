#!/usr/bin/env python3
"""Fixes economies of 2,200 actions with 44 leaks, and checks each copy that's written."""
import os
import random
import re
import subprocess

TIME_LIMIT = 60
MATERIALS, WEAPONS = 100, 500


def shop(item, paid, got):
    return (f"items {item}\nshop buy-{item}\npay {paid}\nget 1 {item}\n"
            f"shop sell-{item}\npay 1 {item}\nget {got}\n")


def goods(name, count, paid, got):
    return "".join(shop(f"{name}{i}", paid, got) for i in range(count))


def sound_economy():
    rng = random.Random(1)
    text = "items gold\ndiscount guild 10%, round total floor\nfee tax 5%, round fee floor\n"
    prices = {f"m{i}": rng.randint(50, 500) for i in range(MATERIALS)}
    for item, price in prices.items():
        text += shop(item, f"{price} gold, guild", f"{price * 7 // 10} gold, tax")
    for i in range(WEAPONS):
        parts = {item: rng.randint(2, 9) for item in rng.sample(sorted(prices), 3)}
        value = sum(prices[item] * count for item, count in parts.items())
        text += shop(f"w{i}", f"{value * 12 // 10} gold, guild", f"{value * 6 // 10} gold, tax")
        text += f"recipe craft-w{i}\npay 100 gold flat\nget 1 w{i}\n"
        text += "".join(f"pay {count} {item}\n" for item, count in parts.items())
        text += f"salvage melt-w{i}\npay 1 w{i}\n"
        text += "".join(f"get {count}/2 {item}, round half-up\n" for item, count in parts.items())
    return text


def ring(name):
    """Returns a loop of five recipes, whose leak no three changes can close."""
    items = [f"{name}.{i}" for i in range(5)]
    return f"items {' '.join(items)}\n" + "".join(
        f"recipe make-{item}\npay 1.9 {items[at - 1]}, round floor\nget 1.8 {item}, round ceil\n"
        for at, item in enumerate(items))


def workshop(seed):
    """Returns a recipe and a salvage that leak through 16 rules, and have many best batch sizes."""
    rng = random.Random(seed)
    parts = {f"part{seed}.{i}": rng.randint(1100, 4900) for i in range(8)}
    return (f"items tool{seed} {' '.join(parts)}\nrecipe make-tool{seed}\nget 1 tool{seed}\n"
            + "".join(f"pay {n}/1000 {item}, round floor\n" for item, n in parts.items())
            + f"salvage break-tool{seed}\npay 1 tool{seed}\n"
            + "".join(f"get {n - 50}/1000 {item}, round half-up\n" for item, n in parts.items()))


def run(*args):
    command = [os.environ["PROGRAM"], *args]
    return subprocess.run(command, capture_output=True, text=True, timeout=TIME_LIMIT)


def expect_plan(name, additions, changes, closed):
    with open(name, "w") as file:
        file.write(sound_economy() + additions)
    fix = run("fix", name, "--write", f"{name}.new")
    assert f"Changes: {changes}. Leaks closed: {closed} of 44.\n" in fix.stdout, fix
    assert fix.returncode == (closed < 44), fix

    check = run("check", f"{name}.new")
    listed = re.findall(r"^Still open: (.*) \(", fix.stdout, re.M)
    found = re.findall(r"^Leak \d+: (.*)", check.stdout, re.M)
    assert [set(loop.split(" + ")) for loop in listed] == [set(loop.split(" -> ")) for loop in found]
    assert check.returncode == fix.returncode, check


ARROW = ("3 gold, guild", "2.5 gold, round floor")  # The discount's rule closes all of these.
HERB = ("1.5 gold, round floor", "1.4 gold, round ceil")  # Each needs two changes of its own.
GEM = ("100 gold, guild", "120 gold, tax")  # Its prices are wrong.

expect_plan("shared", goods("arrow", 44, *ARROW), changes=1, closed=44)
expect_plan("separate", goods("herb", 44, *HERB), changes=88, closed=44)
expect_plan("mixed", goods("herb", 6, *HERB) + goods("arrow", 36, *ARROW) + goods("gem", 2, *GEM),
            changes=13, closed=42)

# For 12 of these, `check` finds no single change.
expect_plan("workshops", "".join(workshop(i) for i in range(44)), changes=56, closed=44)
expect_plan("stubborn", "".join(ring(f"ring{i}") for i in range(44)), changes=0, closed=0)

# These 200 loops are neither closed nor counted.
routes = goods("silk", 100, *GEM) + goods("tea", 100, *HERB) + "".join(
    f"intended sell-{name}{i} buy-{name}{i}\n" for name in ["silk", "tea"] for i in range(100))
expect_plan("intended", routes + goods("arrow", 44, *ARROW), changes=1, closed=44)
