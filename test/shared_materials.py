#!/usr/bin/env python3
"""Holds `fix` to five times as long as `check`, where weapons are made from the same ten materials."""
import os
import random
import subprocess

TIME_LIMIT = 300


def shop(item, ask, bid):
    return (f"items {item}\nshop buy-{item}\npay {ask} gold, guild\nget 1 {item}\n"
            f"shop sell-{item}\npay 1 {item}\nget {bid} gold, tax\n")


def economy(weapons, seed):
    rng = random.Random(seed)
    text = "items gold\ndiscount guild 10%, round total floor\nfee tax 5%, round fee floor\n"
    text += "discount mastery 15%, unrounded\n"
    prices = [rng.randint(5, 500) for _ in range(10)]
    for m, price in enumerate(prices):
        text += shop(f"m{m}", price, price * 7 // 10)
    for w in range(weapons):
        parts = [(m, rng.randint(1, 4)) for m in rng.sample(range(10), 3)]
        value = sum(prices[m] * count for m, count in parts)
        text += shop(f"w{w}", value * 12 // 10, value * 6 // 10)
        text += f"recipe craft{w}\npay 10 gold flat\nget 1 w{w}\n"
        text += "".join(f"pay {count} m{m}, mastery, round floor\n" for m, count in parts)
        text += f"salvage melt{w}\npay 1 w{w}\n"
        text += "".join(f"get {count}/2 m{m}, round ceil\n" for m, count in parts)
    return text


def seconds_for(exit_code, *args):
    """Returns the processor time of a run, which other work on the machine affects least."""
    start = os.times().children_user
    run = subprocess.run([os.environ["PROGRAM"], *args], capture_output=True, timeout=TIME_LIMIT)
    assert run.returncode == exit_code, run
    return os.times().children_user - start


def expect_quick_plan(weapons, seed):
    name = f"weapons-{weapons}-{seed}"
    with open(name, "w") as file:
        file.write(economy(weapons, seed))
    check = seconds_for(1, "check", name)
    fix = seconds_for(0, "fix", name, "--write", f"{name}.new")
    times = f"{name}: check took {check:.1f} s, and fix {fix:.1f} s"
    assert fix <= 5 * check, times
    print(times)
    seconds_for(0, "check", f"{name}.new")


if __name__ == "__main__":
    expect_quick_plan(weapons=20, seed=1)
    for seed in range(2, 6):
        expect_quick_plan(weapons=6 + 2 * seed, seed=seed)
