"""Writes the parts of large economy files, for the scripts in this folder."""
from collections import namedtuple

# `parts` has a count for each material, and `value` is what they cost together.
Weapon = namedtuple("Weapon", "number name parts value ask bid")


def random_prices(rng, count, lowest=50):
    """Returns a price for each of the materials m0, m1 and so on."""
    return {f"m{i}": rng.randint(lowest, 500) for i in range(count)}


def random_weapons(rng, count, prices, part_counts):
    """Yields weapons that are each made from three materials, in counts within the given range."""
    for number in range(count):
        parts = {item: rng.randint(*part_counts) for item in rng.sample(sorted(prices), 3)}
        value = sum(prices[item] * parts[item] for item in parts)
        yield Weapon(number, f"w{number}", parts, value, ask=value * 12 // 10, bid=value * 6 // 10)


def lines(*texts):
    return "".join(f"{text}\n" for text in texts)


def shop(item, paid, got, reward=None):
    """Returns the item's purchase and its sale. The purchase also gives any `reward`."""
    purchase = lines(f"shop buy-{item}", f"pay {paid}", f"get 1 {item}")
    if reward:
        purchase += f"get {reward}\n"
    return purchase + lines(f"shop sell-{item}", f"pay 1 {item}", f"get {got}")


def guild_shop(item, ask, bid, reward=None):
    """Returns a shop that deals in gold, with the file's `guild` discount and `tax`."""
    return shop(item, f"{ask} gold, guild", f"{bid} gold, tax", reward)


def goods(name, count, paid, got, reward=None):
    """Declares that many items, and gives each the same shop."""
    return "".join(
        f"items {name}{i}\n" + shop(f"{name}{i}", paid, got, reward) for i in range(count))


def recipe(name, weapon, costs, fee=100):
    return lines(f"recipe {name}", f"pay {fee} gold flat", f"get 1 {weapon}",
                 *(f"pay {cost}" for cost in costs))


def salvage(name, weapon, yields):
    return lines(f"salvage {name}", f"pay 1 {weapon}", *(f"get {each}" for each in yields))
