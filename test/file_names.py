#!/usr/bin/env python3
"""Checks files with all kinds of names, and runs each printed replay command in bash."""
import os
import random
import subprocess

os.mkdir("commands")
os.symlink(os.environ["PROGRAM"], "commands/leaks")
os.environ["PATH"] = os.path.abspath("commands") + os.pathsep + os.environ["PATH"]

ECONOMY = """items 골드 화살
shop 구매
  pay 2 골드
  get 1 화살

shop 판매
  pay 1 화살
  get 2.5 골드, round floor
"""


def replayed_spelling(name):
    """Returns the name as it's spelled in the command, which has to replay the leak."""
    # No other economy is in the folder, so a command that names another file fails.
    with open(name, "wb") as file:
        file.write(ECONOMY.encode())
    check = subprocess.run(["leaks", "check", "--", name], capture_output=True)
    assert check.returncode == 1, check

    # A CR ends a line too, as it does when it's pasted into bash.
    [line] = [line.decode() for line in check.stdout.splitlines() if line.startswith(b"  Replay: ")]
    command = line.removeprefix("  Replay: ")
    for locale in ["C", "C.UTF-8"]:
        environment = {**os.environ, "LC_ALL": locale}
        replay = subprocess.run(["bash", "-c", command.encode()], capture_output=True, env=environment)
        assert replay.returncode == 1, (name, replay.stderr)
        assert replay.stdout.decode().endswith("Result: +1 골드. This is a leak.\n"), (name, replay)
    os.remove(name)
    return command.removeprefix("leaks replay ").removesuffix(" 구매:1x2 판매:2")


SPELLINGS = {
    "shop.txt": "shop.txt",
    "-shop.txt": "./-shop.txt",
    "commands/shop.txt": "commands/shop.txt",
    "경제.txt": "'경제.txt'",
    "it's new.txt": r"'it'\''s new.txt'",
    r"a\n": r"'a'\\'n'",
    "a\t\x1b\u2028\ufffd": "'a\t\x1b\u2028\ufffd'",
}

for name, spelling in SPELLINGS.items():
    assert replayed_spelling(name.encode()) == spelling, name

# Each byte is tried in a plain name, and in one that has to be escaped. A hex digit follows it.
for byte in set(range(1, 256)) - {ord("/")}:
    replayed_spelling(b"%ca" % byte)
    replayed_spelling(b"%ca\n" % byte)

PIECES = [
    *(text.encode() for text in ["-", "~", "a", "0", " ", "'", '"', "\\", "\\x41", "$(exit)", "*"]),
    *(text.encode() for text in ["\n", "\r", "\r\n", "\t", "\u2028", "\ufeff", "경제"]),
    "경제".encode("cp949"),
    "경".encode()[:2],
    b"\xed\xa0\x80",  # a surrogate
    "\U0010feb0".encode(),  # what Stet uses to stand for the byte B0
]

rng = random.Random(1)
for _ in range(300):
    replayed_spelling(b"".join(rng.choices(PIECES, k=rng.randint(2, 8))))

replayed_spelling(b"\xff" * 255)
