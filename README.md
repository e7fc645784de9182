# leaks

Finds where rounding in a game's shop, crafting and salvage formulas lets players make gold or
materials from nothing. For each leak it prints an example to replay, and the single rounding
changes that would close it. It can also plan one list of changes for all of them.

    stet build -o tmp/leaks
    PATH="$PWD/tmp:$PATH"

    leaks check examples/update.txt
    leaks check examples/update.txt --max-length 6 --max-batch 9999
    leaks fix examples/update.txt --keep 4 --write tmp/fixed.txt
    leaks batches examples/update.txt
    leaks replay examples/update.txt 화살_구매:1x2 화살_판매:2

- **check** searches loops of up to `--max-length` different actions (5), in batches of up to
  `--max-batch` (1,000). Each action may be repeated any number of times, in any mix of batch sizes,
  so "buy singly 500 times, then sell the stack" has length 2. The report ends with what it covered.
- **fix** prints [one plan](#the-plan) that closes the rounding leaks. Its limits are `check`'s.
- **batches** lists each action whose rate depends on the batch size, with its best and worst size.
- **replay** plays steps written as `ACTION:BATCH` or `ACTION:BATCHxTIMES`, starting with the least
  that they need.

It exits with 1 if `check` or `replay` shows a leak or `fix` leaves one open, 2 for bad input, 3 if
output was lost or a copy couldn't be written, and otherwise 0. A closed pipe ends it with 141.
`check` and `fix` don't count a loop that's [marked as intended](#intended-loops).
This is from
[the example's report](examples/update.report.txt), where the last columns are what the player holds
after each step:

```text
Leak 2: 물약_조제 -> 물약_분해
  Step       Batch  Times  Pays each  Gets each  약초  물약
  (start)                                           5     0
  물약_조제      1      5  1 약초     1 물약        0     5
  물약_분해      5      1  5 물약     6 약초        6     0
  Result: +1 약초
  Replay: leaks replay update.txt 물약_조제:1x5 물약_분해:5
  Cause: rounding. With exact amounts, these actions couldn't gain.
  Batch size matters:
    물약_조제: 2 units come to -2 약초 in batches of 1, but -3 in batches of 2
    물약_분해: 5 units come to +6 약초 in batches of 5, but +5 in batches of 1
  Single rounding changes that close it (2 of 10 tried):
    line 34, 약초 in 물약_조제: half-up per batch -> ceil per batch
    line 38, 약초 in 물약_분해: floor per batch -> floor per unit
```

A single change alters one rule in one way: it changes the mode, switches between per unit and per
batch, or drops `to MULTIPLE`.

A change is followed by `BUT then … leaks` if `check` would then find any loop that it doesn't find
now, marked or not. That may be one that the change opens, as a shared fee's can, or a longer form of
any loop that it closes. Where a line rounds more than once, `(round 2 of 3)` says which rule to
change, counting from the left.

A `pay` or `get` line is *emptied* if it comes to 0 at every covered batch size, and didn't before. A
change that does that ends with `BUT then line 5 always comes to 0`, naming the first such line. The
changes that warn of the fewest leaks come first, and among equals, those that empty a line come last.

A loop that gains even without rounding is reported too, with `Cause: the prices or yields`. Examples
use the smallest batches, so a loop that barely gains can take many thousands of transactions.

The `Replay:` command is one line of UTF-8, to run in bash from the same folder. If the file's name
isn't UTF-8, or has an LF or a CR in it, it's spelled with bash's escapes, as in
`$'\xb0\xe6\xc1\xa6.txt'` for 경제.txt in CP949.

## The plan

    leaks fix FILE [--max-length N] [--max-batch N] [--keep LINE]... [--write NEW]

```text
Change line 4, herb in brew: floor per batch -> half-up per batch
Change line 9, herb in boil: ceil per batch -> half-up per batch
Still open: sell-gem + buy-gem (prices)
Changes: 2. Leaks closed: 1 of 2.
```

A plan changes each rule at most once, in one of the ways that `check` tries. Its changes are judged
together, so make all of them. `check` with the same limits then reports exactly the leaks that are
listed as still open. None of those is new, or a longer form of an old one. No change is made for the
sake of a leak that prices cause, or of an intended loop. A marked loop counts as a new leak only if
its actions couldn't gain before.

**Every change is needed,** and hiding a leak doesn't count. Dropping any one leaves an overflow, or
else a rounding leak or a new leak whose actions can't gain under the whole plan. So no change just
makes a short loop pay again, to keep a longer one out of the report. The guarantees below consider
only such plans.

Changes are only dropped one at a time, so two may justify each other. A change that hides a leak is
allowed if it also closes a leak that a second change would open, even where the second is there only
to close one that the first opens.

Right after its changes, the plan warns of each line that it empties, in file order, as in `Warning:
line 5, gold in sell-ore, now always comes to 0.` The counts and the exit code ignore that.

**If three changes or fewer can close every rounding leak,** the plan has the fewest. Of those plans,
it's the one that empties the fewest lines, and then the one where the fewest actions use a changed
rule. Ties are compared change by change, in file order. The earlier rule wins, and then the earlier
of: dropping `to MULTIPLE`, half-up, half-down, half-even, floor, ceil, and switching per unit and per
batch.

**Otherwise** the plan can be of any length, and this is what's guaranteed:
- No rounding leak stays open that one or two more changes would close without opening another.
- The same input gives the same plan.

It also tries rebuilding the plan around each change to a rule that several leaks share, so that such
a rule is mended once. Of two ways to close as many leaks with as many changes, it prefers the one
that empties fewer lines. But a long plan may not be the shortest or empty the fewest, and a leak that
needs three more changes may stay open.

`--keep LINE` forbids changing any rule on that line, and is refused if the line has none.

`--write NEW` saves a copy of FILE with the plan applied, even if it's empty or leaks stay open. Only
the changed rules' words differ, and a Korean mode is replaced in Korean. It's refused if NEW exists,
and never leaves a partial copy there.

## The economy file

It's UTF-8 text, whose lines end in LF or CR LF. A comment begins with `#`, at the start of a line
or after a space. A name is one word, in Korean or any other letters, and is declared before it's
used. [examples/update.txt](examples/update.txt) is a larger one.

```text
items gold ore bar
discount guild 10%, round total floor
fee tax 5%, round fee floor to 10, min 1
bonus event 20%, unrounded

shop buy-ore, batch 1..999
  pay 1,205 gold, guild
  get 1 ore

recipe smelt
  pay 3 ore
  pay 50 gold flat
  get 1 bar

shop sell-bar
  pay 1 bar
  get 3,000 gold, tax

salvage crush
  pay 1 bar
  get 4/3 ore, event, round half-up
```

| Line | Meaning |
|-|-|
| `items NAME…` | Currencies and items alike. List the main currency first. |
| `shop`, `recipe` or `salvage NAME` | Begins an action, which needs a `pay` and a `get`. `, batch 1..99` or `, batch 10` limits the units in one transaction. |
| `pay` or `get AMOUNT ITEM` | The amount for each unit, such as `1,200`, `2.5` or `1/3`. `pay AMOUNT ITEM flat` is charged once for the batch. After it come any discounts, fees, bonuses and `round RULE`s, each after a comma and a space. They apply from left to right, and have to end in a whole number. |
| `discount NAME PERCENT` | Lowers a `pay`. |
| `bonus NAME PERCENT` | Raises a `get`. |
| `fee NAME PERCENT` | Raises a `pay` or lowers a `get`. It may have `, min 5` for each transaction, or `, min 5 per unit`. |
| `intended ACTION…` | Marks [a loop that's meant to pay](#intended-loops). |

An action ends at the next action, at a line with nothing but white space, or at a declaration
(`items`, `discount`, `fee`, `bonus` or `intended`). A line with only a comment doesn't end it, so one
`pay` can be commented out. A `pay` or `get` between the end of one action and the start of the next
is refused, and the message names the action above and the line that ended it.

**Put a blank line between actions.** If an action's first line is lost or commented out, and nothing
parts it from the action above, the file can't show the mistake. Its `pay` and `get` lines join that
action, which can hide a leak.

Each discount, bonus and fee says what the game rounds: the percentage's own amount (`round fee
RULE`, `round discount RULE` or `round bonus RULE`), the amount after it (`round total RULE`), or
nothing yet (`unrounded`).

A RULE is `MODE [to MULTIPLE] [per unit | per batch]`, and is per batch unless it says. The modes
are `floor` (버림), `ceil` (올림), `half-up` (반올림), `half-down` (오사육입) and `half-even` (오사오입).

**A server that uses floats may differ.** Formulas here are exact fractions, so 100 × 0.29 rounds down
to 29, where floats give 28. Such a server's shop could leak after a clean report.

**There are no chance yields, and a rounded average can hide a leak.** If a 30% drop is written as
`get 0.3 core, round floor`, a batch of 1 yields nothing. To write the rate exactly, take enough tries
for the average to be whole, and multiply every cost and yield to match:

```text
items gold sword core

# Each try takes 1 sword and 5 gold, and has a 30% chance of a core. One unit here is 10 tries.
salvage melt
  pay 10 sword
  pay 50 gold
  get 3 core
```

## Intended loops

Some loops are meant to pay, such as carrying silk between two towns. Mark each with a line:

```text
intended buy-silk sell-silk
```

It names one or more actions that are declared above it, in any order, and may be repeated. It's
refused if it names no action, an unknown action, or one action twice.

A leak that `check` finds with exactly those actions is an intended loop, whatever its cause. Other
leaks are still reported, even if they share an action with it. A line that matches nothing that
`check` finds has no effect on its report.

- `check` prints just `Intended: buy-silk + sell-silk`, above the count of leaks. The loop isn't
  numbered or counted, so if nothing else is found, the exit code is 0.
- `fix` makes no change for its sake, and leaves it out of the counts and the exit code. That includes
  a marked loop which a shorter leak hides until the plan closes that. A change that another leak needs
  may still close it, or alter how much it pays, and `fix` doesn't say so.
- `replay` and `batches` ignore these lines.

**A mark doesn't limit how much its loop pays, and the loop hides its longer forms.** `check` only
reports a loop that has no smaller leak inside it. So it won't show a slip in the silk's price, or a
mistake in a third action that pays only along with both `buy-silk` and `sell-silk`. The reports of
`check` and `fix`, clean or not, end by saying so:

```text
Not covered: longer loops that contain the intended buy-silk + sell-silk.
```

There's one such line for each intended loop that has fewer actions than both `--max-length` and the
file. For `fix`, they're the loops that `check` would list after the plan.

## How far to trust it

The proofs begin with the economy as it was read from the file, and end with the findings that the
report is printed from. [src/meaning.stet](src/meaning.stet) says what they take a formula and a
loop to mean, and the main claims are in [src/audit.stet](src/audit.stet) and
[src/repair.stet](src/repair.stet). Below, one loop *contains* another if it has all of that one's
actions, with or without more.

**Proved,** for every run that gives an answer:
- Each transaction charges and gives exactly what its formulas say, rounded only where they say.
  Each rounding has just one allowed result, including with `to MULTIPLE`, per unit and on a tie.
- Each step of an example is such a transaction, at a batch size that its action allows and the
  report covers. A step of `replay` is one too, at a size that its action allows.
- In a replay, the holdings add up, and the player can pay for every transaction when it comes.
- A replay is called a leak exactly when it ends with more of something and less of nothing.
- Every loop within the limits that leaks contains one that `check` reports, as a leak or as intended.
  So when `check` reports neither, there's no leak within the limits that it was given.
- A loop that `check` finds is set aside as intended only if a mark has exactly its actions. That a
  mark works with its names in any order is only tested.
- After a change that's said to close a leak, that leak's actions can't gain at any covered batch
  size.
- After a change that `check` offers, every loop within the limits that leaks contains one that its
  warning counts, or a reported one that the change leaves open.
- Every line that an offered change or a plan empties is found. That no other line is, and what's
  printed about them, is only tested.
- With `fix`'s plan applied, every loop within the limits that leaks contains one that's listed as
  still open, or an intended one that pays. Each loop that's listed does leak. That the plan closes
  any leak is only tested.
- No existing file is overwritten, since the only way that the program writes one is a library call
  that refuses a name which is taken.

These proofs don't cover a longer loop that contains a reported one. So with an intended loop in the
file, exit code 0 [doesn't rule out every leak](#intended-loops).

**Checked on every run.** The solver, which decides whether a set of actions can gain, isn't proved.
So the proofs above rely on these two checks of its answers, and the program stops if one fails:
- Each example is replayed before it's reported, and has to be a leak.
- When the solver says that some actions can't gain, it has to give each item a value at which none of
  them makes a profit. It's proved that no loop of them can then gain, however often they're repeated.

`fix` also stops if its plan changes a kept line, or a rule in a way that `check` doesn't try. Before
a copy is saved, it has to read back as the same economy with just the plan's changes.

**Only tested,** on random economies, against [a plain model](src/model.tests) that has its own
arithmetic and its own way to judge a loop:
- That a reported loop is within `--max-length`, and has no smaller leak inside it (batches of up
  to 1,000).
- That every change which closes a leak is listed, and that its warning has exactly the loops which
  `check` would then find and doesn't now (batches of up to 200).
- The cause, and the best and worst batch sizes.
- The printed tables, results and limits, and the exit code.
- That a report names each intended loop whose longer forms it doesn't cover, and that no other
  unmarked loop leaks unless it contains a reported leak (batches of up to 3).
- That a change, as it's printed, points to one rule in the file, and closes its leak there.
- That the leaks which `fix` lists as open are just those that `check` then reports, and none is new.
- That `intended` lines leave the rest of `check`'s report as it was.
- That every change in a plan is needed, so that none just hides a leak or serves an intended loop.
- That a plan of up to three changes is the best, by trying every plan, and that a longer one leaves
  no leak that two more would close (batches of up to 4).

**Only tested,** in other ways:
- Reading the file and the command line. Random files have to read as they were meant, and a list
  of mistakes has to be refused, each with its line. So has a `pay` or `get` that a blank line or a
  declaration parts from its action, anywhere in a random file.
- That a printed command replays its leak in bash, with every byte that a file's name can have.
- That the written copy has the printed changes and keeps every other byte, and is whole or absent
  after a crash or a full disk.
- That a long plan mends a shared rule once, and avoids emptying lines.
- Which changes are tried, how small an example is, and the rest of what's printed.
- That a valid file gets an answer at all, and isn't refused as too large, or stopped by a check.

On a generated economy of 2,200 actions, `check` takes 2 s if it's clean and 4 s with 32 leaks. That
becomes 10 s with `--max-length 6`, and 80 s with `--max-batch 9999`.

More currencies cost more, such as points on every purchase, or gems that can be exchanged both ways.
With those, 700 actions take up to 3 s, and 2,800 up to 40 s. `--max-length 6` can then take 30 times
as long.

On 2,200 actions with 44 leaks, `fix` usually takes about as long as `check`. Leaks that use many rules
and have no single fix add several seconds.

Recipes that share materials make many overlapping leaks. These times are for weapons that are each
made from three of ten materials. On a busier machine both took twice as long.

| Weapons | Actions | Leaks | `check` | `fix` |
|-|-|-|-|-|
| 20 | 100 | 45 | 2.6 s | 5.7 s |
| 50 | 220 | 295 | 27 s | 36 s |

[test/shared_materials.py](test/shared_materials.py) holds `fix` to five times `check`'s time on the
first. For the second, run `PROGRAM=tmp/leaks slow/fifty_weapons.py`.
