# leaks

`leaks` is a command for the designers of a game's economy. It reads the game's shop, crafting and
salvage formulas from a file, and finds *leaks*, which are loops of trades that leave a player with more
of something and less of nothing. It prints an example of each, and works out which rounding rules to
change, so that the mistake is caught before an update ships.

## A first run

From the top of this project, build the program and go to a folder with a copy of
[the example economy](examples/update.txt):

```sh
stet build -o tmp/leaks
PATH="$PWD/tmp:$PATH"
cp examples/update.txt tmp/
cd tmp
```

**Check the file.** It has three leaks. Here `…` stands for the last two, which are in
[the whole report](examples/update.report.txt).

```console
$ leaks check update.txt
Leak 1: 화살_구매 -> 화살_판매
  Step       Batch  Times  Pays each  Gets each  골드  화살
  (start)                                           4     0
  화살_구매      1      2  2 골드     1 화살        0     2
  화살_판매      2      1  2 화살     5 골드        5     0
  Result: +1 골드
  Replay: leaks replay update.txt 화살_구매:1x2 화살_판매:2
  Cause: rounding. With exact amounts, these actions couldn't gain.
  Batch size matters:
    화살_구매: 10 units come to -20 골드 in batches of 1, but -27 in batches of 10
    화살_판매: 2 units come to +5 골드 in batches of 2, but +4 in batches of 1
  Single rounding changes that close it (5 of 10 tried):
    line 4, the total after 길드할인: floor per batch -> ceil per batch
    line 4, the total after 길드할인: floor per batch -> half-up per batch
    line 4, the total after 길드할인: floor per batch -> half-down per batch
    line 4, the total after 길드할인: floor per batch -> half-even per batch
    line 14, 골드 in 화살_판매: floor per batch -> floor per unit
…
3 leaks found in 9 actions.
Loop lengths covered: 1 to 5 different actions, each repeated any number of times.
Batch sizes covered: 1 to 1,000, where the action allows them.
Not covered: larger batches, which are allowed in 2 actions.
```

After the guild's discount, an arrow (화살) costs 2.7 gold (골드), which is rounded down to 2. So a player
can buy two singly for 4 gold, and sell them together for 5. The table's last columns show what the
player holds after each step.

**Replay the leak,** with the command that the report gave:

```console
$ leaks replay update.txt 화살_구매:1x2 화살_판매:2
Step       Batch  Times  Pays each  Gets each  골드  화살
(start)                                           4     0
화살_구매      1      2  2 골드     1 화살        0     2
화살_판매      2      1  2 화살     5 골드        5     0

Result: +1 골드. This is a leak.
```

**Write a fixed copy.** Its name has to be new, so delete fixed.txt before you run this a second time.

```console
$ leaks fix update.txt --write fixed.txt
Change line 6, the bonus 분해이벤트: ceil per batch -> half-up per batch
Change line 14, 골드 in 화살_판매: floor per batch -> floor per unit
Change line 39, 약초 in 물약_조제: half-up per batch -> ceil per batch
Changes: 3. Leaks closed: 3 of 3.
Loop lengths covered: 1 to 5 different actions, each repeated any number of times.
Batch sizes covered: 1 to 1,000, where the action allows them.
Not covered: larger batches, which are allowed in 2 actions.
```

**Check the copy:**

```console
$ leaks check fixed.txt
No leaks found in 9 actions.
Loop lengths covered: 1 to 5 different actions, each repeated any number of times.
Batch sizes covered: 1 to 1,000, where the action allows them.
Not covered: larger batches, which are allowed in 2 actions.
```

It's proved that the search behind this report misses no leak within those limits. Reading the file and
printing the report are only tested. [How far to trust it](#how-far-to-trust-it) has the details.

## The economy file

The file lists the game's items and its *actions*, which are its purchases, sales, recipes and
salvages. A *batch* is the number of units that a player handles in one transaction.

The file is UTF-8 text, whose lines end in LF or CR LF. A comment begins with `#`, at the start of a
line or after a space. A name is one word, in Korean or any other letters, and is declared before it's
used.

```text
items gold ore bar
discount guild 10%, round total floor
fee tax 5%, round fee floor to 10, min 1
bonus event 20%, unrounded

shop buy-ore, batch 1..999
  pay 1,205 gold, guild
  get 1 ore

recipe smelt
  pay 3 ore
  pay 50 gold flat
  get 1 bar

shop sell-bar
  pay 1 bar
  get 3,000 gold, tax

salvage crush
  pay 1 bar
  get 4/3 ore, event, round half-up
```

| Line | Meaning |
|-|-|
| `items NAME…` | Declares currencies and items alike. List the main currency first. |
| `shop`, `recipe` or `salvage NAME` | Begins an action, which needs a `pay` and a `get`. `, batch 1..99` allows 1 to 99 units in one transaction. `, batch 10` means exactly 10, and not up to 10. |
| `pay` or `get AMOUNT ITEM` | Gives the amount for each unit, such as `1,200`, `2.5` or `1/3`. `pay AMOUNT ITEM flat` is charged once for the batch. After it come any discounts, fees, bonuses and `round RULE`s, each after a comma and a space. They apply from left to right, and have to end in a whole number. |
| `discount NAME PERCENT` | Lowers a `pay`. |
| `bonus NAME PERCENT` | Raises a `get`. |
| `fee NAME PERCENT` | Raises a `pay` or lowers a `get`. It may have `, min 5` for each transaction, or `, min 5 per unit`. |
| `intended ACTION…` | Marks [a loop that's meant to pay](#intended-loops). |

An action ends at the next action, at a line with nothing but white space, or at a declaration
(`items`, `discount`, `fee`, `bonus` or `intended`). A line with only a comment doesn't end it, so one
`pay` can be commented out. A `pay` or `get` between the end of one action and the start of the next
is refused, and the message names the action above and the line that ended it.

**Put a blank line between actions.** If an action's first line is lost or commented out, and nothing
parts it from the action above, the file can't show the mistake. Its `pay` and `get` lines join that
action, which can hide a leak.

Each discount, bonus and fee says what the game rounds: the percentage's own amount (`round fee
RULE`, `round discount RULE` or `round bonus RULE`), the amount after it (`round total RULE`), or
nothing yet (`unrounded`). An unrounded percentage needs a later rounding on each line that uses it, even
when its result is whole. So in the file above, `get 5 ore, event` would be refused, though it comes to
exactly 6.

A number can have up to 18 decimals. One with 19 or more is refused, and must be rewritten, for example
as a simpler fraction: write `1/300` for `0.0033333333333333335`.

A RULE is `MODE [to MULTIPLE] [per unit | per batch]`, and is per batch unless it says. The modes
are `floor` (버림), `ceil` (올림), `half-up` (반올림), `half-down` (오사육입) and `half-even` (오사오입).

**A server that uses floats may differ.** Formulas here are exact fractions, so 100 × 0.29 rounds down
to 29, where floats give 28. Such a server's shop could leak after a clean report.

**There are no chance yields, and a rounded average can hide a leak.** If a 30% drop is written as
`get 0.3 core, round floor`, a batch of 1 yields nothing. To write the rate exactly, take enough tries
for the average to be whole, and multiply every cost and yield to match:

```text
items gold sword core

# Each try takes 1 sword and 5 gold, and has a 30% chance of a core. One unit here is 10 tries.
salvage melt
  pay 10 sword
  pay 50 gold
  get 3 core
```

## The commands

    leaks check FILE [--max-length N] [--max-batch N]
    leaks fix FILE [--max-length N] [--max-batch N] [--keep LINE]... [--write NEW]
    leaks batches FILE [--max-batch N]
    leaks replay FILE STEP...

- **check** searches loops of up to `--max-length` different actions (5 by default), in batches of up
  to `--max-batch` (1,000 by default). Each action may be repeated any number of times, in any mix of
  batch sizes, so "buy singly 500 times, then sell the stack" has length 2. [The report](#the-report)
  ends with what it covered.
- **fix** prints [one plan](#the-plan) that closes the rounding leaks. It has the same limits as `check`.
- **batches** lists each action whose rate depends on the batch size, with its best and worst size.
- **replay** plays steps written as `ACTION:BATCH` or `ACTION:BATCHxTIMES`, starting with the least
  that they need.

The program exits with 1 if `check` or `replay` shows a leak or `fix` leaves one open, 2 for bad input,
3 if output was lost or a copy couldn't be written, and otherwise 0. A closed pipe ends it with 141.
`check` and `fix` don't count a loop that's [marked as intended](#intended-loops).

## The report

`check` reports a loop only if no smaller set of its actions leaks. A loop that gains even without
rounding is reported too, with `Cause: the prices or yields`. Examples use the smallest batches, so a
loop that barely gains can take many thousands of transactions.

Under each leak are the single changes that close it. Each alters one rule in one way: it changes the
mode, switches between per unit and per batch, or drops `to MULTIPLE`.

A change is followed by `BUT then … leaks` if `check` would then find any loop that it doesn't find
now, marked or not. That may be one that the change opens, as a shared fee's can, or a *longer form* of
any loop that it closes, which has that loop's actions and more. Where a line rounds more than once,
`(round 2 of 3)` says which rule to change, counting from the left.

A `pay` or `get` line is *emptied* if it comes to 0 at every covered batch size, and didn't before. A
change that does that ends with `BUT then line 5 always comes to 0`, naming the first such line. The
changes that warn of the fewest leaks come first, and among equals, those that empty a line come last.

The `Replay:` command is one line of UTF-8, to run in bash from the same folder. If the file's name
isn't UTF-8, or has an LF or a CR in it, it's spelled with bash's escapes, as in
`$'\xb0\xe6\xc1\xa6.txt'` for 경제.txt in CP949.

## The plan

`fix` prints a `Change` line for each rule to change, and a `Still open` line for each leak that's left,
with its cause, which is `rounding` or `prices`.

A plan changes each rule at most once, in one of the ways that `check` tries. Its changes are judged
together, so make all of them. `check` with the same limits then reports exactly the leaks that are
listed as still open. None of those is new, or a longer form of an old one. No change is made for the
sake of a leak that prices cause, or of an intended loop. A marked loop counts as a new leak only if
its actions couldn't gain before.

`--keep LINE` forbids changing any rule on that line, and is refused if the line has none.

`--write NEW` saves a copy of FILE with the plan applied, even if it's empty or leaks stay open. Only
the changed rules' words differ, and a Korean mode is replaced in Korean. It's refused if NEW exists,
and never leaves a partial copy there.

**Every change is needed,** and hiding a leak doesn't count. Dropping any one leaves an overflow, or
else a rounding leak or a new leak whose actions can't gain under the whole plan. So no change just
makes a short loop pay again, to keep a longer one out of the report. The guarantees below consider
only such plans.

Changes are only dropped one at a time, so two may justify each other. A change that hides a leak is
allowed if it also closes a leak that a second change would open, even where the second is there only
to close one that the first opens.

Right after its changes, the plan warns of each line that it empties, in file order, as in `Warning:
line 5, gold in sell-ore, now always comes to 0.` The counts and the exit code ignore that.

**If three changes or fewer can close every rounding leak,** the plan has the fewest. Of those plans,
it's the one that empties the fewest lines, and then the one where the fewest actions use a changed
rule. Ties are compared change by change, in file order. The earlier rule wins, and then the earlier
of: dropping `to MULTIPLE`, half-up, half-down, half-even, floor, ceil, and switching per unit and per
batch.

**Otherwise** the plan can be of any length, and this is what's guaranteed:
- No rounding leak stays open that one or two more changes would close without opening another.
- The same input gives the same plan.

It also tries rebuilding the plan around each change to a rule that several leaks share, so that such
a rule is mended once. Of two ways to close as many leaks with as many changes, it prefers the one
that empties fewer lines. But a long plan may not be the shortest or empty the fewest, and a leak that
needs three more changes may stay open.

## Intended loops

Some loops are meant to pay, such as carrying silk between two towns. Mark each with a line:

```text
intended buy-silk sell-silk
```

It names one or more actions that are declared above it, in any order, and may be repeated. It's
refused if it names no action, an unknown action, or one action twice.

A leak that `check` finds with exactly those actions is an intended loop, whatever its cause. Other
leaks are still reported, even if they share an action with it. A line that matches nothing that
`check` finds has no effect on its report.

- `check` prints just `Intended: buy-silk + sell-silk`, above the count of leaks. The loop isn't
  numbered or counted, so if nothing else is found, the exit code is 0.
- `fix` makes no change for its sake, and leaves it out of the counts and the exit code. That includes
  a marked loop which a shorter leak hides until the plan closes that. A change that another leak needs
  may still close it, or alter how much it pays, and `fix` doesn't say so.
- `replay` and `batches` ignore these lines.

**A mark doesn't limit how much its loop pays, and the loop hides its longer forms.** `check` only
reports a loop that has no smaller leak inside it. So it won't show a slip in the silk's price, or a
mistake in a third action that pays only along with both `buy-silk` and `sell-silk`. The reports of
`check` and `fix`, clean or not, end by saying so:

```text
Not covered: longer loops that contain the intended buy-silk + sell-silk.
```

There's one such line for each intended loop that has fewer actions than both `--max-length` and the
file. For `fix`, they're the loops that `check` would list after the plan.

## How far to trust it

The proofs begin with the economy as it was read from the file, and end with the findings that the
report is printed from. [src/meaning.stet](src/meaning.stet) says what they take a formula and a
loop to mean, and the main claims are in [src/listing.stet](src/listing.stet),
[src/audit.stet](src/audit.stet) and [src/repair.stet](src/repair.stet). Below, one loop *contains*
another if it has all of that one's actions, with or without more.

**These things are proved,** for every run that gives an answer:
- Each transaction charges and gives exactly what its formulas say, rounded only where they say.
  Each rounding has just one allowed result, including with `to MULTIPLE`, per unit and on a tie.
- Each step of an example is such a transaction, at a batch size that its action allows and the
  report covers. A step of `replay` is one too, at a size that its action allows.
- In a replay, the holdings add up, and the player can pay for every transaction when it comes.
- A replay is called a leak exactly when it ends with more of something and less of nothing.
- Every loop within the limits that leaks contains one that `check` reports, as a leak or as intended.
  So when `check` reports neither, there's no leak within the limits that it was given.
- A loop that `check` finds is set aside as intended only if a mark has exactly its actions. That a
  mark works with its names in any order is only tested.
- After a change that's said to close a leak, that leak's actions can't gain at any covered batch
  size.
- After a change that `check` offers, every loop within the limits that leaks contains one that its
  warning counts, or a reported one that the change leaves open.
- Every line that an offered change or a plan empties is found. That no other line is, and what's
  printed about them, is only tested.
- With `fix`'s plan applied, every loop within the limits that leaks contains one that's listed as
  still open, or an intended one that pays. Each loop that's listed does leak. That the plan closes
  any leak is only tested.
- No existing file is overwritten, since the only way that the program writes one is a library call
  that refuses a name which is taken.

These proofs don't cover a longer loop that contains a reported one. So with an intended loop in the
file, exit code 0 [doesn't rule out every leak](#intended-loops).

**Some things are checked on every run.** The solver, which decides whether a set of actions can gain,
isn't proved. So the proofs above rely on these two checks of its answers, and the program stops if one
fails:
- Each example is replayed before it's reported, and has to be a leak.
- When the solver says that some actions can't gain, it has to give each item a value at which none of
  them makes a profit. It's proved that no loop of them can then gain, however often they're repeated.

`fix` also stops if its plan changes a kept line, or a rule in a way that `check` doesn't try. Before
a copy is saved, it has to read back as the same economy with just the plan's changes.

**These things are only tested,** on random economies, against [a plain model](src/model.tests) that has
its own arithmetic and its own way to judge a loop:
- A reported loop is within `--max-length`, and has no smaller leak inside it (tested on batches of up
  to 1,000).
- Every change that closes a leak is listed, and its warning has exactly the loops that `check` would
  then find and doesn't now (on batches of up to 200).
- The cause is right, and so are the best and worst batch sizes.
- The printed tables, results and limits are right, and so is the exit code.
- A report names each intended loop whose longer forms it doesn't cover, and no other unmarked loop
  leaks unless it contains a reported leak (on batches of up to 3).
- A change, as it's printed, points to one rule in the file, and closes its leak there.
- The leaks that `fix` lists as open are just those that `check` then reports, and none is new.
- `intended` lines leave the rest of `check`'s report as it was.
- Every change in a plan is needed, so none just hides a leak or serves an intended loop.
- A plan of up to three changes is the best of all plans, and a longer one leaves no leak that two more
  changes would close (on batches of up to 4).

**These are only tested too,** in other ways:
- The file and the command line are read correctly. Random files have to read as they were meant, and a
  list of mistakes has to be refused, each with its line. So has a `pay` or `get` that a blank line or a
  declaration parts from its action, anywhere in a random file.
- A printed command replays its leak in bash, with every byte that a file's name can have.
- The written copy has the printed changes and keeps every other byte, and is whole or absent after a
  crash or a full disk.
- A long plan mends a shared rule once, and avoids emptying lines.
- The right changes are tried, examples are small, and the rest is printed as this page describes.
- A valid file gets an answer at all, and isn't refused as too large, or stopped by a check.

## How long it takes

On a generated economy of 2,200 actions, `check` takes 2 s if it's clean and 4 s with 32 leaks. That
becomes 10 s with `--max-length 6`, and 80 s with `--max-batch 9999`.

More currencies cost more, such as points on every purchase, or gems that can be exchanged both ways.
With those, 700 actions take up to 3 s, and 2,800 up to 40 s. `--max-length 6` can then take 30 times
as long.

On 2,200 actions with 44 leaks, `fix` usually takes about as long as `check`. Leaks that use many rules
and have no single fix add several seconds.

Recipes that share materials make many overlapping leaks. These times are for weapons that are each
made from three of ten materials. On a busier machine both took twice as long.

| Weapons | Actions | Leaks | `check` | `fix` |
|-|-|-|-|-|
| 20 | 100 | 45 | 2.6 s | 5.7 s |
| 50 | 220 | 295 | 27 s | 36 s |

[test/shared_materials.py](test/shared_materials.py) holds `fix` to five times `check`'s time on the
first. For the second, run `PROGRAM=tmp/leaks slow/fifty_weapons.py` from the top of the project.

Two other kinds of input are known to take minutes. One is a recipe that's tried in batches of up to
100,000 or more. The other is a mistake in an exchange between currencies that hundreds of shops accept,
which can make over 100,000 leaks.

## Working on the code

A change has to pass `stet prove --thorough` and then `stet test --thorough --scripts`.
[NOTES.md](NOTES.md) has the rules that must always hold, and the smaller ones that this page leaves out.

- `check` and `fix` both begin with the search in [src/survey.stet](src/survey.stet).
- `check` goes on in [src/audit.stet](src/audit.stet), and gets its single changes from
  [src/suggestions.stet](src/suggestions.stet).
- `fix` goes on in [src/repair.stet](src/repair.stet), which reviews the plans that
  [src/planner.stet](src/planner.stet) proposes.
- [src/proofs/](src/proofs) has the longer proofs, and no code that runs.
- A module's tests are beside it. [src/commands/](src/commands) tests whole commands, with a file for
  each subject, and the scripts in [test/](test) run the built program.
