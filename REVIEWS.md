# Reviews

## 2027-01-08, of commit 12156bb

### What I tried
- About 70,000 random economies of 2 to 6 actions, with `--max-batch` up to 15, against a separate
  model in Python. They had `intended` lines, `--keep`, Korean in NFD, CR LF and odd spaces, and about
  10,000 got a plan with changes. Leaks, examples, causes, single changes, plans and written copies
  all agreed. Only the warnings differed (bug 2). The model doesn't ask why a plan makes a change.
- Odd numbers and options, a file cut short, a report piped back in, and output to a full disk. Also
  `--write` to a broken link, a device and a missing folder. I found nothing wrong.
- Up to 2,201 actions, up to 1,000 separate leaks, leaks that share materials, many towns, and large
  batches (bugs 3 and 4). Times are from `stet build`, with up to four runs at once on four cores.

### Bugs, worst first
Bugs 1 and 2 use this file, silk.txt:

```text
items gold silk arrow point
discount guild 10%, round total floor

shop buy-silk
  pay 11 gold, guild
  get 1 silk
  get 1 point

shop sell-silk
  pay 1 silk
  get 9.5 gold, round floor

shop redeem
  pay 1 point
  get 1 gold

shop buy-arrow
  pay 3 gold, guild
  get 1 arrow

shop sell-arrow
  pay 1 arrow
  get 2.5 gold, round floor

intended buy-silk sell-silk
```

**1. `fix` makes a change whose only effect is to keep an intended loop paying.**
- Input: `leaks fix silk.txt --keep 23`
- Right answer: a plan that leaves line 11 alone. Only the silk uses that rule, and "`fix` makes no
  change for the sake of an intended loop" (the ticket's rule 3, and rule 14 in NOTES.md). Since a plan
  may not leave a new leak, that means no changes, `Still open: buy-arrow + sell-arrow (rounding)` and
  exit code 1, as `--keep 23 --keep 11` gives.
- What it did: it exited with 0 and this plan.

  ```text
  Change line 2, the total after guild: floor per batch -> half-up per batch
  Change line 11, gold in sell-silk: floor per batch -> half-up per batch
  Changes: 2. Leaks closed: 1 of 1.
  ```

  The first change closes the arrows' leak, and the silk loop too. The second stops no loop from
  gaining. It raises one silk's price from 9 gold to 10, so that the silk loop pays again and hides
  `buy-silk + sell-silk + redeem`. NOTES.md lets a plan "leave the shorter one open", but this spends a
  change on reopening it. Without the `intended` line the plan is the same, so it reopens a rounding
  leak that it has just closed, and then lists that as still open.

**2. `check` offers a change with no warning, though a new leak follows.**
- Input: `leaks check silk.txt`
- Right answer: each of the four changes to line 2 ends with `BUT then buy-silk + sell-silk + redeem
  leaks`. NOTES.md says that the report tells if a change opens another leak (rule 5), and that "if a
  change would close an intended loop and leave a longer form of it leaking, that's a new leak".
- What it did: it listed `line 2, the total after guild: floor per batch -> ceil per batch` first,
  with no `BUT` and no mention of `redeem` anywhere in the report. With that change made, `check`
  reports `Leak 1: buy-silk -> sell-silk -> redeem` and exits with 1.

**3. `fix` takes minutes on a small economy whose recipes share materials.**
- Input: `leaks fix`, with the default limits, on what this prints. Its argument is the number of
  weapons, which are made from ten materials.

  ```python
  import random, sys
  r = random.Random(1)
  print("items gold\ndiscount guild 10%, round total floor\nfee tax 5%, round fee floor")
  print("discount mastery 15%, unrounded")
  def shop(x, ask, bid):
      print(f"items {x}\nshop buy-{x}\npay {ask} gold, guild\nget 1 {x}")
      print(f"shop sell-{x}\npay 1 {x}\nget {bid} gold, tax")
  prices = [r.randint(5, 500) for _ in range(10)]
  for m, price in enumerate(prices): shop(f"m{m}", price, price * 7 // 10)
  for w in range(int(sys.argv[1])):
      parts = [(m, r.randint(1, 4)) for m in r.sample(range(10), 3)]
      value = sum(prices[m] * n for m, n in parts)
      shop(f"w{w}", value * 12 // 10, value * 6 // 10)
      print(f"recipe craft{w}\npay 10 gold flat\nget 1 w{w}")
      for m, n in parts: print(f"pay {n} m{m}, mastery, round floor")
      print(f"salvage melt{w}\npay 1 w{w}")
      for m, n in parts: print(f"get {n}/2 m{m}, round ceil")
  ```
- Right answer: a plan in about the time that `check` takes. README.md says so of 2,200 actions with
  44 leaks, and that hard leaks "add several seconds".
- What it did:

  | Weapons | Actions | Leaks | `check` | `fix` |
  |-|-|-|-|-|
  | 10 | 60 | 17 | 1 s | 20 s |
  | 20 | 100 | 45 | 3 s | 93 s |
  | 30 | 140 | 127 | 15 s | 250 s |
  | 50 | 220 | 295 | 38 s | no answer when I stopped it, after 8 minutes |

**4. `check` takes minutes on three actions, if stacks are large.**
- Input: `leaks check` on this file, with N in the file and `--max-batch N` set alike.

  ```text
  items gold ore bar
  shop buy
  pay 10 gold
  get 1 ore
  recipe smelt, batch 1..N
  pay 4/3 ore, round half-up
  pay 1 gold flat
  get 1 bar
  shop sell
  pay 1 bar
  get 12 gold
  ```
- Right answer: its one leak, within seconds, since there are only 3 × N transactions to work out.
- What it did: it found the leak in 0.7 s for N = 9999, 63 s for 99999 and 214 s for 200000.

### For the owner to decide
These look deliberate, but I saw each one hide a leak.
- **An intended loop hides a rounding mistake of any size in a third action.** Silk is bought for 100
  gold and sold for 101 and a coupon, and that's marked. Redeeming a coupon has `get 1 gold, round ceil
  to 1000`. `check` says `No leaks found` and exits with 0, while `replay` gains 1,001 gold a trip.
  This is the open question in NOTES.md, and it lets a bad update through.
- **`batch 10` means exactly 10.** README.md says that it "limits the units", which can be read as up
  to 10. With `pay 2.7 gold, round floor` to buy and `get 2.5 gold, round floor` to sell, `batch 10` on
  the purchase gets a clean report, and `batch 1..10` shows the leak.
- **A lost first line still hides a leak in the project's own example,** which has no blank line
  between some actions. With line 11 of examples/update.txt commented out, the arrows' leak is gone
  from the report, and nothing is refused.
- **A wrong price can be blamed on rounding.** Buy for `2.7 gold, round floor` and `150 gold flat`, and
  sell for `2.8 gold, round ceil`. `check` says "With exact amounts, these actions couldn't gain", and
  `fix` closes the leak. But its copy leaks by its prices with `--max-batch 2000`.
- **A chance yield that's written as an average is accepted.** A sword costs 10 gold, melts singly
  into `0.3 core, round floor`, and a core sells for 100. The report is clean.

## 2027-01-08, second review, of commit 85f9709

The code is as it was above, so those four bugs stand. I found two more, both small, and no wrong
verdict, panic or lost data.

### What I tried
- About 22,000 random economies of up to 10 actions, at the default limits, with thin margins and
  prices of up to 10 million. Every printed example replayed, reordering the actions changed no leak
  or cause, and `check` on each written copy listed just the leaks left open.
- 28,000 of those examples, and `batches` on 1,000 of the files, against my own arithmetic. In 546
  plans that change four lines or more, no line's change was spare.
- Files reached through links and pipes, names that look like options, names in CP949 or of 253
  bytes for `--write`, and eight runs writing one name at once.
- Upgrade chains, crafting trees, even swaps, full refunds and 60,000 actions. `check` took under 4 s
  on each, unless the economy had thousands of leaks (see below).

### Bugs, worst first
**1. A formula that's always whole is refused for leaving a fraction.**
- Input: `leaks check` on this file.

  ```text
  items sword ore
  bonus double 100%, unrounded
  salvage melt
    pay 1 sword
    get 3 ore, double
  ```
- Right answer: a clean report. README.md asks only that a line "end in a whole number", and this
  gives exactly 6 ore a sword.
- What it did: it exited with 2, and said of line 5 `this can leave a fraction of ore`, which isn't
  so. `pay 1,000 gold` with an unrounded 10% discount is refused likewise.

**2. A number with 19 decimals "isn't a number".**
- Input: `leaks check` on this file, whose rate is 1/300 as Python prints it.

  ```text
  items gold gem
  shop exchange
    pay 1 gold
    get 0.0033333333333333335 gem, round floor
  ```
- Right answer: a clean report, as the same value gets when it's written as
  `6666666666666667/2000000000000000000`. It's well within the 128 bits that NOTES.md allows.
- What it did: it exited with 2, and said that the rate `isn't a number such as 1,200 or 2.5 or 1/3`.

### For the owner to decide
Each of these follows the rules as they're written, but I think that the first three can hurt more
than the bugs do.

- **A plan can make a shop pay nothing, and doesn't say so.** Declare a sale of ore for `9.5 gold,
  round floor to 10`, and then its purchase for `9.9 gold, round floor`. `fix` switches the sale to
  `per unit`, and calls the leak closed. In its copy, 1,000 ore sell for nothing, where they sold for
  9,500 gold. With the purchase declared first, it picks a harmless `half-up` there instead.
- **A plan can put a rounding leak into an intended loop, and exit with 0.** With `fee tax 5%, round
  total floor`, ore is bought for `3 gold, tax`, and 10 ore sell for 31 gold. 100 silk cost 100 gold,
  one sells for `1.1 gold, tax`, and that loop is marked. `fix` changes the tax to `ceil`. The profit on
  1,000 silk goes from 45 gold to 1,000, if they're sold singly, and `check` on the copy finds no leak.
- **A plan can spend a change just on closing a marked loop.** `buy` gives a silk and a point for `9.9
  gold`, `sell` gets `9.5 gold` for the silk, and `redeem` gets `0.9 gold` for the point, each with
  `round floor`. The file has `intended buy sell redeem`, and `buy + sell` leaks. `half-up` in `buy` is
  enough for `check` to exit with 0. But `fix` also makes `redeem` round per unit, so that points pay
  nothing. NOTES.md counts the marked loop as a new leak here, since the shorter leak hid it.
- **A rounding leak can be blamed on prices, so that `fix` leaves it.** Ore is bought, in batches of up
  to 99, and sold back, each for `2.5 gold, round floor`. The purchase also has `get 0.0025 point,
  round floor`, which never gives a point. The example gains 1 gold by rounding alone, and `check`
  lists three changes that close it. But its cause is "the prices or yields", and the plan is empty.
- **One mistake can fill a report of 181 MB.** 366 weapons are each bought and sold for gold, gems or
  tokens, which makes 2,201 actions with the exchanges. One exchange has `get 0.09 gem, round ceil` for
  a token. `check` lists 134,689 leaks, in 165 s and 1 GB, and `fix` takes 107 s to close them all with
  one change. Those times are with four runs at once on four cores.
- **An example can be thousands of times longer than it needs to be.** One had 83 million
  transactions, where 19,375 at the same batch sizes also leak. Another had 1.3 million, where 592 do.
  It's rare: of my 28,000 examples, I found five of over 1,000 transactions that could be cut tenfold.
