# Notes

## Open questions
- **What is a loop's length?** SPEC.md doesn't say. Here it's the number of different actions, and
  each may be repeated any number of times. Counting transactions would make the commonest leak,
  "buy one at a time, 100 times, and sell the stack", 101 steps long and out of reach.
- **Is a loop a leak if it pays even without rounding?** Here it's reported, and marked as a mistake
  in the prices, since it hurts the game just as much.
- **Does the game's server use floats?** Here formulas are exact fractions. A server that works out
  `floor(100 * 0.29)` in floats gets 28, where this gets 29. So its shop could leak after a clean report.
- **Do yields depend on chance?** The file has no odds, since a leak has to replay. A designer can
  write the average yield as a fraction, but that has to be rounded, and a 30% drop in batches of 1
  then counts as nothing, which can hide a leak. `pay 10 sword` with `get 3 core` is exact.
- **Should an example have the smallest batches, or the fewest transactions?** Here it's the smallest
  batches. A loop that barely gains at those can take tens of thousands of transactions, or far more,
  which `replay` can play but a tester can't.

## Rules that must always hold
1. Every reported loop replays in whole items and coins, and ends with more of something and less of
   nothing.
2. No step spends what the player lacks.
3. A clean report states the loop lengths and batch sizes covered, and no loop within them leaks.
4. Every amount is worked out exactly, and rounded only where and how the designer said.
5. A change that's said to close a leak closes it at every batch size covered, not just in the
   example, and the report says if it opens another.
6. A mistake in the economy file is refused with its line. It never turns into a clean report.
7. A `pay` or `get` never joins an action across a blank line or a declaration.
8. A printed replay command, run in bash from the same folder, replays its leak from the file that
   was checked.

## Other rules
- Any of Unicode's white space can make a line blank, including a full-width space (U+3000).
- A loop isn't reported if a smaller set of its actions already leaks.
- A player may start a loop with anything. Stock, cooldowns and inventory space aren't modeled.
- In a transaction, the player pays everything before getting anything.
- A fee or a discount that exceeds its amount leaves 0, never a debt.
- A minimum fee applies after `round fee`, and before `round total`. It's charged on each line that
  names the fee.
- A `flat` line counts as one unit, for `per unit` rounding and for a minimum `per unit`.
- Rounding per unit rounds the batch's amount so far divided by its size, and multiplies back.
- A single change alters one rule in the file in one way: its mode, per unit or per batch, or
  dropping its `to MULTIPLE`. A change that would make an amount overflow isn't offered.
- A leak's cause is judged on the batch sizes covered. With a flat cost or a minimum fee, a loop
  that's blamed on rounding may also gain without it, in larger batches.
- An action whose smallest batch is above `--max-batch` is tried at that size alone, and the report
  says so.
- What one transaction pays or gets of an item has to fit in a signed 64-bit number, and the exact
  fractions on the way in 128 bits. Otherwise the file is refused. Repeats and holdings have no limit.
