# Notes

## Rules that must always hold
1. Every reported loop replays in whole items and coins, and ends with more of something and less of
   nothing. No step spends what the player lacks.
2. A printed replay command, run in bash from the same folder, replays its leak from the file that
   was checked.
3. A clean report states the loop lengths and batch sizes covered, and names each intended loop whose
   longer forms it leaves out. No unmarked loop leaks within what it says it covered.
4. Every leak that `check` finds is numbered and counted, unless an `intended` line names exactly its
   actions.
5. Every amount is worked out exactly, and rounded only where and how the designer said.
6. A mistake in the economy file is refused with its line, and never turns into a clean report. So a
   `pay` or `get` never joins an action across a blank line or a declaration. README.md gives the one
   case of a lost first line that the file can't show.
7. A change that's said to close a leak closes it at every batch size covered, not just in the
   example. Its warning counts every loop that `check` would find afterward and doesn't find now.
8. No change is offered or planned that empties a line without saying so.
9. With `fix`'s plan applied, `check` with the same limits reports exactly the leaks that were listed
   as still open, apart from intended loops.
10. `fix` makes no change just to hide a leak, or for the sake of an intended loop.
11. `fix` never alters a file that already exists. Its copy differs from the original by the printed
    changes alone, and none is on a kept line.

## Other rules

### The economy file
- Any of Unicode's white space can make a line blank, including a full-width space (U+3000).
- The names in an `items` or `intended` line may have commas between them. An `intended` line is still
  one loop.
- A fee or a discount that exceeds its amount leaves 0, never a debt.
- A minimum fee applies after `round fee`, and before `round total`. It's charged on each line that
  names the fee.
- Rounding per unit rounds the batch's amount so far divided by its size, and multiplies back.
- A `flat` line counts as one unit, for `per unit` rounding and for a minimum `per unit`.
- What one transaction pays or gets of an item has to fit in a signed 64-bit number, and the exact
  fractions on the way in 128 bits. Otherwise the file is refused, so no change that would make an
  amount overflow is offered or planned. Repeats and holdings have no limit.

### Loops and reports
- A player may start a loop with anything. Stock, cooldowns and inventory space aren't modeled.
- In a transaction, the player pays everything before getting anything.
- An action whose smallest batch is above `--max-batch` is tried at that size alone, and the report
  says so.
- A leak's cause is judged on the batch sizes covered. With a flat cost or a minimum fee, a loop
  that's blamed on rounding may also gain without it, in larger batches.
- A change's warning names a longer form of the leak that it's listed under, if there is one. Otherwise
  it names a loop that couldn't gain before, and failing that, a longer form of another loop.
- If the economy came from a pipe, the replay command repeats the name that was given, such as
  `/dev/stdin`. The economy has to be given again.
- If a file's name has Ctrl-C in it, its replay command works from a script, and not when it's pasted.

### Plans and copies
- A plan may close a leak that prices cause, as a side effect of a change that a rounding leak needs.
  That leak then counts as closed.
- If a change would close such a leak, or an intended loop, and leave a longer form of it leaking,
  that's a new leak. The plan has to close the longer one or leave the shorter one open.
- In the written copy, a rule that says `per unit` is switched to `per batch`, and one that says
  neither gains ` per unit`. A dropped `to MULTIPLE` takes the space before it along. A new Korean
  mode is written in whole syllables (NFC), even if the old one wasn't.
- `--write` refuses any name that's taken, even by a folder or a broken link.
- If the copy can't be written, `fix` prints only the error, and not its plan.
