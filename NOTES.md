# Notes

## Open questions
- **May two changes justify each other?** Here they may, since the rule drops one change at a time. So
  a change that hides a leak is allowed if it also closes a leak that a second change would open, even
  where the second is there only to close one that the first opens. Ruling that out needs a rule about
  dropping several changes at once.

## Rules that must always hold
1. Every reported loop replays in whole items and coins, and ends with more of something and less of
   nothing.
2. No step spends what the player lacks.
3. A clean report states the loop lengths and batch sizes covered, and names each intended loop whose
   longer forms it leaves out. No unmarked loop leaks within what it says it covered.
4. Every amount is worked out exactly, and rounded only where and how the designer said.
5. A change that's said to close a leak closes it at every batch size covered, not just in the
   example. Its warning counts every loop that `check` would find afterward and doesn't find now.
6. A mistake in the economy file is refused with its line. It never turns into a clean report.
   README.md gives the one case of a lost first line that the file can't show.
7. A `pay` or `get` never joins an action across a blank line or a declaration.
8. A printed replay command, run in bash from the same folder, replays its leak from the file that
   was checked.
9. With `fix`'s plan applied, `check` with the same limits reports exactly the leaks that were listed
   as still open, apart from intended loops.
10. The written copy differs from the file by the printed changes alone, and none is on a kept line.
11. `fix` never alters a file that already exists.
12. A file with no `intended` line is reported in full: every leak that's found is numbered and
    counted.
13. An `intended` line takes no leak out of `check`'s report but the one that it names.
14. `fix` makes no change just to hide a leak, or for the sake of an intended loop.
15. No change is offered or planned that empties a line without saying so.

## Other rules
- Any of Unicode's white space can make a line blank, including a full-width space (U+3000).
- A loop isn't reported if a smaller set of its actions already leaks.
- A player may start a loop with anything. Stock, cooldowns and inventory space aren't modeled.
- In a transaction, the player pays everything before getting anything.
- A fee or a discount that exceeds its amount leaves 0, never a debt.
- A minimum fee applies after `round fee`, and before `round total`. It's charged on each line that
  names the fee.
- A `flat` line counts as one unit, for `per unit` rounding and for a minimum `per unit`.
- Rounding per unit rounds the batch's amount so far divided by its size, and multiplies back.
- A single change alters one rule in the file in one way: its mode, per unit or per batch, or
  dropping its `to MULTIPLE`. A change that would make an amount overflow isn't offered.
- A change's warning names a longer form of the leak that it's listed under, if there is one. Otherwise
  it names a loop that couldn't gain before, and failing that, a longer form of another loop.
- A leak's cause is judged on the batch sizes covered. With a flat cost or a minimum fee, a loop
  that's blamed on rounding may also gain without it, in larger batches.
- An action whose smallest batch is above `--max-batch` is tried at that size alone, and the report
  says so.
- What one transaction pays or gets of an item has to fit in a signed 64-bit number, and the exact
  fractions on the way in 128 bits. Otherwise the file is refused. Repeats and holdings have no limit.
- If the economy came from a pipe, the replay command repeats the name that was given, such as
  `/dev/stdin`. The economy has to be given again.
- Of the control characters, only an LF or a CR gets a file's name escaped. A name with Ctrl-C in it
  works from a script, and not when it's pasted.
- A plan never makes an amount overflow, since `check` would refuse the result.
- In the written copy, a rule that says `per unit` is switched to `per batch`, and one that says
  neither gains ` per unit`. A dropped `to MULTIPLE` takes the space before it along. A new Korean
  mode is written in whole syllables (NFC), even if the old one wasn't.
- `--write` refuses any name that's taken, even by a folder or a broken link.
- If the copy can't be written, `fix` prints only the error, and not its plan.
- A plan may close a leak that prices cause, as a side effect of a change that a rounding leak needs.
  That leak then counts as closed. It may close an intended loop likewise, which isn't counted.
- As in `items`, the names in an `intended` line may have commas between them. They're still one loop.
- For `fix`, a marked loop whose actions could already gain is no new leak, even if a shorter leak hid
  it. One that couldn't gain is new, so `fix` avoids it. A change in `check` warns of both.
- If a change would close an intended loop and leave a longer form of it leaking, that's a new leak.
  As with a leak that prices cause, the plan has to close the longer one or leave the shorter one open,
  and it can't spend a change on reopening that.
