# Notes

## Open questions
- **What is a loop's length?** SPEC.md doesn't say. Here it's the number of different actions, and
  each may be repeated any number of times. Counting transactions would make the commonest leak,
  "buy one at a time, 100 times, and sell the stack", 101 steps long and out of reach.
- **Is a loop a leak if it pays even without rounding?** Here it's reported, and marked as a mistake
  in the prices, since it hurts the game just as much.

## Rules that must always hold
1. Every reported loop replays in whole items and coins, and ends with more of something and less of
   nothing.
2. No step spends what the player lacks.
3. A clean report states the loop lengths and batch sizes covered, and no loop within them leaks.
4. Every amount is worked out exactly, and rounded only where and how the designer said.
5. A change that's said to close a leak closes it at every batch size covered, not just in the
   example, and the report says if it opens another.
6. A mistake in the economy file is refused with its line. It never turns into a clean report.
