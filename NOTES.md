# Notes

## Open questions about the spec
- Does a necklace that's flipped over count as the target? The spec names only a turned copy, so a
  mirror image doesn't win, and rules are read clockwise only.

## What must always hold
1. Every puzzle that I'm dealt can be solved, and no move of mine can make it unsolvable.
2. Par is the true fewest moves: I can match it, and I can never beat it.
3. A hint is the first move of a shortest route from the necklace that I have now.
4. The clasp makes no difference: a rule matches across it, and I win with the target turned any
   way, and with nothing else.
5. A move swaps one side of a rule for the other, in either direction, and never takes my necklace
   past the length limit.
6. The necklace that I get is the one that the preview showed.
7. Undo is free: it gives me back the necklace that I had, and the move that I spent.
