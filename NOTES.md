# Notes

## Open questions about the spec
- Does a necklace that's flipped over count as the target? The spec names only a turned copy, so a
  mirror image doesn't win, and rules are read clockwise only. If it did, about one puzzle in
  seventeen would have a lower par.
- Should the screen say that it's working on a hint? Far from the target, in a rare puzzle of level
  10, it stands still for a few seconds. Searching in the background would keep the keys alive.
- Should the result list every rule that she used? It has one line, which holds about 30 moves in
  the smallest window. A second line would take a row from the necklaces.
- Must the three opening moves lead to different necklaces? They needn't, so about one puzzle in 200
  at levels 1 to 4 has a forced first move. Requiring it would change some seeds' puzzles.

## What must always hold
1. Every puzzle that I'm dealt can be solved, and no move of mine can make it unsolvable.
2. Par is the true fewest moves: I can match it, and I can never beat it.
3. A hint is the first move of a shortest route from the necklace that I have now.
4. The clasp makes no difference: a rule matches across it, and I win with the target turned any
   way, and with nothing else.
5. A move swaps one side of a rule for the other, in either direction, and never takes my necklace
   past the length limit.
6. The necklace that I get is the one that the preview showed.
7. Undo is free: it gives me back the necklace that I had, and the move that I spent.

## Other rules that a player would notice
- The two sides of a rule begin with different beads, so she never has to choose a direction.
- A dealt necklace has at least four beads and two colors. There are at least three opening moves,
  and some shortest solution uses two or more rules, and leaves out at most one.
- Making a swap and then swapping back costs two moves. Only undo and restart give moves back.
- A hint costs no move, but the result says how many she took. Asking again before the necklace
  changes doesn't count, and restarting doesn't clear the count.
- A hint says so when par is out of reach without undoing.
- After a win she can undo or restart, but can't swap. Any win opens the next level, even one that's
  over par, and level 10 repeats with new puzzles.
- n, + and - drop the current puzzle without asking. Nothing is saved between runs.
- Any key closes the help, and does nothing else in the game, so q there doesn't quit. Ctrl-C does.
- Letter keys are lower case only, so they do nothing with Caps Lock on.
- While the window is too small to show the game, its keys are ignored, except for quitting.
- The result's list of the rules that she used is cut short if it doesn't fit on its line.
