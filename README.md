# Necklace Swap Puzzle

Turn one bead necklace into another in as few moves as you can. A move swaps one side of a rule for
the other, such as red and blue for a single green, or back again. Rules match across the clasp, a
turned copy of the target wins, and par is the true shortest solution.

    stet build
    tmp/main                       # starts at level 1
    tmp/main --level 5 --seed 7    # starts at level 5, with the same puzzles each time

It needs a UTF-8 terminal of at least 74 by 20, and the beads grow with the window. Every bead
carries its letter, so it can be played without color.

| Key | What it does |
|-|-|
| ← → or a d | Move around the loop |
| ↑ ↓ or w s, or 1 to 5 | Pick a rule |
| Tab | Go to the next place where that rule fits |
| Enter or Space | Make the swap that the preview shows |
| u or Backspace | Undo, which is free |
| r | Restart the puzzle |
| h | Hint: select the first move of a shortest route |
| n | New puzzle, or the next level after a win |
| + - | A harder or an easier puzzle |
| ? | Help |
| q | Quit |

A rule is read clockwise from the arrow, in whichever direction matches there. Dots mark the other
places where the chosen rule fits, and ticks mark the rules that fit at the arrow. The ten levels go
from par 2, with two rules and up to six beads, to par 10, with five rules and up to ten beads.

## What's proved
These hold for any rules, necklaces and length limit.
- A move swaps one side of a rule for the other, in either direction and even across the clasp, and
  keeps within the length limit. Until you've won, no such move is refused.
- You've won exactly when your necklace is a turned copy of the target.
- Every puzzle can be solved in par, and not in fewer moves, under the limit that you have. It stays
  solvable whatever you play.
- There's a hint until you've won. It's the first move of a shortest route from your necklace, its
  count of the moves left is exact, and it isn't kept once it's wrong.
- Applying a move gives the necklace that was worked out for its preview, and costs one move.
- Undo leaves the necklace and the count of moves as they were before the move.

## What's only tested
- The keys, and all that's drawn, including the preview and the hint.
- That a puzzle has its level's par, and that dealing and searching finish. At level 10, the slowest
  of 1,500 deals, and of as many hints after long detours, each took under half a second.

The tests also compare moves, par and hints with a slow, separate model, and test/run.stet solves a
level 10 puzzle in the built program.

## Where things are
| In src/ | What it has |
|-|-|
| necklace, rules | Loops of beads, and what a move does |
| search | The search from both ends |
| puzzle, levels | Puzzles with their par, and how they're dealt |
| game, app | One attempt, and the cursor and actions around it |
| keys, view, ring, paint | The keys and the screen |
| proofs/ | The lemmas behind the claims |
