# Notes

## Open questions about the spec
None.

## What must always hold
1. Every puzzle that I'm dealt can be solved, and no move of mine can make it unsolvable.
2. Par is the true fewest moves: I can match it, and I can never beat it.
3. A hint is the first move of a shortest route from the necklace that I have now.
4. The clasp makes no difference: a rule matches across it, and I win with the target turned any
   way, and with nothing else.
5. A move swaps one side of a rule for the other, in either direction, and never takes my necklace
   past the length limit.
6. The necklace that I get is the one that the preview showed.
7. Undo is free: it gives me back the necklace that I had, and the move that I spent.
8. Quitting and coming back, or visiting another level, changes nothing in a puzzle that I haven't
   won, or in my record.
9. No puzzle counts twice, and none is perfect if I took a hint in it before making par.
10. However the game is stopped, my save still opens, and a saved puzzle keeps every rule that a new
    one does.
11. b takes back no more than it has to: I can still make par from where it leaves me, and couldn't
    after the move that I made next.
12. The moves that stay after b are the ones that I made, and undo goes back through them to the
    start.
13. Pressing n, however many times, never gives up a puzzle.
14. If I quit with progress unsaved, I'm told so, and why.
15. A game never erases what another game saved, or a save that I put there.

## Other rules that a player would notice
These are the ones that neither SPEC.md nor README.md gives.

**Playing**
- A flipped necklace doesn't win.
- The two sides of a rule begin with different beads, so she never has to choose a direction.
- A puzzle's three opening moves needn't lead to different necklaces.
- Making a swap and then swapping back costs two moves.
- A hint costs no move. It says so when par is out of reach without undoing, and the screen gives no
  notice of a slow one.
- After b, h is free too until the necklace changes, even after a visit to another level or in the
  next run.
- A win can be undone or restarted. The result and b go by the win on the screen, which may not be
  her best.
- The result's list of the rules that she used is cut short if it doesn't fit on its line.
- A level doesn't keep the cursor with its puzzle.
- She doesn't leave her level by + at level 10, - at level 1, or `--level` with the level that she's
  on, so those don't finish a puzzle that stands won.

**Keys**
- The key that closes a dialog does nothing else in the game, so q there doesn't quit. Ctrl-C quits
  from any dialog. Ctrl-Z suspends the game from the help or the record, but at n's question it only
  keeps the puzzle.
- y has no use but to answer n's question.
- Letter keys are lower case only, so they do nothing with Caps Lock on.
- While the window is too small to show the game, its keys are ignored, except for quitting.
- An Enter that's typed before the game has taken the terminal is dropped, though the keys around it
  are played.

**The save**
- A puzzle that has only been dealt is progress too: it's saved, or she's told that it wasn't. But
  nothing is said as the game ends if the save holds it already, as when she only looks at a save
  that she can't write.
- An empty file, or a count of over a trillion, is refused as a save.
- If a changed save is put back as the game last read or wrote it, the game saves there again.
- With no home folder, the game starts with "Not saved".
- The usual save's folder is made at the start, and draws a warning if it's open to other users. It
  isn't made again if it's deleted during play, and `--save` never makes FILE's folder. The game
  plays on with "Not saved" until the folder is there.
- On a disk that refuses locks, the first game makes the lock file and plays on with "Not saved".
  Later ones find it there, and are refused.
- If the terminal has stopped reading, SIGTERM can end the game without the line about unsaved
  progress. This is a known limit of rule 14.
