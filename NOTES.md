# Notes

## Open questions about the spec
None.

## What must always hold
1. Every puzzle that I'm dealt can be solved, and no move of mine can make it unsolvable.
2. Par is the true fewest moves: I can match it, and I can never beat it.
3. A hint is the first move of a shortest route from the necklace that I have now.
4. The clasp makes no difference: a rule matches across it, and I win with the target turned any
   way, and with nothing else.
5. A move swaps one side of a rule for the other, in either direction, and never takes my necklace
   past the length limit.
6. The necklace that I get is the one that the preview showed.
7. Undo is free: it gives me back the necklace that I had, and the move that I spent.
8. Quitting and coming back, or visiting another level, changes nothing in a puzzle that I haven't
   won, or in my record.
9. No puzzle counts twice, and none is perfect if I took a hint in it before making par.
10. However the game is stopped, my save still opens, and a saved puzzle keeps every rule that a new
    one does.
11. b takes back no more than it has to: I can still make par from where it leaves me, and couldn't
    after the move that I made next.
12. The moves that stay after b are the ones that I made, and undo goes back through them to the
    start.
13. Pressing n, however many times, never gives up a puzzle.
14. If I quit with progress unsaved, I'm told so, and why.
15. A game never erases what another game saved, or a save that I put there.

## Other rules that a player would notice
- A flipped necklace doesn't win, and rules are read clockwise only.
- The two sides of a rule begin with different beads, so she never has to choose a direction.
- A dealt necklace has at least four beads and two colors. There are at least three opening moves,
  and some shortest solution uses two or more rules, and leaves out at most one. The opening moves
  needn't lead to different necklaces.
- Making a swap and then swapping back costs two moves. Only undo and restart give moves back.
- A hint costs no move, but the result says how many she took. Asking again before the necklace
  changes doesn't count, and restarting doesn't clear the count.
- b works only while the win on the screen is over par, whatever her best win was. It gives the hint
  for the necklace that it goes back to. That hint isn't in the result's count, and nor is h before
  the necklace changes, even after a visit to another level or in the next run. Later hints are.
- A hint says so when par is out of reach without undoing. The screen gives no notice of a slow one.
- After a win she can undo or restart, but can't swap. Any win opens the next level, even one that's
  over par, and level 10 repeats with new puzzles.
- Each level keeps one puzzle, with its moves and hints, but not the cursor. Leaving a level while
  its puzzle stands won finishes that puzzle. + at level 10, - at level 1 and `--level` with the
  level that she's on don't leave it.
- n asks first if she has ever made a swap or taken a hint in the puzzle, and has never won it. Only
  y gives it up, and y has no other use. Any other key, even n, q or Ctrl-Z, only keeps it. Ctrl-C
  quits.
- A puzzle counts once, by its best win, from the moment of that win, and one that she has ever won
  is never given up. The result describes the win on the screen, which may not be her best.
- Any key closes the help or the record, and does nothing else in the game, so q there doesn't quit.
  Ctrl-C does.
- Every change is saved, and so is a puzzle that has only been dealt. After a failure, saving is
  tried again at each change, and once more as the game ends.
- If that last try fails, a puzzle that has only been dealt is unsaved progress too. But nothing is
  said if the save holds the game already, as when she only looks at one that she can't write.
- A save is refused if it's in use, can't be read, or holds what play couldn't have produced. That
  includes an empty file, and a count of over a trillion.
- If the save's folder can't be written at the start, or there's no home folder, the game starts
  with "Not saved", unless there's a lock file that can't be used.
- On a disk that refuses locks, the first game makes the lock file and plays on with "Not saved".
  Later ones find it there, and are refused.
- Only a save's contents count as a change to it. If it's put back as the game last read or wrote
  it, or is deleted, the game saves there again.
- `--save` doesn't make FILE's folder. The game plays on with "Not saved" until the folder is there.
- Letter keys are lower case only, so they do nothing with Caps Lock on.
- While the window is too small to show the game, its keys are ignored, except for quitting.
- The result's list of the rules that she used is cut short if it doesn't fit on its line.
