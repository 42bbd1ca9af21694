# Reviews

## 2027-01-06, at 76c3f6c
One bug, in the save. None in the moves, par, hints, b or the record.

### Bug: a game that was left open overwrites another game's wins, without warning
It takes the save's `.lock` file being deleted, or its folder moved, while the first game is open.

**Input.**
1. Run `tmp/main --save s` with a new file, and leave it open.
2. Run the same in another terminal. It says "another game has it open".
3. Delete `s.lock`, as one would a stale lock, and run it again. It starts.
4. Win levels 1 and 2 with `h Enter h Enter n h Enter h Enter h Enter n`, and quit. The save has one
   solved at each.
5. Press h in the first game, and quit.

**The right answer.** The two wins are still there, because one game or the other was refused, or
said "Not saved". NOTES.md says that a save that's in use is refused, and rule 8 that quitting and
coming back changes nothing in her record.

**What it did.** The save went back to level 1, with nothing solved and the level 3 puzzle gone.
Neither game gave any notice.

Quitting is enough to do it, too. With a game open on the usual save, move the `necklace` folder
away, and press h: it says "Not saved". Win the two levels in a second game, and quit that. Then
press q in the first, and both wins are gone. README.md can lead her here: it says to move away a
save that's in use, but with only the file moved, the second game is still refused.

### For the owner to decide
- Quitting while the screen says "Not saved" loses that progress, prints nothing and exits with 0.
  That can be a whole sitting, as with a mistyped folder in `--save`. Should it say so as it ends?
- If the usual save's folder is deleted during play, the game doesn't make it again, though it does
  at the start. It says "Not saved" from then on.
- A backup that's moved over the save while a game is open is overwritten at the next change, with
  no notice.
- The open question in NOTES.md shows on the screen. After b's hint alone, a win at par says "Solved
  in 2 moves. That's par", with no hints, and nothing says why it isn't perfect.

### What was tried
- 140,000 random keys in the built program, at every level and in many window sizes, with the screen
  and the save compared against a separate model in Python. That covered 3,300 deals, 4,200 wins,
  560 uses of b, 220 puzzles given up, and 2,200 new runs after q, SIGKILL, SIGTERM or SIGHUP.
- The ticket's two routes at level 4, and b after a million moves (0.1 s, and 1.2 s to open).
- Slow hints, which README.md names. After a 400-move detour in each of 2,300 level 10 puzzles, the
  slowest hint took 1.3 s, and the slowest deal 0.8 s, with three games running at once.
- Saves that were cut short, empty, doubled, deeply nested or out of range, or had a repeated or
  unknown field. Each was refused and left alone. A byte-order mark and CRLF lines were accepted.
- Saves reached by symbolic and hard links, a pipe, a device, a folder, long and odd names, and odd
  values of HOME and XDG_DATA_HOME. A folder that appears late, with another game's save in it.
- Ctrl-Z and a second game, a closed terminal, keys typed ahead of q, a paste, bytes that aren't
  UTF-8, windows from 0 by 0 to 1500 by 500, and piping the program into itself.

Not tried: files that the player may not write, since the review ran as root, and Windows or a Mac.
