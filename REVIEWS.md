# Reviews

## 2027-01-06, at 76c3f6c
One bug, in the save. None in the moves, par, hints, b or the record.

### Bug: a game that was left open overwrites another game's wins, without warning
It takes the save's `.lock` file being deleted, or its folder moved, while the first game is open.

**Input.**
1. Run `tmp/main --save s` with a new file, and leave it open.
2. Run the same in another terminal. It says "another game has it open".
3. Delete `s.lock`, as one would a stale lock, and run it again. It starts.
4. Win levels 1 and 2 with `h Enter h Enter n h Enter h Enter h Enter n`, and quit. The save has one
   solved at each.
5. Press h in the first game, and quit.

**The right answer.** The two wins are still there, because one game or the other was refused, or
said "Not saved". NOTES.md says that a save that's in use is refused, and rule 8 that quitting and
coming back changes nothing in her record.

**What it did.** The save went back to level 1, with nothing solved and the level 3 puzzle gone.
Neither game gave any notice.

Quitting is enough to do it, too. With a game open on the usual save, move the `necklace` folder
away, and press h: it says "Not saved". Win the two levels in a second game, and quit that. Then
press q in the first, and both wins are gone. README.md can lead her here: it says to move away a
save that's in use, but with only the file moved, the second game is still refused.

### For the owner to decide
- Quitting while the screen says "Not saved" loses that progress, prints nothing and exits with 0.
  That can be a whole sitting, as with a mistyped folder in `--save`. Should it say so as it ends?
- If the usual save's folder is deleted during play, the game doesn't make it again, though it does
  at the start. It says "Not saved" from then on.
- A backup that's moved over the save while a game is open is overwritten at the next change, with
  no notice.
- The open question in NOTES.md shows on the screen. After b's hint alone, a win at par says "Solved
  in 2 moves. That's par", with no hints, and nothing says why it isn't perfect.

### What was tried
- 140,000 random keys in the built program, at every level and in many window sizes, with the screen
  and the save compared against a separate model in Python. That covered 3,300 deals, 4,200 wins,
  560 uses of b, 220 puzzles given up, and 2,200 new runs after q, SIGKILL, SIGTERM or SIGHUP.
- The ticket's two routes at level 4, and b after a million moves (0.1 s, and 1.2 s to open).
- Slow hints, which README.md names. After a 400-move detour in each of 2,300 level 10 puzzles, the
  slowest hint took 1.3 s, and the slowest deal 0.8 s, with three games running at once.
- Saves that were cut short, empty, doubled, deeply nested or out of range, or had a repeated or
  unknown field. Each was refused and left alone. A byte-order mark and CRLF lines were accepted.
- Saves reached by symbolic and hard links, a pipe, a device, a folder, long and odd names, and odd
  values of HOME and XDG_DATA_HOME. A folder that appears late, with another game's save in it.
- Ctrl-Z and a second game, a closed terminal, keys typed ahead of q, a paste, bytes that aren't
  UTF-8, windows from 0 by 0 to 1500 by 500, and piping the program into itself.

Not tried: files that the player may not write, since the review ran as root, and Windows or a Mac.

## 2027-01-06, second review, at d2adf3d
One small bug, which destroys nothing that was saved. The code is the same as in the review above,
so its bug and its questions are still open.

### Bug: with a lock file that she can't write, a second game isn't refused, and no new game saves
Root ignores file modes, so as root, run the game without CAP_DAC_OVERRIDE.

**Input.**
1. Run `tmp/main --save s` with a new file, and leave it open.
2. Run `chmod 400 s.lock`. The save and its folder can still be written.
3. Run the game again in another terminal, and win level 1 with `h Enter h Enter n`.

**The right answer.** The second game says why it can't use the save, and exits with 1. README.md
and NOTES.md both say that a save that's in use is refused.

**What it did.** It started, with "Not saved". Once the first game had saved a change, that win
couldn't be saved even after the first had quit and the lock was writable again.

While the lock is read-only, a game that runs alone never saves either, even with the save moved
away. Nothing points to the lock, and README.md says that it "does no harm". Nor does the game save
when the disk refuses locks (ENOLCK or EOPNOTSUPP from flock, injected with strace).

### For the owner to decide
- A level can deal the same puzzle again, and it then counts again. Is that "twice" under rule 9?
  With `--seed 360`, press `n n n h Enter h Enter u`, and then n 15 times. It's the puzzle that she
  just won with hints, with its target turned. `2 a Enter 1 d Enter` is then "A perfect win", and
  the counts are 2, 2, 1, 0. It's rare: 10 of 1,000 seeds repeated a level 1 puzzle within 50 deals.
- Holding n after a win gives up the puzzle that she has begun at the next level, and it can't be
  got back. Three n's in a burst open it, ask and answer. Should the answer be another key?
- An Enter that's typed before the game has taken the terminal is dropped, but the keys around it
  are played. With `--seed 7`, `h Enter h Enter n n` wins level 1, but typed that early it gives the
  puzzle up. Such an Enter arrives as Ctrl-J, which does nothing in play either.
- If the usual save's folder has mode 755, as when she makes it by hand to restore a backup, the
  game warns at each start that it "should be private". A refusal then prints two lines, where the
  ticket for saves asked for one.

### What was tried
- A save, lock or folder that can't be read or written, from the start and during play. A limit on
  file size, errors injected into writing, syncing, renaming and locking, and a kill during a save.
  The save stayed whole each time.
- A slow disk, with Ctrl-C behind other keys, or one of four signals while a win was being saved.
  The win was kept. SIGTERM with a terminal that had stopped reading took 12 s, and the save opened.
- 100 saves from random play in the build at 4f3da49, which all opened unchanged. 70 pairs of a seed
  and a level, with seeds up to 2^64 - 1, which opened on the same puzzle as the build at e7fb380.
- 11 necklaces of 1 to 10 beads, each resized through 1,280 windows. Both rings kept their letters
  in order and their clasp, and no arrow or dot was hidden.
- Starting in the background, Ctrl-Z in the help, bg, a resize while stopped, SIGTSTP, SIGSTOP, and
  killing a stopped game. Seven settings of TERM, NO_COLOR, and odd options.
- 19 odd keys as the answer about giving up. None gave up, though the keypad's 5 left it open.

Not tried: files that another user owns, a real network disk, and Windows or a Mac.
