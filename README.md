# Necklace Swap Puzzle

This is a puzzle game for the terminal. You have a loop of colored beads, and you try to turn it
into a target necklace in as few moves as you can. A move swaps one side of a rule for the other,
such as red and blue for a single green, or back again. Rules match across the clasp, and a turned
copy of the target wins. You play against par, which is the length of the true shortest solution.

## Your first puzzle
You need Stet, and a UTF-8 terminal of at least 74 by 20. Every bead carries its letter, so you
don't need color. Build the game, and start a practice puzzle:

    stet build
    tmp/main --seed 7

Read clockwise from the clasp (∞), your necklace is GRRR and the target is BRRRR. Rule 1 is GG ↔ B,
rule 2 is GRR ↔ R, and par is 2.

1. Press `2` to pick rule 2, `d` to move the arrow to the first R, and `Enter`. That R becomes GRR,
   so you have GGRRRR.
2. Press `1` to pick rule 1, `a` to move back to the first G, and `Enter`. GG becomes B.

The screen then says:

    Solved in 2 moves. That's par: there's no shorter way! A perfect win.

Press `n` for level 2, or `q` to quit.

## How to play
    tmp/main                       # carries on where you stopped
    tmp/main --level 5             # goes from there to level 5
    tmp/main --save FILE           # uses another save
    tmp/main --level 5 --seed 7    # practice: the same puzzles each time, and no save

| Key | What it does |
|-|-|
| ← → or a d | Move around the loop |
| ↑ ↓ or w s, or 1 to 5 | Pick a rule |
| Tab | Go to the next place where that rule fits |
| Enter or Space | Make the swap that the preview shows |
| u or Backspace | Undo, which is free |
| r | Restart the puzzle |
| b | After a win over par, go back to where you lost par, with a free hint |
| h | Select the first move of a shortest route, as a hint |
| n | Get a new puzzle, or go to the next level after a win |
| + - | Go to a harder or an easier level |
| p | See your record: solved, at par, perfect and given up, for each level |
| ? | See the help |
| q | Quit |

A rule is read clockwise from the arrow, in whichever direction matches there. Dots mark the other
places where the chosen rule fits, and ticks mark the rules that fit at the arrow. Any key closes
the help or the record. The beads grow with the window.

**Levels.** The ten levels go from par 2, with two rules and up to six beads, to par 10, with five
rules and up to ten beads. Any win opens the next level, and level 10 repeats with new puzzles. Each
level keeps its puzzle until you come back, unless you leave with a win on the screen.

**Giving up.** Once you've made a swap or taken a hint in a puzzle, and until you first win it, n
asks before it gives that puzzle up. Only y says yes, and any other key keeps it.

**Your record.** A puzzle counts once, by its best win, from the moment of that win. Each deal is
its own puzzle, even if it repeats an earlier one. A win is perfect if it's at par and you took no
hint in that puzzle before it. The result says how many hints you took. It leaves out the one that b
gives, but that's still a hint, so a win after it can be at par and can't be perfect.

## The save
Every change is saved in `~/.local/share/necklace/save.json`, or in
`$XDG_DATA_HOME/necklace/save.json` if that variable is set. On Windows it's under `%LOCALAPPDATA%`.

**If the save can't be used,** the game says why, leaves it alone and exits with 1. That happens if
it's in use, can't be read, or holds what play couldn't have produced. If it's in use, quit the
other game. Otherwise, move it away to start as a new player.

**A lock keeps a second game out.** It's an empty file beside the save, with `.lock` added to its
name, and it stays there afterward. If it's there at the start and can't be used, for any reason,
the game names it and stops in the same way. If there's none and none can be made, the game starts
with "Not saved".

**If saving fails,** you play on, and the screen says "Not saved" until a later change is saved. The
game tries once more as it ends. If a change is still unsaved, it prints one line on standard error,
which names the save and says why, or says that there's no home folder. After q, it then exits
with 1. After Ctrl-C or a signal, the exit status is the same whether or not all was saved.

**If something else changes the save's contents,** the game doesn't write over it, even as it ends.
That happens when you restore a backup, or when a second game gets past a deleted lock. You play on
with "Not saved", and nothing is merged. A save that's merely gone is written afresh, if its folder
is there. It's safest to quit before you restore a backup, because one that arrives in the instant
between the game's last look and its write can still be lost.

## What's proved
The compiler proves these for any rules, necklaces and length limit, within one run of the game. The
proofs go from an action, such as undo, to the state that it leaves, so they say nothing about keys
or the screen. Nor do they show that a call finishes, or that nothing panics: an index or a sum that
the compiler couldn't prove safe is checked as the game runs.

- **Par is true.** Every puzzle can be solved in par and no fewer moves, under the length limit that
  you have. It stays solvable whatever you play.
- **Moves follow the rules.** Until you've won, you can select and play exactly the swaps that a
  rule and the limit allow, in either direction and across the clasp. Each costs one move and gives
  the necklace that was worked out for its preview. You've won exactly when you have a turned copy
  of the target.
- **Undo is free.** It gives back the necklace and the move, and a restart gives back the start.
  Moving the cursor, picking a rule or taking a hint leaves your necklace and moves alone.
- **A hint is right.** It's the first move of a shortest route from your necklace, with the exact
  number of moves left. It's counted unless you've had one since a move was last made or taken back,
  and a restart doesn't clear the count.
- **Going back takes no more than it has to.** It stops just before the first move that put par out
  of reach, keeps your earlier moves, and selects a hint that isn't counted.
- **Your puzzles are kept.** One that you set aside is kept unchanged, and asking for a new
  one never drops one that you've begun and have never won. Any win opens the next level.
- **Your record is exact.** Only a winning swap or giving up changes it. A win adds only the counts
  that its puzzle hadn't earned, and after a hint, even a free one, no swap makes a puzzle perfect.
- **Each puzzle suits its level,** whether it's dealt or read from a save. It has the par, number of
  rules and limit that src/levels.stet lists. Both necklaces have at least four beads and two
  colors, and there are at least three opening moves. Some shortest solution uses two or more rules,
  and leaves out at most one. The colors, the openings and the use of rules are checked for every
  puzzle, and the proof is that none gets past that check.
- **The save is compared before it's replaced.** The game asks to replace only a missing file, or
  the bytes that it has noted as its own, and saving notes only bytes that it tried to write.
  Nothing is saved while a save is being opened, and practice doesn't open one.

`stet prove --list-claims` lists these claims and the smaller ones behind them.

## What's only tested
- **The keys and the screen are tested** by typing random keys into puzzles of every level, in
  windows of many sizes, and reading the screen back. The marks and the preview are compared with a
  slow, separate model, and the distances in hints with the proved search. Other tests cover each
  key, the dialogs, the record's table, the colors and the spin after a win.
- **The rest of saving is tested.** That includes that the next run has the same puzzles, hints and
  record, that older saves open, that a damaged or busy save is refused, that other games' saves and
  your backups are kept, and what the game says as it ends. The tests of the file use a simulated
  machine, with kills, power cuts, a full disk and several games at once.
- **The levels' numbers are tested,** and so is that a seed repeats its puzzles.
- **Nothing bounds the time to deal or search,** and the screen waits for both. At level 10, the
  slowest of 8,000 deals took 0.6 s. In all but two of those puzzles, hints after long detours took
  under a second. In the worst, a hint took 5 s at 80 moves from the target. b took 0.1 s after a
  million moves.

To check it all, run `stet prove --thorough`, and then `stet test --thorough --scripts`.

## Where things are
| In src/ | What it has |
|-|-|
| necklace, rules | Loops of beads, and what a move does |
| search | The search from both ends |
| puzzle, levels | Puzzles with their par, and how they're dealt |
| game, attempt | A puzzle's moves, and its hints and best win |
| app, record | Each level's puzzle and counts, and the cursor and actions around them |
| save, store | What a save holds and how it's checked, and its file and lock |
| keys | What each key does, in play and in a dialog |
| view, ring, paint | The screen |
| main | The options, and how a run starts and ends |
| proofs/ | The lemmas behind the claims, and what app's claims mean |
| model.tests, screen.tests | The slow model, and the reader of the screen, which call none of the program's code |
| fixtures.tests, player.tests | The puzzles that tests share, and the player who types keys into the view |
| play.tests, give_up.tests, rewind.tests | Tests of random play, of n's question, and of b |
| scenarios/ | Tests of the whole program on a simulated machine, mostly of the save |

Each other .tests file tests the module that it's named for. test/run.stet plays the built program
on a real terminal, saved/ records the save's layout, and the top proofs/ keeps slow proofs.
