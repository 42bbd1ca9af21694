# Necklace Swap Puzzle

Turn one bead necklace into another in as few moves as you can. A move swaps one side of a rule for
the other, such as red and blue for a single green, or back again. Rules match across the clasp, a
turned copy of the target wins, and par is the true shortest solution.

    stet build
    tmp/main                       # carries on where you stopped
    tmp/main --level 5             # goes from there to level 5
    tmp/main --save FILE           # uses another save
    tmp/main --level 5 --seed 7    # practice: the same puzzles each time, and no save

It needs a UTF-8 terminal of at least 74 by 20, and the beads grow with the window. Every bead
carries its letter, so it can be played without color.

| Key | What it does |
|-|-|
| ← → or a d | Move around the loop |
| ↑ ↓ or w s, or 1 to 5 | Pick a rule |
| Tab | Go to the next place where that rule fits |
| Enter or Space | Make the swap that the preview shows |
| u or Backspace | Undo, which is free |
| r | Restart the puzzle |
| b | After a win over par, go back to where you lost par, with a free hint |
| h | Hint: select the first move of a shortest route |
| n | New puzzle, or the next level after a win. It asks before you give up one that you've begun, and only y says yes |
| + - | A harder or an easier level. Each level keeps its puzzle until you come back |
| p | Your record: solved, at par, perfect and given up, for each level |
| ? | Help |
| q | Quit |

A rule is read clockwise from the arrow, in whichever direction matches there. Dots mark the other
places where the chosen rule fits, and ticks mark the rules that fit at the arrow. The ten levels go
from par 2, with two rules and up to six beads, to par 10, with five rules and up to ten beads.

A win is perfect if it's at par and you took no hint in that puzzle before it. Each puzzle counts
once in your record, by its best win. Each deal is its own puzzle there, even if it repeats an
earlier one. The hint that b gives isn't in the result's count, but it's still a hint: a win after
it can be at par, and can't be perfect.

## The save
Every change is saved in `~/.local/share/necklace/save.json`, or in
`$XDG_DATA_HOME/necklace/save.json` if that variable is set. On Windows it's under `%LOCALAPPDATA%`.
An empty file beside the save, with `.lock` added to its name, keeps a second game out. It stays
there afterward. If it's there at the start and can't be used, for any reason, the game names it,
says why and exits with 1, leaving the save untouched. If there's none and none can be made, the
game starts with "Not saved".

If the save is in use, can't be read or holds what play couldn't have produced, the game says why,
leaves it alone and exits with 1. If it's in use, quit the other game. Otherwise, move it away to
start as a new player. If saving fails, you play on, and the screen says "Not saved" until a later
change is saved.

A game doesn't write over a save whose contents have changed since it last read or wrote it, as when
you restore a backup, or a second game gets past a deleted lock. It plays on with "Not saved", and
leaves that save alone, also as it ends. Nothing is merged. A save that's merely gone is written
afresh, if its folder is there. There's one limit: the game looks at the save just before it puts
the new file in its place, and a copy or a move that comes in that instant can still be lost. So
it's safest to quit before you restore a backup.

The game tries once more as it ends. If a change is still unsaved, it prints one line on standard
error, which names the save and says why, or says that there's no home folder. After q it then exits
with 1. After Ctrl-C or a signal, the exit status is the same whether or not all was saved.

## What's proved
These hold for any rules, necklaces and length limit, within one run of the game. That a save
carries your puzzles, hints and record unchanged into the next run is only tested.

**Moves and par**
- A move swaps one side of a rule for the other, in either direction and even across the clasp, and
  keeps within the length limit. Until you've won, no such move is refused, and after that all are.
- You've won exactly when your necklace is a turned copy of the target.
- Every puzzle can be solved in par, and not in fewer moves, under the limit that you have. It stays
  solvable whatever you play.
- Your necklace is what your moves have made of the start, up to how it's turned.
- Applying a move gives the necklace that was worked out for its preview, and costs one move. One
  that can't be played changes nothing.
- Undo leaves the necklace and the count of moves as they were before the move. Restart gives back
  the same puzzle's start, with no moves.

**Choosing a move**
- Until you've won, you can select any move. The cursor and the choice of rule each step one place
  either way round their loop, and any rule can be picked by its number.
- The places that are worked out for the dots and Tab are exactly those where the rule can be played.
- Moving the cursor, picking a rule, taking a hint, and opening or closing the help or the record
  leave your puzzle, necklace and moves alone. The cursor is always on a bead.

**Hints and going back**
- You can get a hint until you've won. It's the first move of a shortest route from your necklace,
  its count of the moves left is exact, and it's dropped when you make or take back a move.
- A hint adds one to your count of hints, unless you've had one since a move was last made or taken
  back. Only a new puzzle clears the count, so restarting doesn't.
- Going back from a win over par leaves you just before the first move that put par out of reach.
  You can still make par from there, and couldn't after that move. The moves that stay, and the
  necklaces that undo goes back through, are the ones that you had.
- Going back selects a hint, which adds nothing to your count of hints. Without a win over par on
  the screen, going back changes nothing.
- Only a counted hint, going back, or asking for another puzzle or level can make you wait for the
  search for a shortest route.

**Levels and your record**
- With a win on the screen, even one over par, asking for a new puzzle goes up a level, as far as
  level 10. Without one, you stay at your level.
- Going to another level leaves your record as it was, and sets your puzzle aside unchanged, unless
  its win is on the screen. Then it's finished. A level deals a puzzle only if it has none waiting.
- Once you've made a swap or taken a hint in a puzzle, and until you first win it, asking for a new
  one only asks whether to give up. Giving up adds one to that level's "given up", and no other count.
- Apart from that, only a winning swap changes your record. It adds one to each count that the win
  earns and that the puzzle hadn't earned before. After a hint, even a free one, no swap makes that
  puzzle perfect.

**The save**
- Practice doesn't open a save, and nothing is saved while one is being opened. That a save that's
  damaged or in use then stops the game, and so is left alone, is only tested.
- The game replaces a file in only one way, by a library call that first compares it with what the
  game expects. It expects no file, or the bytes that it has noted as its own, and saving notes none
  but those that it tried to write. That it starts from the bytes that it read, and that all this
  keeps other games' saves and your backups, is only tested.

**Each puzzle** that's dealt, at any level and from any seed, or read from a save, whatever it holds
- It has the par, the number of rules and the length limit that src/levels.stet gives its level.
- Both necklaces have at least four beads and two colors, and there are at least three opening moves.
- Some shortest solution uses two or more rules, and leaves out at most one.

Dealing ensures the colors, the opening moves and the use of rules by checking each puzzle, and
drawing another if it falls short. Reading a save makes the same check. The proof is that none
gets past it.

## Where the proofs stop
They begin at an action, such as "apply" or "restart", and end at the state that it leaves. They say
nothing about which key gives which action, or about what's drawn. They're about calls that return,
so they don't show that dealing and searching finish, or that nothing panics. Indexes, arithmetic
and `require` lines that the compiler couldn't prove are checked at run time.

## What's only tested
- All that's drawn. src/play.tests types random keys into dealt puzzles of every level, in windows
  of many sizes, and reads the screen's text back after each key:
  - The score, the rules, both rings and the arrow agree with the game.
  - The ticks, dots, brackets and preview rows agree with a slow, separate model.
  - Enter gives the necklace that the After row showed, and u and r bring back the earlier ones.
  - The hint line and the result are right after detours. Their distances come from the proved
    search, which is run on the rules and necklaces that the screen shows.
  - b is offered only on a win over par, and brings back the last necklace that could make par.
  - At levels 1 to 5, a player who has only the screen and the model makes par.
- Which key gives which action, where Tab takes the cursor, that any key closes a dialog, that only
  y gives up, however long other keys are held, and that keys are ignored in a window that's too
  small.
- The record's table and its totals, and when the result says "perfect".
- That a save opens with the same puzzles and record, after each step of random play, and that every
  dealt puzzle is accepted from one. Also that it remembers a free hint, and that older saves open.
- That a save is refused for a false par, an illegal move, impossible counts, or rules and colors
  that its level wouldn't deal.
- The file itself. The tests in src/scenarios run the program on a simulated machine, with kills, power cuts,
  a full disk, several games at once, locks that are deleted or can't be used, and backups that are
  restored during play.
- The line about unsaved progress, and the exit status, for each way of ending the game.
- That each dot and arrow is nearest to its own bead, the colors, and the spin after a win.
- The numbers in the table of levels, and that a seed repeats its puzzles.
- That dealing and searching finish. Nothing bounds their time, and the screen waits for them. At
  level 10, the slowest of 8,000 deals took 0.6 s. In all but two of those puzzles, hints after long
  random detours took under a second. In the worst, a hint took 1 s at 30 moves from the target, and
  5 s at 80. b only searches from necklaces on or next to a shortest route, so it took at most
  0.03 s in 150 puzzles at level 10, and 0.1 s after a million moves.

The tests also compare moves, par and hints with the model, and test/run.stet kills the built
program with a puzzle at every level, starts it again and solves the one at level 10. It also
restores a backup under an open game.

## Where things are
| In src/ | What it has |
|-|-|
| necklace, rules | Loops of beads, and what a move does |
| search | The search from both ends |
| puzzle, levels | Puzzles with their par, and how they're dealt |
| game, attempt | A puzzle's moves, and its hints and best win |
| app, record | Each level's puzzle and counts, and the cursor and actions around them |
| save, store | What a save holds and how it's checked, and its file and lock |
| keys, view, ring, paint | The keys and the screen |
| proofs/ | The lemmas behind the claims |
| model.tests, screen.tests | The slow model, and the reader of the screen, which call none of the program's code |
