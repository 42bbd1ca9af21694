// Ctrl-Z, which only the whole program answers.
import server/scenarios
import /src/main
import /src/screen { Keyboard }
import ./machine { Running, start, swap }

// A game hands the terminal back while it's suspended.
fn was_suspended(game: Running) -> Bool { game.process.terminal_output().contains("\x1b[?1049l") }

test "Ctrl-Z closes the help or the record, and suspends the game" with scenarios {
  scenarios.run(main.main, autostart: false, () => {
    var game = start("--seed 7")
    before = game.press(swap)
    expect game.press(each("?", "p")) != before and not was_suspended(game)
    game.type_and_wait("\x1a")
    expect was_suspended(game)
    game.process.signal(:cont)
    expect game.press("") == before and before.contains("Moves 1")
    expect game.process.exit_code() is none
  })
}

test "at n's question, Ctrl-Z only keeps the puzzle" with scenarios {
  scenarios.run(main.main, autostart: false, () => {
    var game = start("--seed 7")
    before = game.press(swap)
    expect game.press("n").contains("Give up this puzzle?")
    expect game.press("\x1a") == before and not was_suspended(game)
  })
}
