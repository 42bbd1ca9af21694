// Which key does what, in each way that terminals send it. The answers to n are in give_up.tests.
import extra/tui { Mods }
import ./fixtures { app_with, midgame, sample_puzzle }
import ./player { Player, screen_after, spellings }
import ./screen { Keyboard }

test "each key does its action, however the terminal sends it" {
  (action, ways) = spellings[each(0..spellings.size)]
  var before = midgame()
  if action == :pick_rule(0) { before.act(:next_rule) }  // Rule 1 is chosen already.

  var after = copy before
  after.act(action)
  expect screen_after("", after) != screen_after("", before)
  for typed in ways {
    expect screen_after(typed, before) == screen_after("", after)
  }
}

test "capital letters do nothing" {
  var player = Player.practicing(1, seed: 7)
  before = player.press("h\r")
  for letter in "ADWSURHNPBQY".chars {
    expect player.press("{letter}") == before and not player.session.has_quit()
  }
}

const dialogs: List<(Text, Text)> = [("?", "How to play"), ("p", "Given up")]

test "any key closes a dialog, with any modifiers, and leaves the game as it was" (key: Key) {
  var player = Player.new(midgame())
  before = player.press("")
  for (opener, words) in dialogs {
    for mods in Mods.all {
      expect player.press(opener).contains(words)
      player.session.send_event(:key(key, mods))
      expect player.press("") == before
    }
  }
}

test "a listed key only closes a dialog, however the terminal sends it" {
  app = midgame()
  (opener, _) = dialogs[each(0..dialogs.size)]
  for (_, ways) in spellings {
    for typed in ways {
      expect screen_after("{opener}{typed}", app) == screen_after("", app)
    }
  }
}

test "? opens the help, and the key that closes it does nothing else" {
  (escape, shift_tab) = ("\x1b", "\x1b[Z")
  expect screen_after("?").contains("How to play")
  expect screen_after("?{each("n", "d", "q", "?", escape, shift_tab)}") == screen_after("")
}

test "q doesn't quit from a dialog" {
  var player = Player.new(midgame())
  expect player.press("{each("?", "p", "n")}q") == screen_after("", midgame())
    and not player.session.has_quit()
}

test "while the window is too small to show a preview, only q does anything" {
  var player = Player.new(app_with(sample_puzzle()))
  before = player.press("\x1b[D\r2")

  player.session.resize(each((73, 24), (80, 19)))
  expect player.press(each("\r", "u", "r", "h", "n", "+", "d", "?", "p"))
    .contains("at least 74 by 20")
  player.session.resize((80, 24))
  expect player.press("") == before
}

test "q quits from a window that's too small, even if the help was open" {
  var player = Player.new(app_with(sample_puzzle()))
  _ = player.press(each("", "?"))
  player.session.resize((60, 15))
  expect player.press("").contains("press q to quit")
  _ = player.press("q")
  expect player.session.has_quit()
}
