// A Session runs the view with no terminal.
import ./fixtures { beads }

// Returns the text on the screen after these keys are typed.
fn screen_after(keys: Str) -> Text {
  var shown: Beads = beads("RGB"), session = ui.Session.new((40, 10))
  session.send_keys(keys)
  frame = session.render((edit provider) => with ui.View = edit provider { show(edit shown) })
  frame.text()
}

test "the right arrow turns the necklace" {
  expect screen_after("").contains("RGB") and screen_after("\x1b[C").contains("GBR")
}
