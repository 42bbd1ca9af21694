// necklace
//
// Plays the necklace swap puzzle on the terminal until the player quits.
import cli
import file_changes
import io
import random { Rng }
import screen_io { ScreenIo }
import system
import terminal
import unix
import extra/term_ui as ui
import ./app { App }
import ./levels { Level }
import ./save
import ./store { Place, Store }
import ./view

// Turn one necklace into another in as few swaps as you can.
data Options {
  level: Level?,    // go to level N
  seed: u64?,       // practice, with the same puzzles each time, and no save
  save: cli.File?,  // keep the game in FILE
} where seed is none or save is none, "--seed is for practice, so it can't be used with --save"

Options is cli.Cli { save as "--save FILE" }

// Nothing but `Store.write` replaces a file, so its claims cover the whole program.
claim never uses file_changes.Snapshot.replace_if_unchanged except [Store.write]

claim never uses files except [
  files.read,
  io.lock,
  io.make_private_folders,
  file_changes.Snapshot.replace_if_unchanged,
]

// How long the program has to finish after a signal such as SIGTERM.
const time_to_stop = 5s

// One run of the game.
type Sitting { app: App, saving: Saving }

// Where her progress goes. Practice isn't meant to be saved, so it loses nothing. With no home
// folder and no `--save`, it's all lost.
type Saving = practice | no_home | in_store(Store)

// She has a save that can't be used.
data Refused { file: Text, reason: Text }

Refused is Shown {
  fn text(self) -> LogLine {
    "can't use the save {@file}: {system.unquoted_line(@reason)}"
  }
}

// She has ended the game with a change that couldn't be saved.
type Lost = no_home | in_save(file: Text, reason: Text)

Lost is Shown {
  fn text(self) -> LogLine {
    match self {
      :no_home => "your progress wasn't saved: there's no home folder"
      :in_save(file, reason) =>
        "your progress wasn't saved in {file}: {system.unquoted_line(reason)}"
    }
  }
}

fn Sitting.start(options: Options) -> Sitting {
  // A save that's refused is left as it was, and practice doesn't open one.
  claim file_changes.Snapshot.replace_if_unchanged never called
  claim if options.seed is not none { Store.open never called }

  first_level = options.level else 1
  if options.seed is some(seed) {
    return Sitting { app: App.new(first_level, random.new(seed)), saving: :practice }
  }

  rng = random.new(Random.bytes(8).load_le64(0))
  chosen = if options.save is some(file) {
    Place { file: file.path() }
  } else {
    store.usual_place()
  }

  some(place) = chosen else return Sitting { app: App.new(first_level, rng), saving: :no_home }
  Sitting.carry_on(place, options.level, rng) catch e {
    reason = match e {
      store.Fault(fault) => "{fault}"
      save.Damaged(damage) => damage.reason
    }

    fail Refused { file: place.file.display(), reason }
  }
}

fn Sitting.carry_on(place: Place, level: Level?, take rng: Rng) -> Sitting {
  opened = Store.open(place)
  var app = if opened.known is some(contents) {
    save.restore(contents, rng)
  } else {
    App.new(level else 1, rng)
  }

  if level is some(wanted) { app.go_to(wanted) }
  Sitting { app, saving: :in_store(opened) }
}

fn Sitting.keep(edit self) {
  if edit @saving is :in_store(open) { open.keep(@app) }
}

fn Sitting.is_unsaved(self) -> Bool {
  match @saving {
    :practice => false
    :no_home => true
    :in_store(open) => open.is_unsaved()
  }
}

fn Sitting.finish(take self) {
  open = match take @saving {
    :practice => return
    :no_home => fail Lost.no_home
    :in_store(open) => open
  }

  file = open.name
  open.close(@app) catch fault { fail Lost.in_save(file, "{fault}") }
}

// Takes over the terminal, runs the view until it ends, and then puts the terminal back.
fn run_on_screen(edit sitting: Sitting) -> (ui.Ending, unix.SignalKind?) {
  terminal.full_screen(time_to_stop, screen => with ScreenIo = screen.io() {
    sitting.keep()  // A puzzle may have been dealt already.
    ui.run_without_undo(ui.Options { uses_mouse: false }, (edit provider) => {
      with ui.View = edit provider { view.show(edit sitting.app, sitting.is_unsaved()) }
      sitting.keep()
    })
  })
}

pub fn main() -> u8 {
  options = cli.read<Options>("necklace") catch e { return cli.report(e) }
  var sitting = Sitting.start(options) catch e { return io.report(1, "necklace: {e}") }

  (ending, received) = run_on_screen(edit sitting) catch e {
    return io.report(1, "necklace: can't use the terminal: {e}")
  }

  var code: u8 = 0
  sitting.finish() catch e { code = io.report(1, "necklace: {e}") }

  // If a signal stopped the program, it exits by that signal once main has returned. That starts a
  // time limit, so it comes after the last try at saving.
  if received is some(signal) { Signals.exit_with_signal(signal) }

  match ending {
    :quit => code
    :interrupted => 130  // as a shell reports Ctrl-C
  }
}
