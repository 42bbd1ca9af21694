// The file that the game is saved in. A lock on FILE.lock keeps other games out: one on the save
// itself wouldn't last, since each save puts a new file in its place. But the lock can be deleted,
// and a copy ignores it, so each save also checks what it's about to replace.
import file_changes { Snapshot }
import file_details
import io
import settings
import system
import ./app { App }
import ./save { Save }

// `folder` is made if it's missing.
pub data Place { file: Path, folder: Path? = none }

// Returns none if the player has no home folder.
pub fn usual_place() -> Place? {
  folder = try (settings.path("XDG_DATA_HOME/necklace")
    else settings.path("LOCALAPPDATA/necklace")
    else settings.path("HOME/.local/share/necklace"))

  Place { file: "{folder}/save.json", folder }
}

pub type Store {
  // What she calls the save, which may be a link to `place`.
  pub readonly name: Text,
  place: Place,
  // It's none until there's somewhere to make the lock's file.
  lock: io.Lock?,
  // What the file held when this game last read or wrote it, or none for a new player. It only
  // says what this game may write over, and not whether her progress is saved.
  pub readonly known: List<u8>?,
  last_try: Try? = none,
}

// A try at saving the game as it stood. The latest is the one record of whether progress is saved.
data Try { game: Save, worked: Bool }

// Why the save can't be opened or written.
pub type Fault =
  | in_save(system.FsError)
  // The lock's file is there, and can't be used. Another game may be holding it.
  | in_lock(file: Text, reason: system.FsError)

pub Fault is Shown {
  fn text(self) -> LogLine {
    match self {
      :in_save(:busy) => "another game has it open"
      :in_save(:changed) => "something else changed it"
      :in_save(reason) => "{reason}"
      :in_lock(file, reason) => "can't use its lock file {file}: {reason}"
    }
  }
}

pub fn Store.open(given: Place) -> Store {
  // Every name for the save has to lead to the same lock, and a folder or a device gets none.
  file = file_details.resolve_link(given.file) catch e { fail Fault.in_save(e.reason) }
  place = Place { ..given, file }
  _ = contents(place.file)

  // A lock that can't be made is only a failure to save, so the game can start without it.
  lock: io.Lock? = take_lock(place) catch fault {
    if fault is :in_save(:busy) | :in_lock(_, _) { fail fault }
    none
  }

  Store { name: given.file.display(), lock, known: contents(place.file), place }
}

fn contents(file: Path) -> List<u8>? {
  opened = file_details.open_regular_file(file) catch e {
    if e.reason is :missing { return none }
    fail Fault.in_save(e.reason)
  }

  opened.read_all() catch e { fail Fault.in_save(e.reason) }
}

fn take_lock(place: Place) -> io.Lock {
  file: Path = "{place.file}.lock"

  // One that can't be looked for may be there, unless no file could have its name.
  was_there = io.exists(file) catch e { e.reason is not :invalid }

  {
    if place.folder is some(folder) { io.make_private_folders(folder) }
    io.lock(file, 0s)
  } catch e {
    if was_there and e.reason is not :busy { fail Fault.in_lock(file.display(), e.reason) }
    fail Fault.in_save(e.reason)
  }
}

// Her last change couldn't be saved.
pub fn Store.is_unsaved(self) -> Bool { @last_try is some(last) and not last.worked }

// Saves the game if it has changed since the last try.
pub fn Store.keep(edit self, app: App) {
  game = Save.of(app)
  if @last_try is some(last) and last.game == game { return }
  worked = {
    @write(game)
    true
  } catch _ {
    false
  }

  @last_try = Try { game, worked }
}

// Gives a change that couldn't be saved one last try, and fails if it's lost. Nothing is lost if
// the save holds this game anyway, as when she only looks at one that she can't write.
pub fn Store.close(take self, app: App) {
  game = Save.of(app)
  if @last_try is some(last) and last.worked and last.game == game { return }
  @write(game) catch fault {
    is_saved_anyway = can_trust_the_save(fault) and @holds(game)
    if not is_saved_anyway { fail fault }
  }
}

// A save that something else has changed isn't this game's, and what's read from a failing disk may
// not last.
fn can_trust_the_save(after: Fault) -> Bool { after is not :in_save(:changed | :other) }

fn Store.holds(self, game: Save) -> Bool { @peek() is some(bytes) and game.is_in(bytes) }

// Returns none if the save is gone or can't be read.
fn Store.peek(self) -> List<u8>? {
  contents(@place.file) catch _ { none }
}

fn Store.write(edit self, game: Save) {
  // It only asks to replace what this game last read or wrote, or a save that's gone.
  claim before Snapshot.replace_if_unchanged(expected, _, _, _) {
    expected.bytes is none or expected.bytes == old @known
  }

  // It never takes another's save for its own.
  claim @known == old @known
    or any Snapshot.replace_if_unchanged(_, _, written, _) returned _ { @known == written }
    or any Snapshot.replace_if_unchanged(_, _, written, _) failed _ { @known == written }

  found = if @lock is none { @lock_late() } else { @own_contents() }
  @replace(found, game.text().into_bytes())
}

// Returns what the save holds, or none if it's gone. Fails if something else has changed it.
fn Store.own_contents(self) -> List<u8>? {
  found = contents(@place.file)
  if found is not none and found != @known { fail Fault.in_save(:changed) }
  found
}

// Takes the lock that couldn't be had at the start, and returns `own_contents`. The game keeps that
// lock only if the save is still its own.
fn Store.lock_late(edit self) -> List<u8>? {
  lock = take_lock(@place)
  found = @own_contents()
  @lock = lock
  found
}

// Puts `bytes` in the save, if that still holds what was `found` there.
fn Store.replace(edit self, take found: List<u8>?, take bytes: List<u8>) {
  // Without the mode, a new save would be private, whatever her umask.
  Snapshot { bytes: found }.replace_if_unchanged(@place.file, bytes, mode: 0o666) catch e {
    // A save can fail, or be stopped by a signal, after its file is in place.
    if e.reason is not :changed and as_cleanup(() => @peek()) == bytes { @known = bytes }
    fail Fault.in_save(e.reason)
  }

  @known = bytes
}
