// The file that the game is saved in. A lock on FILE.lock keeps other games out: one on the save
// itself wouldn't last, since each save puts a new file in its place.
import file_details
import io
import settings
import ./app { App }
import ./save { Save }

// `folder` is made if it's missing.
pub data Place { file: Path, folder: Path? = none }

// Returns none if the player has no home folder.
pub fn usual_place() -> Place? {
  folder = try (settings.path("XDG_DATA_HOME/necklace")
    else settings.path("LOCALAPPDATA/necklace")
    else settings.path("HOME/.local/share/necklace"))

  Place { file: "{folder}/save.json", folder }
}

pub type Store {
  // What she calls the save, which may be a link to `place`.
  pub readonly name: Text,
  place: Place,
  // It's none until there's somewhere to make the lock's file.
  lock: io.Lock?,
  // What the file held when it was opened, or none for a new player.
  pub readonly found: List<u8>?,
  // The game after its last change, whether or not that was saved.
  latest: Save? = none,
}

// Fails with `busy` if another game has it open.
pub fn Store.open(given: Place) -> Store {
  // Every name for the save has to lead to the same lock, and a folder or a device gets none.
  place = Place { ..given, file: file_details.resolve_link(given.file) }
  _ = contents(place.file)

  // A lock that can't be made is only a failure to save, so the game can start without it.
  lock: io.Lock? = take_lock(place) catch e {
    if e.reason is :busy { fail e }
    none
  }

  Store { name: given.file.display(), lock, found: contents(place.file), place }
}

fn contents(file: Path) -> List<u8>? {
  opened = file_details.open_regular_file(file) catch io.Error { reason: :missing, .. } {
    return none
  }

  opened.read_all()
}

fn take_lock(place: Place) -> io.Lock {
  if place.folder is some(folder) { io.make_private_folders(folder) }
  io.lock("{place.file}.lock", 0s)
}

// Saves the game if it has changed, and tells it whether that worked.
pub fn Store.keep(edit self, edit app: App) {
  now = Save.of(app)
  if @latest == now { return }
  app.note_saving(worked: true)
  @write(now) catch _ { app.note_saving(worked: false) }
  @latest = now
}

// Gives a change that couldn't be saved one last try, and fails if it's lost.
pub fn Store.close(take self, app: App) {
  now = Save.of(app)
  if @latest == now and not app.is_unsaved { return }
  @write(now) catch e {
    // She may only have looked at a save that she can't write. But one that something else has
    // changed isn't this game's, and what's read from a failing disk may not last.
    if e.reason is :changed | :other or not @holds(now) { fail e }
  }
}

fn Store.holds(self, now: Save) -> Bool {
  (contents(@place.file) catch _ { none }) is some(bytes) and now.is_in(bytes)
}

fn Store.write(edit self, now: Save) {
  if @lock is none {
    lock = take_lock(@place)

    // Another game may have saved here while this one had no lock.
    if contents(@place.file) != @found { fail io.error(@place.file, :changed) }
    @lock = lock
  }

  io.save(@place.file, now.text())
}
