// The file that the game is saved in. A lock on FILE.lock keeps other games out: one on the save
// itself wouldn't last, since each save puts a new file in its place.
import file_details
import io
import settings
import ./app { App }
import ./save { Save }

// `folder` is made if it's missing.
pub data Place { file: Path, folder: Path? = none }

// Returns none if the player has no home folder.
pub fn usual_place() -> Place? {
  folder = try (settings.path("XDG_DATA_HOME/necklace")
    else settings.path("LOCALAPPDATA/necklace")
    else settings.path("HOME/.local/share/necklace"))

  Place { file: "{folder}/save.json", folder }
}

pub type Store {
  place: Place,
  // It's none until there's somewhere to make the lock's file.
  lock: io.Lock?,
  // What the file held when it was opened, or none for a new player.
  pub readonly found: List<u8>?,
  // The game after its last change, whether or not that was saved.
  latest: Save? = none,
}

// Fails with `busy` if another game has it open.
pub fn Store.open(given: Place) -> Store {
  // Every name for the save has to lead to the same lock, and a folder or a device gets none.
  place = Place { ..given, file: file_details.resolve_link(given.file) }
  _ = contents(place.file)

  lock = try_lock(place)
  Store { lock, found: contents(place.file), place }
}

fn contents(file: Path) -> List<u8>? {
  opened = file_details.open_regular_file(file) catch io.Error { reason: :missing, .. } {
    return none
  }

  opened.read_all()
}

// A lock that can't be made is only a failure to save, so the game can start without it.
fn try_lock(place: Place) -> io.Lock? {
  {
    if place.folder is some(folder) { io.make_private_folders(folder) }
    io.lock("{place.file}.lock", 0s)
  } catch e {
    if e.reason is :busy { fail e }
    none
  }
}

// Saves the game if it has changed, and tells it whether that worked.
pub fn Store.keep(edit self, edit app: App) {
  now = Save.of(app)
  if @latest == now { return }
  app.note_saving(worked: @write(now) catch _ { false })
  @latest = now
}

// Gives a change that couldn't be saved one last try.
pub fn Store.close(take self, edit app: App) {
  if app.is_unsaved { @latest = none }
  @keep(edit app)
}

fn Store.write(edit self, now: Save) -> Bool {
  if @lock is none {
    lock = try_lock(@place) else return false

    // Another game may have saved here while this one had no lock.
    if contents(@place.file) != @found { return false }
    @lock = lock
  }

  io.save(@place.file, now.text())
  true
}
