// The file that the game is kept in between runs, and the lock that keeps a second run off it.
import cli
import file_details
import io
import settings
import ./game { Game }
import ./save_format

// `folder` is one of the game's own, which is made if it's missing.
pub type SaveFile { pub readonly path: Path, folder: Path? = none }

pub fn SaveFile.named(file: cli.File) -> SaveFile { SaveFile { path: file.path() } }

pub fn SaveFile.usual() -> SaveFile {
  folder = settings.path("XDG_STATE_HOME/slingshot")
    else settings.path("HOME/.local/state/slingshot")
    else fail settings.invalid("HOME", "it isn't set")
  SaveFile { path: "{folder}/game", folder }
}

// Saves are made from the view's task, which can't edit main's values, so this is behind a port.
pub shared port Tenancy = Tenant { has_lock, keep_lock, last_seen, note_seen }

// This run's lock, and what the file held when this run last read or wrote it.
pub type Tenant { lock: (io.Lock, io.Stat)? = none, seen: List<u8>? = none }

pub fn Tenant.new() -> Tenant { Tenant {} }

fn Tenant.has_lock(self, lock_file: io.Stat) -> Bool {
  @lock is some((_, held)) and held.is_same_file(lock_file)
}

fn Tenant.keep_lock(edit self, take lock: io.Lock, lock_file: io.Stat) { @lock = (lock, lock_file) }

fn Tenant.last_seen(self) -> List<u8>? { @seen }

fn Tenant.note_seen(edit self, take contents: List<u8>) { @seen = contents }

pub table Clash | reason: Str {
  in_use        | "another run is using it"
  replaced      | "another run has saved a game there"
}

// Returns the saved game, or none if the file is missing, and keeps other runs off it from now on.
pub fn SaveFile.open(self) -> Game? {
  var saved: Game? = none
  if @read() is some(contents) {
    saved = save_format.decode(contents)
    Tenancy.note_seen(contents)
  }

  // A lock that can't be made, as in a missing folder, is tried again and reported by each save.
  @lock() catch io.Error(_) {}
  saved
}

// Returns why the save failed, if it did.
pub fn SaveFile.save(self, game: Game) -> Text? {
  contents = save_format.encode(game)
  {
    @lock()
    io.save(@path, contents)
  } catch e {
    return match e {
      Clash(clash) => "{clash.reason}"
      io.Error(error) => "{error.reason}"
    }
  }

  Tenancy.note_seen(contents)
  none
}

// A save has a few thousand bytes, so anything this large is some other file.
const max_bytes = 1 << 20

fn SaveFile.read(self) -> List<u8>? {
  file = file_details.open_regular_file(@path) catch io.Error { reason: :missing, .. } {
    return none
  }

  file.read_all(max_bytes)
}

// Takes the lock, unless this run has it. A save replaces the file, so the lock is on another.
fn SaveFile.lock(self) {
  // A link to the file has to lead to the same lock.
  lock_path: Path = "{file_details.resolve_link(@path)}.lock"
  if io.stat(lock_path) is some(found) and Tenancy.has_lock(found) { return }

  if @folder is some(folder) { io.make_folders(folder) }
  lock = io.lock(lock_path, 0s) catch io.Error { reason: :busy, .. } { fail Clash.in_use }

  // Until now, nothing kept another run from saving.
  if @read() is some(contents) and Tenancy.last_seen() != contents { fail Clash.replaced }
  Tenancy.keep_lock(lock, io.stat(lock_path) else fail io.error(lock_path, :missing))
}
