// Saves a file so that saves of it take turns, even in different processes. A save is given the
// `Place` of the file that it replaces, so that it can read that very file first. unpack also uses
// a Place, to see what's at its output before it saves there in the usual way.
//
// `io.update` takes turns too, but doesn't let its caller print during the turn, or replace a file
// that it can't read. So this takes the same steps. The turn is a lock on the draft, which is the
// hidden file that will take the old one's place. That lock ends with its process, and the next
// save then removes the draft.
import file_details
import io
import system { Disk, OpenFile }
import tasks
import unix { FileInfo, Metadata }

const retry_delay = 5ms
const new_file_mode = 0o666  // The umask is taken off.

// Where a file is, or would be. `path` is what the user called it.
pub type Place { pub readonly path: Path, route: Route }

// A path leads somewhere else once a link or a folder on it has moved, but an open folder doesn't.
type Route = by_path | in_folder(folder: read OpenFile, name: [u8]) | null_device

// Whatever the path leads to at each moment, which needn't be what a save would replace.
pub fn Place.of(path: Path) -> Place { Place { path, route: :by_path } }

// Only `save_with` gives such a place.
pub spec fn Place.is_being_saved(self) -> Bool { @route is not :by_path }

// Returns none if there's no regular file here.
pub fn Place.details(self) -> Metadata? {
  match FileInfo.stat(try @at(), follow: @route is :by_path) {
    :ok(found) => if found.kind == :file { found } else { none }
    :failed(:missing | :not_folder) => none
    :failed(reason) => fail io.error(@path, reason)
  }
}

// Returns none if there's nothing to lose: no file, an empty one, or something like /dev/null.
pub fn Place.reader(self) -> io.Reader? {
  if (try @details()).size == 0 { return none }
  match Disk.open(try @at(), :read, :default) {
    :ok(opened) => io.File.of(opened, @path.display()).into_reader()
    :failed(:missing) => none
    :failed(reason) => fail io.error(@path, reason)
  }
}

fn Place.at(self) -> system.At? {
  match @route {
    :by_path => :path(@path)
    :in_folder(folder, name) => folder.entry(name)
    :null_device => none
  }
}

// Makes the file's name durable, which is a save's last step. An earlier save may have been killed,
// or still be running, just before that step, and a power cut would then bring the old file back.
pub fn Place.finish_save(self) {
  :in_folder(folder, _) = @route else return io.sync_parent(file_details.resolve_link(@path))
  match Disk.sync_yielding(folder, whole: true) {
    :done | :failed(:invalid | :unsupported) => {}  // Not every folder can be synced.
    :failed(reason) => fail io.error(@path, reason)
    :timed_out | :canceled | :malformed => fail io.error(@path, :other)
  }
}

// Like `io.save_with`, but it waits for any other save of the file, and keeps later ones waiting.
// So what `fill` finds at the place that it's given is what's replaced, even if the path leads
// elsewhere by then. Each piece is synced as it's added, so that a failing disk is found before
// `fill` goes on to report success.
pub fn save_with<E>(path: Path, fill: fn(Place, fn([u8]) fails io.Error) fails E | io.Error) {
  if io.stat(path) is some(stat) and stat.kind != :file { return save_to_device(path, fill) }

  // All the links to a file share its turn.
  target = file_details.resolve_link(path)
  if spelling_of(target) != :file { fail io.error(path, :invalid) }
  name = target.name() else fail io.error(path, :invalid)
  folder = match Disk.open_to_change(:path(target)) {
    :ok(opened) => opened
    :failed(reason) => fail io.error(path, reason)
  }

  place = Place { path, route: :in_folder(folder, name.bytes) }
  draft = wait_for_draft(folder, name, path)
  {
    fill(place, bytes => {
      draft.add(bytes)
      draft.sync()
    })

    publish(draft)
  } catch e {
    _ = Disk.unlink(draft.handle)  // If this fails too, the next save removes it.
    fail e
  }

  place.finish_save()
}

// What isn't a regular file is never replaced, so it needs no turn. `io.save_with` refuses all of
// those but /dev/null.
fn save_to_device<E>(path: Path, fill: fn(Place, fn([u8]) fails io.Error) fails E | io.Error) {
  io.save_with(path, add => {
    // Any other path may just have moved to a regular file, which would be replaced with no turn.
    if spelling_of(path) != :device { fail io.error(path, :changed) }
    fill(Place { path, route: :null_device }, add)
  })
}

// What a path's text says that it names. `io.save_with` tells a device by that too, and unlike a
// look at the disk, it can't be changed by a move.
type Spelling =
  | file
  | folder   // It ends in a slash, as h/ does.
  | device   // It's in /dev, as /dev/stdout is, even if that leads to a regular file.
  | unclear  // It begins as a device's does, but `..` could lead out of /dev, to anything.

fn spelling_of(path: Path) -> Spelling {
  text = path.display()

  // /dev/shm is a disk in memory, which holds ordinary files.
  if text.starts_with("/dev/") and not text.starts_with("/dev/shm/") {
    return if text.contains("..") { :unclear } else { :device }
  }

  if text.ends_with("/") { :folder } else { :file }
}

// Whether a look at this path failed because its link has been removed or renamed since the program
// started. That takes it out of the program's limits, so it's denied, but not by the system.
pub fn has_lost_its_link(path: Path, error: io.Error) -> Bool {
  error.reason == :denied and error.path == path.display() and FileInfo.take_cause(:denied) is none
}

fn wait_for_draft(folder: OpenFile, name: system.FileName, path: Path) -> io.File {
  loop {
    match Disk.draft_in_turn(folder, name.bytes, :writable, new_file_mode) {
      :ok(opened) => return io.File.of(opened, path.display())
      :failed(:busy) => if tasks.sleep(retry_delay) is not :woke { fail io.error(path, :canceled) }
      :failed(reason) => fail io.error(path, reason)
    }
  }
}

fn publish(draft: io.File) {
  match Disk.publish(draft.handle, even_if_canceled: false, stays_open: false) {
    :done => {}
    :failed(reason) => fail draft.error(reason)
    :timed_out | :canceled | :malformed => fail draft.error(:other)
  }
}
