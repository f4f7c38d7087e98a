// Saves a file so that saves of it take turns, even in different processes.
//
// `io.update` does too, but doesn't let its caller print during the turn, or replace a file that it
// can't read. So this takes the same steps. The turn is a lock on the draft, which is the hidden
// file that will take the old one's place. That lock ends with its process, and the next save then
// removes the draft.
import file_details
import io
import system { Disk, OpenFile }
import tasks

const retry_delay = 5ms
const new_file_mode = 0o666  // The umask is taken off.

// Like `io.save_with`, but it waits for any other save of the file, and keeps later ones waiting.
// So what `fill` finds in the old file is still there when that's replaced. Each piece is synced as
// it's added, so that a failing disk is found before `fill` goes on to report success.
pub fn save_with<E>(path: Path, fill: fn(fn([u8]) fails io.Error) fails E | io.Error) {
  // What isn't a regular file is never replaced, so it needs no turn.
  if io.stat(path) is some(stat) and stat.kind != :file { return io.save_with(path, fill) }

  // All the links to a file share its turn.
  target = file_details.resolve_link(path)
  name = name_to_save(target) else fail io.error(path, :invalid)
  folder = match Disk.open_to_change(:path(target)) {
    :ok(opened) => opened
    :failed(reason) => fail io.error(path, reason)
  }

  draft = wait_for_draft(folder, name, path)
  {
    fill(bytes => {
      draft.add(bytes)
      draft.sync()
    })

    publish(draft)
  } catch e {
    _ = Disk.unlink(draft.handle)  // If this fails too, the next save removes it.
    fail e
  }

  io.sync_parent(target)
}

// A save may have been killed, or still be running, just after it replaced the file. This takes its
// last step, so that a power cut can't bring the old file back.
pub fn finish_save(path: Path) { io.sync_parent(file_details.resolve_link(path)) }

// Returns none for a path that `io.save_with` wouldn't take for a file's, such as h/ or
// /dev/stdout.
fn name_to_save(path: Path) -> system.FileName? {
  text = path.display()
  is_device = text.starts_with("/dev/") and not text.starts_with("/dev/shm/")
  if is_device or text.ends_with("/") { none } else { path.name() }
}

fn wait_for_draft(folder: OpenFile, name: system.FileName, path: Path) -> io.File {
  loop {
    match Disk.draft_in_turn(folder, name.bytes, :writable, new_file_mode) {
      :ok(opened) => return io.File.of(opened, path.display())
      :failed(:busy) => if tasks.sleep(retry_delay) is not :woke { fail io.error(path, :canceled) }
      :failed(reason) => fail io.error(path, reason)
    }
  }
}

fn publish(draft: io.File) {
  match Disk.publish(draft.handle, even_if_canceled: false, stays_open: false) {
    :done => {}
    :failed(reason) => fail draft.error(reason)
    :timed_out | :canceled | :malformed => fail draft.error(:other)
  }
}
