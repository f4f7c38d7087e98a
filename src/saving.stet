// Saves what each command makes, and refuses any save that would lose a history or an input.
import file_details
import io
import system { Disk, FsError }
import ./addition { Addition, AlreadyThere }
import ./archive
import ./continuation
import ./failure {
  Failure, input_failure, loss_failure, read_failure, start_failure, write_failure,
}
import ./history { BuildId, History }
import ./junit { Results }
import ./log
import ./log_writer
import ./turns { Place }

const same_file_message = "the output would replace the input"

// Saves pack's new file, which holds `later`, and prints its report. `may_lose` is --replace.
pub fn save_history(path: Path, file: [u8], later: History, summary: Str, may_lose: Bool) {
  // Without --replace, the old file is replaced only after it's been compared with the new one.
  claim never uses files except [files.read, turns.save_with]
  claim before Disk.publish(_, _, _) {
    may_lose or any refuse_to_lose(checked, compared) returned _ {
      checked.is_being_saved() and checked.path.bytes == path.bytes and identical(compared, later)
    }
  }

  save_in_turn(path, :pack, (place, write) => {
    if not may_lose { refuse_to_lose(place, later) }
    write(file, summary)
  })
}

// Fails if the file at this place has anything that the new history doesn't.
fn refuse_to_lose(place: Place, later: History) {
  claim if succeeds {
    any read_saved(from) returned found {
      identical(from, place)
        and if found is some(earlier) { continuation.keeps_all_of(earlier, later) }
    }
  }

  earlier = (read_saved(place) else return) catch refusal { fail suggest_replace(refusal) }
  if continuation.first_lost_line(earlier, later) is some(number) {
    fail suggest_replace(
      loss_failure("{place.path.display()}: the new log changes or lacks line {number} of its log")
    )
  }

  // The report would damage the old history, which a pack that then failed would leave behind.
  refuse_to_print_into(place)
}

// Only pack has that option.
fn suggest_replace(refusal: Failure) -> Failure {
  Failure { ..refusal, message: "{refusal.message}. To save over it anyway, give --replace" }
}

// The history is read during the turn, so the build goes after whatever the last save left.
pub fn save_build(path: Path, id: BuildId, results: Results, is_partial: Bool) {
  // The old file is replaced only after it's been read, and a new one made that has all of it.
  claim never uses files except [files.read, turns.save_with, Place.finish_save]
  claim before Disk.publish(_, _, _) {
    any read_saved(from) returned found {
      from.is_being_saved()
        and from.path.bytes == path.bytes
        and any add_to_saved(_, _, _, _) returned added {
          if found is some(earlier) {
            continuation.keeps_all_of(earlier, archive.decode(added.file).history)
          }
        }
    }
  }

  // That new file is what's written.
  claim before io.File.add(_, file) {
    any add_to_saved(_, _, _, _) returned added { file == added.file }
  }

  save_in_turn(path, :add, (place, write) => {
    added = add_to_saved(place, id, results, is_partial)
    write(added.file, added.summary)
  }) catch AlreadyThere(_) {
    print_unless_closed("Build {id} is already there.\n") catch e { fail write_failure(e) }
  }
}

// Returns what the file at this place would become, and doesn't change it. If that has the build
// already, it's made durable first.
fn add_to_saved(place: Place, id: BuildId, results: Results, is_partial: Bool) -> Addition {
  saved = read_saved(place)

  // Printing would damage the history.
  if saved is not none { refuse_to_print_into(place) }
  addition.add_build(saved else log.Joiner.new().finish(), id, results, is_partial) catch e {
    match e {
      log.Problem(problem) => fail input_failure("{place.path.display()}: {problem.message()}")
      AlreadyThere(there) => {
        place.finish_save() catch error { fail write_failure(error) }
        fail there
      }
    }
  }
}

type Saver = pack | add

// Waits for a turn, and calls `prepare`. That checks the old file, and then fails, or passes on the
// new file and a summary of it. The summary is printed before the old file is replaced, since a
// save that fails has to leave that as it was.
fn save_in_turn<E>(
  path: Path,
  saver: Saver,
  prepare: fn(Place, fn([u8], Str) fails io.Error) fails E | io.Error,
) {
  var had_turn = false

  // This refuses /dev/stdout, where the summary would be mixed into the file.
  turns.save_with(path, (place, add) => {
    had_turn = true
    prepare(place, (file, summary) => {
      add(file)
      print_unless_closed(summary)
    })
  }) catch io.Error(e) {
    if checks_anyway(saver, had_turn, e.reason) {
      prepare(Place.of(path), (_, _) => {}) catch io.Error(error) { fail write_failure(error) }
    }

    fail write_failure(e)
  }
}

// Whether a save that has failed for this reason goes on to check the old file by its path, so that
// a refusal, or a build that's already there, is reported in place of the failure.
// - A file that may not be written gives no turn, but it's still judged as any other would be.
// - A full disk may give none either. An add may then have nothing to write, and so can succeed. A
//   pack can't, so it only says that the disk is full.
// - An add that has had its turn may have saved its build, which a second check would take for an
//   earlier one. A pack's check is safe to repeat.
table checks_anyway(saver: Saver, had_turn: Bool, reason: FsError) -> Bool {
  :add | true | _                     => false
  _    | _    | :denied or :read_only => true
  :add | _    | :full                 => true
  _    | _    | _                     => false
}

// A reader that has seen enough, as `head` has, is no reason to lose the new file.
fn print_unless_closed(text: Str) {
  io.write_stdout(text) catch io.Error { reason: :closed, .. } {}
}

// Saves unpack's log, or prints it if there's no path.
pub fn save_log(out: Path?, history: History) {
  refuse_if_history(out)
  io.save_or_print(out, add => {
    // A pack or an add may have just started a history. From now on, they wait for this save.
    refuse_if_history(out)
    log_writer.write(history, add)
  }) catch io.Error(e) {
    fail write_failure(e)
  }
}

// Fails if the output is a history, even a damaged one, or may be one and can't be read.
fn refuse_if_history(out: Path?) {
  path = out else return
  is_history = {
    var input = Place.of(path).reader() else return
    begins_as_history(edit input)
  } catch e {
    fail loss_failure("{e}, so it may be a history file")
  }

  if is_history {
    fail loss_failure("{path.display()}: it's a history file, which unpack never saves over")
  }
}

// Returns none if there's nothing to lose, and refuses any other file that isn't a readable
// history.
fn read_saved(place: Place) -> History? {
  {
    // A file that's named by mistake may be a log that's larger than the memory.
    var input = try place.reader()
    if not begins_as_history(edit input) { fail archive.Refusal.not_a_history }
    archive.decode(input.read_all()).history
  } catch e {
    fail match e {
      archive.Refusal(refusal) => loss_failure("{place.path.display()}: {refusal.message}")
      io.Error(error) => loss_failure("{error}")
    }
  }
}

fn begins_as_history(edit input: io.Reader) -> Bool {
  _ = input.fill(archive.magic.size)
  input.buffered().starts_with(archive.magic)
}

// Fails if the output is the input. A path is none for a standard stream, which may have been
// redirected to a file. But a terminal or a socket can be both, and loses nothing by it.
pub fn refuse_to_overwrite(source: Path?, out: Path?) {
  input: Path = source else "/dev/stdin"
  output: Path = out else "/dev/stdout"
  is_same = (io.is_same_file(input, output) and io.stat(input)?.kind == :file) catch e {
    fail if turns.has_lost_its_link(output, e) { write_failure(e) } else { read_failure(e) }
  }

  if is_same { fail start_failure(same_file_message) }
}

fn refuse_to_print_into(place: Place) {
  (input, output) = (place.details(), file_details.metadata("/dev/stdout", follow: true)) catch e {
    fail read_failure(e)
  }

  if input is some(file) and output is some(printed) and file.is_same_file(printed) {
    fail start_failure(same_file_message)
  }
}
