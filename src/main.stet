// testpack packs a log of test outcomes into a small history file, adds to that, and restores it.
import cli
import file_details
import io
import system { Disk }
import ./addition { Addition, AlreadyThere }
import ./archive { Archive }
import ./continuation
import ./failure {
  Failure, input_failure, loss_failure, read_failure, start_failure, write_failure,
}
import ./fingerprint { Fingerprint }
import ./history { BuildId, History }
import ./junit { Results }
import ./log
import ./log_reader
import ./log_writer
import ./report
import ./restore { Keep }
import ./turns { Place }

const default_top = 10
const same_file_message = "the output would replace the input"

// Keeps years of test outcomes in a small file.
type Command =
  | pack(log: cli.FileOrDash, Pack)          // compress a log into a history file
  | add(id: Text, reports: Reports, Add)     // add a build from its JUnit XML reports
  | unpack(history: cli.FileOrDash, Unpack)  // restore the log from a history file
  | costs(history: cli.FileOrDash, Costs)    // list the costliest tests in a history file

data Pack {
  out: cli.File,            // the history file to write
  top: Size = default_top,  // how many of the costliest tests to list
  replace: Bool,            // save over whatever is there, even if builds are lost
}

type Reports = List<cli.FileOrDash> where it.size > 0

data Add {
  out: cli.File,  // the history file to add to, or to start
  partial: Bool,  // record the last build's tests that no report names as skipped, not absent
}

data Unpack {
  out: cli.File?,  // the log to write, in place of standard output
}

data Costs {
  top: Size = default_top,  // how many tests to list
}

Command is cli.Cli
Pack is cli.Cli { out as "-o --out HISTORY", top as "-n --top N" }
Add is cli.Cli { out as "-o --out HISTORY" }
Unpack is cli.Cli { out as "-o --out LOG" }
Costs is cli.Cli { top as "-n --top N" }

fn pack(source: cli.FileOrDash, options: Pack) {
  // All that it saves is a file that has passed the checks, against the log that it read.
  claim never uses files except [files.read, save_history]
  claim before save_history(_, file, restored) {
    any read_log(from) returned (history, original) {
      from == source and any archive.encode_checked(packed, expected) returned (checked, decoded) {
        identical(packed, history)
          and expected == original
          and file == checked
          and identical(restored, decoded)
      }
    }
  }

  refuse_to_overwrite(source.path(), options.out.path())
  refuse_to_overwrite(source.path(), none)
  (history, original) = read_log(source)
  (file, packed) = archive.encode_checked(history, original) catch mismatch {
    match mismatch {
      :other_history => panic("the new file doesn't restore the history, so it wasn't saved")
      :other_log => panic("the new file doesn't restore the log, so it wasn't saved")
    }
  }

  save_history(options, file, packed)
}

// The report is printed before the old file is replaced, since a pack that fails has to leave that
// as it was. But a reader that has seen enough, as `head` has, is no reason to lose the new one.
fn save_history(options: Pack, file: [u8], packed: Archive) {
  // Without --replace, the old file is replaced only after it's been compared with the new one.
  claim never uses files except [files.read, turns.save_with]
  claim before Disk.publish(_, _, _) {
    options.replace or any refuse_to_lose(checked, later) returned _ {
      checked.is_being_saved()
        and checked.path.bytes == options.out.path().bytes
        and identical(later, packed.history)
    }
  }

  (path, summary) = (options.out.path(), report.describe(packed, options.top))

  // This refuses /dev/stdout, where the report would be mixed into the file.
  turns.save_with(path, (place, add) => {
    if not options.replace { refuse_to_lose(place, packed.history) }
    add(file)
    print_unless_closed(summary)
  }) catch io.Error(e) {
    // A file that may not be written gives no turn, but it's still refused as any other would be.
    is_protected = e.reason is :denied | :read_only
    if is_protected and not options.replace { refuse_to_lose(Place.of(path), packed.history) }
    fail write_failure(e)
  }
}

// Fails if the file at this place has anything that the new history doesn't.
fn refuse_to_lose(place: Place, later: History) {
  claim if succeeds {
    any read_saved(from) returned found {
      identical(from, place)
        and if found is some(earlier) { continuation.keeps_all_of(earlier, later) }
    }
  }

  earlier = (read_saved(place) else return) catch refusal { fail suggest_replace(refusal) }
  if continuation.first_lost_line(earlier, later) is some(number) {
    fail suggest_replace(
      loss_failure("{place.path.display()}: the new log changes or lacks line {number} of its log")
    )
  }

  // The report would damage the old history, which a pack that then failed would leave behind.
  refuse_to_print_into(place)
}

// Only pack has that option.
fn suggest_replace(refusal: Failure) -> Failure {
  Failure { ..refusal, message: "{refusal.message}. To save over it anyway, give --replace" }
}

// Returns none if there's nothing to lose, and refuses any other file that isn't a readable
// history.
fn read_saved(place: Place) -> History? {
  {
    // A file that's named by mistake may be a log that's larger than the memory.
    var input = try place.reader()
    if not begins_as_history(edit input) { fail archive.Refusal.not_a_history }
    archive.decode(input.read_all()).history
  } catch e {
    fail match e {
      archive.Refusal(refusal) => loss_failure("{place.path.display()}: {refusal.message}")
      io.Error(error) => loss_failure("{error}")
    }
  }
}

fn begins_as_history(edit input: io.Reader) -> Bool {
  _ = input.fill(archive.magic.size)
  input.buffered().starts_with(archive.magic)
}

fn add_reports(argument: Str, reports: [cli.FileOrDash], options: Add) {
  claim never uses files except [files.read, save_build]

  id = parse_id(argument) else fail start_failure(
    "an ID has to be UTF-8, and can't be empty or hold a space or a line ending"
  )

  if reports.count(source => source.path() is none) > 1 {
    fail start_failure("standard input can be only one of the reports")
  }

  for source in reports {
    // A report that can't be reached is refused when it's read, after any bad one before it.
    if source.path() is some(path) {
      _ = io.stat(path) catch _ { continue }
    }

    refuse_to_overwrite(source.path(), options.out.path())
    refuse_to_overwrite(source.path(), none)
  }

  results = read_reports(reports)
  save_build(options.out.path(), id, results, options.partial) catch AlreadyThere(_) {
    print_unless_closed("Build {id} is already there.\n") catch e { fail write_failure(e) }
  }
}

// An argument that isn't UTF-8 comes with escapes, which would be another ID.
fn parse_id(argument: Str) -> BuildId? {
  BuildId.of(try system.raw_name_bytes(argument).into_text())
}

fn read_reports(reports: [cli.FileOrDash]) -> Results {
  var results = Results.new()
  for source in reports {
    contents = io.reader_or_stdin(source.path()).read_all() catch e { fail read_failure(e) }
    results.add_report(contents) catch bad {
      fail input_failure("{name_of(source)}: {bad.message}")
    }
  }

  if results.outcomes.is_empty() { fail input_failure("the reports have no testcase") }
  results
}

// The history is read during the turn, so the build goes after whatever the last save left. As with
// a pack, the summary is printed before the old file is replaced.
fn save_build(path: Path, id: BuildId, results: Results, is_partial: Bool) {
  // The old file is replaced only after it's been read, and a new one made that has all of it.
  claim never uses files except [files.read, turns.save_with, Place.finish_save]
  claim before Disk.publish(_, _, _) {
    any read_saved(from) returned found {
      from.is_being_saved()
        and from.path.bytes == path.bytes
        and any add_to_saved(_, _, _, _) returned added {
          if found is some(earlier) {
            continuation.keeps_all_of(earlier, archive.decode(added.file).history)
          }
        }
    }
  }

  // That new file is what's written.
  claim before io.File.add(_, file) {
    any add_to_saved(_, _, _, _) returned added { file == added.file }
  }

  var had_turn = false
  turns.save_with(path, (place, add) => {
    had_turn = true
    added = add_to_saved(place, id, results, is_partial)
    add(added.file)
    print_unless_closed(added.summary)
  }) catch io.Error(e) {
    // A file that can't be written may still be no history, or have the build already.
    if not had_turn and e.reason is :denied | :read_only | :full {
      _ = add_to_saved(Place.of(path), id, results, is_partial)
    }

    fail write_failure(e)
  }
}

// Returns what the file at this place would become, and doesn't change it. If that has the build
// already, it's made durable first.
fn add_to_saved(place: Place, id: BuildId, results: Results, is_partial: Bool) -> Addition {
  saved = read_saved(place)

  // Printing would damage the history.
  if saved is not none { refuse_to_print_into(place) }
  addition.add_build(saved else log.Joiner.new().finish(), id, results, is_partial) catch e {
    match e {
      log.Problem(problem) => fail input_failure("{place.path.display()}: {problem.message()}")
      AlreadyThere(there) => {
        place.finish_save() catch error { fail write_failure(error) }
        fail there
      }
    }
  }
}

fn print_unless_closed(text: Str) {
  io.write_stdout(text) catch io.Error { reason: :closed, .. } {}
}

fn unpack(source: cli.FileOrDash, options: Unpack) {
  out = options.out?.path()
  refuse_to_overwrite(source.path(), out)
  history = read_archive(source, :runs).history
  refuse_if_history(out)
  io.save_or_print(out, add => {
    // A pack or an add may have just started a history. From now on, they wait for this save.
    refuse_if_history(out)
    log_writer.write(history, add)
  }) catch io.Error(e) {
    fail write_failure(e)
  }
}

// Fails if the output is a history, even a damaged one, or may be one and can't be read.
fn refuse_if_history(out: Path?) {
  path = out else return
  is_history = {
    var input = Place.of(path).reader() else return
    begins_as_history(edit input)
  } catch e {
    fail loss_failure("{e}, so it may be a history file")
  }

  if is_history {
    fail loss_failure("{path.display()}: it's a history file, which unpack never saves over")
  }
}

fn list_costs(source: cli.FileOrDash, options: Costs) {
  refuse_to_overwrite(source.path(), none)
  summary = report.describe(read_archive(source, :only_counts), options.top)
  io.with_stdout(add => add(summary)) catch e { fail write_failure(e) }
}

// A path is none for a standard stream, which may have been redirected to a file. But a terminal or
// a socket can be both the input and the output, and loses nothing by it.
fn refuse_to_overwrite(source: Path?, out: Path?) {
  input: Path = source else "/dev/stdin"
  output: Path = out else "/dev/stdout"
  is_same = (io.is_same_file(input, output) and io.stat(input)?.kind == :file) catch e {
    fail if turns.has_lost_its_link(output, e) { write_failure(e) } else { read_failure(e) }
  }

  if is_same { fail start_failure(same_file_message) }
}

fn refuse_to_print_into(place: Place) {
  (input, output) = (place.details(), file_details.metadata("/dev/stdout", follow: true)) catch e {
    fail read_failure(e)
  }

  if input is some(file) and output is some(printed) and file.is_same_file(printed) {
    fail start_failure(same_file_message)
  }
}

fn read_log(source: cli.FileOrDash) -> (History, Fingerprint) {
  log_reader.read(source.path()) catch e {
    fail match e {
      log.BadLine(bad) =>
        input_failure("{name_of(source)}: line {bad.number}: {bad.problem.message()}")
      io.Error(error) => read_failure(error)
    }
  }
}

fn read_archive(source: cli.FileOrDash, keep: Keep) -> Archive {
  file = io.reader_or_stdin(source.path()).read_all() catch e { fail read_failure(e) }
  archive.decode(file, keep) catch refusal {
    fail input_failure("{name_of(source)}: {refusal.message}")
  }
}

fn name_of(source: cli.FileOrDash) -> Text { source.file()?.text() else "standard input" }

fn main() -> u8 {
  command = cli.read<Command>("testpack") catch e { return cli.report(e) }
  {
    match command {
      :pack(source, options) => pack(source, options)
      :add(id, reports, options) => add_reports(id, reports, options)
      :unpack(source, options) => unpack(source, options)
      :costs(source, options) => list_costs(source, options)
    }
  } catch e {
    return io.report(e.kind.exit_code, "testpack: {system.unquoted_line(e.message)}")
  }

  0
}
