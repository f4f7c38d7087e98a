// testpack packs a log of test outcomes into a small history file, adds to that, and restores it.
import cli
import io
import system
import ./archive { Archive }
import ./failure { input_failure, read_failure, start_failure, write_failure }
import ./fingerprint { Fingerprint }
import ./history { BuildId, History }
import ./junit { Results }
import ./log
import ./log_reader
import ./report
import ./restore { Keep }
import ./saving { refuse_to_overwrite, save_build, save_history, save_log }

const default_top = 10

// Keeps years of test outcomes in a small file.
type Command =
  | pack(log: cli.FileOrDash, Pack)          // compress a log into a history file
  | add(id: Text, reports: Reports, Add)     // add a build from its JUnit XML reports
  | unpack(history: cli.FileOrDash, Unpack)  // restore the log from a history file
  | costs(history: cli.FileOrDash, Costs)    // list the costliest tests in a history file

data Pack {
  out: cli.File,            // the history file to write
  top: Size = default_top,  // how many of the costliest tests to list
  replace: Bool,            // save over whatever is there, even if builds are lost
}

type Reports = List<cli.FileOrDash> where it.size > 0

data Add {
  out: cli.File,  // the history file to add to, or to start
  partial: Bool,  // record the last build's tests that no report names as skipped, not absent
}

data Unpack {
  out: cli.File?,  // the log to write, in place of standard output
}

data Costs {
  top: Size = default_top,  // how many tests to list
}

Command is cli.Cli
Pack is cli.Cli { out as "-o --out HISTORY", top as "-n --top N" }
Add is cli.Cli { out as "-o --out HISTORY" }
Unpack is cli.Cli { out as "-o --out LOG" }
Costs is cli.Cli { top as "-n --top N" }

fn pack(source: cli.FileOrDash, options: Pack) {
  // All that it saves is a file that has passed the checks, against the log that it read.
  claim never uses files except [files.read, save_history]
  claim before save_history(_, file, restored, _, _) {
    any read_log(from) returned (history, original) {
      from == source and any archive.encode_checked(packed, expected) returned (checked, decoded) {
        identical(packed, history)
          and expected == original
          and file == checked
          and identical(restored, decoded.history)
      }
    }
  }

  // It saves at -o, and leaves out the comparison with the old file only if it's given --replace.
  claim before save_history(path, _, _, _, may_lose) {
    path.bytes == options.out.path().bytes and may_lose == options.replace
  }

  refuse_to_overwrite(source.path(), options.out.path())
  refuse_to_overwrite(source.path(), none)
  (history, original) = read_log(source)
  (file, packed) = archive.encode_checked(history, original) catch mismatch {
    match mismatch {
      :other_history => panic("the new file doesn't restore the history, so it wasn't saved")
      :other_log => panic("the new file doesn't restore the log, so it wasn't saved")
    }
  }

  summary = report.describe(packed, options.top)
  save_history(options.out.path(), file, packed.history, summary, options.replace)
}

fn add_reports(argument: Str, reports: [cli.FileOrDash], options: Add) {
  claim never uses files except [files.read, save_build]

  id = parse_id(argument) else fail start_failure(
    "an ID has to be UTF-8, and can't be empty or hold a space or a line ending"
  )

  if reports.count(source => source.path() is none) > 1 {
    fail start_failure("standard input can be only one of the reports")
  }

  for source in reports {
    // A report that can't be reached is refused when it's read, after any bad one before it.
    if source.path() is some(path) {
      _ = io.stat(path) catch _ { continue }
    }

    refuse_to_overwrite(source.path(), options.out.path())
    refuse_to_overwrite(source.path(), none)
  }

  results = read_reports(reports)
  save_build(options.out.path(), id, results, options.partial)
}

// An argument that isn't UTF-8 comes with escapes, which would be another ID.
fn parse_id(argument: Str) -> BuildId? {
  BuildId.of(try system.raw_name_bytes(argument).into_text())
}

fn read_reports(reports: [cli.FileOrDash]) -> Results {
  var results = Results.new()
  for source in reports {
    contents = io.reader_or_stdin(source.path()).read_all() catch e { fail read_failure(e) }
    results.add_report(contents) catch bad {
      fail input_failure("{name_of(source)}: {bad.message}")
    }
  }

  if results.outcomes.is_empty() { fail input_failure("the reports have no testcase") }
  results
}

fn unpack(source: cli.FileOrDash, options: Unpack) {
  out = options.out?.path()
  refuse_to_overwrite(source.path(), out)
  history = read_archive(source, :runs).history
  save_log(out, history)
}

fn list_costs(source: cli.FileOrDash, options: Costs) {
  refuse_to_overwrite(source.path(), none)
  summary = report.describe(read_archive(source, :only_counts), options.top)
  io.with_stdout(add => add(summary)) catch e { fail write_failure(e) }
}

fn read_log(source: cli.FileOrDash) -> (History, Fingerprint) {
  log_reader.read(source.path()) catch e {
    fail match e {
      log.BadLine(bad) =>
        input_failure("{name_of(source)}: line {bad.number}: {bad.problem.message()}")
      io.Error(error) => read_failure(error)
    }
  }
}

fn read_archive(source: cli.FileOrDash, keep: Keep) -> Archive {
  file = io.reader_or_stdin(source.path()).read_all() catch e { fail read_failure(e) }
  archive.decode(file, keep) catch refusal {
    fail input_failure("{name_of(source)}: {refusal.message}")
  }
}

fn name_of(source: cli.FileOrDash) -> Text { source.file()?.text() else "standard input" }

fn main() -> u8 {
  command = cli.read<Command>("testpack") catch e { return cli.report(e) }
  {
    match command {
      :pack(source, options) => pack(source, options)
      :add(id, reports, options) => add_reports(id, reports, options)
      :unpack(source, options) => unpack(source, options)
      :costs(source, options) => list_costs(source, options)
    }
  } catch e {
    return io.report(e.kind.exit_code, "testpack: {system.unquoted_line(e.message)}")
  }

  0
}
