// testpack packs a log of test outcomes into a small history file, and restores it.
import cli
import io
import system
import ./archive { Archive }
import ./history { History }
import ./log
import ./report
import ./segment { Scanner }

const default_top = 10

// A log is scanned in segments of about this many bytes.
const segment_size = 64 << 20

// Keeps years of test outcomes in a small file.
type Command =
  | pack(log: cli.FileOrDash, Pack)          // compress a log into a history file
  | unpack(history: cli.FileOrDash, Unpack)  // restore the log from a history file
  | costs(history: cli.FileOrDash, Costs)    // list the costliest tests in a history file

data Pack {
  out: cli.File,            // the history file to write
  top: Size = default_top,  // how many of the costliest tests to list
}

data Unpack {
  out: cli.File?,  // the log to write, in place of standard output
}

data Costs {
  top: Size = default_top,  // how many tests to list
}

Command is cli.Cli
Pack is cli.Cli { out as "-o --out HISTORY", top as "-n --top N" }
Unpack is cli.Cli { out as "-o --out LOG" }
Costs is cli.Cli { top as "-n --top N" }

table FailureKind | exit_code: u8 {
  bad_input       | 1
  cannot_start    | 2
  cannot_write    | 3
}

data Failure { kind: FailureKind, message: Text }

fn pack(source: cli.FileOrDash, options: Pack) {
  refuse_to_overwrite(source, options.out)
  (file, packed) = archive.encode_checked(read_log(source))

  // Unlike `save`, this refuses /dev/stdout, where the report would be mixed into the file.
  io.save_with(options.out.path(), add => add(file)) catch e { fail write_failure(e) }
  print_report(packed, options.top)
}

fn unpack(source: cli.FileOrDash, options: Unpack) {
  if options.out is some(out) { refuse_to_overwrite(source, out) }
  history = read_archive(source).history
  io.save_or_print(options.out?.path(), add => log.write(history, add)) catch e {
    fail write_failure(e)
  }
}

fn print_report(file: Archive, top: Size) {
  io.with_stdout(add => add(report.describe(file, top))) catch e { fail write_failure(e) }
}

fn refuse_to_overwrite(source: cli.FileOrDash, out: cli.File) {
  path = source.path() else return
  is_same = io.is_same_file(path, out.path()) catch e { fail read_failure(e) }
  if is_same {
    fail Failure { kind: :cannot_start, message: "the output would replace the input" }
  }
}

fn read_log(source: cli.FileOrDash) -> History {
  read_in_order(source.path()) catch e {
    fail match e {
      log.BadLine(bad) => input_failure(source, "line {bad.number}: {bad.problem.message()}")
      io.Error(error) => read_failure(error)
    }
  }
}

fn read_in_order(path: Path?) -> History {
  var joiner = log.Joiner.new(), scanner = Scanner.new(), size = 0
  io.reader_or_stdin(path).each_line(line => {
    scanner.add_line(line)
    size += line.size
    if scanner.is_stopped or size >= segment_size {
      joiner.add(replace(edit scanner, Scanner.new()).finish())
      size = 0
    }
  })

  joiner.add(scanner.finish())
  joiner.finish()
}

fn read_archive(source: cli.FileOrDash) -> Archive {
  file = io.reader_or_stdin(source.path()).read_all() catch e { fail read_failure(e) }
  archive.decode(file) catch refusal { fail input_failure(source, refusal.message) }
}

fn input_failure(source: cli.FileOrDash, message: Str) -> Failure {
  name = source.file()?.text() else "standard input"
  Failure { kind: :bad_input, message: "{name}: {message}" }
}

fn read_failure(error: io.Error) -> Failure { Failure { kind: :cannot_start, message: "{error}" } }

fn write_failure(error: io.Error) -> Failure { Failure { kind: :cannot_write, message: "{error}" } }

fn main() -> u8 {
  command = cli.read<Command>("testpack") catch e { return cli.report(e) }
  {
    match command {
      :pack(source, options) => pack(source, options)
      :unpack(source, options) => unpack(source, options)
      :costs(source, options) => print_report(read_archive(source), options.top)
    }
  } catch failure {
    return io.report(failure.kind.exit_code, "testpack: {system.unquoted_line(failure.message)}")
  }

  0
}
