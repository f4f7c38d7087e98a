// Reads a log from a file or a pipe, on all cores if it can, and takes its fingerprint on the way.
import cores
import io
import ./fingerprint { Excerpt, Fingerprint }
import ./history { History }
import ./log
import ./segment { Scanner, Segment }

const byte_order_mark = "\u{feff}"

// A file is read on all cores if it's at least this large, in segments that are no smaller. Each
// segment costs some time for every test, so there are only enough to share the work evenly.
const min_segment_size = 4 << 20
const max_segment_size = 1 << 30
const segments_per_core = 4
const buffer_size = 512 << 10

// The size of a segment when the log comes from a pipe.
const stream_segment_size = 128 << 20

// Reads standard input if there's no path.
pub fn read(source: Path?) -> (History, Fingerprint) {
  file = open_if_large(source) else return read_in_order(io.reader_or_stdin(source))
  size = file.size()
  if size < min_segment_size { return read_in_order(file.reader()) }
  share = size.ceil_div(segments_per_core * cores.count())
  read_on_cores(file, share.clamp(min_segment_size, max_segment_size))
}

// Returns none for a pipe or a small file. Standard input can only be opened once, so a file that's
// redirected to it is returned whatever its size.
fn open_if_large(source: Path?) -> io.File? {
  path = source else return io.open_stdin()
  stat = try io.stat(path)
  if stat.kind == :file and stat.size >= min_segment_size { io.open(path) } else { none }
}

fn read_on_cores(file: io.File, segment_size: Size) -> (History, Fingerprint) {
  size = file.size()
  starts = List.filled_by(size.ceil_div(segment_size), number => number * segment_size)
  (joiner, seen) = cores.fold(
    starts,
    :in_order,
    (log.Joiner.new(), Excerpt.new(0)),
    from => read_segment(file, from, min(from + segment_size, size), size),
    (edit so_far, take next) => {
      so_far.0.add(take next.0)
      so_far.1.append(next.1)
    },
  )

  (joiner.finish(), seen.finish(size))
}

fn read_segment(file: io.File, from: Size, to: Size, file_size: Size) -> (Segment, Excerpt) {
  var seen = Excerpt.new(from)
  scanned = segment.scan(from, to, file_size, buffer_size, (at, edit into) => {
    if file.read_at(at, edit into) < into.size { fail file.error(:busy) }  // It has shrunk.
    seen.see(at, into, to)
  })

  (scanned, seen)
}

fn read_in_order(take input: io.Reader) -> (History, Fingerprint) {
  // `each_line` would give an empty line for a mark that has nothing after it.
  _ = input.fill(byte_order_mark.size + 1)
  if input.buffered() == byte_order_mark.bytes { input.skip(byte_order_mark.size) }

  var joiner = log.Joiner.new(), scanner = Scanner.new(), size = 0, seen = Fingerprint {}
  input.each_line(line => {
    seen.add_line(line)
    scanner.add_line(line)
    size += line.size
    if scanner.is_stopped or size >= stream_segment_size {
      joiner.add(replace(edit scanner, Scanner.new()).finish())
      size = 0
    }
  })

  joiner.add(scanner.finish())
  (joiner.finish(), seen)
}
