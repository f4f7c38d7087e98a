// The size and the CRC-64 of a log, in the form that unpack writes. pack takes one of the bytes
// that it reads, and expects the same of the log that its file restores.
//
// That's a check on the code that scans and joins a log, so none of that code is used here.
import crc

pub data Fingerprint { size: Int = 0, checksum: u64 = 0 }

// The polynomial of crc.crc64.
const xz_crc = crc.Crc64.of(0xc96c_5795_d787_0f42)

pub fn Fingerprint.add(edit self, bytes: [u8]) {
  (@size, @checksum) = (@size + bytes.size, crc.crc64(@checksum, bytes))
}

// Adds a line that comes without its ending. Only a build with no tests can end in a space.
pub fn Fingerprint.add_line(edit self, line: [u8]) {
  @add(if line.starts_with("build ") { line.strip_suffix(" ") else line } else { line })
  @add("\n")
}

fn Fingerprint.append(edit self, later: Fingerprint) {
  (@size, @checksum) = (@size + later.size, xz_crc.combine(@checksum, later.checksum, later.size))
}

// What's been seen of a file, from `start` up to `position`. Its first line and its last may be
// parts of longer ones, so they're kept until its neighbors are known.
pub type Excerpt {
  start: Size,
  position: Size,
  first_line: List<u8>? = none,  // None until there's been a line feed.
  middle: Fingerprint = Fingerprint {},
  unfinished: List<u8> = [],
}

pub fn Excerpt.new(start: Size) -> Excerpt { Excerpt { start, position: start } }

// Takes the bytes that were read at `offset`, apart from any that it has seen, or that are past
// `end`.
pub fn Excerpt.see(edit self, offset: Size, bytes: [u8], end: Size) {
  require offset <= @position or @position == end

  new_end = min(offset + bytes.size, end)
  if new_end <= @position { return }
  var rest = bytes[@position - offset..new_end - offset]
  while rest.cut('\n') is (line, some(later)) {
    @finish_line(line)
    rest = later
  }

  @unfinished.extend(rest)
  @position = new_end
}

fn Excerpt.finish_line(edit self, ending: [u8]) {
  if @first_line is none {
    @first_line = concat([@unfinished, ending])
  } else if @unfinished.is_empty() {
    @middle.add_line(without_return(ending))
  } else {
    @unfinished.extend(ending)
    @middle.add_line(without_return(@unfinished))
  }

  @unfinished.clear()
}

fn without_return(line: [u8]) -> [u8] { line.strip_suffix("\r") else line }

pub fn Excerpt.append(edit self, later: Excerpt) {
  require later.start == @position

  if later.first_line is some(ending) {
    @finish_line(ending)
    @middle.append(later.middle)
  }

  @unfinished.extend(later.unfinished)
  @position = later.position
}

// The excerpt has to be the whole file.
pub fn Excerpt.finish(self, file_size: Size) -> Fingerprint {
  require @start == 0, @position == file_size

  var whole = Fingerprint {}
  if @first_line is some(line) { whole.add_line(without_return(without_mark(line))) }
  whole.append(@middle)
  last = if @first_line is none { without_mark(@unfinished) } else { @unfinished[..] }
  if not last.is_empty() { whole.add_line(last) }
  whole
}

fn without_mark(line: [u8]) -> [u8] { line.strip_prefix("\u{feff}") else line }
