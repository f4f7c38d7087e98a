// The history file:
//
//   "TPK"       3 bytes
//   version     1 byte
//   catalog     a varint size, and that many bytes (see catalog)
//   records     one for each test, in the catalog's order (see record)
//   checksum    the CRC-32 of all that's before it, lowest byte first
import crc
import cursor
import leb128
import parallel
import ./catalog { Impossible }
import ./fingerprint { Fingerprint }
import ./forest { Forest, is_path }
import ./history { History, are_the_same, exists_from_its_first_build }
import ./linking
import ./log_writer
import ./record { Draft, Method, Record }
import ./restore { Keep }

pub const magic = "TPK"
const version: u8 = 1
const header_size = 4
const checksum_size = 4

pub table Refusal | message: Str {
  not_a_history   | "it isn't a history file"
  unknown_version | "it's in a version of the format that this program doesn't know"
  bad_checksum    | "it's damaged or cut short: its checksum is wrong"
  malformed       | "it's damaged: its checksum is right, but its contents are impossible"
}

// How a test is stored, the size of its whole record, and how often its outcome changes.
pub data Cost { method: Method, size: Size, change_count: u32 }

// What a file holds. There's a cost for each test, and `size` is the whole file's.
pub data Archive { history: History, costs: List<Cost>, size: Size }

// The new file doesn't restore what it was made from, which only a bug can cause.
pub type Mismatch = other_history | other_log

// Returns the file, and what it decodes to. The log may be deleted once it's packed, so before
// anyone can save the file, it's compared with the history, and with the log's fingerprint.
pub fn encode_checked(history: History, original: Fingerprint) -> (List<u8>, Archive) {
  claim if succeeds { identical(decode(result.0), result.1) }
  claim if succeeds { are_the_same(result.1.history, history) }
  claim if succeeds { log_writer.fingerprint(result.1.history) == original }

  // A test comes back as not existing in just the builds before it was added, and as skipped in
  // just those where it was.
  claim if succeeds {
    every index, subject in history.tests {
      every build in 0..history.builds.size {
        found = result.1.history.outcome(index, build)
        (found is none) == (build < subject.first.start)
          and (found is some(:skipped)) == (history.outcome(index, build) is some(:skipped))
      }
    }
  }

  // In the file as it's read, each test that has a link takes fewer bytes than it would without.
  claim if succeeds { has_only_saving_links(history, result.1.costs) }

  // The catalog is one long stream, so a core codes it and reads it back while the others link.
  ((written, outline), records) = parallel.both_complete(
    () => {
      bytes = catalog.encode(history)
      (bytes, decode_catalog(bytes) catch _ { panic("the new catalog was refused") })
    },
    () => linking.choose_records(history),
  )

  file = assemble(written, records)
  restored = decode_records(outline, split(file).records, file.size, :runs) catch refusal {
    panic("the new file was refused: {refusal.message}")
  }

  if not restored.history.is_same_as(history) { fail Mismatch.other_history }
  if log_writer.fingerprint(restored.history) != original { fail Mismatch.other_log }
  prove every index, subject in history.tests {
    every build in 0..history.builds.size {
      (history.outcome(index, build) is none) == (build < subject.first.start)
    }
  } by {
    exists_from_its_first_build(history, index, build)
  }

  (file, restored)
}

spec fn has_only_saving_links(history: History, costs: [Cost]) -> Bool {
  costs.size == history.tests.size and every index, cost in costs {
    if record.alone(history, history.tests[index]) returns alone {
      if cost.method is :linked(_) { cost.size < alone.bytes().size }
    }
  }
}

spec fn bytes_of(drafts: [Draft]) -> List<u8> { drafts.flat_map(draft => draft.bytes()) }

fn assemble(catalog_bytes: [u8], take records: List<Draft>) -> List<u8> {
  // The file holds just this catalog and these records.
  claim split(result).catalog == catalog_bytes and split(result).records == bytes_of(old records)

  var contents = List<u8>()
  contents.reserve_exact(leb128.max_size + catalog_bytes.size + records.sum(draft => draft.size()))
  cursor.put_length_prefixed(edit contents, catalog_bytes)
  spec start = contents
  for i, draft in take records {
    invariant contents == start + bytes_of((old records)[..i])

    record.put(edit contents, draft)
  }

  seal(contents)
}

// With `:only_counts`, the history has just the first run of each test.
pub fn decode(file: [u8], keep: Keep = :runs) -> Archive {
  // A file is refused if its checksum is wrong, or if its links have a cycle.
  claim if succeeds {
    file.size >= checksum_size
      and file.le32(file.size - checksum_size) == crc.crc32(0, file[..file.size - checksum_size])
  }

  claim if succeeds { has_no_cycle(result.costs) }

  sections = split(file)
  decode_records(decode_catalog(sections.catalog), sections.records, file.size, keep)
}

// Following companions from a test, any number of times, never leads back to it.
spec fn has_no_cycle(costs: [Cost]) -> Bool {
  companions = costs.map(cost => cost.method.companion())
  every path: List<Size> {
    if path.size >= 2 and is_path(companions, path) { path[path.size - 1] != path[0] }
  }
}

data Sections { catalog: [u8], records: [u8] }

fn split(file: [u8]) -> Sections {
  var input = cursor.new(unseal(file))
  bytes = input.length_prefixed() catch _ { fail Refusal.malformed }
  Sections { catalog: bytes, records: input.rest }
}

fn decode_catalog(bytes: [u8]) -> History {
  catalog.decode(bytes) catch _ { fail Refusal.malformed }
}

// `history` is the catalog's, which has only the first run of each test.
fn decode_records(take history: History, bytes: [u8], file_size: Size, keep: Keep) -> Archive {
  claim if succeeds {
    result.costs.size == result.history.tests.size and has_no_cycle(result.costs)
  }

  claim every drafts: List<Draft> {
    if succeeds and bytes == bytes_of(drafts) and drafts.size == result.costs.size {
      are_costs_of(result.costs, drafts)
    }
  }

  {
    (records, sizes) = read_records(bytes, history.tests.size)
    links = links_of(records)
    counts = restore.restore(edit history, records, links, keep)
    costs = List.filled_by(history.tests.size, index => Cost {
      method: records[index].method,
      size: sizes[index],
      change_count: counts[index],
    })

    // The links that are returned are the forest's.
    prove costs.map(cost => cost.method.companion()) == links.companions

    // And a forest has no cycle.
    prove every path: List<Size> {
      if path.size >= 2 and is_path(links.companions, path) { path[path.size - 1] != path[0] }
    } by {
      forest.has_no_cycle(links, path)
    }

    Archive { history, costs, size: file_size }
  } catch _ {
    fail Refusal.malformed
  }
}

spec fn are_costs_of(costs: [Cost], drafts: [Draft]) -> Bool {
  costs.size == drafts.size and every i, cost in costs {
    cost.method == drafts[i].method and cost.size == drafts[i].bytes().size
  }
}

// Returns the records that fill these bytes, and the size of each.
fn read_records(bytes: [u8], count: Size) -> (List<Record>, List<Size>) {
  claim if succeeds { result.0.size == count and result.1.size == count }

  // They're the ones that were written.
  claim every drafts: List<Draft> {
    if succeeds and bytes == bytes_of(drafts) and drafts.size == count {
      were_read(result.0, result.1, drafts)
    }
  }

  var input = cursor.new(bytes), records = List<Record>(), sizes = List<Size>()
  records.reserve_exact(count)
  for i in 0..count {
    invariant every drafts: List<Draft> {
      if bytes == bytes_of(drafts) and drafts.size == count {
        input.rest == bytes_of(drafts[i..]) and were_read(records, sizes, drafts[..i])
      }
    }

    before = input.remaining()
    records.push(record.read(edit input))
    sizes.push(before - input.remaining())
  }

  if not input.is_at_end() { fail Impossible {} }
  (records, sizes)
}

spec fn were_read(records: [Record], sizes: [Size], drafts: [Draft]) -> Bool {
  records.size == drafts.size and sizes.size == drafts.size and every i, draft in drafts {
    records[i].method == draft.method
      and records[i].body == draft.body
      and sizes[i] == draft.bytes().size
  }
}

// Fails if a companion doesn't exist, or if the links have a cycle.
fn links_of(records: [Record]) -> Forest {
  // The links that are known to have no cycle are the very ones in the file.
  claim if succeeds {
    result.companions.size == records.size
      and every index in 0..records.size { result.companions[index] == records[index].companion() }
  }

  Forest.of(List.filled_by(records.size, index => records[index].companion()))
    else fail Impossible {}
}

fn seal(contents: [u8]) -> List<u8> {
  claim unseal(result) == contents

  var file = concat([magic, [version], contents])
  file.put_le32(crc.crc32(0, file))
  file
}

fn unseal(file: [u8]) -> [u8] {
  if not file.starts_with(magic) { fail Refusal.not_a_history }
  if file.size < header_size + checksum_size { fail Refusal.bad_checksum }
  if file[magic.size] != version { fail Refusal.unknown_version }
  end = file.size - checksum_size
  if crc.crc32(0, file[..end]) != file.load_le32(end) { fail Refusal.bad_checksum }
  file[header_size..end]
}
