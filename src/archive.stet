// The history file:
//
//   "TPK"       3 bytes
//   version     1 byte
//   catalog     a varint size, and that many bytes (see catalog)
//   records     one for each test, in the catalog's order (see record)
//   checksum    the CRC-32 of all that's before it, lowest byte first
import crc
import cursor
import ./catalog { Impossible }
import ./forest { Forest }
import ./history { History }
import ./linking
import ./record { Method, Record }
import ./restore

const magic = "TPK"
const version: u8 = 1
const header_size = 4
const checksum_size = 4

pub table Refusal | message: Str {
  not_a_history   | "it isn't a history file"
  unknown_version | "it's in a version of the format that this program doesn't know"
  bad_checksum    | "it's damaged or cut short: its checksum is wrong"
  malformed       | "it's damaged: its checksum is right, but its contents are impossible"
}

// How a test is stored, and the size of its whole record.
pub data Cost { method: Method, size: Size }

// What a file holds. There's a cost for each test, and `size` is the whole file's.
pub data Archive { history: History, costs: List<Cost>, size: Size }

// Returns the file, and what it decodes to. The log may be deleted once it's packed, so the two
// histories are compared before anyone can save the file.
pub fn encode_checked(history: History) -> (List<u8>, Archive) {
  claim decode(result.0).history.is_same_as(history)

  file = encode(history)
  restored = decode(file) catch refusal { panic("the new file was refused: {refusal.message}") }
  if not restored.history.is_same_as(history) { panic("the new file doesn't restore the history") }
  (file, restored)
}

fn encode(history: History) -> List<u8> {
  var contents = List<u8>()
  cursor.put_length_prefixed(edit contents, catalog.encode(history))
  for bytes in linking.choose_records(history) { contents.extend(bytes) }
  seal(contents)
}

pub fn decode(file: [u8]) -> Archive {
  contents = unseal(file)
  (history, costs) = decode_contents(contents) catch _ { fail Refusal.malformed }
  Archive { history, costs, size: file.size }
}

fn decode_contents(contents: [u8]) -> (History, List<Cost>) {
  var input = cursor.new(contents)
  var history = catalog.decode(input.length_prefixed())
  var records = List<Record>(), costs = List<Cost>()
  for _ in 0..history.tests.size {
    start = input.position()
    found = record.read(edit input)
    costs.push(Cost { method: found.method, size: input.position() - start })
    records.push(found)
  }

  if not input.is_at_end() { fail Impossible {} }

  restore.restore(edit history, records, links_of(records))
  (history, costs)
}

// Fails if a companion doesn't exist, or if the links have a cycle.
fn links_of(records: [Record]) -> Forest {
  // The links that are known to have no cycle are the very ones in the file.
  claim if succeeds {
    result.companions.size == records.size
      and every index in 0..records.size { result.companions[index] == records[index].companion() }
  }

  Forest.of(List.filled_by(records.size, index => records[index].companion()))
    else fail Impossible {}
}

fn seal(contents: [u8]) -> List<u8> {
  var file = concat([magic, [version], contents])
  file.put_le32(crc.crc32(0, file))
  file
}

fn unseal(file: [u8]) -> [u8] {
  if not file.starts_with(magic) { fail Refusal.not_a_history }
  if file.size < header_size + checksum_size { fail Refusal.bad_checksum }
  if file[magic.size] != version { fail Refusal.unknown_version }
  end = file.size - checksum_size
  if crc.crc32(0, file[..end]) != file.load_le32(end) { fail Refusal.bad_checksum }
  file[header_size..end]
}
