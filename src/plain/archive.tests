// The plain version of archive.
import cursor
import parallel
import ./catalog { Impossible }
import ./forest { Forest }
import ./history { History }
import ./linking
import ./record { Record }

// Returns a file's contents, which are between its header and its checksum.
pub fn encode(history: History) -> List<u8> {
  var contents = List<u8>()
  cursor.put_length_prefixed(edit contents, catalog.encode(history))
  for bytes in linking.choose_records(history) { contents.extend(bytes) }
  contents
}

pub fn decode(contents: [u8]) -> History {
  var input = cursor.new(contents)
  var history = catalog.decode(input.length_prefixed())
  var records = List<Record>()
  for _ in 0..history.tests.size { records.push(record.read(edit input)) }
  if not input.is_at_end() { fail Impossible {} }

  for wave in links_of(records).waves() {
    decoded = parallel.map(wave, index => records[index].decode(history, index))
    for i, runs in take decoded { history.tests[wave[i]].runs = runs }
  }

  history
}

// Fails if a companion doesn't exist, or if the links have a cycle.
fn links_of(records: [Record]) -> Forest {
  var forest = Forest.new(records.size)
  for index, found in records {
    companion = found.companion() else continue
    if companion >= records.size or not forest.link(index, companion) { fail Impossible {} }
  }

  forest
}
