// One test's part of a history file, which has its runs after the first. It's a varint that has the
// size of the body, and then the body, which has a step for each run (see catalog).
import cursor { Cursor }
import ./catalog { Impossible }
import ./history { Run }

pub fn as_runs(runs: [Run]) -> List<u8> {
  var body = List<u8>(), output = List<u8>()
  for i in 1..runs.size { catalog.put_step(edit body, runs[i - 1].start, runs[i]) }
  cursor.put_length_prefixed(edit output, body)
  output
}

// A record that's been found in a file, and not yet decoded.
pub data Record { body: [u8] }

pub fn read(edit input: Cursor) -> Record { Record { body: input.length_prefixed() } }

pub fn Record.decode(self, first: Run, build_count: u32) -> List<Run> {
  var runs: List<Run> = [first], input = cursor.new(@body), previous = first
  while not input.is_at_end() {
    run = catalog.read_step(edit input, previous.start)
    if not (previous.start < run.start < build_count) or run.outcome == previous.outcome {
      fail Impossible {}
    }

    runs.push(run)
    previous = run
  }

  runs
}
