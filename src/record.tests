import ./history { Outcome }
import ./samples { bytes_of, history_of_runs, runs_of }

fn decode(bytes: [u8], first: Run, build_count: Int) -> List<Run> {
  var input = cursor.new(bytes)
  var history = history_of_runs([[first]], build_count)
  runs = Job { record: read(edit input), first, companion: none }.decode(history)
  history.set_runs(0, runs)
  history.runs(0)
}

fn encode(outcomes: [Outcome], start: Int) -> List<u8> {
  history = history_of_runs([runs_of(outcomes, start)], start + outcomes.size)
  bytes_of(alone(history, history.tests[0]))
}

test "runs, worked by hand" {
  expect encode([:skipped, :skipped], 0) == [0]
  expect encode([:passed, :passed, :passed, :failed, :absent], 9) == [2 * 3, 3 * 5 + 1, 5 + 4]
}

test "a test is stored as runs up to its fourth change, and is then coded" {
  outcomes: List<Outcome> = [:passed, :failed, :passed, :failed, :passed, :failed]
  expect encode(outcomes[..5], 0)[0] % 3 == 0
  expect encode(outcomes, 0)[0] % 3 == 1
}

test "runs are restored" (first: Outcome, later: List<Outcome>, start: u16) {
  runs = runs_of([first] + later, start)
  expect decode(encode([first] + later, start), runs[0], Int(start) + 1 + later.size) == runs
}

test "a run that's empty, repeats an outcome or starts after the last build is refused" {
  first = Run { start: 0, outcome: :passed }
  expect decode([3, 2 * 5 + 1], first, 3).size == 2
  expect decode([3, each(0 * 5 + 1, 1 * 5 + 0, 3 * 5 + 1)], first, 3) fails Impossible {}
}

test "a linked record's size is known before it's made" {
  (companion, size) = (each(0, 127, 128, 16_383, 16_384), each(0, 41, 42, 5460, 5461))
  draft = Draft { method: :linked(companion), body: List.filled(size, u8(0)) }
  expect size_of(:linked(companion), size) == bytes_of(draft).size
}
