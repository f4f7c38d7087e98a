import ./history { Outcome }
import ./samples { runs_of }

fn decode(bytes: [u8], first: Run, build_count: Int) -> List<Run> {
  var input = cursor.new(bytes)
  read(edit input).decode(first, u32(build_count))
}

test "runs, worked by hand" {
  expect as_runs(runs_of([:skipped, :skipped])) == [0]
  expect as_runs(runs_of([:passed, :passed, :passed, :failed, :absent], 9)) == [2, 3 * 5 + 1, 5 + 4]
}

test "runs are restored" (first: Outcome, later: List<Outcome>, start: u16) {
  runs = runs_of([first] + later, start)
  expect decode(as_runs(runs), runs[0], Int(start) + 1 + later.size) == runs
}

test "a run that's empty, repeats an outcome or starts after the last build is refused" {
  first = Run { start: 0, outcome: :passed }
  expect decode([1, 2 * 5 + 1], first, 3).size == 2
  expect decode([1, each(0 * 5 + 1, 1 * 5 + 0, 3 * 5 + 1)], first, 3) fails Impossible {}
}
