// These make one step of a save fail, for reasons that the simulated machine can't give.
import system { FakeDisk, FakeStdout }
import unix { FileControl, FileInfo }
import ./failure { FailureKind }
import ./samples { file_of, parse, results_of }

with Fs, Disk, FileInfo, FileControl = FakeDisk.new(), Stdout = FakeStdout.new()

const log_text = "test a\nbuild 1 P\n"

fn pack_over(path: Path) {
  save_history(path, file_of(log_text), parse(log_text), "", false)
}

fn add_to(path: Path) { save_build(path, "1", results_of([("a", "P")]), false) }

test "a save that gets no turn still refuses another kind of file, after some failures" {
  (reason, from_pack, from_add): (FsError, FailureKind, FailureKind) = each(
    (:denied, :would_lose, :would_lose),
    (:read_only, :would_lose, :would_lose),
    (:full, :cannot_write, :would_lose),
    (:other, :cannot_write, :cannot_write),
  )

  io.save("other", log_text)
  Disk.draft_in_turn.answer_next(:failed(reason))
  expect pack_over("other") fails Failure { kind, .. } and kind == from_pack
  Disk.draft_in_turn.answer_next(:failed(reason))
  expect add_to("other") fails Failure { kind, .. } and kind == from_add
}

test "an add that gets no turn still finds its build" {
  io.save("history", file_of(log_text))
  Disk.draft_in_turn.answer_next(:failed(each(:denied, :read_only, :full)))
  expect add_to("history") succeeds
}

test "an add whose last sync fails doesn't take its own build for an earlier one" {
  Disk.sync_yielding.answer_next(:done)
  Disk.sync_yielding.answer_next(:failed(each(:denied, :read_only, :full)))
  expect add_to("history") fails Failure { kind: :cannot_write, .. }
  expect io.read("history") == file_of(log_text)
}
