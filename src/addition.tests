import ./plain/addition as plain
import ./samples { Step, file_of, log_of, parse, project_log, results_of, small_log, to_text }

fn added_to(
  earlier: History,
  id: BuildId,
  results: [(Text, Text)],
  is_partial: Bool = false,
) -> Addition {
  add_build(earlier, id, results_of(results), is_partial)
}

// Adds to a history that comes from a file, as a real one does. Returns the new log.
fn expect_to_match_pack(text: Str, id: BuildId, results: [(Text, Text)], is_partial: Bool) -> Text {
  earlier = archive.decode(file_of(text)).history
  expected = plain.with_build(text, id, results, is_partial)
  added = added_to(earlier, id, results, is_partial) catch AlreadyThere(_) {
    expect expected is none
    return text
  }

  longer = to_text(archive.decode(added.file).history)
  expect longer == expected
  expect added.file == file_of(longer)
  longer
}

// These have few values, so that builds often repeat, or nearly do.
type Letter = Int where 0 <= it <= 3
type Number = Int where 0 <= it <= 2
data Job { id: Number, first: (Number, Letter), others: List<(Number, Letter)> }

fn Job.results(self) -> List<(Text, Text)> {
  ([@first] + @others.first_items(2))
    .map(((number, at)) => ("t{number}", "{"PFST"[at..at + 1]}"))
    .group_by(it => it.0)
    .map((_, same) => same[0])
}

test "each add gives the file that pack makes of the longer log, or finds the build there" (
  steps: List<Step>,
  jobs: List<Job>,
) {
  var text = log_of(steps)
  for job in jobs {
    text = expect_to_match_pack(text, "{job.id}", job.results(), false)
  }

  for job in jobs {
    expect expect_to_match_pack(text, "{job.id}", job.results(), false) == text
  }
}

test "a partial add gives the file that pack makes of the longer log" (
  steps: List<Step>,
  job: Job,
) {
  _ = expect_to_match_pack(log_of(steps), "{job.id}", job.results(), true)
}

test "no add is recorded twice, whatever was added in between" (
  steps: List<Step>,
  jobs: List<(Job, Bool)>,
) {
  var text = log_of(steps), recorded = List<(Job, Bool)>()
  for (job, is_partial) in jobs + jobs {
    longer = expect_to_match_pack(text, "{job.id}", job.results(), is_partial)
    if longer != text {
      expect not recorded.has((job, is_partial))
      recorded.push((job, is_partial))
    }

    text = longer
  }
}

test "once an add has succeeded, repeating it records nothing, whatever builds have come since" {
  var text = each("", "test a\ntest b\nbuild 0 PP\n", "test a\ntest b\nbuild 1 -S\n")
  var done = List<(BuildId, List<(Text, Text)>, Bool)>()
  for _ in 0..3 {
    results: List<(Text, Text)> = each([("a", "P")], [("b", "S")], [("a", "P"), ("b", "F")])
    id: BuildId = each("1", "2")
    is_partial = each(false, true)
    text = expect_to_match_pack(text, id, results, is_partial)
    done.push((id, results, is_partial))
  }

  earlier = parse(text)
  for (id, results, is_partial) in done {
    expect added_to(earlier, id, results, is_partial) fails AlreadyThere {}
  }
}

test "a project's history, with its companions, grows into the file that pack makes" (seed: u32) {
  text = project_log(seed, 40, 120)
  results = List.filled_by(
    30,
    i => ("suite/case_{(seed + 7 * i) % 44}", "{if i < 20 { "P" } else { "F" }}"),
  )
  expect expect_to_match_pack(text, "new", results, each(false, true)) != text
}

test "a test that was waiting for its first build isn't new" {
  added = added_to(parse(small_log), "11", [("ui/new", "T"), ("db", "S")])
  expect to_text(archive.decode(added.file).history) == small_log + "test db\nbuild 11 ---TS\n"
  expect added.summary
    == "Added build 11: 0 passed, 0 failed, 1 skipped, 1 timed out, 3 absent, 1 new.\n"
}

test "a partial build skips just the unreported tests that were in the last build" {
  text = "test p\ntest f\ntest s\ntest t\ntest gone\ntest back\nbuild 9 ----PP\nbuild 1 PFST--\ntest waiting\n"
  added = added_to(parse(text), "5", [("new", "P"), ("back", "F")], true)
  expect to_text(archive.decode(added.file).history) == text + "test new\nbuild 5 SSSS-F-P\n"
  expect added.summary
    == "Added build 5: 1 passed, 1 failed, 4 skipped, 0 timed out, 2 absent, 1 new.\n"
}

test "it makes no difference that a history's first build is partial" {
  earlier = parse(each("", "test a\ntest b\n"))
  expect added_to(earlier, "1", [("b", "F")], true) == added_to(earlier, "1", [("b", "F")])
}

test "a build is there only if one with its ID has every one of its outcomes" {
  earlier =
    parse("build 1\ntest a\nbuild 1 P\ntest b\nbuild 1 F-\nbuild 1 TS\ntest c\nbuild 11 S--\n")
  expect added_to(earlier, "1", [("a", each("P", "F"))]) fails AlreadyThere {}
  expect added_to(earlier, "1", [("b", "S"), ("a", "T")]) fails AlreadyThere {}
  (id, results): (BuildId, List<(Text, Text)>) = each(
    ("1", [("a", "T")]),
    ("1", [("a", "S")]),
    ("11", [("a", "P")]),
    ("1", [("a", "P"), ("b", "S")]),
    ("1", [("a", "P"), ("c", "S")]),
    ("1", [("a", "P"), ("d", "S")]),
  )

  expect added_to(earlier, id, results).summary.starts_with("Added")
}

test "a partial build is still there after later ones add, drop or bring back tests" {
  text = "test a\ntest b\ntest c\nbuild 1 PP-\nbuild 2 FS-\n"
  later = each("", "test d\nbuild 3 PP-P\n", "build 3 P--\n", "build 3 PPP\n", "build 2 P-T\n")
  expect added_to(parse(text + later), "2", [("a", "F")], true) fails AlreadyThere {}
}

test "a partial build that started a history is still there after a full one" {
  earlier = parse(each("", "build 0\n") + "test a\nbuild 1 F\ntest b\nbuild 2 PP\n")
  expect added_to(earlier, "1", [("a", "F")], true) fails AlreadyThere {}
}

test "a partial build is there if one with its ID has its results, and ran no other test" {
  second = each("F--", "F-S", "FS-", "FSS")
  later = each("", "test d\nbuild 3 PPPP\n")
  earlier = parse("test a\ntest b\ntest c\nbuild 1 PP-\nbuild 2 {second}\n{later}")
  expect added_to(earlier, "2", [("a", "F")], true) fails AlreadyThere {}
}

test "a build with other results isn't taken for a partial add's first try" {
  start = "test a\ntest b\ntest c\nbuild 1 PP-\n"
  (second, results, is_partial): (Text, List<(Text, Text)>, Bool) = each(
    ("build 2 F-T", [("a", "F")], true),
    ("build 2 FSF", [("a", "F")], true),
    ("build 2 SS-", [("a", "F")], true),
    ("build 2 FS-", [("a", "F"), ("c", "S")], true),
    ("build 2 FP-", [("a", "F")], true),
    ("build 22 FS-", [("a", "F")], true),
    ("build 2 FS-", [("a", "P")], true),
    ("build 2 FS-", [("a", "F"), ("d", "S")], true),
    ("build 2 FS-", [("a", "F"), ("new", "S")], true),
    ("build 2 FS-", [("a", "F")], false),
  )

  earlier = parse("{start}{second}\ntest d\nbuild 3 PPPP\n")
  expect added_to(earlier, "2", results, is_partial).summary.starts_with("Added")
}

test "large counts have commas, but an ID is left as it is" {
  results = List.filled_by(1200, i => ("t{i}", "{if i < 1100 { "P" } else { "F" }}"))
  expect added_to(parse(""), "1234", results).summary
    == "Added build 1234: 1,100 passed, 100 failed, 0 skipped, 0 timed out, 0 absent, 1,200 new.\n"
}
