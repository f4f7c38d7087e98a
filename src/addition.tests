import ./plain/addition as plain
import ./samples { Step, file_of, log_of, parse, project_log, results_of, small_log, to_text }

fn added_to(
  earlier: History,
  id: BuildId,
  results: [(Text, Text)],
  is_partial: Bool = false,
) -> Addition {
  add_build(earlier, id, results_of(results), is_partial)
}

// Adds to a history that comes from a file, as a real one does. Returns the new log.
fn expect_to_match_pack(text: Str, id: BuildId, results: [(Text, Text)], is_partial: Bool) -> Text {
  earlier = archive.decode(file_of(text)).history
  expected = plain.with_build(text, id, results, is_partial)
  added = added_to(earlier, id, results, is_partial) catch AlreadyThere(_) {
    expect expected is none
    return text
  }

  longer = to_text(archive.decode(added.file).history)
  expect longer == expected
  expect added.file == file_of(longer)
  longer
}

// What's added

test "a project's history, with its companions, grows into the file that pack makes" (seed: u32) {
  text = project_log(seed, 40, 120)
  results = List.filled_by(
    30,
    i => ("suite/case_{(seed + 7 * i) % 44}", "{if i < 20 { "P" } else { "F" }}"),
  )
  expect expect_to_match_pack(text, "new", results, each(false, true)) != text
}

test "a test that was waiting for its first build isn't new" {
  added = added_to(parse(small_log), "11", [("ui/new", "T"), ("db", "S")])
  expect to_text(archive.decode(added.file).history) == small_log + "test db\nbuild 11 ---TS\n"
  expect added.summary
    == "Added build 11: 0 passed, 0 failed, 1 skipped, 1 timed out, 3 absent, 1 new.\n"
}

test "a partial build skips just the unreported tests that were in the last build" {
  text = "test p\ntest f\ntest s\ntest t\ntest gone\ntest back\nbuild 9 ----PP\nbuild 1 PFST--\ntest waiting\n"
  added = added_to(parse(text), "5", [("new", "P"), ("back", "F")], true)
  expect to_text(archive.decode(added.file).history) == text + "test new\nbuild 5 SSSS-F-P\n"
  expect added.summary
    == "Added build 5: 1 passed, 1 failed, 4 skipped, 0 timed out, 2 absent, 1 new.\n"
}

test "it makes no difference that a history's first build is partial" {
  earlier = parse(each("", "test a\ntest b\n"))
  expect added_to(earlier, "1", [("b", "F")], true) == added_to(earlier, "1", [("b", "F")])
}

test "large counts have commas, but an ID is left as it is" {
  results = List.filled_by(1200, i => ("t{i}", "{if i < 1100 { "P" } else { "F" }}"))
  expect added_to(parse(""), "1234", results).summary
    == "Added build 1234: 1,100 passed, 100 failed, 0 skipped, 0 timed out, 0 absent, 1,200 new.\n"
}

// Which builds an add takes for its own, in cases worked out by hand

test "a plain add is a repeat just if a build with its ID has every one of its outcomes" {
  earlier =
    parse("build 1\ntest a\nbuild 1 P\ntest b\nbuild 1 F-\nbuild 1 TS\ntest c\nbuild 11 S--\n")
  expect added_to(earlier, "1", [("a", each("P", "F"))]) fails AlreadyThere {}
  expect added_to(earlier, "1", [("b", "S"), ("a", "T")]) fails AlreadyThere {}
  (id, results): (BuildId, List<(Text, Text)>) = each(
    ("1", [("a", "T")]),
    ("1", [("a", "S")]),
    ("11", [("a", "P")]),
    ("1", [("a", "P"), ("b", "S")]),
    ("1", [("a", "P"), ("c", "S")]),
    ("1", [("a", "P"), ("d", "S")]),
  )

  expect added_to(earlier, id, results).summary.starts_with("Added")
}

const before_second = "test a\ntest b\ntest c\nbuild 1 PP-\n"

test "a partial add repeats a build that has its results and ran no other test, whatever came next" {
  second = each("F--", "F-S", "FS-", "FSS")

  // These add, drop or bring back tests, or rerun the build.
  later = each(
    "",
    "test d\nbuild 3 PPPP\n",
    "test d\nbuild 3 PP-P\n",
    "build 3 P--\n",
    "build 3 PPP\n",
    "build 2 P-T\n",
  )

  earlier = parse("{before_second}build 2 {second}\n{later}")
  expect added_to(earlier, "2", [("a", "F")], true) fails AlreadyThere {}
}

test "a partial add repeats a build from before its other tests existed" {
  earlier = parse(each("", "build 0\n") + "test a\nbuild 1 F\ntest b\nbuild 2 PP\n")
  expect added_to(earlier, "1", [("a", "F")], true) fails AlreadyThere {}
}

test "a build that's only near to a partial add's isn't taken for it" {
  (second, results, is_partial): (Text, List<(Text, Text)>, Bool) = each(
    ("build 2 F-T", [("a", "F")], true),
    ("build 2 FSF", [("a", "F")], true),
    ("build 2 SS-", [("a", "F")], true),
    ("build 2 FS-", [("a", "F"), ("c", "S")], true),
    ("build 2 FP-", [("a", "F")], true),
    ("build 22 FS-", [("a", "F")], true),
    ("build 2 FS-", [("a", "P")], true),
    ("build 2 FS-", [("a", "F"), ("d", "S")], true),
    ("build 2 FS-", [("a", "F"), ("new", "S")], true),
    ("build 2 FS-", [("a", "F")], false),
  )

  earlier = parse("{before_second}{second}\ntest d\nbuild 3 PPPP\n")
  expect added_to(earlier, "2", results, is_partial).summary.starts_with("Added")
}

// Drawn adds and series of them, against the plain version

data Add { id: BuildId, results: List<(Text, Text)>, is_partial: Bool }

// Each add gives the file that pack makes of the longer log, or finds its build there. Once it has
// done either, repeating it records nothing, whatever builds have come since.
fn expect_to_record_once(start: Str, adds: [Add]) {
  var text = "{start}"
  series = adds.list() + adds.list()
  for index, add in series {
    longer = expect_to_match_pack(text, add.id, add.results, add.is_partial)
    if series[..index].has(add) { expect longer == text }
    text = longer
  }
}

// These have few values, so that builds often repeat, or nearly do.
type Letter = Int where 0 <= it <= 3
type Number = Int where 0 <= it <= 2

data DrawnAdd {
  id: Number,
  first: (Number, Letter),
  others: List<(Number, Letter)>,
  is_partial: Bool,
}

fn DrawnAdd.results(self) -> List<(Text, Text)> {
  ([@first] + @others.first_items(2))
    .map(((number, at)) => ("t{number}", "{"PFST"[at..at + 1]}"))
    .group_by(it => it.0)
    .map((_, same) => same[0])
}

// One add is quick, so this gets through the most histories.
test "a partial add gives the file that pack makes of the longer log" (
  steps: List<Step>,
  drawn: DrawnAdd,
) {
  _ = expect_to_match_pack(log_of(steps), "{drawn.id}", drawn.results(), true)
}

// This has the longest series.
test "any adds match pack and are recorded once, whether none, all or some are partial" (
  steps: List<Step>,
  series: List<DrawnAdd>,
) {
  all_partial: Bool? = each(some(false), some(true), none)
  adds = series.map(drawn => Add {
    id: "{drawn.id}",
    results: drawn.results(),
    is_partial: all_partial else drawn.is_partial,
  })

  expect_to_record_once(log_of(steps), adds)
}

// Drawn series seldom overlap enough for an add to find a build that a different add recorded.
test "every series of three adds that overlap matches pack and is recorded once" {
  start = each("", "test a\ntest b\nbuild 0 PP\n", "test a\ntest b\nbuild 1 -S\n")
  var adds = List<Add>()
  for _ in 0..3 {
    adds.push(Add {
      id: each("1", "2"),
      results: each([("a", "P")], [("b", "S")], [("a", "P"), ("b", "F")]),
      is_partial: each(false, true),
    })
  }

  expect_to_record_once(start, adds)
}
