// Gathers the outcomes of one build from its JUnit XML reports.
import scan
import ./history { Name, Outcome }
import ./xml { Attributes }

pub data BadReport { message: Text }

// Each test's outcome, in the order that the tests first appeared.
pub type Results { pub readonly outcomes: Map<Name, Outcome> = Map() }
  // A test that a report names is never taken for an absent one.
  claim every _, outcome in @outcomes { outcome != :absent }

pub fn Results.new() -> Results { Results {} }

// Where one test gets several outcomes, the highest wins.
table rank(outcome: Outcome) -> Int {
  :timed_out => 4
  :failed    => 3
  :passed    => 2
  :skipped   => 1
  :absent    => 0
}

fn winner(a: Outcome, b: Outcome) -> Outcome {
  // It's the first of T, F, P and S that either has.
  claim result
    == ([Outcome.timed_out, :failed, :passed, :skipped].first_where(it => it == a or it == b)
      else :absent)

  if rank(a) >= rank(b) { a } else { b }
}

// An element that hasn't ended yet.
type Open =
  | suite(has_part: Bool)  // Whether it has added a part to the names of its tests.
  | testcase(name: Name, verdict: Outcome?)  // None until something says that it didn't pass.
  | other

// Takes the next report. After a failure, discard the results.
pub fn Results.add_report(edit self, report: [u8]) {
  var open = List<Open>(), suites = List<Text>()
  xml.each_event(report, is_part_of_name, event => match event {
    :start(tag, attributes) => {
      if open.is_empty() and tag != "testsuites" and tag != "testsuite" {
        fail BadReport { message: "its root is {tag}, and not testsuites or testsuite" }
      }

      if edit open.last() is some(:testcase(_, verdict))
          and verdict_of(tag, attributes) is some(found) {
        verdict = winner(verdict else found, found)
      }

      open.push(match tag {
        "testsuite" => :suite(add_part(edit suites, attributes.get("name")))
        "testcase" => {
          name = name_of_test(edit suites, attributes)
          @record(name, :skipped)  // This keeps its place, and any outcome will win over it.
          :testcase(name, verdict_of_status(attributes))
        }
        else => :other
      })
    }
    :end => match open.pop() else panic("an element ends only after it starts") {
      :suite(has_part) => if has_part { _ = suites.pop() }
      :testcase(name, verdict) => @record(name, verdict else :passed)
      :other => {}
    }
  }) catch scan.ParseError(e) {
    fail BadReport { message: "line {e.line}: {e.message}" }
  }
}

// A bad byte can't be let into a name, where it could make two tests into one.
fn is_part_of_name(tag: Str, attribute: Str) -> Bool {
  (tag, attribute) is ("testsuite", "name") | ("testcase", "name" | "classname")
}

fn Results.record(edit self, name: Name, outcome: Outcome) {
  require outcome != :absent

  edit so_far = @outcomes.get_or_insert(name, outcome)
  so_far = winner(so_far, outcome)
}

// What this child says about its testcase, if anything.
fn verdict_of(tag: Str, attributes: Attributes) -> Outcome? {
  match tag {
    "failure" | "error" => {
      kind = (attributes.get("type") else return :failed).lower_ascii()
      if kind.contains("timeout") or kind.contains("timedout") { :timed_out } else { :failed }
    }
    "skipped" => :skipped
    else => none
  }
}

// What a testcase's own `status` says about it, if anything.
fn verdict_of_status(attributes: Attributes) -> Outcome? {
  status = (try attributes.get("status")).lower_ascii()
  if status is "notrun" | "disabled" | "skipped" { :skipped } else { none }
}

// `parts` has those of the enclosing suites, and is left as it was.
fn name_of_test(edit parts: List<Text>, attributes: Attributes) -> Name {
  own = attributes.get("name") else ""
  if own.is_empty() { fail BadReport { message: "a testcase has no name" } }
  suite_count = parts.size
  _ = add_part(edit parts, attributes.get("classname"))
  _ = add_part(edit parts, own)
  name = parts.join("::")
  parts.truncate(suite_count)
  name
}

// Returns false if the part is left out.
fn add_part(edit parts: List<Text>, value: Str?) -> Bool {
  var part = ""
  for c in (value else "").chars {
    part.push_char(if c < ' ' { ' ' } else { c })
  }

  if part.is_empty() or parts.last() == part { return false }
  parts.push(part)
  true
}
