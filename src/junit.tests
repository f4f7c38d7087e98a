// Returns a line for each test, with its letter and its name.
fn read(reports: [[u8]]) -> List<Text> {
  var results = Results.new()
  for report in reports { results.add_report(report) }
  results.outcomes.map((name, outcome) => "{Char(outcome.letter)} {name}")
}

fn in_suite(content: Str) -> List<Text> { read(["<testsuite>{content}</testsuite>"]) }

test "a name has its suites, its class and its own name, but not the root's of testsuites" {
  report = """
    <testsuites name="all"><testsuite name="a"><testsuite name="b">
      <testcase name="d" classname="c"/><testcase name="e"/>
    </testsuite><testcase name="f"/></testsuite><testcase name="g"/></testsuites>
    """

  expect read([report]) == ["P a::b::c::d", "P a::b::e", "P a::f", "P g"]
}

test "a part is left out if it's missing, empty or the same as the last one kept" {
  (gap, class) = (each("", " name=''", " name='a'"), each("", " classname=''", " classname='a'"))
  expect in_suite("""
    <testsuite name="a"><testsuite{gap}><testcase{class} name="a"/></testsuite>
    <testcase classname="b" name="a"/><testcase classname="c" name="c"/></testsuite>
    """)
    == ["P a", "P a::b::a", "P a::c"]
}

test "each control character in a name becomes a space, and nothing is trimmed" {
  expect in_suite("<testcase classname='\u{0}a&#13;&#10;' name='\u{1b}b&#31;\u{7f}é'/>")
    == ["P  a  :: b \u{7f}é"]
  expect in_suite("<testcase classname='a b' name='a&#9;b'/><testcase name='&#0;'/>")
    == ["P a b", "P  "]
}

test "a testcase's own children give its outcome" {
  (children, letter) = each(
    ("<failure message='timeout'>timeout</failure>", "F"),
    ("<error type='time out'/>", "F"),
    ("<failure type='SocketTIMEOUT'/>", "T"),
    ("<error type='TestTimed&#79;utException'/>", "T"),
    ("<skipped type='timeout'/>", "S"),
    ("<failure/><skipped/>", "F"),
    ("<skipped/><error/><failure type='timeout'/><error/>", "T"),
    ("<flakyFailure type='timeout'/><system-out><failure/><skipped/></system-out>", "P"),
  )

  expect in_suite("<error/><testcase name='a'>{children}</testcase><failure/>") == ["{letter} a"]
}

test "a testcase is a result wherever it is" {
  expect in_suite("""
    <group name="no"><testcase name="a"><testcase name="b"><error/></testcase></testcase></group>
    """)
    == ["P a", "F b"]
}

table Attempt | letter: Str | child: Str {
  timed_out   | "T"         | "<error type='timeout'/>"
  failed      | "F"         | "<failure/>"
  passed      | "P"         | ""
  skipped     | "S"         | "<skipped/>"
}

type Subject = c | b | a

test "a test keeps the place of its first result, and gets the first of T, F, P and S" (
  reports: List<List<(Subject, Attempt)>>,
) {
  texts = reports.map(cases => {
    tags = cases.map(((subject, attempt)) => {
      "<testcase name='{subject.name}'>{attempt.child}</testcase>"
    })

    "<testsuite>{tags.join("")}</testsuite>"
  })

  all = reports.flat_map(cases => cases)
  var expected = List<Text>()
  for (subject, _) in all {
    first = Attempt.all.first_where(attempt => all.has((subject, attempt))) else panic("it has one")
    expected.push_unique("{first.letter} {subject.name}")
  }

  expect read(texts.map(text => text.bytes)) == expected
}

test "a bad report is refused, with the reason" {
  expect read(["<testcase name='a'/>"]) fails BadReport {
    message: "its root is testcase, and not testsuites or testsuite",
  }

  expect in_suite("<testcase classname='a'{each("", " name=''")}/>") fails BadReport {
    message: "a testcase has no name",
  }

  expect read(["<testsuite>\n<testcase name='a'/>"]) fails BadReport {
    message: "line 2: it's cut short",
  }

  // This is UTF-16.
  expect read([[0xff, 0xfe, '<', 0]]) fails BadReport { message: "line 1: it isn't UTF-8" }
}

test "a disabled test is skipped" {
  expect in_suite(`<testcase name="DISABLED_dns" status="notrun"/>`) == ["S DISABLED_dns"]
}

table Status  | word: Str     | means_skipped: Bool {
  notrun      | "notrun"      | true
  disabled    | "disabled"    | true
  skipped     | "skipped"     | true
  run         | "run"         | false
  failed      | "failed"      | false
  timeout     | "timeout"     | false
  not_skipped | "not skipped" | false
  padded      | " notrun"     | false
  empty       | ""            | false
}

// An attempt whose status has a capital for each bit that's set.
data Marked { status: Status, capitals: u16, children: List<Attempt> }

fn Marked.status_text(self) -> Text {
  var text = ""
  for at in 0..@status.word.size {
    letter = @status.word[at..at + 1]
    text.add(if (@capitals >> at) & 1 == 1 { letter.upper_ascii() } else { "{letter}" })
  }

  text
}

test "a status counts as a skipped child if it says that the test didn't run, or else as nothing" (
  attempts: List<Marked>,
) {
  var marked = "", spelled_out = ""
  for attempt in attempts {
    children = attempt.children.map(child => child.child).join("")
    skipped = if attempt.status.means_skipped { "<skipped/>" } else { "" }
    marked.add("<testcase name='a' status='{attempt.status_text()}'>{children}</testcase>")
    spelled_out.add("<testcase name='a'>{skipped}{children}</testcase>")
  }

  expect in_suite(marked) == in_suite(spelled_out)
}

test "a status is only about its own testcase" {
  expect in_suite("""
    <testsuite status="disabled"><testcase name="a"><system-out status="notrun"/></testcase></testsuite>
    <testcase name="b" status="notrun"><testcase name="c"/></testcase>
    """)
    == ["P a", "S b", "P c"]
}

test "a failure's text may hold ]]>, as Node writes it" {
  expect in_suite("<testcase name='a'><failure>+ '&lt;![CDATA[a]]>'</failure></testcase>")
    == ["F a"]
}

test "a test's output may hold a byte that isn't UTF-8" {
  start = "<testsuite><testcase name='a'><system-out>caf"
  expect read([concat([start, [0xe9], "</system-out></testcase></testsuite>"])]) == ["P a"]
}

// Anything may be in the parts that are in parentheses, which aren't part of the report.
const marked_report = """
  <?xml version="1.0" encoding="UTF-8"?><?style sheet?>
  <!DOCTYPE testsuites SYSTEM "junit.dtd" [ <!ENTITY a "b"> <?in doctype?> ]>
  <testsuites name="(all)" classname='()'>(
  )<testsuite name="net" classname="(c)" hostname="(ci)">()<property name="(os)"/>(
  )<testcase classname="a" name="dns" status="(run)" file="(a)&amp;()">()<failure message="(no)"
  type="(Error)">(1 )&lt;( 2)</failure>()<system-out>()<![CDATA[(out)]]>()</system-out>()</testcase>(
  )</testsuite>()</testsuites>
  <!--(end)-->
  """

// Puts these bytes at one place in the report, and says whether anything may be there.
fn spoiled_at(at: Size, bytes: [u8]) -> (List<u8>, Bool) {
  (before, after) = (marked_report[..at], marked_report[at..])
  report = concat([before, bytes, after]).filter(byte => byte is not '(' | ')')
  is_at_edge = before.ends_with(")") or after.starts_with("(")
  (report, is_at_edge or before.count("(") > before.count(")"))
}

// A Latin-1 letter, stray bytes, a form that's too long, a surrogate, two characters that are cut
// off, and one that's too high.
const bad_sequences: List<List<u8>> = [
  [0xe9],
  [0x80],
  [0xff],
  [0xc0, 0xaf],
  [0xed, 0xa0, 0x80],
  [0xf0, 0x9f],
  [0xef, 0xbf],
  [0xf4, 0x90, 0x80, 0x80],
]

type Noise = bad(which: u8) | bracket | cdata_end | escape | replacement_character

test "nothing that a test prints changes its report's results" (noises: List<Noise>) {
  printed = noises.flat_map(noise => match noise {
    :bad(which) => bad_sequences[Int(which) % bad_sequences.size]
    :bracket => copy "]".bytes
    :cdata_end => copy "]]>".bytes
    :escape => [0x1b]
    :replacement_character => copy "\u{fffd}".bytes
  })

  for at in 0..=marked_report.size {
    (report, is_free) = spoiled_at(at, printed)
    if is_free { expect read([report]) == ["F net::a::dns"] }
  }
}

test "bytes that aren't UTF-8 are refused anywhere else" {
  bad = each(bad_sequences)
  for at in 0..=marked_report.size {
    (report, is_free) = spoiled_at(at, bad)
    if not is_free { expect read([report]) fails BadReport { .. } }
  }
}

test "a name that isn't UTF-8 is refused with the line of its bad byte" {
  start = each("<testsuite\nname='\n", "<testcase\nname='\n", "<testcase name='a'\nclassname='\n")
  report = concat(["<testsuite>", [0xe9, '\n'], start, each(bad_sequences), "\n'\n/></testsuite>"])
  expect read([report]) fails BadReport { message: "line 4: it isn't UTF-8" }
}

test "a name may hold the character that usually stands for a bad byte" {
  report = concat(["<testsuite><testcase name='\u{fffd}'/>", [0xe9], "</testsuite>"])
  expect read([report]) == ["P \u{fffd}"]
}

test "a bad byte doesn't hide an outcome, or join two words into one" {
  (start, end, letter) = each(
    ("><error type='Timeout", "'/></testcase>", "T"),
    ("><error type='time", "out'/></testcase>", "F"),
    (" status='not", "run'/>", "P"),
  )

  report = concat(["<testsuite><testcase name='a'", start, [0xe9], end, "</testsuite>"])
  expect read([report]) == ["{letter} a"]
}
