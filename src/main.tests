// These tests run the real main on a simulated machine.
import codec
import file_details
import sim
import tasks
import server/scenarios {
  CommandResult, check_all_or_nothing, check_concurrent, main_host, read_file, read_file_bytes,
  run_command, write_file,
}
import ./plain/addition as plain
import ./samples { Fork, Step, file_of, first_line_not_in, log_of, report_of, small_log, to_text }

const other_log = "test a\nbuild 1 P\n"
const max_file_operations = 30  // No command makes this many.

fn with_tool(scene: fn()) {
  scenarios.run(main, autostart: false, files: [("log", small_log), ("other", other_log)], scene)
}

fn refused(exit_code: u8, message: Str) -> CommandResult {
  CommandResult { exit_code, stderr: "testpack: {message}\n" }
}

test "unpack restores what pack was given" (steps: List<Step>) with scenarios {
  with_tool(() => {
    expect run_command("pack - -o history", input: log_of(steps)).exit_code == 0
    expect run_command("unpack history") == CommandResult { stdout: log_of(steps) }
  })
}

test "both commands work on files" with scenarios {
  with_tool(() => {
    expect run_command("pack log -o history").exit_code == 0
    expect run_command("unpack history -o restored") == CommandResult {}
    expect read_file("restored") == small_log
  })
}

test "CR LF and a missing last line ending come back as LF" with scenarios {
  with_tool(() => {
    expect run_command("pack - -o history", input: "test a\r\nbuild 1 P").exit_code == 0
    expect run_command("unpack history").stdout == other_log
  })
}

test "a byte-order mark, and a space after a build with no tests, are dropped" with scenarios {
  with_tool(() => {
    expect run_command("pack - -o history", input: "\u{feff}build 1 \r\ntest a \n").exit_code == 0
    expect run_command("unpack history").stdout == "build 1\ntest a \n"
  })
}

test "a failure has a message and an exit code, and changes no file" with scenarios {
  with_tool(() => {
    expect run_command("pack - -o other", input: "test a\nbuild 1 X\n")
      == refused(1, "standard input: line 2: the outcome of a isn't P, F, S, T or -")
    expect run_command("pack - -o other", input: "test a\ntest b\nbuild 1 P")
      == refused(1, "standard input: line 3: expected 2 outcomes, one for each test, but found 1")
    expect run_command("pack - -o other", input: "a,1,pass\n")
      == refused(1, "standard input: line 1: expected `test NAME` or `build ID OUTCOMES`")
    expect run_command("pack - -o other", input: "test a\ntest a\n")
      == refused(1, "standard input: line 2: there's already a test of this name")
    expect run_command("unpack missing") == refused(2, `"missing": no such file or folder`)
    expect run_command("unpack log -o other") == refused(1, "log: it isn't a history file")
    expect run_command("pack missing -o other") == refused(2, `"missing": no such file or folder`)
    expect run_command("pack other -o other") == refused(2, "the output would replace the input")
    expect run_command("pack other -o other --replace")
      == refused(2, "the output would replace the input")
    expect run_command("unpack other -o other") == refused(2, "the output would replace the input")
    expect run_command("pack log").exit_code == 2
    expect run_command("pack log -o missing/history").exit_code == 3
    expect read_file("other") == other_log
  })
}

test "a forged file is refused if its log would be, as when a build's ID is a space"
    with scenarios {
  with_tool(() => {
    file = codec.from_hex("54504b010b090100200a0100a8c78000002f08f9f5") else panic("it's hex")
    write_file("forged", file)
    expect run_command("{each("unpack", "costs")} forged")
      == refused(1, "forged: it's damaged: its checksum is right, but its contents are impossible")
  })
}

test "whatever fails, the history file is the old one or the new one" with scenarios {
  (old_log, flag) = each(("build 7\n", ""), (other_log, " --replace"))
  with_tool(() => {
    expect run_command("pack - -o history", input: old_log).exit_code == 0
    check_all_or_nothing("pack log -o history{flag}", reads: ["unpack history"])
  })
}

test "two commands at once act as if one ran after the other" with scenarios {
  second = each("pack other -o history --replace", "unpack history")
  with_tool(() => {
    expect run_command("pack - -o history", input: "test first\n").exit_code == 0
    check_concurrent("pack log -o history --replace", second)
  })
}

test "pack lists the costliest tests, and costs lists them again from the file" with scenarios {
  with_tool(() => {
    packed = run_command("pack log -o history -n 1")
    size = (read_file_bytes("history") else []).size
    expect packed.stdout.starts_with("10 outcomes of 4 tests in 5 builds take {size} bytes.\n")
    expect packed.stdout.ends_with("companion\n    4        3  net/dns  -\n")
    expect run_command("costs history --top 1") == packed
    expect run_command("costs log") == refused(1, "log: it isn't a history file")
  })
}

test "the empty log from a command that failed doesn't wipe a history" with scenarios {
  with_tool(() => {
    expect run_command("pack log -o history").exit_code == 0
    expect run_command("pack - -o history", input: "").exit_code == 4
    expect run_command("unpack history").stdout == small_log
  })
}

// Expects a pack over `history` to be refused for this reason, and to change nothing.
fn expect_to_keep_history(input: Str, reason: Str) {
  before = read_file_bytes("history")
  packed = run_command("pack - -o history", input: input)
  expect packed.exit_code == 4 and packed.stdout == ""
  expect packed.stderr.contains(reason) and packed.stderr.contains("--replace")
  expect read_file_bytes("history") == before
}

test "a history is replaced by just the logs that begin with its lines" (fork: Fork)
    with scenarios {
  (earlier, later) = fork.logs()
  with_tool(() => {
    expect run_command("pack - -o history", input: earlier).exit_code == 0
    if first_line_not_in(earlier, later) is some(number) {
      expect_to_keep_history(later, "line {number} ")
    } else {
      expect run_command("pack - -o history", input: later).exit_code == 0
      expect run_command("unpack history").stdout == later
    }
  })
}

test "a file that unpack refuses is kept, for the same reason" (at: u8, mask: u8, junk: List<u8>)
    with scenarios {
  with_tool(() => {
    expect run_command("pack log -o history").exit_code == 0
    var file = read_file_bytes("history") else panic("it was just saved")
    position = Int(at) % file.size
    match each(0..4) {
      0 => file[position] ^= max(mask, 1)
      1 => file.truncate(max(position, 1))
      2 => file.extend(junk + [mask])
      else => file = junk + [mask]
    }

    write_file("history", file)
    message = run_command("unpack history").stderr
    reason = message.strip_prefix("testpack: history: ") else panic("it's damaged")
    expect_to_keep_history(small_log, reason.trim())
  })
}

fn pack_quietly(input: Str, flag: Str = "") -> CommandResult {
  run_command("pack - -o history --top 0 {flag}".trim_end(), input: input)
}

// The report of a pack whose tests are all steady.
fn reported(summary: Str, steady_row: Str, other_bytes: Int) -> CommandResult {
  CommandResult {
    stdout: """
      {summary}

      bytes  tests  stored
      {steady_row}  steady, as runs
          0      0  coded from their own past
          0      0  coded with a companion
         {other_bytes}         names, first outcomes and framing

      """,
  }
}

test "a history grows from an empty file, and loses builds only with --replace" with scenarios {
  two_builds = "test net/dns\nbuild 41 P\ntest ui/menu\nbuild 42 FS\n"
  three_builds = two_builds + "test db/lock\nbuild 43 PT-\n"
  with_tool(() => {
    write_file("history", "")
    expect pack_quietly(two_builds)
      == reported("3 outcomes of 2 tests in 2 builds take 43 bytes.", "    3      2", 40)
    expect pack_quietly("") == refused(
      4,
      "history: the new log changes or lacks line 1 of its log. To save over it anyway, give --replace",
    )

    grown = reported("6 outcomes of 3 tests in 3 builds take 58 bytes.", "    6      3", 52)
    expect pack_quietly("\u{feff}" + three_builds.replace("\n", "\r\n")) == grown
    expect pack_quietly(three_builds) == grown
    expect_to_keep_history(two_builds + "build 44 PP\n", "line 5 ")
    expect_to_keep_history(three_builds.replace("FS", "F-") + "build 44 PPP\n", "line 4 ")
    expect run_command("unpack history") == CommandResult { stdout: three_builds }
    expect pack_quietly("test net/dns\nbuild 41 F\n", "--replace")
      == reported("1 outcome of 1 test in 1 build take 28 bytes.", "    1      1", 27)
    expect run_command("unpack history").stdout == "test net/dns\nbuild 41 F\n"
  })
}

test "a file that isn't a readable history is replaced only with --replace" with scenarios {
  (contents, mode, reason) = each(
    ("build 7\n", 0o644, "it isn't a history file"),
    ("TPK\u{2} from a later testpack", 0o644, "a version of the format"),
    ("TPK\u{1}", 0o644, "damaged or cut short"),
    ("TPK\u{1}", 0o200, "access is denied"),
  )

  with_tool(() => {
    write_file("history", contents)
    main_host().run_function(() => file_details.chmod("history", mode))
    expect_to_keep_history(small_log, reason)
    expect pack_quietly(small_log, "--replace").exit_code == 0
    main_host().run_function(() => file_details.chmod("history", 0o644))
    expect run_command("unpack history").stdout == small_log
  })
}

test "of two jobs that add a build at once, one is refused" with scenarios {
  with_tool(() => {
    expect run_command("pack other -o history").exit_code == 0
    write_file("first", other_log + "build 2 P\n")
    write_file("second", other_log + "build 3 F\n")
    check_concurrent("pack first -o history", "pack second -o history")
  })
}

// A pack of one test's outcomes, which may name the history by a link to it.
data Job { outcomes: Outcomes, replaces: Bool, uses_link: Bool }
type Outcomes = List<Bool> where it.size <= 2

fn Job.log(self) -> Text {
  "test a\n" + @outcomes.map(passed => "build 1 {if passed { "P" } else { "F" }}\n").join("")
}

// Whether running the jobs one at a time, in this order, gives these exit codes and this log.
fn explains(order: [Int], jobs: [Job], start: Str, codes: [Int], end: Str) -> Bool {
  var saved = "{start}"
  for index in order {
    job = jobs[index]
    is_saved = job.replaces or job.log().starts_with(saved)
    if codes[index] != if is_saved { 0 } else { 4 } { return false }
    if is_saved { saved = job.log() }
  }

  saved == end
}

fn expect_to_take_turns(jobs: [Job], start: Text?) {
  with_tool(() => {
    main_host().run_function(() => file_details.make_symlink("history", "link"))
    if start is some(text) {
      write_file("history", "")
      if not text.is_empty() { expect pack_quietly(text).exit_code == 0 }
    }

    results = simulate(only: [], () => tasks.map(jobs, job => {
      out = if job.uses_link { "link" } else { "history" }
      run_command("pack - -o {out}{if job.replaces { " --replace" } else { "" }}", input: job.log())
    }))

    for packed in results { expect packed.stdout.is_empty() == (packed.exit_code != 0) }
    (codes, end) = (results.map(packed => packed.exit_code), run_command("unpack history").stdout)
    orders = [[0, 1, 2], [0, 2, 1], [1, 0, 2], [1, 2, 0], [2, 0, 1], [2, 1, 0]]
    expect orders.any(order => explains(order, jobs, start else "", codes, end))
  })
}

test "any three packs at once act as if they took turns" (a: Job, b: Job, c: Job) with scenarios {
  expect_to_take_turns([a, b, c], each(none, some(""), some("test a\n")))
}

test "a pack that's killed holds up no other, and costs none its build" with scenarios {
  logs: List<Text> = [other_log + "build 2 P\n", other_log + "build 3 F\n"]
  with_tool(() => {
    expect pack_quietly(other_log).exit_code == 0
    codes = simulate(only: [:crash], () => tasks.map(logs, text => pack_quietly(text).exit_code))
    saved = run_command("unpack history").stdout
    expect saved == other_log or logs.has(saved)
    for index, code in codes { expect code != 0 or saved == logs[index] }
    expect pack_quietly(saved + "build 4 T\n").exit_code == 0
  })
}

test "a history that may not be written is refused with 4 if it would lose a line" with scenarios {
  with_tool(() => {
    expect pack_quietly(other_log).exit_code == 0
    main_host().run_function(() => file_details.chmod("history", 0o444))
    expect pack_quietly(other_log) == refused(3, `"history": access is denied`)
    expect pack_quietly("", "--replace") == refused(3, `"history": access is denied`)
    expect_to_keep_history("test a\n", "line 2 ")
    main_host().run_function(() => file_details.chmod("history", 0))
    expect_to_keep_history(other_log, "access is denied")
  })
}

const java_report = """
  <?xml version="1.0" encoding="UTF-8"?>
  <testsuite name="net.Dns" tests="99">
    <properties><property name="os" value="linux"/></properties>
    <testcase classname="net.Dns" name="resolves"><flakyFailure type="java.io.IOException"/><system-out><![CDATA[<testcase name="no"/>]]></system-out></testcase>
    <testcase classname="net.Dns" name="hangs"><error type="org.junit.runners.model.TestTimedOutException"/></testcase>
    <testcase classname="net.Dns" name="a &lt; b&#10;é"><failure type="AssertionError" message="timeout was 5"/></testcase>
  </testsuite>

  """

const node_report = """
  <testsuites name="all">
    <testsuite name="ui"><testsuite name="menu">
      <testcase classname="test" name="opens"><failure message="\u{1b}[31mred&#27;[0m"/></testcase>
    </testsuite>
    <testcase classname="" name="opens"><skipped/></testcase></testsuite>
    <!-- tests 2 -->
  </testsuites>

  """

const retried_report = """
  <testsuites>
    <testsuite name="db">
      <testcase name="lock"><skipped/></testcase>
      <testcase name="copy"><skipped/><failure type="testTimeoutFailure"/></testcase>
      <testcase name="lock"/>
      <testcase name="copy"><error/></testcase>
    </testsuite>
    <testsuite name="net.Dns">
      <testcase name="hangs"/>
      <testcase name="resolves"><failure/></testcase>
      <testcase name="resolves"/>
    </testsuite>
  </testsuites>

  """

fn with_reports(scene: fn()) {
  with_tool(() => {
    write_file("java.xml", java_report)
    write_file("node.xml", node_report)
    write_file(
      "skip.xml",
      `<testsuite name="db"><testcase name="lock"><skipped/></testcase></testsuite>`,
    )
    write_file("cut.xml", `<testsuite name="db"><testcase name="extra"/>`)
    write_file("none.xml", `<testsuites><testsuite name="db" tests="3"/></testsuites>`)
    write_file("pass.xml", report_of([("a", "P")]))
    scene()
  })
}

fn printed(line: Str) -> CommandResult { CommandResult { stdout: "{line}\n" } }

test "add starts a history, adds to it, and tells a retry from a rerun" with scenarios {
  with_reports(() => {
    if each(false, true) { write_file("h", "") }
    expect run_command("add 41 java.xml node.xml -o h")
      == printed("Added build 41: 1 passed, 2 failed, 1 skipped, 1 timed out, 0 absent, 5 new.")
    expect run_command("add 42 - -o h", input: retried_report)
      == printed("Added build 42: 2 passed, 1 failed, 0 skipped, 1 timed out, 3 absent, 2 new.")
    expect run_command("add 41 node.xml java.xml -o h") == printed("Build 41 is already there.")
    expect run_command("add 43 java.xml cut.xml -o h")
      == refused(1, "cut.xml: line 1: it's cut short")
    expect run_command("add 41 java.xml node.xml skip.xml -o h")
      == printed("Added build 41: 1 passed, 2 failed, 2 skipped, 1 timed out, 1 absent, 0 new.")
    expect run_command("unpack h") == printed("""
      test net.Dns::resolves
      test net.Dns::hangs
      test net.Dns::a < b é
      test ui::menu::test::opens
      test ui::opens
      build 41 PTFFS
      test db::lock
      test db::copy
      build 42 FP---PT
      build 41 PTFFSS-
      """)
  })
}

fn with_suites(scene: fn()) {
  net = `<testsuite name="net"><testcase name="dns"/><testcase name="tls"><failure/></testcase></testsuite>`
  menu = `<testcase name="menu"><error type="Timeout"/></testcase>`
  db = `<testsuite name="db"><testcase name="lock"><skipped/></testcase></testsuite>`
  with_reports(() => {
    write_file(
      "all.xml",
      "<testsuites>{net}<testsuite name='ui'>{menu}<testcase name='old'/></testsuite>{db}</testsuites>",
    )
    write_file(
      "most.xml",
      "<testsuites>{net}<testsuite name='ui'>{menu}</testsuite>{db}</testsuites>",
    )
    write_file(
      "net.xml",
      `<testsuite name="net"><testcase name="dns"><failure/></testcase><testcase name="quic"/></testsuite>`,
    )
    write_file(
      "ui.xml",
      `<testsuite name="ui"><testcase name="old"/><testcase name="menu"/></testsuite>`,
    )
    scene()
  })
}

test "add --partial records the last build's unreported tests as skipped, and only once"
    with scenarios {
  with_suites(() => {
    expect run_command("add 41 all.xml --partial -o h")
      == printed("Added build 41: 2 passed, 1 failed, 1 skipped, 1 timed out, 0 absent, 5 new.")
    expect run_command("add 42 most.xml -o h")
      == printed("Added build 42: 1 passed, 1 failed, 1 skipped, 1 timed out, 1 absent, 0 new.")
    expect run_command("add 43 net.xml --partial -o h")
      == printed("Added build 43: 1 passed, 1 failed, 3 skipped, 0 timed out, 1 absent, 1 new.")
    expect run_command("add 44 ui.xml --partial -o h")
      == printed("Added build 44: 2 passed, 0 failed, 4 skipped, 0 timed out, 0 absent, 0 new.")
    expect run_command("add 9 net.xml -o h")
      == printed("Added build 9: 1 passed, 1 failed, 0 skipped, 0 timed out, 4 absent, 0 new.")
    expect run_command("add 45 ui.xml --partial -o h")
      == printed("Added build 45: 2 passed, 0 failed, 2 skipped, 0 timed out, 2 absent, 0 new.")
    expect run_command("add 46 none.xml --partial -o h")
      == refused(1, "the reports have no testcase")
    for (id, name) in [(41, "all"), (43, "net"), (44, "ui"), (45, "ui")] {
      expect run_command("add {id} {name}.xml --partial -o h")
        == printed("Build {id} is already there.")
    }

    expect run_command("unpack h") == printed("""
      test net::dns
      test net::tls
      test ui::menu
      test ui::old
      test db::lock
      build 41 PFTPS
      build 42 PFT-S
      test net::quic
      build 43 FSS-SP
      build 44 SSPPSS
      build 9 F----P
      build 45 S-PP-S
      """)
  })
}

test "only add takes --partial, and its help describes it" with scenarios {
  with_tool(() => {
    expect run_command("pack log -o history").exit_code == 0
    wrong =
      run_command("{each("pack log -o history", "unpack history", "costs history")} --partial")
    expect wrong.exit_code == 2 and wrong.stdout == ""
    expect run_command("add --help").stdout
      .lines()
      .any(line => line.contains("--partial") and line.contains("skipped"))
  })
}

test "a report with no testcase is fine beside one that has some" with scenarios {
  with_reports(() => {
    expect run_command("add 1 none.xml -o h") == refused(1, "the reports have no testcase")
    expect read_file("h") is none
    expect run_command("add 1 none.xml pass.xml none.xml -o h").exit_code == 0
  })
}

// Each of these has the later faults too.
test "add reports the first failure that applies, and changes nothing" with scenarios {
  bad_id = "an ID has to be UTF-8, and can't be empty or hold a space or a line ending"
  with_reports(() => {
    main_host().run_function(() => file_details.make_symlink("loop", "loop"))
    for id in ["''", "'4 2'", "'4\n2'", "'42\r'"] {
      expect run_command("add {id} cut.xml -o other") == refused(2, bad_id)
    }

    expect run_command("add 1 cut.xml - - -o other")
      == refused(2, "standard input can be only one of the reports")
    expect run_command("add 1 cut.xml loop ./other -o other")
      == refused(2, "the output would replace the input")
    expect run_command("add 1 none.xml missing cut.xml -o other")
      == refused(2, `"missing": no such file or folder`)
    expect run_command("add 1 none.xml cut.xml missing loop -o other")
      == refused(1, "cut.xml: line 1: it's cut short")
    expect run_command("add 1 - cut.xml -o other", input: "<html/>")
      == refused(1, "standard input: its root is html, and not testsuites or testsuite")
    expect run_command("add 1 none.xml -o other") == refused(1, "the reports have no testcase")
    expect run_command("add 2 skip.xml -o other") == refused(4, "other: it isn't a history file")
    expect run_command("add 2 skip.xml -o missing/h")
      == refused(3, `"missing/h": no such file or folder`)
    for line in ["1 -o other", "1 pass.xml", "1 pass.xml -o other --replace", "1 loop -o other"] {
      wrong = run_command("add {line}")
      expect wrong.exit_code == 2 and wrong.stdout == ""
    }

    expect read_file("other") == other_log
  })
}

test "add keeps a history that's damaged, or that it can't read" with scenarios {
  (mode, message) = each(
    (0o644, "history: it's damaged or cut short: its checksum is wrong"),
    (0o200, `"history": access is denied`),
  )

  with_reports(() => {
    write_file("history", "TPK\u{1}")
    main_host().run_function(() => file_details.chmod("history", mode))
    expect run_command("add 1 pass.xml -o history") == refused(4, message)
    expect read_file("history") == "TPK\u{1}"
  })
}

test "whatever fails, an add leaves the old history or the new one, and a retry finishes it"
    with scenarios {
  with_reports(() => {
    if each(false, true) { expect pack_quietly(small_log).exit_code == 0 }
    check_all_or_nothing("add 11 java.xml -o history", reads: ["unpack history"])
  })
}

test "an add and another command at once act as if one ran after the other" with scenarios {
  set_time_limit(120s)
  second = each("add 2 pass.xml", "add 2 skip.xml", "add 3 pass.xml", "pack longer")
  with_reports(() => {
    if each(false, true) { expect pack_quietly(other_log).exit_code == 0 }
    write_file("longer", other_log + "build 4 F\n")
    check_concurrent("add 2 pass.xml -o history", "{second} -o history")
  })
}

// An add of one result. There are few of them, so two are often the same.
data Run { is_rerun: Bool, is_new_test: Bool, uses_link: Bool, is_partial: Bool }

fn Run.id(self) -> Str {
  if @is_rerun { "1" } else { "2" }
}

fn Run.results(self) -> List<(Text, Text)> {
  [(if @is_new_test { "b" } else { "a" }, "P")]
}

fn Run.start(self) -> CommandResult {
  out = if @uses_link { "link" } else { "history" }
  flag = if @is_partial { " --partial" } else { "" }
  run_command("add {@id()} - -o {out}{flag}", input: report_of(@results()))
}

// Starts these adds, and last a pack of this log, all at once.
fn race(runs: [Run], packed: Str) -> List<CommandResult> {
  tasks.map(List.filled_by(runs.size + 1, index => index), index => {
    if runs.get(index) is some(run) { run.start() } else { pack_quietly(packed) }
  })
}

test "no add is refused, lost or recorded twice, among other adds and a pack" (
  a: Run,
  b: Run,
  c: Run,
) with scenarios {
  (runs, packed) = ([a, b, c], other_log + "build 3 F\n")
  with_tool(() => {
    main_host().run_function(() => file_details.make_symlink("history", "link"))
    start = each("", other_log)
    if not start.is_empty() { expect pack_quietly(start).exit_code == 0 }
    results = simulate(only: [], () => race(runs, packed))
    saved = run_command("unpack history").stdout
    expect results[..3].all(result => result.exit_code == 0)

    // It's as if they ran in some order, and just the adds that grew the history say that they did.
    var orders = List<List<Int>>()
    for adds in [[0, 1, 2], [0, 2, 1], [1, 0, 2], [1, 2, 0], [2, 0, 1], [2, 1, 0]] {
      for place in 0..=3 {
        orders.push(adds[..place].list() + [3] + adds[place..].list())
      }
    }

    expect orders.any(order => {
      var text = "{start}"
      for index in order {
        if runs.get(index) is some(run) {
          longer = plain.with_build(text, run.id(), run.results(), run.is_partial)
          if results[index].stdout.starts_with("Added") != (longer is not none) { return false }
          text = longer else text
        } else {
          is_saved = packed.starts_with(text)
          if results[index].exit_code != if is_saved { 0 } else { 4 } { return false }
          if is_saved { text = packed }
        }
      }

      text == saved
    })
  })
}

test "an add that's killed loses nothing, and its retry records the build just once" (
  a: Run,
  b: Run,
) with scenarios {
  // If just one were partial, whether they're alike would depend on which came first.
  runs = [a, Run { ..b, is_partial: a.is_partial }]
  with_tool(() => {
    main_host().run_function(() => file_details.make_symlink("history", "link"))
    expect pack_quietly(small_log).exit_code == 0
    results = simulate(only: [:crash], () => race(runs, small_log))
    expect run_command("unpack history").stdout.starts_with(small_log)
    for index, run in runs {
      retried = run.start()
      expect retried.exit_code == 0
      if results[index].exit_code == 0 { expect retried.stdout.ends_with("already there.\n") }
    }

    are_alike = a.id() == b.id() and a.results() == b.results()
    added = run_command("unpack history").stdout.strip_prefix(small_log) else panic("it was kept")
    expect added.count("build ") == if are_alike { 1 } else { 2 }
  })
}

test "an add to a history that may not be written fails with 3 only if it has something to save"
    with scenarios {
  with_reports(() => {
    expect pack_quietly(other_log).exit_code == 0
    for name in ["history", "other"] {
      main_host().run_function(() => file_details.chmod("./{name}", 0o444))
    }

    expect run_command("add 1 pass.xml -o history") == printed("Build 1 is already there.")
    expect run_command("add 2 pass.xml -o history") == refused(3, `"history": access is denied`)
    expect run_command("add 1 pass.xml -o other") == refused(4, "other: it isn't a history file")
    expect run_command("unpack history").stdout == other_log
  })
}

test "an add whose file doesn't reach the disk prints nothing, and leaves the history"
    with scenarios {
  is_full = each(false, true)
  with_reports(() => {
    expect pack_quietly(other_log).exit_code == 0
    main_host()
      .edit_disk(disk => if is_full { disk.free_bytes = 0 } else { disk.failing_syncs = 1 })
    failed = run_command("add 2 pass.xml -o history")
    expect failed.exit_code == 3 and failed.stdout == ""
    expect run_command("unpack history").stdout == other_log
    expect run_command("add 1 pass.xml -o history") == printed("Build 1 is already there.")
  })
}

// Something that a user does on the way to a history. `out` is the path that a command is given,
// and `link` is where the link h leads at first. `before` and `after` are the files that `out`
// leads to before the move and after it, by the names that they have in the end.
table Move           | out: Str   | link: Path  | before: Str   | after: Str {
  link_to_nothing    | "h"        | "data/old"  | "data/old"    | "data/free"
  link_to_history    | "h"        | "data/old"  | "data/old"    | "spare/old"
  link_from_nothing  | "h"        | "data/free" | "data/free"   | "spare/old"
  link_from_folder   | "h"        | "data"      | "data"        | "spare/old"
  link_on_the_way    | "h/old"    | "data"      | "data/old"    | "spare/old"
  folder_away        | "data/old" | "data"      | "archive/old" | "data/old"
  folder_for_empty   | "data/old" | "data"      | "archive/old" | "data/old"
  folder_for_another | "h"        | "data/old"  | "archive/old" | "data/old"
}

fn Move.make(self) {
  main_host().run_function(() => match self {
    :link_to_nothing => point_link("data/free")
    :link_to_history | :link_from_nothing | :link_from_folder => point_link("spare/old")
    :link_on_the_way => point_link("spare")
    :folder_away | :folder_for_empty | :folder_for_another => {
      io.rename("data", "archive")
      if self == :folder_for_empty { io.make_folders("data") }
      if self == :folder_for_another { io.rename("spare", "data") }
    }
  })
}

fn point_link(target: Path) {
  io.remove("h")
  file_details.make_symlink(target, "h")
}

const spare_log = "test a\nbuild 7 F\n"

// The log of each history that this move leaves, if no command runs.
fn Move.logs(self) -> Map<Text, Text> {
  first = if @before == "archive/old" { "archive/old" } else { "data/old" }
  spare = if self == :folder_for_another { "data/old" } else { "spare/old" }
  Map.of_pairs([("{first}", "{other_log}"), ("{spare}", "{spare_log}")])
}

// The log of each history that any move or command could leave.
fn saved_logs() -> Map<Text, Text> {
  var logs = Map<Text, Text>()
  for path in ["data/old", "data/free", "spare/old", "archive/old"] {
    if read_file_bytes(path) is some(file) { logs[path] = to_text(archive.decode(file).history) }
  }

  logs
}

type Save = add(id: Str) | pack(log: Str)

fn Save.run(self, out: Str) -> CommandResult {
  match self {
    :add(id) => run_command("add {id} - -o {out}", input: report_of([("a", "P")]))
    :pack(text) => run_command("pack - -o {out}", input: text)
  }
}

// The exit code and the new log, by the usual rules.
fn Save.outcome(self, saved: Str) -> (Int, Text) {
  match self {
    :add(id) => (0, plain.with_build(saved, id, [("a", "P")]) else "{saved}")
    :pack(text) => if text.starts_with(saved) { (0, "{text}") } else { (4, "{saved}") }
  }
}

test "whenever its link or folder moves, a save acts on one history by the usual rules, or on none"
    with scenarios {
  set_time_limit(120s)
  (move, operation) = (each(Move.all), each(1..=max_file_operations))
  save: Save =
    each(:add("1"), :add("2"), :pack("test a\nbuild 1 P\nbuild 2 F\n"), :pack("test b\n"))
  with_tool(() => {
    main_host().run_function(() => {
      io.make_folders("data")
      io.make_folders("spare")
      io.save("data/old", file_of(other_log))
      io.save("spare/old", file_of(spare_log))
      point_link(move.link)
    })

    (saved, moved) =
      sim.pause_at_file_operation(operation, 1m, () => save.run(move.out), _ => move.make())
    if moved is none { return }
    expect operation < max_file_operations  // So no operation was left out.
    (logs, untouched) = (saved_logs(), move.logs())
    expect (saved.exit_code == 3 and logs == untouched) or [move.before, move.after].any(place => {
      var expected = copy untouched
      (exit_code, text) = save.outcome(untouched.get(place) else "")
      expected[place] = text
      saved.exit_code == exit_code and logs == expected
    })
  })
}

test "disabled tests, Node's output and partial retries are recorded rightly" with scenarios {
  with_tool(() => {
    write_file(
      "net.xml",
      """
        <testsuites>
        <testsuite name="net">
        <testcase name="DISABLED_dns" status="notrun"/>
        <testcase name="tls" status="run"/>
        <testcase name="quic" status="Disabled"></testcase>
        <testcase name="ftp" status="SKIPPED"/>
        <testcase name="ssh" status="notrun"><error type="Timeout"/></testcase>
        <testcase name="ntp" status="not skipped"/>
        </testsuite>
        </testsuites>
        """,
    )
    write_file("ui.xml", `<testsuite name="ui"><testcase name="menu"/></testsuite>`)
    write_file(
      "node.xml",
      """
        <testsuite name="ui">
        <testcase name="menu"><failure type="testCodeFailure">
        + '&lt;![CDATA[a]]>'
        - 'a'
        </failure></testcase>
        </testsuite>
        """,
    )
    write_file("again.xml", `<testsuite name="net"><testcase name="tls"/></testsuite>`)
    expect run_command("add 42 net.xml ui.xml -o h")
      == printed("Added build 42: 3 passed, 0 failed, 3 skipped, 1 timed out, 0 absent, 7 new.")
    expect run_command("add 43 net.xml -o h")
      == printed("Added build 43: 2 passed, 0 failed, 3 skipped, 1 timed out, 1 absent, 0 new.")
    expect run_command("add 44 net.xml node.xml -o h")
      == printed("Added build 44: 2 passed, 1 failed, 3 skipped, 1 timed out, 0 absent, 0 new.")
    expect run_command("add 43 net.xml --partial -o h") == printed("Build 43 is already there.")
    expect run_command("add 43 again.xml --partial -o h")
      == printed("Added build 43: 1 passed, 0 failed, 6 skipped, 0 timed out, 0 absent, 0 new.")
    expect run_command("unpack h") == printed("""
      test net::DISABLED_dns
      test net::tls
      test net::quic
      test net::ftp
      test net::ssh
      test net::ntp
      test ui::menu
      build 42 SPSSTPP
      build 43 SPSSTP-
      build 44 SPSSTPF
      build 43 SPSSSSS
      """)
  })
}

test "unpack doesn't save over another history" with scenarios {
  with_tool(() => {
    expect run_command("pack log -o history").exit_code == 0
    expect run_command("pack other -o old").exit_code == 0
    expect run_command("unpack old -o history")
      == refused(4, "history: it's a history file, which unpack never saves over")
    expect run_command("unpack history").stdout == small_log
  })
}

test "unpack replaces just the files that it can see aren't histories" (size: u8, junk: List<u8>)
    with scenarios {
  whole = file_of(small_log)
  contents = concat([each(whole, whole.first_items(size).list(), []), each([], junk)])
  (mode, out) = (each(0o644, 0o444, 0o200, 0), each("out", "link"))
  with_tool(() => {
    write_file("old", file_of(other_log))
    write_file("out", contents)
    main_host().run_function(() => {
      file_details.chmod("out", mode)
      file_details.make_symlink("out", "link")
    })

    (may_read, may_write) = (mode & 0o400 != 0, mode & 0o200 != 0)
    is_kept = contents.starts_with("TPK") or not (may_read or contents.is_empty())
    unpacked = run_command("unpack old -o {out}")
    expect unpacked.exit_code == if is_kept { 4 } else if may_write { 0 } else { 3 }
    expect unpacked.stdout == "" and unpacked.stderr.is_empty() == (unpacked.exit_code == 0)
    expect not unpacked.stderr.contains("--replace")
    expect read_file_bytes("out")
      == if unpacked.exit_code == 0 { other_log.bytes } else { contents[..] }
  })
}

test "unpack reports its other failures before a history at -o" with scenarios {
  with_tool(() => {
    write_file("history", file_of(small_log))
    expect run_command("unpack log -o history") == refused(1, "log: it isn't a history file")
    for line in ["missing -o history", "history -o history", "- -o history --replace"] {
      expect run_command("unpack {line}", input: file_of(other_log)).exit_code == 2
    }

    expect read_file_bytes("history") == file_of(small_log)
  })
}

test "unpack never saves over a history that an add starts meanwhile" with scenarios {
  operation = each(1..=max_file_operations)
  with_reports(() => {
    write_file("old", file_of(other_log))
    (_, added) = sim.pause_at_file_operation(
      operation,
      1m,
      () => run_command("unpack old -o history"),
      _ => run_command("add 2 pass.xml -o history"),
    )

    if operation == max_file_operations { expect added is none }  // So none was left out.
    if added?.exit_code == 0 {
      expect run_command("unpack history").stdout == "test a\nbuild 2 P\n"
    }
  })
}

test "a partial add that found its build is still there after a later one" with scenarios {
  with_suites(() => {
    for line in ["42 net.xml ui.xml", "43 net.xml"] {
      expect run_command("add {line} -o h").stdout.starts_with("Added")
    }

    expect run_command("add 43 net.xml --partial -o h") == printed("Build 43 is already there.")
    expect run_command("add 44 net.xml ui.xml -o h").stdout.starts_with("Added")
    expect run_command("add 43 net.xml --partial -o h") == printed("Build 43 is already there.")
  })
}

test "a log of just a byte-order mark is an empty one" with scenarios {
  with_tool(() => {
    write_file("mark", "\u{feff}")
    expect run_command("pack {each("-", "mark")} -o empty", input: "\u{feff}")
      == reported("0 outcomes of 0 tests in 0 builds take 12 bytes.", "    0      0", 12)
    expect run_command("unpack empty") == CommandResult {}
    expect run_command("pack log -o history").exit_code == 0
    expect_to_keep_history("\u{feff}", "line 1 ")
    expect run_command("unpack empty -o history").exit_code == 4
  })
}
