// What add records, and what it refuses.
import file_details
import server/scenarios { check_all_or_nothing, main_host, read_file, run_command, write_file }
import ../main { other_log, pack_quietly, printed, refused, with_reports, with_tool }
import ../samples { file_of, small_log }

// Recording a build

const retried_report = """
  <testsuites>
    <testsuite name="db">
      <testcase name="lock"><skipped/></testcase>
      <testcase name="copy"><skipped/><failure type="testTimeoutFailure"/></testcase>
      <testcase name="lock"/>
      <testcase name="copy"><error/></testcase>
    </testsuite>
    <testsuite name="net.Dns">
      <testcase name="hangs"/>
      <testcase name="resolves"><failure/></testcase>
      <testcase name="resolves"/>
    </testsuite>
  </testsuites>

  """

test "add starts a history, adds to it, and tells a retry from a rerun" with scenarios {
  with_reports(() => {
    if each(false, true) { write_file("h", "") }
    expect run_command("add 41 java.xml node.xml -o h")
      == printed("Added build 41: 1 passed, 2 failed, 1 skipped, 1 timed out, 0 absent, 5 new.")
    expect run_command("add 42 - -o h", input: retried_report)
      == printed("Added build 42: 2 passed, 1 failed, 0 skipped, 1 timed out, 3 absent, 2 new.")
    expect run_command("add 41 node.xml java.xml -o h") == printed("Build 41 is already there.")
    expect run_command("add 43 java.xml cut.xml -o h")
      == refused(1, "cut.xml: line 1: it's cut short")
    expect run_command("add 41 java.xml node.xml skip.xml -o h")
      == printed("Added build 41: 1 passed, 2 failed, 2 skipped, 1 timed out, 1 absent, 0 new.")
    expect run_command("unpack h") == printed("""
      test net.Dns::resolves
      test net.Dns::hangs
      test net.Dns::a < b é
      test ui::menu::test::opens
      test ui::opens
      build 41 PTFFS
      test db::lock
      test db::copy
      build 42 FP---PT
      build 41 PTFFSS-
      """)
  })
}

test "a report with no testcase is fine beside one that has some" with scenarios {
  with_reports(() => {
    expect run_command("add 1 none.xml -o h") == refused(1, "the reports have no testcase")
    expect read_file("h") is none
    expect run_command("add 1 none.xml pass.xml none.xml -o h").exit_code == 0
  })
}

test "a report may have a DOCTYPE, a CR LF in a name and a testcase inside another" with scenarios {
  report = """
    <!DOCTYPE testsuite SYSTEM "junit.dtd">
    <testsuite name="ui">
    <testcase name="two\r\nlines"><testcase name="inner"><failure/></testcase></testcase>
    </testsuite>

    """

  with_tool(() => {
    write_file("ui.xml", report)
    expect run_command("add 7 ui.xml -o h")
      == printed("Added build 7: 1 passed, 1 failed, 0 skipped, 0 timed out, 0 absent, 2 new.")
    expect run_command("unpack h") == printed("test ui::two lines\ntest ui::inner\nbuild 7 PF")
  })
}

const status_report = """
  <testsuites>
  <testsuite name="net">
  <testcase name="DISABLED_dns" status="notrun"/>
  <testcase name="tls" status="run"/>
  <testcase name="quic" status="Disabled"></testcase>
  <testcase name="ftp" status="SKIPPED"/>
  <testcase name="ssh" status="notrun"><error type="Timeout"/></testcase>
  <testcase name="ntp" status="not skipped"/>
  </testsuite>
  </testsuites>
  """

// The lines of the tests in that report and in menu.xml.
const status_tests = """
  test net::DISABLED_dns
  test net::tls
  test net::quic
  test net::ftp
  test net::ssh
  test net::ntp
  test ui::menu

  """

fn with_statuses(scene: fn()) {
  with_tool(() => {
    write_file("status.xml", status_report)
    write_file("menu.xml", `<testsuite name="ui"><testcase name="menu"/></testsuite>`)
    scene()
  })
}

test "a test whose status says that it didn't run is recorded as skipped" with scenarios {
  with_statuses(() => {
    expect run_command("add 42 status.xml menu.xml -o h")
      == printed("Added build 42: 3 passed, 0 failed, 3 skipped, 1 timed out, 0 absent, 7 new.")
    expect run_command("add 43 status.xml -o h")
      == printed("Added build 43: 2 passed, 0 failed, 3 skipped, 1 timed out, 1 absent, 0 new.")
    expect run_command("unpack h") == printed("{status_tests}build 42 SPSSTPP\nbuild 43 SPSSTP-")
  })
}

test "a failure is recorded even if its text holds ]]>, as Node writes it" with scenarios {
  report = """
    <testsuite name="ui">
    <testcase name="menu"><failure type="testCodeFailure">
    + '&lt;![CDATA[a]]>'
    - 'a'
    </failure></testcase>
    </testsuite>
    """

  with_statuses(() => {
    write_file("h", file_of(status_tests))
    expect run_command("add 44 status.xml - -o h", input: report)
      == printed("Added build 44: 2 passed, 1 failed, 3 skipped, 1 timed out, 0 absent, 0 new.")
    expect run_command("unpack h") == printed("{status_tests}build 44 SPSSTPF")
  })
}

// Partial builds

fn with_suites(scene: fn()) {
  net = `<testsuite name="net"><testcase name="dns"/><testcase name="tls"><failure/></testcase></testsuite>`
  menu = `<testcase name="menu"><error type="Timeout"/></testcase>`
  db = `<testsuite name="db"><testcase name="lock"><skipped/></testcase></testsuite>`
  with_reports(() => {
    write_file(
      "all.xml",
      "<testsuites>{net}<testsuite name='ui'>{menu}<testcase name='old'/></testsuite>{db}</testsuites>",
    )
    write_file(
      "most.xml",
      "<testsuites>{net}<testsuite name='ui'>{menu}</testsuite>{db}</testsuites>",
    )
    write_file(
      "net.xml",
      `<testsuite name="net"><testcase name="dns"><failure/></testcase><testcase name="quic"/></testsuite>`,
    )
    write_file(
      "ui.xml",
      `<testsuite name="ui"><testcase name="old"/><testcase name="menu"/></testsuite>`,
    )
    scene()
  })
}

test "add --partial records the last build's unreported tests as skipped, and only once"
    with scenarios {
  with_suites(() => {
    expect run_command("add 41 all.xml --partial -o h")
      == printed("Added build 41: 2 passed, 1 failed, 1 skipped, 1 timed out, 0 absent, 5 new.")
    expect run_command("add 42 most.xml -o h")
      == printed("Added build 42: 1 passed, 1 failed, 1 skipped, 1 timed out, 1 absent, 0 new.")
    expect run_command("add 43 net.xml --partial -o h")
      == printed("Added build 43: 1 passed, 1 failed, 3 skipped, 0 timed out, 1 absent, 1 new.")
    expect run_command("add 44 ui.xml --partial -o h")
      == printed("Added build 44: 2 passed, 0 failed, 4 skipped, 0 timed out, 0 absent, 0 new.")
    expect run_command("add 9 net.xml -o h")
      == printed("Added build 9: 1 passed, 1 failed, 0 skipped, 0 timed out, 4 absent, 0 new.")
    expect run_command("add 45 ui.xml --partial -o h")
      == printed("Added build 45: 2 passed, 0 failed, 2 skipped, 0 timed out, 2 absent, 0 new.")
    expect run_command("add 46 none.xml --partial -o h")
      == refused(1, "the reports have no testcase")
    for (id, name) in [(41, "all"), (43, "net"), (44, "ui"), (45, "ui")] {
      expect run_command("add {id} {name}.xml --partial -o h")
        == printed("Build {id} is already there.")
    }

    expect run_command("unpack h") == printed("""
      test net::dns
      test net::tls
      test ui::menu
      test ui::old
      test db::lock
      build 41 PFTPS
      build 42 PFT-S
      test net::quic
      build 43 FSS-SP
      build 44 SSPPSS
      build 9 F----P
      build 45 S-PP-S
      """)
  })
}

test "a partial add tells a retry of an earlier build from a rerun" with scenarios {
  earlier = "{status_tests}build 42 SPSSTPP\nbuild 43 SPSSTP-\nbuild 44 SPSSTPF\n"
  with_statuses(() => {
    write_file("h", file_of(earlier))
    write_file("again.xml", `<testsuite name="net"><testcase name="tls"/></testsuite>`)
    expect run_command("add 43 status.xml --partial -o h") == printed("Build 43 is already there.")
    expect run_command("add 43 again.xml --partial -o h")
      == printed("Added build 43: 1 passed, 0 failed, 6 skipped, 0 timed out, 0 absent, 0 new.")
    expect run_command("unpack h") == printed("{earlier}build 43 SPSSSSS")
  })
}

test "a partial add that found its build is still there after a later one" with scenarios {
  with_suites(() => {
    for line in ["42 net.xml ui.xml", "43 net.xml"] {
      expect run_command("add {line} -o h").stdout.starts_with("Added")
    }

    expect run_command("add 43 net.xml --partial -o h") == printed("Build 43 is already there.")
    expect run_command("add 44 net.xml ui.xml -o h").stdout.starts_with("Added")
    expect run_command("add 43 net.xml --partial -o h") == printed("Build 43 is already there.")
  })
}

test "only add takes --partial, and its help describes it" with scenarios {
  with_tool(() => {
    expect run_command("pack log -o history").exit_code == 0
    wrong =
      run_command("{each("pack log -o history", "unpack history", "costs history")} --partial")
    expect wrong.exit_code == 2 and wrong.stdout == ""
    expect run_command("add --help").stdout
      .lines()
      .any(line => line.contains("--partial") and line.contains("skipped"))
  })
}

// Failures

// Each of these has the later faults too.
test "add reports the first failure that applies, and changes nothing" with scenarios {
  bad_id = "an ID has to be UTF-8, and can't be empty or hold a space or a line ending"
  with_reports(() => {
    main_host().run_function(() => file_details.make_symlink("loop", "loop"))
    for id in ["''", "'4 2'", "'4\n2'", "'42\r'"] {
      expect run_command("add {id} cut.xml -o other") == refused(2, bad_id)
    }

    expect run_command("add 1 cut.xml - - -o other")
      == refused(2, "standard input can be only one of the reports")
    expect run_command("add 1 cut.xml loop ./other -o other")
      == refused(2, "the output would replace the input")
    expect run_command("add 1 none.xml missing cut.xml -o other")
      == refused(2, `"missing": no such file or folder`)
    expect run_command("add 1 none.xml cut.xml missing loop -o other")
      == refused(1, "cut.xml: line 1: it's cut short")
    expect run_command("add 1 - cut.xml -o other", input: "<html/>")
      == refused(1, "standard input: its root is html, and not testsuites or testsuite")
    expect run_command("add 1 none.xml -o other") == refused(1, "the reports have no testcase")
    expect run_command("add 2 skip.xml -o other") == refused(4, "other: it isn't a history file")
    expect run_command("add 2 skip.xml -o missing/h")
      == refused(3, `"missing/h": no such file or folder`)
    for line in ["1 -o other", "1 pass.xml", "1 pass.xml -o other --replace", "1 loop -o other"] {
      wrong = run_command("add {line}")
      expect wrong.exit_code == 2 and wrong.stdout == ""
    }

    expect read_file("other") == other_log
  })
}

test "add keeps a history that's damaged, or that it can't read" with scenarios {
  (mode, message) = each(
    (0o644, "history: it's damaged or cut short: its checksum is wrong"),
    (0o200, `"history": access is denied`),
  )

  with_reports(() => {
    write_file("history", "TPK\u{1}")
    main_host().run_function(() => file_details.chmod("history", mode))
    expect run_command("add 1 pass.xml -o history") == refused(4, message)
    expect read_file("history") == "TPK\u{1}"
  })
}

test "an add to a history that may not be written fails with 3 only if it has something to save"
    with scenarios {
  with_reports(() => {
    expect pack_quietly(other_log).exit_code == 0
    for name in ["history", "other"] {
      main_host().run_function(() => file_details.chmod("./{name}", 0o444))
    }

    expect run_command("add 1 pass.xml -o history") == printed("Build 1 is already there.")
    expect run_command("add 2 pass.xml -o history") == refused(3, `"history": access is denied`)
    expect run_command("add 1 pass.xml -o other") == refused(4, "other: it isn't a history file")
    expect run_command("unpack history").stdout == other_log
  })
}

test "an add whose file doesn't reach the disk prints nothing, and leaves the history"
    with scenarios {
  is_full = each(false, true)
  with_reports(() => {
    expect pack_quietly(other_log).exit_code == 0
    main_host()
      .edit_disk(disk => if is_full { disk.free_bytes = 0 } else { disk.failing_syncs = 1 })
    failed = run_command("add 2 pass.xml -o history")
    expect failed.exit_code == 3 and failed.stdout == ""
    expect run_command("unpack history").stdout == other_log
    expect run_command("add 1 pass.xml -o history") == printed("Build 1 is already there.")
  })
}

test "whatever fails, an add leaves the old history or the new one, and a retry finishes it"
    with scenarios {
  with_reports(() => {
    if each(false, true) { expect pack_quietly(small_log).exit_code == 0 }
    check_all_or_nothing("add 11 java.xml -o history", reads: ["unpack history"])
  })
}
