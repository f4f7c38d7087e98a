// Runs the real main on a simulated machine, for the tests in commands/. Those have a file for each
// command, one for commands that run at once, and one for links and folders that move.
import server/scenarios { CommandResult, run_command, write_file }
import ./samples { report_of, small_log }

pub const other_log = "test a\nbuild 1 P\n"
pub const max_file_operations = 30  // No command makes this many.

pub fn with_tool(scene: fn()) {
  scenarios.run(main, autostart: false, files: [("log", small_log), ("other", other_log)], scene)
}

const java_report = """
  <?xml version="1.0" encoding="UTF-8"?>
  <testsuite name="net.Dns" tests="99">
    <properties><property name="os" value="linux"/></properties>
    <testcase classname="net.Dns" name="resolves"><flakyFailure type="java.io.IOException"/><system-out><![CDATA[<testcase name="no"/>]]></system-out></testcase>
    <testcase classname="net.Dns" name="hangs"><error type="org.junit.runners.model.TestTimedOutException"/></testcase>
    <testcase classname="net.Dns" name="a &lt; b&#10;é"><failure type="AssertionError" message="timeout was 5"/></testcase>
  </testsuite>

  """

const node_report = """
  <testsuites name="all">
    <testsuite name="ui"><testsuite name="menu">
      <testcase classname="test" name="opens"><failure message="\u{1b}[31mred&#27;[0m"/></testcase>
    </testsuite>
    <testcase classname="" name="opens"><skipped/></testcase></testsuite>
    <!-- tests 2 -->
  </testsuites>

  """

pub fn with_reports(scene: fn()) {
  with_tool(() => {
    write_file("java.xml", java_report)
    write_file("node.xml", node_report)
    write_file(
      "skip.xml",
      `<testsuite name="db"><testcase name="lock"><skipped/></testcase></testsuite>`,
    )
    write_file("cut.xml", `<testsuite name="db"><testcase name="extra"/>`)
    write_file("none.xml", `<testsuites><testsuite name="db" tests="3"/></testsuites>`)
    write_file("pass.xml", report_of([("a", "P")]))
    scene()
  })
}

pub fn refused(exit_code: u8, message: Str) -> CommandResult {
  CommandResult { exit_code, stderr: "testpack: {message}\n" }
}

pub fn printed(line: Str) -> CommandResult { CommandResult { stdout: "{line}\n" } }

pub fn pack_quietly(input: Str, flag: Str = "") -> CommandResult {
  run_command("pack - -o history --top 0 {flag}".trim_end(), input: input)
}
