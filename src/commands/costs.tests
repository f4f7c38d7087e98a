// The list of costliest tests, which pack prints too.
import server/scenarios { CommandResult, read_file, read_file_bytes, run_command, write_file }
import ../main { refused, with_tool }

test "pack lists the costliest tests, and costs lists them again from the file" with scenarios {
  with_tool(() => {
    packed = run_command("pack log -o history -n 1")
    size = (read_file_bytes("history") else []).size
    expect packed.stdout.starts_with("10 outcomes of 4 tests in 5 builds take {size} bytes.\n")
    expect packed.stdout.ends_with("companion\n    4        3  net/dns  -\n")
    expect run_command("costs history --top 1") == packed
    expect run_command("costs log") == refused(1, "log: it isn't a history file")
  })
}

// The letters of 80 builds. db/lock fails just when db/copy times out, and net/dns comes late.
const paired_builds = """
  PPP PPP PPP PPP PPP PPP FTP PPP PPP PPP PPP FTP PPP FTP PPP PPP FTP FTP FTP PPP
  PPP FTP PPP FTP PPP FTP FTP PPP FTP FTS PPS PPS FTS PPS PPP PPP FTP PPP PPP PPP
  PPP FTP FTP FTP FTP FTP FTP PPP FTP PPP FTP FTP PPP PPP FTP PPP PPP FTP PPP FTP
  PPPP PPPP FTPP PPPP FTPP PPPP FTPP FTPP FTPP PPPP
  FTPP PPPP PPPP PPPP FTPP FTPP PPPP PPPP FTPP PPPP
  """

fn paired_log() -> Text {
  var text = "test db/lock\ntest db/copy\ntest ui/menu\n"
  for index, letters in paired_builds.words().list() {
    if index == 60 { text.add("test net/dns\n") }
    text.add("build {index + 1} {letters}\n")
  }

  text
}

test "a companion is listed, and the restored log packs to the same totals" with scenarios {
  totals = """
    260 outcomes of 4 tests in 80 builds take 194 bytes.

    bytes  tests  stored
        5      2  steady, as runs
       14      1  coded from their own past
        6      1  coded with a companion
      169         names, first outcomes and framing

    """

  top_two = """

    bytes  changes  test     companion
       14       44  db/copy  -
        6       44  db/lock  db/copy

    """

  others = "    4        2  ui/menu  -\n    1        0  net/dns  -\n"
  with_tool(() => {
    write_file("outcomes.log", paired_log())
    write_file("restored.log", "an old file\n")
    expect run_command("pack outcomes.log -o h")
      == CommandResult { stdout: totals + top_two + others }
    expect run_command("costs h -n 2") == CommandResult { stdout: totals + top_two }
    expect run_command("unpack h -o restored.log") == CommandResult {}
    expect read_file("restored.log") == paired_log()
    expect run_command("pack restored.log -o h --top 0") == CommandResult { stdout: totals }
  })
}
