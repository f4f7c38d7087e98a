// What pack reads, and which files it replaces.
import file_details
import server/scenarios {
  CommandResult, check_all_or_nothing, main_host, read_file, read_file_bytes, run_command,
  write_file,
}
import ../main { other_log, pack_quietly, refused, with_tool }
import ../samples { Fork, first_line_not_in, small_log }

// The report of a pack whose tests are all steady.
fn reported(summary: Str, steady_row: Str, other_bytes: Int) -> CommandResult {
  CommandResult {
    stdout: """
      {summary}

      bytes  tests  stored
      {steady_row}  steady, as runs
          0      0  coded from their own past
          0      0  coded with a companion
         {other_bytes}         names, first outcomes and framing

      """,
  }
}

// Expects a pack over `history` to be refused for this reason, and to change nothing.
fn expect_to_keep_history(input: Str, reason: Str) {
  before = read_file_bytes("history")
  packed = run_command("pack - -o history", input: input)
  expect packed.exit_code == 4 and packed.stdout == ""
  expect packed.stderr.contains(reason) and packed.stderr.contains("--replace")
  expect read_file_bytes("history") == before
}

// Reading a log

test "CR LF and a missing last line ending come back as LF" with scenarios {
  with_tool(() => {
    expect run_command("pack - -o history", input: "test a\r\nbuild 1 P").exit_code == 0
    expect run_command("unpack history").stdout == other_log
  })
}

test "a byte-order mark, and a space after a build with no tests, are dropped" with scenarios {
  with_tool(() => {
    expect run_command("pack - -o history", input: "\u{feff}build 1 \r\ntest a \n").exit_code == 0
    expect run_command("unpack history").stdout == "build 1\ntest a \n"
  })
}

test "a log of just a byte-order mark is an empty one" with scenarios {
  with_tool(() => {
    write_file("mark", "\u{feff}")
    expect run_command("pack {each("-", "mark")} -o empty", input: "\u{feff}")
      == reported("0 outcomes of 0 tests in 0 builds take 12 bytes.", "    0      0", 12)
    expect run_command("unpack empty") == CommandResult {}
    expect run_command("pack log -o history").exit_code == 0
    expect_to_keep_history("\u{feff}", "line 1 ")
    expect run_command("unpack empty -o history").exit_code == 4
  })
}

test "a pack that fails has a message and an exit code, and changes no file" with scenarios {
  with_tool(() => {
    expect run_command("pack - -o other", input: "test a\nbuild 1 X\n")
      == refused(1, "standard input: line 2: the outcome of a isn't P, F, S, T or -")
    expect run_command("pack - -o other", input: "test a\ntest b\nbuild 1 P")
      == refused(1, "standard input: line 3: expected 2 outcomes, one for each test, but found 1")
    expect run_command("pack - -o other", input: "a,1,pass\n")
      == refused(1, "standard input: line 1: expected `test NAME` or `build ID OUTCOMES`")
    expect run_command("pack - -o other", input: "test a\ntest a\n")
      == refused(1, "standard input: line 2: there's already a test of this name")
    expect run_command("pack - -o other --replace", input: "test a\nbuild 1 P\ntest b\nbuild 2 P\n")
      == refused(1, "standard input: line 4: expected 2 outcomes, one for each test, but found 1")
    expect run_command("pack missing -o other") == refused(2, `"missing": no such file or folder`)
    expect run_command("pack other -o other") == refused(2, "the output would replace the input")
    expect run_command("pack other -o other --replace")
      == refused(2, "the output would replace the input")
    expect run_command("pack log").exit_code == 2
    expect run_command("pack log -o missing/history").exit_code == 3
    expect read_file("other") == other_log
  })
}

// Replacing a file

test "a history grows from an empty file, and loses builds only with --replace" with scenarios {
  two_builds = "test net/dns\nbuild 41 P\ntest ui/menu\nbuild 42 FS\n"
  three_builds = two_builds + "test db/lock\nbuild 43 PT-\n"
  with_tool(() => {
    write_file("history", "")
    expect pack_quietly(two_builds)
      == reported("3 outcomes of 2 tests in 2 builds take 43 bytes.", "    3      2", 40)
    expect pack_quietly("") == refused(
      4,
      "history: the new log changes or lacks line 1 of its log. To save over it anyway, give --replace",
    )

    grown = reported("6 outcomes of 3 tests in 3 builds take 58 bytes.", "    6      3", 52)
    expect pack_quietly("\u{feff}" + three_builds.replace("\n", "\r\n")) == grown
    expect pack_quietly(three_builds) == grown
    expect_to_keep_history(two_builds + "build 44 PP\n", "line 5 ")
    expect_to_keep_history(three_builds.replace("FS", "F-") + "build 44 PPP\n", "line 4 ")
    expect run_command("unpack history") == CommandResult { stdout: three_builds }
    expect pack_quietly("test net/dns\nbuild 41 F\n", "--replace")
      == reported("1 outcome of 1 test in 1 build take 28 bytes.", "    1      1", 27)
    expect run_command("unpack history").stdout == "test net/dns\nbuild 41 F\n"
  })
}

test "a history is replaced by just the logs that begin with its lines" (fork: Fork)
    with scenarios {
  (earlier, later) = fork.logs()
  with_tool(() => {
    expect run_command("pack - -o history", input: earlier).exit_code == 0
    if first_line_not_in(earlier, later) is some(number) {
      expect_to_keep_history(later, "line {number} ")
    } else {
      expect run_command("pack - -o history", input: later).exit_code == 0
      expect run_command("unpack history").stdout == later
    }
  })
}

test "the empty log from a command that failed doesn't wipe a history" with scenarios {
  with_tool(() => {
    expect run_command("pack log -o history").exit_code == 0
    expect run_command("pack - -o history", input: "").exit_code == 4
    expect run_command("unpack history").stdout == small_log
  })
}

test "a file that isn't a readable history is replaced only with --replace" with scenarios {
  (contents, mode, reason) = each(
    ("build 7\n", 0o644, "it isn't a history file"),
    ("TPK\u{2} from a later testpack", 0o644, "a version of the format"),
    ("TPK\u{1}", 0o644, "damaged or cut short"),
    ("TPK\u{1}", 0o200, "access is denied"),
  )

  with_tool(() => {
    write_file("history", contents)
    main_host().run_function(() => file_details.chmod("history", mode))
    expect_to_keep_history(small_log, reason)
    expect pack_quietly(small_log, "--replace").exit_code == 0
    main_host().run_function(() => file_details.chmod("history", 0o644))
    expect run_command("unpack history").stdout == small_log
  })
}

test "a file that unpack refuses is kept, for the same reason" (at: u8, mask: u8, junk: List<u8>)
    with scenarios {
  with_tool(() => {
    expect run_command("pack log -o history").exit_code == 0
    var file = read_file_bytes("history") else panic("it was just saved")
    position = Int(at) % file.size
    match each(0..4) {
      0 => file[position] ^= max(mask, 1)
      1 => file.truncate(max(position, 1))
      2 => file.extend(junk + [mask])
      else => file = junk + [mask]
    }

    write_file("history", file)
    message = run_command("unpack history").stderr
    reason = message.strip_prefix("testpack: history: ") else panic("it's damaged")
    expect_to_keep_history(small_log, reason.trim())
  })
}

test "a history that may not be written is refused with 4 if it would lose a line" with scenarios {
  with_tool(() => {
    expect pack_quietly(other_log).exit_code == 0
    main_host().run_function(() => file_details.chmod("history", 0o444))
    expect pack_quietly(other_log) == refused(3, `"history": access is denied`)
    expect pack_quietly("", "--replace") == refused(3, `"history": access is denied`)
    expect_to_keep_history("test a\n", "line 2 ")
    main_host().run_function(() => file_details.chmod("history", 0))
    expect_to_keep_history(other_log, "access is denied")
  })
}

test "whatever fails, the history file is the old one or the new one" with scenarios {
  (old_log, flag) = each(("build 7\n", ""), (other_log, " --replace"))
  with_tool(() => {
    expect run_command("pack - -o history", input: old_log).exit_code == 0
    check_all_or_nothing("pack log -o history{flag}", reads: ["unpack history"])
  })
}
