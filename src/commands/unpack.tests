// What unpack restores, and which files it replaces.
import codec
import file_details
import sim
import server/scenarios {
  CommandResult, main_host, read_file, read_file_bytes, run_command, write_file,
}
import ../main { max_file_operations, other_log, refused, with_reports, with_tool }
import ../samples { Step, file_of, log_of, small_log }

// Restoring a log

test "unpack restores what pack was given" (steps: List<Step>) with scenarios {
  with_tool(() => {
    expect run_command("pack - -o history", input: log_of(steps)).exit_code == 0
    expect run_command("unpack history") == CommandResult { stdout: log_of(steps) }
  })
}

test "unpack -o saves the log that was packed from a file" with scenarios {
  with_tool(() => {
    expect run_command("pack log -o history").exit_code == 0
    expect run_command("unpack history -o restored") == CommandResult {}
    expect read_file("restored") == small_log
  })
}

test "an unpack that fails has a message and an exit code, and changes no file" with scenarios {
  with_tool(() => {
    expect run_command("unpack missing") == refused(2, `"missing": no such file or folder`)
    expect run_command("unpack log -o other") == refused(1, "log: it isn't a history file")
    expect run_command("unpack other -o other") == refused(2, "the output would replace the input")
    expect read_file("other") == other_log
  })
}

test "a forged file is refused if its log would be, as when a build's ID is a space"
    with scenarios {
  with_tool(() => {
    file = codec.from_hex("54504b010b090100200a0100a8c78000002f08f9f5") else panic("it's hex")
    write_file("forged", file)
    expect run_command("{each("unpack", "costs")} forged")
      == refused(1, "forged: it's damaged: its checksum is right, but its contents are impossible")
  })
}

// Replacing a file

test "unpack doesn't save over another history" with scenarios {
  with_tool(() => {
    expect run_command("pack log -o history").exit_code == 0
    expect run_command("pack other -o old").exit_code == 0
    expect run_command("unpack old -o history")
      == refused(4, "history: it's a history file, which unpack never saves over")
    expect run_command("unpack history").stdout == small_log
  })
}

test "unpack replaces just the files that it can see aren't histories" (size: u8, junk: List<u8>)
    with scenarios {
  whole = file_of(small_log)
  contents = concat([each(whole, whole.first_items(size).list(), []), each([], junk)])
  (mode, out) = (each(0o644, 0o444, 0o200, 0), each("out", "link"))
  with_tool(() => {
    write_file("old", file_of(other_log))
    write_file("out", contents)
    main_host().run_function(() => {
      file_details.chmod("out", mode)
      file_details.make_symlink("out", "link")
    })

    (may_read, may_write) = (mode & 0o400 != 0, mode & 0o200 != 0)
    is_kept = contents.starts_with("TPK") or not (may_read or contents.is_empty())
    unpacked = run_command("unpack old -o {out}")
    expect unpacked.exit_code == if is_kept { 4 } else if may_write { 0 } else { 3 }
    expect unpacked.stdout == "" and unpacked.stderr.is_empty() == (unpacked.exit_code == 0)
    expect not unpacked.stderr.contains("--replace")
    expect read_file_bytes("out")
      == if unpacked.exit_code == 0 { other_log.bytes } else { contents[..] }
  })
}

test "unpack reports its other failures before a history at -o" with scenarios {
  with_tool(() => {
    write_file("history", file_of(small_log))
    expect run_command("unpack log -o history") == refused(1, "log: it isn't a history file")
    for line in ["missing -o history", "history -o history", "- -o history --replace"] {
      expect run_command("unpack {line}", input: file_of(other_log)).exit_code == 2
    }

    expect read_file_bytes("history") == file_of(small_log)
  })
}

test "unpack never saves over a history that an add starts meanwhile" with scenarios {
  operation = each(1..=max_file_operations)
  with_reports(() => {
    write_file("old", file_of(other_log))
    (_, added) = sim.pause_at_file_operation(
      operation,
      1m,
      () => run_command("unpack old -o history"),
      _ => run_command("add 2 pass.xml -o history"),
    )

    if operation == max_file_operations { expect added is none }  // So none was left out.
    if added?.exit_code == 0 {
      expect run_command("unpack history").stdout == "test a\nbuild 2 P\n"
    }
  })
}
