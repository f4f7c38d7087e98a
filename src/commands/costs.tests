// The list of costliest tests, which pack prints too.
import server/scenarios { read_file_bytes, run_command }
import ../main { refused, with_tool }

test "pack lists the costliest tests, and costs lists them again from the file" with scenarios {
  with_tool(() => {
    packed = run_command("pack log -o history -n 1")
    size = (read_file_bytes("history") else []).size
    expect packed.stdout.starts_with("10 outcomes of 4 tests in 5 builds take {size} bytes.\n")
    expect packed.stdout.ends_with("companion\n    4        3  net/dns  -\n")
    expect run_command("costs history --top 1") == packed
    expect run_command("costs log") == refused(1, "log: it isn't a history file")
  })
}
