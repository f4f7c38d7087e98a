// Packs and adds whose link or folder is moved while they run.
import file_details
import io
import sim
import server/scenarios { main_host, read_file_bytes }
import ../archive
import ../main { max_file_operations, other_log, with_tool }
import ../samples { file_of, to_text }
import ./save { Save }

// Something that a user does on the way to a history. `out` is the path that a command is given,
// and `link` is where the link h leads at first. `before` and `after` are the files that `out`
// leads to before the move and after it, by the names that they have in the end.
table Move           | out: Str   | link: Path  | before: Str   | after: Str {
  link_to_nothing    | "h"        | "data/old"  | "data/old"    | "data/free"
  link_to_history    | "h"        | "data/old"  | "data/old"    | "spare/old"
  link_from_nothing  | "h"        | "data/free" | "data/free"   | "spare/old"
  link_from_folder   | "h"        | "data"      | "data"        | "spare/old"
  link_on_the_way    | "h/old"    | "data"      | "data/old"    | "spare/old"
  folder_away        | "data/old" | "data"      | "archive/old" | "data/old"
  folder_for_empty   | "data/old" | "data"      | "archive/old" | "data/old"
  folder_for_another | "h"        | "data/old"  | "archive/old" | "data/old"
}

fn Move.make(self) {
  main_host().run_function(() => match self {
    :link_to_nothing => point_link("data/free")
    :link_to_history | :link_from_nothing | :link_from_folder => point_link("spare/old")
    :link_on_the_way => point_link("spare")
    :folder_away | :folder_for_empty | :folder_for_another => {
      io.rename("data", "archive")
      if self == :folder_for_empty { io.make_folders("data") }
      if self == :folder_for_another { io.rename("spare", "data") }
    }
  })
}

fn point_link(target: Path) {
  io.remove("h")
  file_details.make_symlink(target, "h")
}

const spare_log = "test a\nbuild 7 F\n"

// The log of each history that this move leaves, if no command runs.
fn Move.logs(self) -> Map<Text, Text> {
  first = if @before == "archive/old" { "archive/old" } else { "data/old" }
  spare = if self == :folder_for_another { "data/old" } else { "spare/old" }
  Map.of_pairs([("{first}", "{other_log}"), ("{spare}", "{spare_log}")])
}

// The log of each history that any move or command could leave.
fn saved_logs() -> Map<Text, Text> {
  var logs = Map<Text, Text>()
  for path in ["data/old", "data/free", "spare/old", "archive/old"] {
    if read_file_bytes(path) is some(file) { logs[path] = to_text(archive.decode(file).history) }
  }

  logs
}

test "whenever its link or folder moves, a save acts on one history by the usual rules, or on none"
    with scenarios {
  set_time_limit(120s)
  (move, operation) = (each(Move.all), each(1..=max_file_operations))
  save = Save {
    out: move.out,
    command: each(
      :add("1", "a", false),
      :add("2", "a", false),
      :pack("test a\nbuild 1 P\nbuild 2 F\n", false),
      :pack("test b\n", false),
    ),
  }

  with_tool(() => {
    main_host().run_function(() => {
      io.make_folders("data")
      io.make_folders("spare")
      io.save("data/old", file_of(other_log))
      io.save("spare/old", file_of(spare_log))
      point_link(move.link)
    })

    (saved, moved) = sim.pause_at_file_operation(operation, 1m, () => save.run(), _ => move.make())
    if moved is none { return }
    expect operation < max_file_operations  // So no operation was left out.
    (logs, untouched) = (saved_logs(), move.logs())
    expect (saved.exit_code == 3 and logs == untouched) or [move.before, move.after].any(place => {
      var expected = copy untouched
      (exit_code, text) = save.outcome(untouched.get(place) else "")
      expected[place] = text
      saved.exit_code == exit_code and logs == expected
    })
  })
}
