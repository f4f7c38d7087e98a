// A pack or an add, which can be run, or worked out on a log's text by the rules.
import server/scenarios { CommandResult, run_command }
import ../plain/addition as plain
import ../samples { report_of }

// `out` is the path that it's given. An add has one result, which is that the named test passed.
pub data Save { out: Text, command: Command }

pub type Command = pack(log: Text, replaces: Bool) | add(id: Text, name: Text, is_partial: Bool)

pub fn Save.run(self) -> CommandResult {
  match @command {
    :pack(log, replaces) =>
      run_command("pack - -o {@out}{if replaces { " --replace" } else { "" }}", input: log)
    :add(id, name, is_partial) => run_command(
      "add {id} - -o {@out}{if is_partial { " --partial" } else { "" }}",
      input: report_of([(name, "P")]),
    )
  }
}

// The exit code and the new log, if it runs by itself on a history with this log.
pub fn Save.outcome(self, saved: Str) -> (Int, Text) {
  match @command {
    :pack(log, replaces) => if replaces or log.starts_with(saved) {
      (0, "{log}")
    } else {
      (4, "{saved}")
    }
    :add(id, name, is_partial) =>
      (0, plain.with_build(saved, id, [(name, "P")], is_partial) else "{saved}")
  }
}
