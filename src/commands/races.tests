// Commands that run at the same time, and may be killed.
import file_details
import tasks
import server/scenarios { CommandResult, check_concurrent, main_host, run_command, write_file }
import ../main { other_log, pack_quietly, with_reports, with_tool }
import ../samples { small_log }
import ./save { Save }

// Two commands, with the second run at each step of the first

test "two commands at once act as if one ran after the other" with scenarios {
  second = each("pack other -o history --replace", "unpack history")
  with_tool(() => {
    expect run_command("pack - -o history", input: "test first\n").exit_code == 0
    check_concurrent("pack log -o history --replace", second)
  })
}

test "of two jobs that add a build at once, one is refused" with scenarios {
  with_tool(() => {
    expect run_command("pack other -o history").exit_code == 0
    write_file("first", other_log + "build 2 P\n")
    write_file("second", other_log + "build 3 F\n")
    check_concurrent("pack first -o history", "pack second -o history")
  })
}

test "an add and another command at once act as if one ran after the other" with scenarios {
  set_time_limit(120s)
  second = each("add 2 pass.xml", "add 2 skip.xml", "add 3 pass.xml", "pack longer")
  with_reports(() => {
    if each(false, true) { expect pack_quietly(other_log).exit_code == 0 }
    write_file("longer", other_log + "build 4 F\n")
    check_concurrent("add 2 pass.xml -o history", "{second} -o history")
  })
}

// Several saves, in any order of their steps

// Saves are drawn from these few values, so that two often overlap, or are the same.
data DrawnPack { outcomes: Outcomes, replaces: Bool, uses_link: Bool }
data DrawnAdd { is_rerun: Bool, is_new_test: Bool, is_partial: Bool, uses_link: Bool }
type Outcomes = List<Bool> where it.size <= 2

fn DrawnPack.save(self) -> Save {
  builds = @outcomes.map(passed => "build 1 {if passed { "P" } else { "F" }}\n")
  Save { out: path_to_history(@uses_link), command: :pack("test a\n" + builds.join(""), @replaces) }
}

fn DrawnAdd.save(self) -> Save {
  (id, name) = (if @is_rerun { "1" } else { "2" }, if @is_new_test { "b" } else { "a" })
  Save { out: path_to_history(@uses_link), command: :add(id, name, @is_partial) }
}

fn path_to_history(uses_link: Bool) -> Str {
  if uses_link { "link" } else { "history" }
}

fn pack_of(log: Str) -> Save { Save { out: "history", command: :pack(log, false) } }

// The history begins with the log `start`. If that's empty so is the file, and if it's none there's
// no file.
fn with_linked_history(start: Str?, scene: fn()) {
  with_tool(() => {
    main_host().run_function(() => file_details.make_symlink("history", "link"))
    if start is some(text) {
      write_file("history", "")
      if not text.is_empty() { expect pack_quietly(text).exit_code == 0 }
    }

    scene()
  })
}

// Whether running the saves one at a time, in some order, gives these results and takes the log
// from `start` to `end`. Just the adds that make it grow may say that they did.
fn explains(runs: [(Save, CommandResult)], start: Str, end: Str) -> Bool {
  if runs.is_empty() { return start == end }
  for index, (save, result) in runs {
    (exit_code, log) = save.outcome(start)
    has_added = save.command is :add(_, _, _) and log != start
    if result.exit_code == exit_code
        and result.stdout.starts_with("Added") == has_added
        and explains(runs[..index].list() + runs[index + 1..].list(), log, end) {
      return true
    }
  }

  false
}

fn expect_to_take_turns(saves: [Save], start: Str?) {
  with_linked_history(start, () => {
    runs = simulate(only: [], () => tasks.map(saves, save => (save, save.run())))
    for (_, result) in runs { expect result.stdout.is_empty() == (result.exit_code != 0) }
    expect explains(runs, start else "", run_command("unpack history").stdout)
  })
}

test "any three packs at once act as if they took turns" (a: DrawnPack, b: DrawnPack, c: DrawnPack)
    with scenarios {
  expect_to_take_turns([a.save(), b.save(), c.save()], each(none, some(""), some("test a\n")))
}

test "no add is refused, lost or recorded twice, among other adds and a pack" (
  a: DrawnAdd,
  b: DrawnAdd,
  c: DrawnAdd,
) with scenarios {
  saves = [a.save(), b.save(), c.save(), pack_of(other_log + "build 3 F\n")]
  expect_to_take_turns(saves, each(none, some(other_log)))
}

// Saves that are killed

test "a pack that's killed holds up no other, and costs none its build" with scenarios {
  logs: List<Text> = [other_log + "build 2 P\n", other_log + "build 3 F\n"]
  with_tool(() => {
    expect pack_quietly(other_log).exit_code == 0
    codes = simulate(only: [:crash], () => tasks.map(logs, text => pack_quietly(text).exit_code))
    saved = run_command("unpack history").stdout
    expect saved == other_log or logs.has(saved)
    for index, code in codes { expect code != 0 or saved == logs[index] }
    expect pack_quietly(saved + "build 4 T\n").exit_code == 0
  })
}

test "an add that's killed loses nothing, and its retry records the build just once" (
  a: DrawnAdd,
  b: DrawnAdd,
) with scenarios {
  // If just one were partial, whether they're alike would depend on which came first.
  adds: List<Save> = [a.save(), DrawnAdd { ..b, is_partial: a.is_partial }.save()]
  saves = adds + [pack_of(small_log)]
  with_linked_history(small_log, () => {
    results = simulate(only: [:crash], () => tasks.map(saves, save => save.run()))
    expect run_command("unpack history").stdout.starts_with(small_log)
    for index, save in adds {
      retried = save.run()
      expect retried.exit_code == 0
      if results[index].exit_code == 0 { expect retried.stdout.ends_with("already there.\n") }
    }

    added = run_command("unpack history").stdout.strip_prefix(small_log) else panic("it was kept")
    expect added.count("build ") == if adds[0].command == adds[1].command { 1 } else { 2 }
  })
}
