// Commands that run at the same time, and may be killed.
import file_details
import tasks
import server/scenarios { CommandResult, check_concurrent, main_host, run_command, write_file }
import ../main { other_log, pack_quietly, with_reports, with_tool }
import ../plain/addition as plain
import ../samples { report_of, small_log }

test "two commands at once act as if one ran after the other" with scenarios {
  second = each("pack other -o history --replace", "unpack history")
  with_tool(() => {
    expect run_command("pack - -o history", input: "test first\n").exit_code == 0
    check_concurrent("pack log -o history --replace", second)
  })
}

test "of two jobs that add a build at once, one is refused" with scenarios {
  with_tool(() => {
    expect run_command("pack other -o history").exit_code == 0
    write_file("first", other_log + "build 2 P\n")
    write_file("second", other_log + "build 3 F\n")
    check_concurrent("pack first -o history", "pack second -o history")
  })
}

test "an add and another command at once act as if one ran after the other" with scenarios {
  set_time_limit(120s)
  second = each("add 2 pass.xml", "add 2 skip.xml", "add 3 pass.xml", "pack longer")
  with_reports(() => {
    if each(false, true) { expect pack_quietly(other_log).exit_code == 0 }
    write_file("longer", other_log + "build 4 F\n")
    check_concurrent("add 2 pass.xml -o history", "{second} -o history")
  })
}

// A pack of one test's outcomes, which may name the history by a link to it.
data Job { outcomes: Outcomes, replaces: Bool, uses_link: Bool }
type Outcomes = List<Bool> where it.size <= 2

fn Job.log(self) -> Text {
  "test a\n" + @outcomes.map(passed => "build 1 {if passed { "P" } else { "F" }}\n").join("")
}

// Whether running the jobs one at a time, in this order, gives these exit codes and this log.
fn explains(order: [Int], jobs: [Job], start: Str, codes: [Int], end: Str) -> Bool {
  var saved = "{start}"
  for index in order {
    job = jobs[index]
    is_saved = job.replaces or job.log().starts_with(saved)
    if codes[index] != if is_saved { 0 } else { 4 } { return false }
    if is_saved { saved = job.log() }
  }

  saved == end
}

fn expect_to_take_turns(jobs: [Job], start: Text?) {
  with_tool(() => {
    main_host().run_function(() => file_details.make_symlink("history", "link"))
    if start is some(text) {
      write_file("history", "")
      if not text.is_empty() { expect pack_quietly(text).exit_code == 0 }
    }

    results = simulate(only: [], () => tasks.map(jobs, job => {
      out = if job.uses_link { "link" } else { "history" }
      run_command("pack - -o {out}{if job.replaces { " --replace" } else { "" }}", input: job.log())
    }))

    for packed in results { expect packed.stdout.is_empty() == (packed.exit_code != 0) }
    (codes, end) = (results.map(packed => packed.exit_code), run_command("unpack history").stdout)
    orders = [[0, 1, 2], [0, 2, 1], [1, 0, 2], [1, 2, 0], [2, 0, 1], [2, 1, 0]]
    expect orders.any(order => explains(order, jobs, start else "", codes, end))
  })
}

test "any three packs at once act as if they took turns" (a: Job, b: Job, c: Job) with scenarios {
  expect_to_take_turns([a, b, c], each(none, some(""), some("test a\n")))
}

test "a pack that's killed holds up no other, and costs none its build" with scenarios {
  logs: List<Text> = [other_log + "build 2 P\n", other_log + "build 3 F\n"]
  with_tool(() => {
    expect pack_quietly(other_log).exit_code == 0
    codes = simulate(only: [:crash], () => tasks.map(logs, text => pack_quietly(text).exit_code))
    saved = run_command("unpack history").stdout
    expect saved == other_log or logs.has(saved)
    for index, code in codes { expect code != 0 or saved == logs[index] }
    expect pack_quietly(saved + "build 4 T\n").exit_code == 0
  })
}

// An add of one result. There are few of them, so two are often the same.
data Run { is_rerun: Bool, is_new_test: Bool, uses_link: Bool, is_partial: Bool }

fn Run.id(self) -> Str {
  if @is_rerun { "1" } else { "2" }
}

fn Run.results(self) -> List<(Text, Text)> {
  [(if @is_new_test { "b" } else { "a" }, "P")]
}

fn Run.start(self) -> CommandResult {
  out = if @uses_link { "link" } else { "history" }
  flag = if @is_partial { " --partial" } else { "" }
  run_command("add {@id()} - -o {out}{flag}", input: report_of(@results()))
}

// Starts these adds, and last a pack of this log, all at once.
fn race(runs: [Run], packed: Str) -> List<CommandResult> {
  tasks.map(List.filled_by(runs.size + 1, index => index), index => {
    if runs.get(index) is some(run) { run.start() } else { pack_quietly(packed) }
  })
}

test "no add is refused, lost or recorded twice, among other adds and a pack" (
  a: Run,
  b: Run,
  c: Run,
) with scenarios {
  (runs, packed) = ([a, b, c], other_log + "build 3 F\n")
  with_tool(() => {
    main_host().run_function(() => file_details.make_symlink("history", "link"))
    start = each("", other_log)
    if not start.is_empty() { expect pack_quietly(start).exit_code == 0 }
    results = simulate(only: [], () => race(runs, packed))
    saved = run_command("unpack history").stdout
    expect results[..3].all(result => result.exit_code == 0)

    // It's as if they ran in some order, and just the adds that grew the history say that they did.
    var orders = List<List<Int>>()
    for adds in [[0, 1, 2], [0, 2, 1], [1, 0, 2], [1, 2, 0], [2, 0, 1], [2, 1, 0]] {
      for place in 0..=3 {
        orders.push(adds[..place].list() + [3] + adds[place..].list())
      }
    }

    expect orders.any(order => {
      var text = "{start}"
      for index in order {
        if runs.get(index) is some(run) {
          longer = plain.with_build(text, run.id(), run.results(), run.is_partial)
          if results[index].stdout.starts_with("Added") != (longer is not none) { return false }
          text = longer else text
        } else {
          is_saved = packed.starts_with(text)
          if results[index].exit_code != if is_saved { 0 } else { 4 } { return false }
          if is_saved { text = packed }
        }
      }

      text == saved
    })
  })
}

test "an add that's killed loses nothing, and its retry records the build just once" (
  a: Run,
  b: Run,
) with scenarios {
  // If just one were partial, whether they're alike would depend on which came first.
  runs = [a, Run { ..b, is_partial: a.is_partial }]
  with_tool(() => {
    main_host().run_function(() => file_details.make_symlink("history", "link"))
    expect pack_quietly(small_log).exit_code == 0
    results = simulate(only: [:crash], () => race(runs, small_log))
    expect run_command("unpack history").stdout.starts_with(small_log)
    for index, run in runs {
      retried = run.start()
      expect retried.exit_code == 0
      if results[index].exit_code == 0 { expect retried.stdout.ends_with("already there.\n") }
    }

    are_alike = a.id() == b.id() and a.results() == b.results()
    added = run_command("unpack history").stdout.strip_prefix(small_log) else panic("it was kept")
    expect added.count("build ") == if are_alike { 1 } else { 2 }
  })
}
