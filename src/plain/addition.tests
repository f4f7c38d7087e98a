// What adding a build does to a log's text. It's written from the rules, and has no history.

// `results` has a name and a letter for each test that ran. Returns none if the build is there.
pub fn with_build(log: Str, id: Str, results: [(Text, Text)]) -> Text? {
  var names = log.lines().filter_map(line => line.strip_prefix("test ").map(name => "{name}"))
  var longer = "{log}"
  for (name, _) in results {
    if not names.has(name) {
      names.push(name)
      longer.add("test {name}\n")
    }
  }

  letters = names.map(name => results.first_where(it => it.0 == name)?.1 else "-").join("")
  for line in log.lines() {
    if line.split(' ').list() is ["build", old_id, old_letters]
        and old_id == id
        and old_letters.pad_end(names.size, '-') == letters {
      return none
    }
  }

  longer + "build {id} {letters}\n"
}
