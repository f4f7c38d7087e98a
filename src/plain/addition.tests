// What adding a build does to a log's text. It's written from the rules, and has no history.

// `results` has a name and a letter for each test that ran. Returns none if the build is there.
pub fn with_build(log: Str, id: Str, results: [(Text, Text)], is_partial: Bool = false) -> Text? {
  var names = log.lines().filter_map(line => line.strip_prefix("test ").map(name => "{name}"))
  var longer = "{log}"
  for (name, _) in results {
    if not names.has(name) {
      names.push(name)
      longer.add("test {name}\n")
    }
  }

  lines = log.lines()
  letters = letters_after(lines, names, results, is_partial)
  for at, line in lines {
    if line.split(' ').list() is ["build", old_id, old_letters] and old_id == id {
      padded = old_letters.pad_end(names.size, '-')
      if padded == letters or padded == letters_after(lines[..at], names, results, is_partial) {
        return none
      }
    }
  }

  longer + "build {id} {letters}\n"
}

// The letters of a build that comes after these lines.
fn letters_after(lines: [Str], names: [Text], results: [(Text, Text)], is_partial: Bool) -> Text {
  last_build = lines.last_where(line => line.starts_with("build ")) else ""
  last_letters = last_build.split(' ').get(2) else ""
  var letters = ""
  for index, name in names {
    is_skipped = is_partial and last_letters.get(index) is some('P' | 'F' | 'S' | 'T')
    letters.add(results.first_where(it => it.0 == name)?.1 else if is_skipped { "S" } else { "-" })
  }

  letters
}
