// What adding a build does to a log's text. It's written from the rules, and has no history.

// `results` has a name and a letter for each test that ran. Returns none if the build is there.
pub fn with_build(log: Str, id: Str, results: [(Text, Text)], is_partial: Bool = false) -> Text? {
  var names = log.lines().filter_map(line => line.strip_prefix("test ").map(name => "{name}"))
  var longer = "{log}"
  for (name, _) in results {
    if not names.has(name) {
      names.push(name)
      longer.add("test {name}\n")
    }
  }

  lines = log.lines()
  for line in lines {
    if line.split(' ').list() is ["build", old_id, old_letters] and old_id == id {
      if stands_for(old_letters, names, results, is_partial) { return none }
    }
  }

  longer + "build {id} {letters_after(lines, names, results, is_partial)}\n"
}

// Whether an old build with these letters makes the add a retry.
fn stands_for(letters: Str, names: [Text], results: [(Text, Text)], is_partial: Bool) -> Bool {
  for index, name in names {
    letter = if index < letters.size { letters[index..index + 1] } else { "not yet" }
    is_fine = if results.first_where(it => it.0 == name) is some((_, reported)) {
      letter == reported
    } else {
      letter is "-" | "not yet" or (is_partial and letter == "S")
    }

    if not is_fine { return false }
  }

  true
}

// The letters of a build that comes after these lines.
fn letters_after(lines: [Str], names: [Text], results: [(Text, Text)], is_partial: Bool) -> Text {
  last_build = lines.last_where(line => line.starts_with("build ")) else ""
  last_letters = last_build.split(' ').get(2) else ""
  var letters = ""
  for index, name in names {
    is_skipped = is_partial and last_letters.get(index) is some('P' | 'F' | 'S' | 'T')
    letters.add(results.first_where(it => it.0 == name)?.1 else if is_skipped { "S" } else { "-" })
  }

  letters
}
