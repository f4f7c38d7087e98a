// Says where a history file's bytes go, and lists the tests that take the most.
import unicode
import ./archive { Archive, Cost }

// `top` is the most tests to list.
pub fn describe(file: Archive, top: Size) -> Text {
  history = file.history
  outcome_count = history.tests.sum(subject => history.builds.size - subject.first.start)
  var text = "{counted(outcome_count, "outcome")} of {counted(history.tests.size, "test")}"
  text.add(" in {counted(history.builds.size, "build")} take {counted(file.size, "byte")}.\n\n")
  text.add(summary(file))
  if top > 0 and not history.tests.is_empty() { text.add("\n{costliest(file, top)}") }
  text
}

fn counted(count: Int, noun: Str) -> Text {
  "{count.with_commas()} {noun}{if count == 1 { "" } else { "s" }}"
}

table Group | title: Str {
  runs      | "steady, as runs"
  coded     | "coded from their own past"
  linked    | "coded with a companion"
}

fn group_of(cost: Cost) -> Group {
  match cost.method {
    :runs => :runs
    :coded => :coded
    :linked(_) => :linked
  }
}

fn summary(file: Archive) -> Text {
  var rows: List<List<Text>> = [["bytes", "tests", "stored"]]
  for group in Group.all {
    costs = file.costs.filter(cost => group_of(cost) == group)
    rows.push([costs.sum(cost => cost.size).with_commas(), costs.size.with_commas(), group.title])
  }

  rest = file.size - file.costs.sum(cost => cost.size)
  rows.push([rest.with_commas(), "", "names, first outcomes and framing"])
  unicode.format_table(rows, [:right, :right])
}

// Tests that take the same number of bytes are listed in the order that they were added.
fn costliest(file: Archive, top: Size) -> Text {
  ranked =
    List.filled_by(file.costs.size, index => index).sorted_by(index => -file.costs[index].size)
  var rows: List<List<Text>> = [["bytes", "changes", "test", "companion"]]
  for index in ranked.first_items(top) {
    cost = file.costs[index]
    companion = if cost.method is :linked(other) { file.history.names[other] } else { "-" }
    rows.push([
      cost.size.with_commas(),
      Int(cost.change_count).with_commas(),
      file.history.names[index],
      companion,
    ])
  }

  unicode.format_table(rows, [:right, :right])
}
