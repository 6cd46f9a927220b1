// Says in words how a corrected report differs from an earlier one.
import ./report { Report, Table }

// Whether `line` starts with the name of a row that was added, removed or changed.
spec fn is_about_changed_row(
  line: Str,
  prefix: Str,
  name: Str,
  before: Table,
  after: Table,
) -> Bool {
  before.rows.get(name) != after.rows.get(name) and line.starts_with("{prefix}{name}: ")
}

spec fn names_every_row(lines: [Text], prefix: Str, before: Table, after: Table) -> Bool {
  if before.headings != after.headings { return lines.has("{prefix}its columns have changed") }
  every name: Text {
    if before.rows.get(name) != after.rows.get(name) {
      any line in lines { line.starts_with("{prefix}{name}: ") }
    }
  }
}

spec fn is_true_of_table(line: Str, prefix: Str, before: Table, after: Table) -> Bool {
  if before.headings != after.headings { return line == "{prefix}its columns have changed" }
  any name: Text { is_about_changed_row(line, prefix, name, before, after) }
}

// Each table or row that was added, removed or changed has a line.
pub spec fn names_every_change(lines: [Text], before: Report, after: Report) -> Bool {
  (every title, table in after {
    if before.get(title) is some(earlier) {
      names_every_row(lines, "{title}: ", earlier, table)
    } else {
      lines.has("{title}: added")
    }
  }) and every title, _ in before { after.has(title) or lines.has("{title}: removed") }
}

pub spec fn is_a_change(line: Str, before: Report, after: Report) -> Bool {
  (any title, table in after {
    if before.get(title) is some(earlier) {
      is_true_of_table(line, "{title}: ", earlier, table)
    } else {
      line == "{title}: added"
    }
  }) or any title, _ in before { not after.has(title) and line == "{title}: removed" }
}

// Returns a line for each table or row that was added, removed or changed.
pub fn between(before: Report, after: Report) -> List<Text> {
  claim names_every_change(result, before, after)
  claim every line in result { is_a_change(line, before, after) }

  var lines = List<Text>()
  for title, table in after {
    invariant every done, now in after {
      _rest.has(done)
        or if before.get(done) is some(was) {
          names_every_row(lines, "{done}: ", was, now)
        } else {
          lines.has("{done}: added")
        }
    }

    if before.get(title) is some(earlier) {
      lines.append(in_table("{title}: ", earlier, table))
    } else {
      lines.push("{title}: added")
    }
  }

  for title, _ in before {
    invariant every done, now in after {
      if before.get(done) is some(was) {
        names_every_row(lines, "{done}: ", was, now)
      } else {
        lines.has("{done}: added")
      }
    }

    if not after.has(title) { lines.push("{title}: removed") }
  }

  lines
}

// Each line begins with `prefix`.
fn in_table(prefix: Str, before: Table, after: Table) -> List<Text> {
  claim names_every_row(result, prefix, before, after)
  claim every line in result { is_true_of_table(line, prefix, before, after) }

  // Another release of this program may have saved the earlier one.
  if before.headings != after.headings { return ["{prefix}its columns have changed"] }

  headings = after.headings
  var lines = List<Text>()
  for name, cells in after.rows {
    invariant every line in lines { is_true_of_table(line, prefix, before, after) }
    invariant every done, now in after.rows {
      _rest.has(done)
        or before.rows.get(done) == now
        or any line in lines { line.starts_with("{prefix}{done}: ") }
    }

    if before.rows.get(name) is some(earlier) {
      if earlier != cells {
        lines.push("{prefix}{name}: {in_row(headings, earlier, cells)}")
      }
    } else {
      lines.push("{prefix}{name}: added ({describe_row(headings, cells)})")
    }
  }

  for name, cells in before.rows {
    invariant every done, now in after.rows {
      before.rows.get(done) == now or any line in lines { line.starts_with("{prefix}{done}: ") }
    }

    invariant every done, _ in before.rows {
      _rest.has(done)
        or after.rows.has(done)
        or any line in lines { line.starts_with("{prefix}{done}: ") }
    }

    if not after.rows.has(name) {
      lines.push("{prefix}{name}: removed ({describe_row(headings, cells)})")
    }
  }

  lines
}

fn in_row(headings: [Text], before: [Text], after: [Text]) -> Text {
  var changed = List<Text>()
  for at, cell in after {
    if cell != before[at] {
      changed.push("{headings[at + 1]} was {shown(before[at])}, now {shown(cell)}")
    }
  }

  changed.join("; ")
}

fn describe_row(headings: [Text], cells: [Text]) -> Text {
  List.filled_by(cells.size, at => "{headings[at + 1]} {shown(cells[at])}").join("; ")
}

// A setup may itself be called blank.
table shown(cell: Str) -> Str {
  ""      => "blank"
  "blank" => `"blank"`
  else    => cell
}
