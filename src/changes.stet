// Says in words how a corrected report differs from an earlier one.
import ./report { Report, Table }

// Returns a line for each table or row that was added, removed or changed.
pub fn between(before: Report, after: Report) -> List<Text> {
  var lines = List<Text>()
  for title, table in after {
    if before.get(title) is some(earlier) {
      lines.append(in_table(earlier, table).map(change => "{title}: {change}"))
    } else {
      lines.push("{title}: added")
    }
  }

  for title, _ in before {
    if not after.has(title) { lines.push("{title}: removed") }
  }

  lines
}

fn in_table(before: Table, after: Table) -> List<Text> {
  // Another release of this program may have saved the earlier one.
  if before.headings != after.headings { return ["its columns have changed"] }

  headings = after.headings
  var lines = List<Text>()
  for name, cells in after.rows {
    if before.rows.get(name) is some(earlier) {
      if earlier != cells { lines.push("{name}: {in_row(headings, earlier, cells)}") }
    } else {
      lines.push("{name}: added ({describe_row(headings, cells)})")
    }
  }

  for name, cells in before.rows {
    if not after.rows.has(name) {
      lines.push("{name}: removed ({describe_row(headings, cells)})")
    }
  }

  lines
}

fn in_row(headings: [Text], before: [Text], after: [Text]) -> Text {
  var changed = List<Text>()
  for at, cell in after {
    if cell != before[at] {
      changed.push("{headings[at + 1]} was {shown(before[at])}, now {shown(cell)}")
    }
  }

  changed.join("; ")
}

fn describe_row(headings: [Text], cells: [Text]) -> Text {
  List.filled_by(cells.size, at => "{headings[at + 1]} {shown(cells[at])}").join("; ")
}

fn shown(cell: Str) -> Str {
  if cell.is_empty() { "blank" } else { cell }
}
