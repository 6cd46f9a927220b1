// The ways of laying out one table that mustn't change what's read from it.
table Padding | text: Str {
  bare        | ""
  space       | " "
  no_break    | "\u{a0}"
  zero_width  | "\u{200b} "
}

table EmptyRow | text: Str {
  nothing      | ""
  spaces       | " \u{a0}"
  one_comma    | ","
  many_commas  | ",, ,,,,,"
}

table OtherColumn | heading: Str {
  unnamed         | ""
  note            | "note"
  capital_note    | "Note"
}

data Layout {
  is_swapped: Bool,
  has_capitals: Bool,
  padding: Padding,
  left: List<OtherColumn>,
  right: List<OtherColumn>,
}

fn Layout.line(self, id: Str, setup: Str, other: fn(OtherColumn) -> Text) -> Text {
  own: List<Text> = if @is_swapped { [setup, id] } else { [id, setup] }
  cells = @left.map(other) + own + @right.map(other)
  cells.map(cell => "{@padding.text}{cell}{@padding.text}").join(",")
}

test "a table is read the same, with the right lines, however it's laid out" (
  layout: Layout,
  above_header: List<EmptyRow>,
  body: List<EmptyRow?>,
) {
  var lines: List<Text> = above_header.map(empty => "{empty.text}")
  id_heading = if layout.has_capitals { "ID" } else { "id" }
  lines.push(layout.line(id_heading, "setup", column => column.heading))

  var expected = List<(Int, Text, Text)>()
  for at, row in body {
    if row is some(empty) {
      lines.push(empty.text)
    } else {
      lines.push(layout.line("e{at}", "r {at}", _ => "other"))
      expected.push((lines.size, "e{at}", "r {at}"))
    }
  }

  found = read(lines.join("\n"), ["id", "setup"])
  expect found.map(row => (row.line, row.text("id"), row.text("setup"))) == expected
}
