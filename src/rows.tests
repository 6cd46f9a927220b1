// The ways of laying out one table that mustn't change what's read from it.
table Padding | text: Str {
  bare        | ""
  space       | " "
  no_break    | "\u{a0}"
  zero_width  | "\u{200b} "
}

table EmptyRow | text: Str {
  nothing      | ""
  spaces       | " \u{a0}"
  one_comma    | ","
  many_commas  | ",, ,,,,,"
}

table OtherColumn | heading: Str {
  unnamed         | ""
  note            | "note"
  capital_note    | "Note"
}

data Layout {
  is_swapped: Bool,
  has_capitals: Bool,
  padding: Padding,
  left: List<OtherColumn>,
  right: List<OtherColumn>,
}

fn Layout.line(self, id: Str, setup: Str, other: fn(OtherColumn) -> Text) -> Text {
  own: List<Text> = if @is_swapped { [setup, id] } else { [id, setup] }
  cells = @left.map(other) + own + @right.map(other)
  cells.map(cell => "{@padding.text}{cell}{@padding.text}").join(",")
}

test "a table is read the same, with the right lines, however it's laid out" (
  layout: Layout,
  above_header: List<EmptyRow>,
  body: List<EmptyRow?>,
) {
  var lines: List<Text> = above_header.map(empty => "{empty.text}")
  id_heading = if layout.has_capitals { "ID" } else { "id" }
  lines.push(layout.line(id_heading, "setup", column => column.heading))

  var expected = List<(Int, Text, Text)>()
  for at, row in body {
    if row is some(empty) {
      lines.push(empty.text)
    } else {
      lines.push(layout.line("e{at}", "r {at}", _ => "other"))
      expected.push((lines.size, "e{at}", "r {at}"))
    }
  }

  found = read(lines.join("\n"), ["id", "setup"])
  expect found.map(row => (row.line, row.text("id"), row.text("setup"))) == expected
}

// What may be typed in a cell. It only has a value if it ends on its own line.
table Typed      | text: Str       | value: Str? {
  plain          | "r"             | "r"
  blank          | ""              | ""
  quoted         | `"r, z"`        | "r, z"
  inches         | `"2.5"""`       | `2.5"`
  quoted_ditto   | `""""`          | `"`
  ditto          | `"`             | none
  never_closed   | `"r`            | none
  two_lines      | "\"r\nz\""      | none
  break_at_end   | "\"r\r\n\""     | none
  just_a_break   | "\"\n\""        | none
  lone_return    | "\"\rr\""       | none
  vertical_tab   | "r\u{b}z"       | none
  form_feed      | "r\u{c}"        | none
  next_line      | "r\u{85}z"      | none
  line_separator | "\u{2028}"      | none
  new_paragraph  | "\"r\u{2029}\"" | none
}

// One cell is typed, in the column that's read or the one that's ignored. The id may be blank too.
data TypedRow { cell: Typed, is_read: Bool, has_id: Bool }

fn TypedRow.text(self) -> Text {
  id = if @has_id { "e" } else { "" }
  if @is_read { "{id},{@cell.text}," } else { "{id},,{@cell.text}" }
}

fn lines_and_setups(text: Str) -> List<(Int, Text)> {
  read(text, ["id", "setup"]).map(row => (row.line, row.text_or_blank("setup")))
}

test "each line that isn't empty is its own row, or the first that can't be is refused" (
  body: List<TypedRow>,
  has_returns: Bool,
  ends_in_break: Bool,
) {
  heading = each(Typed.all)
  ending = if has_returns { "\r\n" } else { "\n" }
  var lines: List<Text> = ["id,setup,{heading.text}"], expected = List<(Int, Text)>()
  var first_bad: Int? = if heading.value is none { 1 } else { none }

  // The file is read again as each line is added.
  for row in body {
    lines.push(row.text())
    if row.cell.value is some(value) {
      setup = if row.is_read { value } else { "" }
      if row.has_id or not value.is_empty() { expected.push((lines.size, setup)) }
    } else if first_bad is none {
      first_bad = lines.size
    }

    text = lines.join(ending) + if ends_in_break { ending } else { "" }
    if first_bad is some(line) {
      message = "a cell has a line break, or a quote isn't closed. Look for a stray quote"
      expect lines_and_setups(text) fails BadLine { line, message }
    } else {
      expect lines_and_setups(text) == expected
    }
  }
}
