fn frames(rows: [(Text, List<Text>)]) -> Report {
  Map.of_pairs([("Frames", Table(["Frame", "Setup", "Type", "Seconds"], rows))])
}

test "rows that were changed, added and removed" {
  before = frames([("a", ["", "flat", "5"]), ("b", ["r", "arc", "6"]), ("c", ["r", "dark", "7"])])
  after = frames([("a", ["g", "flat", "4"]), ("b", ["r", "arc", "6"]), ("d", ["z", "bias", "0"])])
  expect between(before, after) == [
    "Frames: a: Setup was blank, now g; Seconds was 5, now 4",
    "Frames: d: added (Setup z; Type bias; Seconds 0)",
    "Frames: c: removed (Setup r; Type dark; Seconds 7)",
  ]
}

test "a cell that says blank isn't confused with an empty one" {
  expect between(frames([("a", ["", "dark", "5"])]), frames([("a", ["blank", "dark", "5"])]))
    == [`Frames: a: Setup was blank, now "blank"`]
}

test "a whole table takes one line" {
  expect between(Map(), frames([("a", ["r", "flat", "5"])])) == ["Frames: added"]
  expect between(frames([]), Map()) == ["Frames: removed"]
  expect between(Map.of_pairs([("Frames", Table(["Frame"], []))]), frames([]))
    == ["Frames: its columns have changed"]
}

// Each of two tables may be missing, and so may each of their two rows.
type Sketch = List<(Bool, Bool, Bool)>

fn sketched(sketch: Sketch) -> Report {
  Map.of_pairs(sketch.group_by(entry => entry.0).map((title, entries) => {
    (
      "{title}",
      Table(["Name", "Value"], entries.map(((_, name, value)) => ("{name}", ["{value}"]))),
    )
  }))
}

test "something is said just when the reports differ" (before: Sketch, after: Sketch) {
  expect between(sketched(before), sketched(after)).is_empty()
    == (sketched(before) == sketched(after))
}

// A small world of reports, in which a few edits leave most figures as they were.
type Title = first | second
type Name = a | b | c
type Column = x | y | z
type Cell = blank | one | two

type Edit =
  | set(Title, Name, Column, Cell)
  | remove_row(Title, Name)
  | remove_table(Title)
  | rename_columns(Title)

data Grid { name_heading: Text = "Name", rows: Map<Name, List<Cell>> = Map() }

fn edited(take grids: Map<Title, Grid>, edits: [Edit]) -> Map<Title, Grid> {
  for one in edits {
    match one {
      :set(title, name, column, cell) => {
        edit grid = grids.get_or_insert(title, Grid {})
        edit cells = grid.rows.get_or_insert(name, [:one, :one, :one])
        cells[Int(column)] = cell
      }
      :remove_row(title, name) => if edit grids.get(title) is some(grid) {
        _ = grid.rows.swap_remove(name)
      }
      :remove_table(title) => _ = grids.swap_remove(title)
      :rename_columns(title) => if edit grids.get(title) is some(grid) { grid.name_heading = "Id" }
    }
  }

  grids
}

fn report_of(grids: Map<Title, Grid>) -> Report {
  Map.of_pairs(grids.map((title, grid) => {
    rows = grid.rows.map(
      (name, cells) => ("{name}", cells.map(cell => if cell is :blank { "" } else { "{cell}" }))
    )
    ("{title}", Table([grid.name_heading, "x", "y", "z"], rows))
  }))
}

// The model asks about every row and figure that there could be.
fn model_row(was: List<Cell>?, now: List<Cell>?) -> Text? {
  match (was, now) {
    (none, none) => none
    (none, some(cells)) => "added (x {cells[0]}; y {cells[1]}; z {cells[2]})"
    (some(cells), none) => "removed (x {cells[0]}; y {cells[1]}; z {cells[2]})"
    (some(old_cells), some(cells)) => {
      moved = Column.all.filter(column => old_cells[Int(column)] != cells[Int(column)])
      if moved.is_empty() { return none }
      moved
        .map(column => "{column} was {old_cells[Int(column)]}, now {cells[Int(column)]}")
        .join("; ")
    }
  }
}

fn model_table(was: Grid?, now: Grid?) -> List<Text> {
  match (was, now) {
    (none, none) => []
    (none, some(_)) => ["added"]
    (some(_), none) => ["removed"]
    (some(old_grid), some(grid)) => {
      if old_grid.name_heading != grid.name_heading { return ["its columns have changed"] }
      Name.all.filter_map(
        name => "{name}: {try model_row(old_grid.rows.get(name), grid.rows.get(name))}"
      )
    }
  }
}

test "every row and figure that changed is named once, and no other" (
  figures: List<(Title, Name, Column, Cell)>,
  edits: List<Edit>,
) {
  before =
    edited(Map(), figures.map(((title, name, column, cell)) => Edit.set(title, name, column, cell)))
  after = edited(before, edits)
  expected = Title.all.flat_map(
    title => model_table(before.get(title), after.get(title)).map(line => "{title}: {line}")
  )
  expect between(report_of(before), report_of(after)).sorted() == expected.sorted()
}
