fn frames(rows: [(Text, List<Text>)]) -> Report {
  Map.of_pairs([("Frames", Table(["Frame", "Setup", "Type", "Seconds"], rows))])
}

test "rows that were changed, added and removed" {
  before = frames([("a", ["", "flat", "5"]), ("b", ["r", "arc", "6"]), ("c", ["r", "dark", "7"])])
  after = frames([("a", ["g", "flat", "4"]), ("b", ["r", "arc", "6"]), ("d", ["z", "bias", "0"])])
  expect between(before, after) == [
    "Frames: a: Setup was blank, now g; Seconds was 5, now 4",
    "Frames: d: added (Setup z; Type bias; Seconds 0)",
    "Frames: c: removed (Setup r; Type dark; Seconds 7)",
  ]
}

test "a whole table takes one line" {
  expect between(Map(), frames([("a", ["r", "flat", "5"])])) == ["Frames: added"]
  expect between(frames([]), Map()) == ["Frames: removed"]
  expect between(Map.of_pairs([("Frames", Table(["Frame"], []))]), frames([]))
    == ["Frames: its columns have changed"]
}

// Each of two tables may be missing, and so may each of their two rows.
type Sketch = List<(Bool, Bool, Bool)>

fn sketched(sketch: Sketch) -> Report {
  Map.of_pairs(sketch.group_by(entry => entry.0).map((title, entries) => {
    (
      "{title}",
      Table(["Name", "Value"], entries.map(((_, name, value)) => ("{name}", ["{value}"]))),
    )
  }))
}

test "something is said just when the reports differ" (before: Sketch, after: Sketch) {
  expect between(sketched(before), sketched(after)).is_empty()
    == (sketched(before) == sketched(after))
}
