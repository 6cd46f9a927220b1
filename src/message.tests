import ./report { Table }

type Word = red | green | a_much_longer_word

// The lines that aren't blank or a rule, without the padding that lines up their columns.
fn plain_lines(text: Str) -> List<Text> {
  text.lines()
    .filter(line => not line.trim_chars("-").is_empty())
    .map(line => line.words().list().join(" "))
}

test "the text has every change, table, row and figure, in order" (
  changed: List<Word>,
  first_table: List<(Word, Int)>,
  more_tables: List<List<(Word, Int)>>,
) {
  date = time.Date.parse("2027-01-06") else panic("that's a date")
  var message = Message {
    night: date,
    version: 4,
    changes: changed.map(word => word.name),
    report: Map(),
  }

  var expected: List<Text> = [
    "Corrected observing report for the night of 2027-01-06 (version 4)",
    "What changed since version 3:",
  ]
  for word in changed { expected.push("- {word}") }
  for number, rows in [first_table] + more_tables {
    expected.push("Table {number}")
    expected.push(if rows.is_empty() { "None." } else { "Row Word Amount" })
    var named_rows = List<(Text, List<Text>)>()
    for at, (word, amount) in rows {
      named_rows.push(("r{at}", [word.name, "{amount}"]))
      expected.push("r{at} {word} {amount}")
    }

    message.report["Table {number}"] = Table(["Row", "Word", "Amount"], named_rows)
  }

  expect plain_lines(message.text()) == expected
}
