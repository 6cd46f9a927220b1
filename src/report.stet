// A report is a set of tables with titles, each of whose rows has a name.
import unicode

// The first heading is over the rows' names, and the others are over their cells.
pub data Table { headings: List<Text>, rows: Map<Text, List<Text>> }
  where rows.all((_, cells) => cells.size + 1 == headings.size)

// The tables, by title.
pub type Report = Map<Text, Table>

pub fn Table.new(headings: [Text], rows: [(Text, List<Text>)]) -> Table {
  claim result.headings == headings
  claim if rows.all_distinct(row => row.0) {
    every row in rows { result.rows.get(row.0) == row.1 }
  }

  claim every name, _ in result.rows {
    any row in rows { row.0 == name }
  }

  Table { headings, rows: Map.of_pairs(rows) }
}

pub fn text(report: Report) -> Text {
  report
    .map((title, table) => "{title}\n{"-".repeat(title.char_count())}\n{table.text()}")
    .join("\n")
}

fn Table.text(self) -> Text {
  if @rows.is_empty() { return "None.\n" }

  body = @rows.map((name, cells) => [name] + cells)
  alignments = List.filled_by(@headings.size, column => alignment(body, column))
  unicode.format_table([@headings] + body, alignments)
}

fn alignment(body: [List<Text>], column: Size) -> unicode.Align {
  if column > 0 and body.all(row => is_number(row[column])) { :right } else { :left }
}

fn is_number(cell: Str) -> Bool {
  cell.trim_prefix("-").bytes.all(byte => byte.is_digit() or byte == ':')
}

pub fn hours_minutes_seconds(seconds: i128) -> Text {
  if seconds < 0 { return "-{hours_minutes_seconds(-seconds)}" }
  "{seconds / 3600}:{Int(seconds / 60 % 60).zero_pad(2)}:{Int(seconds % 60).zero_pad(2)}"
}
