// Reads the rows of a CSV file by column name, and says on which line a mistake is.
import csv
import time
import unicode
import ./spans { Instant }

pub data BadLine { line: Int, message: Text }

// Parses each line alone, so that no quote can join it to the next. `row` has the cells of `line`.
data Reader { lines: List<Str>, line: Size = 0, row: List<Text> = [] }

data Header { line: Int, names: List<Text> }

// A file whose header has been read, for a caller whose columns depend on that.
pub type Sheet { header: Header, reader: Reader }

pub type Row { pub readonly line: Int, cells: Map<Text, Text> }

// Returns the cells in `columns`, without the spaces around them. Other columns are ignored.
pub fn read(text: Str, columns: [Str]) -> List<Row> { Sheet(text).rows(columns, _ => none) }

pub fn Sheet.new(text: Str) -> Sheet {
  var reader = Reader { lines: text.lines() }
  if not next_row(edit reader) {
    return Sheet { header: Header { line: 1, names: [] }, reader }
  }

  names = reader.row.map(name => trim(name).lower_ascii())
  Sheet { header: Header { line: reader.line, names }, reader }
}

pub fn Sheet.has_column(self, column: Str) -> Bool { @header.names.has(column) }

pub fn Sheet.header_mistake(self, message: Str) -> BadLine {
  BadLine { line: @header.line, message }
}

// This is like `read`. A row that has too many cells is refused, with any advice that `advise` has
// for it.
pub fn Sheet.rows(take self, columns: [Str], advise: fn(Row) -> Text?) -> List<Row> {
  miscounted = "{csv.ErrorKind.wrong_cell_count.message()}"
  positions = columns.map(column => @position(column))
  var rows = List<Row>()
  while next_row(edit @reader) {
    var row = Row { line: @reader.line, cells: Map() }
    if @reader.row.size < @header.names.size { fail row.mistake(miscounted) }

    for at, column in columns { row.cells[column] = trim(@reader.row[positions[at]]) }
    if @reader.row.size > @header.names.size {
      fail row.mistake(advise(row).map(advice => "{miscounted}. {advice}") else miscounted)
    }

    for column, cell in row.cells {
      for c in cell.chars {
        if c.is_unsafe_to_print() { fail row.mistake("{column} has a control character") }
      }
    }

    rows.push(row)
  }

  rows
}

// Moves to the next row that isn't empty. A spreadsheet writes an empty one as commas.
fn next_row(edit reader: Reader) -> Bool {
  while reader.lines.get(reader.line) is some(text) {
    reader.line += 1
    reader.row = split_cells(text, reader.line)
    if not reader.row.all(cell => cell.is_blank()) { return true }
  }

  false
}

fn split_cells(text: Str, line: Int) -> List<Text> {
  broken = "a cell has a line break, or a quote isn't closed. Look for a stray quote"
  var reader = csv.reader(text, ',')
  has_cells = reader.next() catch e {
    message = if e.kind is :unclosed_quote { broken } else { "{e.kind.message()}" }
    fail BadLine { line, message }
  }

  // This comes second so that the library's own mistakes come first, such as a lone CR outside
  // quotes. The library takes any other line break as part of a cell.
  for c in text.chars {
    if is_line_break(c) { fail BadLine { line, message: broken } }
  }

  if has_cells { reader.row } else { [] }
}

// These are all that end a line in Unicode.
fn is_line_break(c: Char) -> Bool { c is '\n'..='\r' | '\u{85}' | '\u{2028}' | '\u{2029}' }

// Unlike unicode.trim, this also removes zero-width spaces.
fn trim(cell: Str) -> Str { unicode.trim_where(cell, c => "{c}".is_blank()) }

fn Sheet.position(self, column: Str) -> Size {
  if @header.names.count(name => name == column) > 1 {
    fail @header_mistake("{csv.ErrorKind.duplicate_column.message()}")
  }

  @header.names.find(column) else fail @header_mistake("there's no column called {column}")
}

pub fn Row.mistake(self, message: Str) -> BadLine { BadLine { line: @line, message } }

// This is false for a column that wasn't read, as it is for a blank cell.
pub fn Row.is_filled(self, column: Str) -> Bool {
  @cells.get(column) is some(cell) and not cell.is_empty()
}

pub fn Row.text_or_blank(self, column: Str) -> Text {
  @cells.get(column) else panic("only the columns that were read are asked for")
}

pub fn Row.text(self, column: Str) -> Text {
  cell = @text_or_blank(column)
  if cell.is_empty() { fail @mistake("{column} is blank") }
  cell
}

// Returns what's between the semicolons, without the spaces around each item or any blank ones.
pub fn Row.list(self, column: Str) -> List<Text> {
  @text_or_blank(column).split(';').map(item => copy trim(item)).filter(item => not item.is_empty())
}

pub fn Row.seconds(self, column: Str) -> Int {
  @text(column).to_int() else fail @mistake("{column} must be a whole number of seconds")
}

pub fn Row.date(self, column: Str) -> time.Date {
  time.Date.parse(@text(column)) else fail @mistake("{column} must be a date, such as 2027-01-06")
}

pub fn Row.instant(self, column: Str) -> Instant {
  moment = time.parse(@text(column))
    else fail @mistake("{column} must be a time with its offset, such as 2027-01-06T22:00:00Z")
  if Moment.from_seconds(moment.seconds()) != moment {
    fail @mistake("{column} must be in whole seconds")
  }

  Instant.of(moment.seconds()) else panic("a timestamp is within the years 0 to 9999")
}

// Returns the span between the columns start and end.
pub fn Row.span(self) -> spans.Span {
  start = @instant("start")
  end = @instant("end")
  if end < start { fail @mistake("end is before start") }
  spans.Span { start, end }
}
