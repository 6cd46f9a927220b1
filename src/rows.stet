// Reads the rows of a CSV file by column name, and says on which line a mistake is.
import csv
import time
import unicode
import ./spans { Instant }

pub data BadLine { line: Int, message: Text }

// Parses each line alone, so that no quote can join it to the next. `row` has the cells of `line`.
data Reader { lines: List<Str>, line: Size = 0, row: List<Text> = [] }

data Header { line: Int, names: List<Text> }

pub type Row { pub readonly line: Int, cells: Map<Text, Text> }

// Returns the cells in `columns`, without the spaces around them. Other columns are ignored,
// unless they're `unwanted` or `lists`. A column of lists may be left out, and is then all blank.
pub fn read(text: Str, columns: [Str], unwanted: [Str] = [], lists: [Str] = []) -> List<Row> {
  var reader = Reader { lines: text.lines() }
  var header = Header { line: 1, names: [] }
  if next_row(edit reader) {
    names = reader.row.map(name => trim(name).lower_ascii())
    header = Header { line: reader.line, names }
  }

  if header.names.first_where(name => unwanted.has(name)) is some(name) {
    fail BadLine { line: header.line, message: "remove the {name} column" }
  }

  present = columns + lists.filter(column => header.names.has(column))
  positions = present.map(column => header.position(column))
  var rows = List<Row>()
  while next_row(edit reader) {
    var row = Row { line: reader.line, cells: Map() }
    if reader.row.size != header.names.size {
      fail row.mistake(header.explain_cell_count(reader.row, lists))
    }

    for column in lists { row.cells[column] = "" }
    for at, column in present {
      cell = trim(reader.row[positions[at]])
      if cell.char_list().any(c => c.is_unsafe_to_print()) {
        fail row.mistake("{column} has a control character")
      }

      row.cells[column] = cell
    }

    rows.push(row)
  }

  rows
}

// Moves to the next row that isn't empty. A spreadsheet writes an empty one as commas.
fn next_row(edit reader: Reader) -> Bool {
  while reader.lines.get(reader.line) is some(text) {
    reader.line += 1
    reader.row = split_cells(text, reader.line)
    if not reader.row.all(cell => cell.is_blank()) { return true }
  }

  false
}

fn split_cells(text: Str, line: Int) -> List<Text> {
  broken = "a cell has a line break, or a quote isn't closed. Look for a stray quote"
  var reader = csv.reader(text, ',')
  has_cells = reader.next() catch e {
    message = if e.kind is :unclosed_quote { broken } else { "{e.kind.message()}" }
    fail BadLine { line, message }
  }

  for c in text.chars {
    if is_line_break(c) { fail BadLine { line, message: broken } }
  }

  if has_cells { reader.row } else { [] }
}

// These are all that end a line in Unicode.
fn is_line_break(c: Char) -> Bool { c is '\n'..='\r' | '\u{85}' | '\u{2028}' | '\u{2029}' }

// Unlike unicode.trim, this also removes zero-width spaces.
fn trim(cell: Str) -> Str { unicode.trim_where(cell, c => "{c}".is_blank()) }

fn Header.position(self, column: Str) -> Size {
  if @names.count(name => name == column) > 1 {
    fail BadLine { line: @line, message: "{csv.ErrorKind.duplicate_column.message()}" }
  }

  @names.find(column)
    else fail BadLine { line: @line, message: "there's no column called {column}" }
}

// A comma that isn't quoted splits a list into several cells.
fn Header.explain_cell_count(self, cells: [Text], lists: [Str]) -> Text {
  var message = "{csv.ErrorKind.wrong_cell_count.message()}"
  for at, name in @names {
    if cells.size > @names.size and lists.has(name) and not cells[at].is_blank() {
      message.add(". If {name} has a comma, use a semicolon")
    }
  }

  message
}

pub fn Row.mistake(self, message: Str) -> BadLine { BadLine { line: @line, message } }

pub fn Row.text_or_blank(self, column: Str) -> Text {
  @cells.get(column) else panic("only the columns that were read are asked for")
}

pub fn Row.text(self, column: Str) -> Text {
  cell = @text_or_blank(column)
  if cell.is_empty() { fail @mistake("{column} is blank") }
  cell
}

// Returns what's between the semicolons, without the spaces around each item or any blank ones.
pub fn Row.list(self, column: Str) -> List<Text> {
  @text_or_blank(column).split(';').map(item => copy trim(item)).filter(item => not item.is_empty())
}

pub fn Row.seconds(self, column: Str) -> Int {
  @text(column).to_int() else fail @mistake("{column} must be a whole number of seconds")
}

pub fn Row.date(self, column: Str) -> time.Date {
  time.Date.parse(@text(column)) else fail @mistake("{column} must be a date, such as 2027-01-06")
}

pub fn Row.instant(self, column: Str) -> Instant {
  moment = time.parse(@text(column))
    else fail @mistake("{column} must be a time with its offset, such as 2027-01-06T22:00:00Z")
  if Moment.from_seconds(moment.seconds()) != moment {
    fail @mistake("{column} must be in whole seconds")
  }

  Instant.of(moment.seconds()) else panic("a timestamp is within the years 0 to 9999")
}

// Returns the span between the columns start and end.
pub fn Row.span(self) -> spans.Span {
  start = @instant("start")
  end = @instant("end")
  if end < start { fail @mistake("end is before start") }
  spans.Span { start, end }
}
