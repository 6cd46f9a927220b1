import ./rows { BadLine }
import ./spans { format_instant }

fn mistake_in(text: Str) -> Text {
  _ = parse(text) catch e { return "{e.line}: {e.message}" }
  "none"
}

test "a clear night has just the header" { expect parse("start,end,reason\n").is_empty() }

test "columns are found by name, and a time may have any offset" {
  text =
    "Reason, End ,note,START\r\n wind ,1970-01-01T01:01:00+01:00,x,1970-01-01T00:00:10Z\r\n,,,\r\n"
  expect parse(text) == [Closure { line: 2, span: Span { start: 10, end: 60 }, reason: "wind" }]
}

test "a file without its header isn't taken for a clear night" {
  expect mistake_in("") == "1: there's no column called start"
  expect mistake_in("start,end\n") == "1: there's no column called reason"
}

table Mistake  | row: Str                                         | message: Str {
  backward     | "2027-01-06T23:00:00Z,2027-01-06T22:00:00Z,wind" | "end is before start"
  still_closed | "2027-01-06T23:00:00Z,,wind"                     | "end is blank"
  fraction     | "2027-01-06T22:00:00.5Z,2027-01-06T23:00:00Z,wind" | "start must be in whole seconds"
  no_offset    | "2027-01-06T22:00:00,2027-01-06T23:00:00Z,wind"  | "start must be a time with its offset, such as 2027-01-06T22:00:00Z"
  two_lines    | "2027-01-06T22:00:00Z,2027-01-06T23:00:00Z,\"a\nb\"" | "a cell has a line break, or a quote isn't closed. Look for a stray quote"
  tab          | "2027-01-06T22:00:00Z,2027-01-06T23:00:00Z,a\tb" | "reason has a control character"
}

test "a mistake is reported with its line" {
  mistake = each(Mistake.all)
  expect mistake_in("start,end,reason\n{mistake.row}\n") == "2: {mistake.message}"
}

test "a row that's cut short is refused" {
  expect parse("start,end,reason\n2027-01-06T22:00:00Z\n") fails BadLine { line: 2, .. }
}

const wind = "1970-01-01T00:00:10Z,1970-01-01T00:01:00Z,wind"

test "a row with a cell too many is refused" {
  expect mistake_in("start,end,reason\n{wind},rain\n")
    == "2: a row has a different number of cells than the header"
}

test "a column can't be named twice" {
  expect mistake_in("start,end,reason,End\n") == "1: two columns have the same name"
}

test "an empty row is ignored, however many cells it has" {
  empty = each("", "  ", ",", ",,", " , ,,,", "\u{a0},,")
  expect parse("start,end,reason\n{empty}\n{wind}\n{empty}\n")
    == [Closure { line: 3, span: Span { start: 10, end: 60 }, reason: "wind" }]
}

test "an empty row above the header is ignored" {
  expect parse(",,\nstart,end,reason\n{wind}\n").size == 1
}

test "columns that aren't read may have the same name" {
  expect parse("start,end,reason,note,Note\n{wind},a,b\n").size == 1
}

test "a mistake in the header is reported with the header's own line" {
  expect mistake_in("\n\nstart,end\n") == "3: there's no column called reason"
}

test "a no-break space isn't part of a column's name" {
  expect parse("start\u{a0},end,reason\n{wind}\n").size == 1
}

test "a byte-order mark isn't part of the first column's name" {
  expect parse("\u{feff}start,end,reason\n{wind}\n").size == 1
}

test "an offset can't take a time outside the years 0 to 9999" {
  time = each("0000-01-01T00:00:00+01:00", "9999-12-31T23:59:59-01:00")
  expect parse("start,end,reason\n{time},{time},wind\n") fails BadLine { line: 2, .. }
}

test "every closure is read as it was written, whatever its reason" (spans: List<Span>) {
  reason = each("wind", "humidity", "rain", "Power cut", `"gusts", then ice`)
  quoted = `"` + reason.replace(`"`, `""`) + `"`
  lines = spans.map(span => "{format_instant(span.start)},{format_instant(span.end)},{quoted}\n")
  expect parse("start,end,reason\n{lines.join("")}")
    == List.filled_by(spans.size, at => Closure { line: at + 2, span: spans[at], reason })
}
