fn mistake_in(text: Str) -> Text {
  _ = parse(text) catch e { return "{e.line}: {e.message}" }
  "none"
}

test "grants are read as they were written" (written: List<(u8, time.Date, Int)>) {
  lines = written.map(((number, date, seconds)) => "{seconds}, {date} ,a note,P{number}\n")
  expect parse("Seconds,DATE,why,proposal\n{lines.join("")}")
    == written.map(((number, date, seconds)) => Grant { proposal: "P{number}", date, seconds })
}

table Mistake | row: Str                     | message: Str {
  no_id       | ",2027-01-06,60"             | "proposal is blank"
  no_date     | "P1,,60"                     | "date is blank"
  no_such_day | "P1,2027-02-30,60"           | "date must be a date, such as 2027-01-06"
  short_date  | "P1,2027-1-6,60"             | "date must be a date, such as 2027-01-06"
  with_time   | "P1,2027-01-06T00:00:00Z,60" | "date must be a date, such as 2027-01-06"
  fraction    | "P1,2027-01-06,1.5"          | "seconds must be a whole number of seconds"
}

test "a mistake is reported with its line" {
  mistake = each(Mistake.all)
  expect mistake_in("proposal,date,seconds\nP1,2027-01-06,60\n{mistake.row}\n")
    == "3: {mistake.message}"
}

expect mistake_in("proposal,seconds\n") == "1: there's no column called date"
