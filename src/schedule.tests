import ./spans { format_instant }

const header = "proposal,investigator,email,instrument,start,end,allocation"
const block = "2027-01-06T22:00:00Z,2027-01-06T23:00:00Z"

fn mistake_in(text: Str, allocations: Map<Text, i128>? = none) -> Text {
  _ = parse(text, allocations) catch e { return "{e.line}: {e.message}" }
  "none"
}

test "the rows for one proposal are its blocks" {
  schedule = parse("""
    {header}
    P1,Ann,ann@x.org,CAM,{block},3600
    P2,Bo,bo@x.org,CAM,{block},-5
    P1,Ann,ANN@x.org,SPEC,{block},3600
    """)
  expect schedule.keys() == ["P1", "P2"]
  expect schedule["P1"].blocks.map(each_block => each_block.instrument) == ["CAM", "SPEC"]
  expect schedule["P1"].allocation == 3600
  expect schedule["P2"].allocation == -5
}

table Mistake      | row: Str                          | message: Str {
  other_name       | "P1,Bo,ann@x.org,CAM,{block},60"  | "an earlier row gives P1 a different investigator"
  other_email      | "P1,Ann,bo@x.org,CAM,{block},60"  | "an earlier row gives P1 a different email"
  other_allocation | "P1,Ann,ann@x.org,CAM,{block},61" | "an earlier row gives P1 a different allocation"
  no_domain        | "P2,Bo,bo,CAM,{block},60"         | "email must be one address"
  hours            | "P2,Bo,bo@x.org,CAM,{block},1.5"  | "allocation must be a whole number of seconds"
  no_id            | ",Bo,bo@x.org,CAM,{block},60"     | "proposal is blank"
}

test "a mistake is reported with its line" {
  mistake = each(Mistake.all)
  text = "{header}\nP1,Ann,ann@x.org,CAM,{block},60\n{mistake.row}\n"
  expect mistake_in(text) == "3: {mistake.message}"
}

// Two of these ids differ only in their capitals.
table Id | text: Str | allocation: Int {
  upper  | "P1"      | 3600
  lower  | "p1"      | 0
  other  | "P2"      | -5
}

type Instrument = cam | spec

test "a schedule is read as it was written" (written: List<(Id, Instrument, Span)>) {
  lines = written.map(((id, instrument, span)) => {
    times = "{format_instant(span.start)},{format_instant(span.end)}"
    "{id.text},Dr {id},{id}@x.org,{instrument},{times},{id.allocation}\n"
  })

  schedule = parse("{header}\n{lines.join("")}")

  expect schedule.size == Id.all.count(id => written.any(row => row.0 == id))
  numbered = List.filled_by(written.size, at => (at + 2, written[at]))
  for id, own in numbered.group_by(((_, row)) => row.0) {
    proposal = schedule[id.text]
    expect (proposal.investigator, proposal.email.key(), proposal.allocation)
      == ("Dr {id}", "{id}@x.org", id.allocation)
    expect proposal.blocks == own.map(((line, (_, instrument, span))) => Block {
      line,
      instrument: instrument.name,
      span,
    })
  }
}

const semester_header = "proposal,investigator,email,instrument,start,end"
const granted: Map<Text, i128> = Map.of_pairs([("P1", i128(-5)), ("P9", 60)])

test "in a semester, an allocation comes from the accounts" {
  text = "{semester_header}\nP1,Ann,ann@x.org,CAM,{block}\n"
  expect parse(text, granted).map((id, proposal) => (id, proposal.allocation)) == [("P1", -5)]
  expect mistake_in("{text}p1,Bo,bo@x.org,CAM,{block}\n", granted)
    == "3: p1 has no grant by this night"
}

test "just a semester's schedule has no allocation column, even if it has no rows" {
  expect mistake_in("\n{semester_header},{each("allocation", " Allocation ")}\n", granted)
    == "2: remove the allocation column"
  expect mistake_in(semester_header) == "1: there's no column called allocation"
}

// A schedule with a row of P1's for each of these cells.
fn with_copy_to(cells: [Text]) -> Text {
  "{header},Copy_To\n" + cells.map(cell => "P1,Ann,ann@x.org,CAM,{block},60,{cell}\n").join("")
}

table Observer | written: Str    | key: Str {
  kim          | "kim@x.org"     | "kim@x.org"
  capitals     | "Al@X.org"      | "al@x.org"
  accented     | "zoë@müller.de" | "zoë@xn--mller-kva.de"
}

table Padding | text: Str {
  bare        | ""
  space       | " "
  no_break    | "\u{a0}"
  zero_width  | "\u{200b}\u{feff} "
}

test "every address on any of a proposal's rows counts, whatever spaces and spare semicolons it has" (
  first: List<(Observer?, Padding)>,
  others: List<List<(Observer?, Padding)>>,
) {
  cells = [first] + others
  text = with_copy_to(cells.map(cell => {
    cell.map(((observer, pad)) => "{pad.text}{observer?.written else ""}{pad.text}").join(";")
  }))

  expect parse(text)["P1"].copy_to.map(email => email.key())
    == cells.flat_map(cell => cell.filter_map(((observer, _)) => copy observer?.key))
}

test "nobody is copied if copy_to is blank or left out" {
  expect parse(with_copy_to([each("", " ", ";", " ; ;")]))["P1"].copy_to.is_empty()
  expect parse("{header}\nP1,Ann,ann@x.org,CAM,{block},60\n")["P1"].copy_to.is_empty()
}

test "anything else in copy_to is a mistake" {
  cell = each(
    "Kim Sato",
    "Kim <kim@x.org>",
    "kim@x.org; zoe",
    "kim@x.org zoe@x.org",
    `"kim@x.org,zoe@x.org"`,
    `"kim@x.org,"`,
  )
  expect mistake_in(with_copy_to(["kim@x.org", cell]))
    == "3: copy_to must be addresses separated by semicolons"
  expect mistake_in(with_copy_to(["kim@x.org\u{1b}"])) == "2: copy_to has a control character"
}

test "a comma that isn't quoted is traced to copy_to, unless that's blank or missing" {
  miscounted = mistake_in("{header}\nP1,Ann,ann@x.org,CAM,{block},60,kim@x.org\n")
  expect mistake_in(with_copy_to(["kim@x.org, zoe@x.org"]))
    == "{miscounted}. If copy_to has a comma, use a semicolon"
  expect mistake_in(with_copy_to([","])) == miscounted
  expect mistake_in("{header},copy_to\nP1,Ann,ann@x.org,CAM,{block},60\n") == miscounted
}

test "copy_to can't be named twice" {
  expect mistake_in("{header},copy_to,COPY_TO\n") == mistake_in("{header},email\n")
}
