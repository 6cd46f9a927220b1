import ./spans { format_instant }

const header = "proposal,investigator,email,instrument,start,end,allocation"
const block = "2027-01-06T22:00:00Z,2027-01-06T23:00:00Z"

fn mistake_in(text: Str, allocations: Map<Text, i128>? = none) -> Text {
  _ = parse(text, allocations) catch e { return "{e.line}: {e.message}" }
  "none"
}

test "the rows for one proposal are its blocks" {
  schedule = parse("""
    {header}
    P1,Ann,ann@x.org,CAM,{block},3600
    P2,Bo,bo@x.org,CAM,{block},-5
    P1,Ann,ANN@x.org,SPEC,{block},3600
    """)
  expect schedule.keys() == ["P1", "P2"]
  expect schedule["P1"].blocks.map(each_block => each_block.instrument) == ["CAM", "SPEC"]
  expect schedule["P1"].allocation == 3600
  expect schedule["P2"].allocation == -5
}

table Mistake      | row: Str                          | message: Str {
  other_name       | "P1,Bo,ann@x.org,CAM,{block},60"  | "an earlier row gives P1 a different investigator"
  other_email      | "P1,Ann,bo@x.org,CAM,{block},60"  | "an earlier row gives P1 a different email"
  other_allocation | "P1,Ann,ann@x.org,CAM,{block},61" | "an earlier row gives P1 a different allocation"
  no_domain        | "P2,Bo,bo,CAM,{block},60"         | "email must be one address"
  hours            | "P2,Bo,bo@x.org,CAM,{block},1.5"  | "allocation must be a whole number of seconds"
  no_id            | ",Bo,bo@x.org,CAM,{block},60"     | "proposal is blank"
}

test "a mistake is reported with its line" {
  mistake = each(Mistake.all)
  text = "{header}\nP1,Ann,ann@x.org,CAM,{block},60\n{mistake.row}\n"
  expect mistake_in(text) == "3: {mistake.message}"
}

// Two of these ids differ only in their capitals.
table Id | text: Str | allocation: Int {
  upper  | "P1"      | 3600
  lower  | "p1"      | 0
  other  | "P2"      | -5
}

type Instrument = cam | spec

test "a schedule is read as it was written" (written: List<(Id, Instrument, Span)>) {
  lines = written.map(((id, instrument, span)) => {
    times = "{format_instant(span.start)},{format_instant(span.end)}"
    "{id.text},Dr {id},{id}@x.org,{instrument},{times},{id.allocation}\n"
  })

  schedule = parse("{header}\n{lines.join("")}")

  expect schedule.size == Id.all.count(id => written.any(row => row.0 == id))
  numbered = List.filled_by(written.size, at => (at + 2, written[at]))
  for id, own in numbered.group_by(((_, row)) => row.0) {
    proposal = schedule[id.text]
    expect (proposal.investigator, proposal.email.key(), proposal.allocation)
      == ("Dr {id}", "{id}@x.org", id.allocation)
    expect proposal.blocks == own.map(((line, (_, instrument, span))) => Block {
      line,
      instrument: instrument.name,
      span,
    })
  }
}

const semester_header = "proposal,investigator,email,instrument,start,end"
const granted: Map<Text, i128> = Map.of_pairs([("P1", i128(-5)), ("P9", 60)])

test "in a semester, an allocation comes from the accounts" {
  text = "{semester_header}\nP1,Ann,ann@x.org,CAM,{block}\n"
  expect parse(text, granted).map((id, proposal) => (id, proposal.allocation)) == [("P1", -5)]
  expect mistake_in("{text}p1,Bo,bo@x.org,CAM,{block}\n", granted)
    == "3: p1 has no grant by this night"
}

test "just a semester's schedule has no allocation column, even if it has no rows" {
  expect mistake_in("\n{semester_header},{each("allocation", " Allocation ")}\n", granted)
    == "2: remove the allocation column"
  expect mistake_in(semester_header) == "1: there's no column called allocation"
}
