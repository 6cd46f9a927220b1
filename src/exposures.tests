import ./schedule as schedules
import ./spans { format_instant }

const ten_pm = "2027-01-06T22:00:00Z"

fn parse_rows(lines: Str) -> List<Exposure> {
  schedule = schedules.parse("""
    proposal,investigator,email,instrument,start,end,allocation
    P1,Ann,ann@x.org,CAM,{ten_pm},2027-01-06T23:00:00Z,3600
    """)
  parse("id,start,duration,type,instrument,setup,proposal\n{lines}", schedule)
}

fn mistake_in(lines: Str) -> Text {
  _ = parse_rows(lines) catch e { return "{e.line}: {e.message}" }
  "none"
}

test "exposures come back in order of time, and then of id" {
  exposures = parse_rows("""
    late,2027-01-06T22:01:00Z,30,FLAT,CAM,r,ENG
    science,{ten_pm},60,science,CAM,r,P1
    bias,{ten_pm},0,bias,CAM,,
    dark,{ten_pm},600,dark,SPEC,,
    """)
  expect exposures.map(exposure => (exposure.id, exposure.span.seconds()))
    == [("bias", 0), ("dark", 600), ("science", 60), ("late", 30)]
  expect exposures[2].purpose == :science("P1")
  expect exposures[3].purpose == :calibration(:flat)
  expect exposures[3].setup == Setup { instrument: "CAM", name: "r" }
}

table Mistake      | row: Str                                | message: Str {
  repeated         | "e1,2027-01-06T23:00:00Z,1,flat,CAM,r," | "line 2 already has the id e1"
  overlap          | "e2,2027-01-06T22:00:59Z,1,flat,CAM,g," | "e2 starts before e1 ends, on the same instrument"
  negative         | "e2,{ten_pm},-1,flat,SPEC,r,"           | "duration must be from 0 to 86400 seconds"
  too_long         | "e2,{ten_pm},86401,flat,SPEC,r,"        | "duration must be from 0 to 86400 seconds"
  fraction         | "e2,{ten_pm},0.5,flat,SPEC,r,"          | "duration must be a whole number of seconds"
  far_future       | "e2,9999-12-31T23:59:59Z,1,flat,CAM,r," | "the exposure ends after the year 9999"
  misspelled       | "e2,{ten_pm},0,sceince,CAM,r,P1"        | "type must be one of science, flat, dark, arc, bias, standard, calibration"
  no_proposal      | "e2,{ten_pm},0,science,CAM,r,"          | "proposal is blank"
  unscheduled      | "e2,{ten_pm},0,science,CAM,r,P9"        | "P9 isn't in the schedule"
  other_instrument | "e2,{ten_pm},1,science,SPEC,r,P1"       | "P1 isn't scheduled on SPEC"
}

test "a mistake is reported with its line" {
  mistake = each(Mistake.all)
  expect mistake_in("e1,{ten_pm},60,science,CAM,r,P1\n{mistake.row}") == "3: {mistake.message}"
}

// Setups that differ only in their capitals, or are blank, are each a setup of their own.
table Optics | instrument: Str | setup_name: Str {
  lower      | "CAM"           | "r"
  upper      | "CAM"           | "R"
  blank      | "CAM"           | ""
  other      | "cam"           | "r"
}

type Start = Int where 0 <= it <= 30
type Length = Int where 0 <= it <= 4
data Shot { start: Start, length: Length, optics: Optics, kind: FrameType? }
type Shots = List<Shot> where it.size <= 6

fn Shot.is_exposing(self, instrument: Str, second: Int) -> Bool {
  @optics.instrument == instrument and @start <= second < @start + @length
}

fn has_clash(shots: [Shot]) -> Bool {
  for second in 0..35 {
    for instrument in ["CAM", "cam"] {
      if shots.count(shot => shot.is_exposing(instrument, second)) > 1 { return true }
    }
  }

  false
}

test "a log is read as it was written, unless it breaks a rule" (shots: Shots) {
  var lines = "", expected = List<Exposure>()
  for at, shot in shots {
    optics = shot.optics
    type_name = shot.kind?.name else "science"
    lines.add("e{at},{format_instant(shot.start)},{shot.length},{type_name},")
    lines.add("{optics.instrument},{optics.setup_name},P1\n")
    expected.push(Exposure {
      line: at + 2,
      id: "e{at}",
      span: Span { start: shot.start, end: shot.start + shot.length },
      setup: Setup { instrument: optics.instrument, name: optics.setup_name },
      purpose: if shot.kind is some(kind) { :calibration(kind) } else { :science("P1") },
    })
  }

  if has_clash(shots) or shots.any(shot => shot.kind is none and shot.optics is :other) {
    expect parse_rows(lines) fails BadLine { .. }
  } else {
    expect parse_rows(lines) == expected.sorted_by(exposure => exposure.span.start)
  }
}

test "an exposure may last a whole day" {
  expect parse_rows("e1,{ten_pm},86400,dark,CAM,,")[0].span.seconds() == 86_400
}
