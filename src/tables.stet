// What the director and the investigators are told about a night.
import time { Date }
import ./charges { Frame, Observation }
import ./exposures { Exposure }
import ./ledger { Figures, Ledger, granted, used }
import ./night { Account, Night }
import ./report { Report, Table }
import ./spans { format_instant }
import ./summary { is_summary_title, summarizes }

// Whether the row with this name has `amount` as its figure, counting its cells from 0.
pub spec fn has_figure(table: Table, row: Str, cell: Int, amount: Int) -> Bool {
  table.rows.get(row) is some(cells)
    and 0 <= cell < cells.size
    and cells[cell].bytes == signed_decimal(amount)
}

// An exposure is classed as lost only if the dome was closed for all of it.
pub spec fn shows_exposure(table: Table, seen: Observation) -> Bool {
  class = if seen.lost > 0 and seen.science == 0 { "lost" } else { "science" }
  table.rows.get(seen.exposure.id) is some(cells)
    and cells.size > 3
    and cells[3] == class
    and has_figure(table, seen.exposure.id, 4, seen.science)
    and has_figure(table, seen.exposure.id, 5, seen.lost)
}

// The row with this name has the proposal's seconds on the dates for which `counts` is true.
pub spec fn shows_seconds(
  table: Table,
  row: Str,
  ledger: Ledger,
  id: Str,
  counts: fn(Date) -> Bool,
) -> Bool {
  has_figure(table, row, 0, granted(ledger.grants, id, counts))
    and has_figure(table, row, 1, used(ledger.charges, id, counts, charge => charge.science))
    and has_figure(table, row, 2, used(ledger.charges, id, counts, charge => charge.calibration))
    and has_figure(table, row, 3, used(ledger.charges, id, counts, charge => charge.weather))
}

spec fn shows_totals(table: Table, account: Account) -> Bool {
  has_figure(table, "Allocation before this night", 0, account.proposal.allocation)
    and has_figure(table, "Science", 0, account.science)
    and has_figure(table, "Share of calibrations", 0, account.calibration)
    and has_figure(table, "Total charged", 0, account.science + account.calibration)
    and has_figure(table, "Lost to weather, not charged", 0, account.weather)
    and has_figure(
      table,
      "Remaining allocation",
      0,
      account.proposal.allocation - account.science - account.calibration,
    )
}

// There's a row for each of the proposal's exposures, and no other.
spec fn lists_exposures(table: Table, night: Night, id: Str) -> Bool {
  (every seen in night.observations {
    if seen.proposal == id { shows_exposure(table, seen) }
  })
    and every row, _ in table.rows {
      any seen in night.observations { seen.exposure.id == row and seen.proposal == id }
    }
}

// There's a row for each frame that served the proposal, even if its share is 0, and no other.
spec fn lists_calibrations(table: Table, night: Night, id: Str) -> Bool {
  (every frame in night.frames {
    if frame.shares.get(id) is some(share) { has_figure(table, frame.exposure.id, 5, share) }
  })
    and every row, _ in table.rows {
      any frame in night.frames { frame.exposure.id == row and frame.shares.has(id) }
    }
}

// There's a row for each date on which the proposal had a grant or was scheduled, and no other.
spec fn lists_dates(table: Table, ledger: Ledger, id: Str) -> Bool {
  (every date: Date {
    if ledger.has_entry(id, date) {
      shows_seconds(table, "{date}", ledger, id, day => day == date)
        and has_figure(table, "{date}", 4, ledger.left_after(id, date))
    }
  })
    and every row, _ in table.rows {
      any date: Date { row == "{date}" and ledger.has_entry(id, date) }
    }
}

pub spec fn reports_on(contents: Report, night: Night, ledger: Ledger?, account: Account) -> Bool {
  contents.get("Time for {account.id}") is some(spent)
    and shows_totals(spent, account)
    and (if ledger is some(kept) {
      contents.get("Semester for {account.id}, in seconds") is some(dated)
        and lists_dates(dated, kept, account.id)
    })
    and contents.get("Exposures for {account.id}, in seconds") is some(exposed)
    and lists_exposures(exposed, night, account.id)
    and contents.get("Calibrations for {account.id}, in seconds") is some(calibrated)
    and lists_calibrations(calibrated, night, account.id)
}

pub spec fn is_title_for(title: Str, id: Str, ledger: Ledger?) -> Bool {
  title == "Time for {id}"
    or (ledger is not none and title == "Semester for {id}, in seconds")
    or title == "Exposures for {id}, in seconds"
    or title == "Calibrations for {id}, in seconds"
}

// Equal reports may have their tables and rows in different orders.
pub proof fn equal_reports_say_the_same(a: Report, b: Report, night: Night, ledger: Ledger?) {
  require b == a
  claim if summarizes(a, night, ledger) { summarizes(b, night, ledger) }
  claim every account in night.accounts {
    if reports_on(a, night, ledger, account) { reports_on(b, night, ledger, account) }
  }

  prove every title, table in a {
    b.get(title) is some(other) and every row: Text { other.rows.get(row) == table.rows.get(row) }
  }
}

// Whatever the ids are, one proposal's tables can't take the place of another's.
pub proof fn titles_differ(id: Str, other: Str, ledger: Ledger?) {
  claim if id != other {
    not is_title_for("Time for {id}", other, ledger)
      and not is_title_for("Semester for {id}, in seconds", other, ledger)
      and not is_title_for("Exposures for {id}, in seconds", other, ledger)
      and not is_title_for("Calibrations for {id}, in seconds", other, ledger)
  }
}

pub proof fn titles_differ_from_summary(id: Str, ledger: Ledger?) {
  claim every title: Text {
    not (is_title_for(title, id, ledger) and is_summary_title(title, ledger))
  }
}

// It says nothing of other proposals, so a correction to one only shows here if it moves a share.
pub fn for_proposal(night: Night, account: Account, ledger: Ledger? = none) -> Report {
  claim reports_on(result, night, ledger, account)
  claim every title, _ in result { is_title_for(title, account.id, ledger) }

  id = account.id
  var contents: Report = Map()
  contents["Time for {id}"] = account_totals(account)
  if ledger is some(kept) {
    contents["Semester for {id}, in seconds"] = own_semester(kept, id)
  }

  contents["Exposures for {id}, in seconds"] = own_exposures(night, id)
  contents["Calibrations for {id}, in seconds"] = own_calibrations(night, id)
  contents
}

// Reads back each proposal's remaining allocation from an investigator's report, or a copy.
pub fn remaining_allocations(contents: Report) -> List<(Text, Text)> {
  contents.filter_map((title, table) => {
    id = try title.strip_prefix("Time for ")
    (copy id, try table.rows.get("Remaining allocation")?.first())
  })
}

fn account_totals(account: Account) -> Table {
  claim shows_totals(result, account)

  totals([
    ("Allocation before this night", account.proposal.allocation),
    ("Science", account.science),
    ("Share of calibrations", account.calibration),
    ("Total charged", account.charged()),
    ("Lost to weather, not charged", account.weather),
    ("Remaining allocation", account.remaining()),
  ])
}

fn own_semester(ledger: Ledger, id: Str) -> Table {
  claim lists_dates(result, ledger, id)

  semester_table("Date", ledger.statement(id).map(((date, figures)) => ("{date}", figures)))
}

fn own_exposures(night: Night, id: Str) -> Table {
  claim lists_exposures(result, night, id)

  Table(
    ["Exposure", "Start", "Instrument", "Setup", "Class", "Science", "Lost"],
    night.observations
      .filter(seen => seen.proposal == id)
      .map(seen => (seen.exposure.id, observation_cells(seen))),
  )
}

fn own_calibrations(night: Night, id: Str) -> Table {
  claim lists_calibrations(result, night, id)

  Table(
    ["Frame", "Start", "Instrument", "Setup", "Type", "Duration", "Your share"],
    night.frames.filter_map(frame => {
      share = try frame.shares.get(id)
      (frame.exposure.id, frame_cells(frame) + ["{share}"])
    }),
  )
}

pub fn totals(amounts: [(Text, i128)]) -> Table {
  Table(
    ["Time", "Seconds", "H:MM:SS"],
    amounts.map(((name, seconds)) => (name, ["{seconds}", report.hours_minutes_seconds(seconds)])),
  )
}

spec fn shows_figures(table: Table, row: Str, figures: Figures) -> Bool {
  has_figure(table, row, 0, figures.granted)
    and has_figure(table, row, 1, figures.science)
    and has_figure(table, row, 2, figures.calibration)
    and has_figure(table, row, 3, figures.weather)
    and has_figure(table, row, 4, figures.remaining)
}

pub fn semester_table(heading: Str, lines: [(Text, Figures)]) -> Table {
  claim if lines.all_distinct(line => line.0) {
    every line in lines { shows_figures(result, line.0, line.1) }
  }

  claim every row, _ in result.rows {
    any line in lines { line.0 == row }
  }

  Table(
    [heading, "Granted", "Science", "Calibration", "Weather", "Remaining"],
    lines.map(((name, figures)) => (name, figure_cells(figures))),
  )
}

fn figure_cells(figures: Figures) -> List<Text> {
  [
    "{figures.granted}",
    "{figures.science}",
    "{figures.calibration}",
    "{figures.weather}",
    "{figures.remaining}",
  ]
}

pub fn observation_cells(seen: Observation) -> List<Text> {
  class = if seen.is_lost() { "lost" } else { "science" }
  exposure_cells(seen.exposure) + [class, "{seen.science}", "{seen.lost}"]
}

pub fn frame_cells(frame: Frame) -> List<Text> {
  exposure_cells(frame.exposure) + [frame.kind.name, "{frame.exposure.span.seconds()}"]
}

fn exposure_cells(exposure: Exposure) -> List<Text> {
  [format_instant(exposure.span.start), exposure.setup.instrument, exposure.setup.name]
}
