// What an investigator, and any observer, is told about one proposal's night.
part specs/proposal_report

import time { Date }
import ./ledger { Ledger }
import ./night { Account, Night }
import ./report { Report, Table }
import ./tables {
  frame_cells, has_figure, observation_cells, semester_table, shows_exposure, shows_seconds, totals,
}

// Old sent/ folders depend on these words, and on the seconds being that row's first cell, since
// `remaining_allocations` reads their reports. If either changed, a night that was mailed before
// would never be named for a rerun.
const time_title_prefix = "Time for "
const remaining_row = "Remaining allocation"

// It says nothing of other proposals, so a correction to one only shows here if it moves a share.
pub fn for_account(night: Night, account: Account, ledger: Ledger? = none) -> Report {
  claim reports_on(result, night, ledger, account)
  claim every title, _ in result { is_title_for(title, account.id, ledger) }

  id = account.id
  var contents: Report = Map()
  contents["{time_title_prefix}{id}"] = account_totals(account)
  if ledger is some(kept) {
    contents["Semester for {id}, in seconds"] = own_semester(kept, id)
  }

  contents["Exposures for {id}, in seconds"] = own_exposures(night, id)
  contents["Calibrations for {id}, in seconds"] = own_calibrations(night, id)
  contents
}

fn account_totals(account: Account) -> Table {
  claim shows_totals(result, account)

  totals([
    ("Allocation before this night", account.proposal.allocation),
    ("Science", account.science),
    ("Share of calibrations", account.calibration),
    ("Total charged", account.charged()),
    ("Lost to weather, not charged", account.weather),
    (remaining_row, account.remaining()),
  ])
}

fn own_semester(ledger: Ledger, id: Str) -> Table {
  claim lists_dates(result, ledger, id)

  semester_table("Date", ledger.statement(id).map(((date, figures)) => ("{date}", figures)))
}

fn own_exposures(night: Night, id: Str) -> Table {
  claim lists_exposures(result, night, id)

  Table(
    ["Exposure", "Start", "Instrument", "Setup", "Class", "Science", "Lost"],
    night.observations
      .filter(seen => seen.proposal == id)
      .map(seen => (seen.exposure.id, observation_cells(seen))),
  )
}

fn own_calibrations(night: Night, id: Str) -> Table {
  claim lists_calibrations(result, night, id)

  Table(
    ["Frame", "Start", "Instrument", "Setup", "Type", "Duration", "Your share"],
    night.frames.filter_map(frame => {
      share = try frame.shares.get(id)
      (frame.exposure.id, frame_cells(frame) + ["{share}"])
    }),
  )
}

// Reads back each proposal's remaining allocation from an investigator's report, or a copy.
pub fn remaining_allocations(contents: Report) -> List<(Text, Text)> {
  contents.filter_map((title, table) => {
    id = try title.strip_prefix(time_title_prefix)
    (copy id, try table.rows.get(remaining_row)?.first())
  })
}
