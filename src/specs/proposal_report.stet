// What a proposal's report has to say, stated apart from the code that writes it.
part of proposal_report

pub spec fn reports_on(contents: Report, night: Night, ledger: Ledger?, account: Account) -> Bool {
  contents.get("Time for {account.id}") is some(spent)
    and shows_totals(spent, account)
    and (if ledger is some(kept) {
      contents.get("Semester for {account.id}, in seconds") is some(dated)
        and lists_dates(dated, kept, account.id)
    })
    and contents.get("Exposures for {account.id}, in seconds") is some(exposed)
    and lists_exposures(exposed, night, account.id)
    and contents.get("Calibrations for {account.id}, in seconds") is some(calibrated)
    and lists_calibrations(calibrated, night, account.id)
}

pub spec fn is_title_for(title: Str, id: Str, ledger: Ledger?) -> Bool {
  title == "Time for {id}"
    or (ledger is not none and title == "Semester for {id}, in seconds")
    or title == "Exposures for {id}, in seconds"
    or title == "Calibrations for {id}, in seconds"
}

spec fn shows_totals(table: Table, account: Account) -> Bool {
  has_figure(table, "Allocation before this night", 0, account.proposal.allocation)
    and has_figure(table, "Science", 0, account.science)
    and has_figure(table, "Share of calibrations", 0, account.calibration)
    and has_figure(table, "Total charged", 0, account.science + account.calibration)
    and has_figure(table, "Lost to weather, not charged", 0, account.weather)
    and has_figure(
      table,
      "Remaining allocation",
      0,
      account.proposal.allocation - account.science - account.calibration,
    )
}

// There's a row for each date on which the proposal had a grant or was scheduled, and no other.
spec fn lists_dates(table: Table, ledger: Ledger, id: Str) -> Bool {
  (every date: Date {
    if ledger.has_entry(id, date) {
      shows_seconds(table, "{date}", ledger, id, day => day == date)
        and has_figure(table, "{date}", 4, ledger.left_after(id, date))
    }
  })
    and every row, _ in table.rows {
      any date: Date { row == "{date}" and ledger.has_entry(id, date) }
    }
}

// There's a row for each of the proposal's exposures, and no other.
spec fn lists_exposures(table: Table, night: Night, id: Str) -> Bool {
  (every seen in night.observations {
    if seen.proposal == id { shows_exposure(table, seen) }
  })
    and every row, _ in table.rows {
      any seen in night.observations { seen.exposure.id == row and seen.proposal == id }
    }
}

// There's a row for each frame that served the proposal, even if its share is 0, and no other.
spec fn lists_calibrations(table: Table, night: Night, id: Str) -> Bool {
  (every frame in night.frames {
    if frame.shares.get(id) is some(share) { has_figure(table, frame.exposure.id, 5, share) }
  })
    and every row, _ in table.rows {
      any frame in night.frames { frame.exposure.id == row and frame.shares.has(id) }
    }
}
