// What the director's summary has to say, stated apart from the code that writes it.
part of summary

pub spec fn summarizes(contents: Report, night: Night, ledger: Ledger?) -> Bool {
  contents.get("The whole night") is some(whole)
    and shows_night_totals(whole, night)
    and contents.get("Proposals, in seconds") is some(charged)
    and lists_proposals(charged, night)
    and (if ledger is some(kept) {
      contents.get("The semester so far, in seconds") is some(so_far)
        and lists_semester_totals(so_far, kept)
    })
    and contents.has("Dome closures")
    and contents.get("All exposures, in seconds") is some(exposed)
    and lists_all_exposures(exposed, night)
    and contents.get("All calibrations, in seconds") is some(calibrated)
    and lists_all_calibrations(calibrated, night)
}

pub spec fn is_summary_title(title: Str, ledger: Ledger?) -> Bool {
  title is "The whole night" | "Proposals, in seconds" | "Dome closures"
      | "All exposures, in seconds" | "All calibrations, in seconds"
    or (ledger is not none and title == "The semester so far, in seconds")
}

spec fn shows_night_totals(table: Table, night: Night) -> Bool {
  has_figure(table, "Science", 0, night.accounts.sum(account => account.science))
    and has_figure(
      table,
      "Calibration charged to proposals",
      0,
      night.accounts.sum(account => account.calibration),
    )
    and has_figure(
      table,
      "Calibration charged to the observatory",
      0,
      night.frames.sum(frame => frame.observatory),
    )
    and has_figure(
      table,
      "Exposure time lost to weather",
      0,
      night.observations.sum(seen => seen.lost),
    )
    and has_figure(table, "Dome closed", 0, night.closed_seconds)
}

spec fn lists_proposals(table: Table, night: Night) -> Bool {
  every account in night.accounts {
    has_figure(table, account.id, 2, account.science)
      and has_figure(table, account.id, 3, account.calibration)
      and has_figure(table, account.id, 4, account.weather)
      and has_figure(
        table,
        account.id,
        5,
        account.proposal.allocation - account.science - account.calibration,
      )
  }
}

// There's a row for each proposal that has a grant, and no other.
spec fn lists_semester_totals(table: Table, ledger: Ledger) -> Bool {
  (every grant in ledger.grants {
    shows_seconds(table, grant.proposal, ledger, grant.proposal, _ => true)
      and has_figure(table, grant.proposal, 4, ledger.left(grant.proposal, _ => true))
  })
    and every row, _ in table.rows {
      any grant in ledger.grants { grant.proposal == row }
    }
}

spec fn lists_all_exposures(table: Table, night: Night) -> Bool {
  every seen in night.observations { shows_exposure(table, seen) }
}

spec fn lists_all_calibrations(table: Table, night: Night) -> Bool {
  every frame in night.frames {
    has_figure(table, frame.exposure.id, 4, frame.exposure.span.seconds())
  }
}
