// What the director is told about a night.
part specs/summary

import ./charges { Frame }
import ./ledger { Ledger }
import ./night { Night }
import ./report { Report, Table }
import ./spans { format_instant }
import ./tables {
  frame_cells, has_figure, observation_cells, semester_table, shows_exposure, shows_seconds, totals,
}

// Only a night in a semester has a `ledger`, which ends with that night.
pub fn for_night(night: Night, ledger: Ledger? = none) -> Report {
  claim summarizes(result, night, ledger)
  claim every title, _ in result { is_summary_title(title, ledger) }

  var contents: Report = Map()
  contents["The whole night"] = night_totals(night)
  contents["Proposals, in seconds"] = proposals(night)
  if ledger is some(kept) {
    contents["The semester so far, in seconds"] = semester_totals(kept)
  }

  contents["Dome closures"] = closures(night)
  contents["All exposures, in seconds"] = all_exposures(night)
  contents["All calibrations, in seconds"] = all_calibrations(night)
  contents
}

fn night_totals(night: Night) -> Table {
  claim shows_night_totals(result, night)

  totals([
    ("Science", night.accounts.sum(account => account.science)),
    ("Calibration charged to proposals", night.accounts.sum(account => account.calibration)),
    ("Calibration charged to the observatory", night.frames.sum(frame => frame.observatory)),
    ("Exposure time lost to weather", night.observations.sum(seen => seen.lost)),
    ("Dome closed", night.closed_seconds),
  ])
}

fn proposals(night: Night) -> Table {
  claim lists_proposals(result, night)

  Table(
    ["Proposal", "Investigator", "Address", "Science", "Calibration", "Weather", "Remaining"],
    night.accounts.map(
      account => (
        account.id,
        [
          account.proposal.investigator,
          account.proposal.email.key(),
          "{account.science}",
          "{account.calibration}",
          "{account.weather}",
          "{account.remaining()}",
        ],
      )
    ),
  )
}

fn semester_totals(ledger: Ledger) -> Table {
  claim lists_semester_totals(result, ledger)

  lines = ledger.totals()

  // A repeat would hide a row.
  prove lines.all_distinct(line => line.0)
  semester_table("Proposal", lines)
}

// Closures with the same times share a row, since a row's name has to be its own.
fn closures(night: Night) -> Table {
  in_order =
    night.closures.sorted_by(closure => (closure.span.start, closure.span.end, closure.reason[..]))
  Table(
    ["Closed", "Seconds", "Reason"],
    in_order
      .group_by(closure => closure.span)
      .map(
        (span, same) => (
          "{format_instant(span.start)} to {format_instant(span.end)}",
          ["{span.seconds()}", same.map(closure => closure.reason).join(", ")],
        )
      ),
  )
}

fn all_exposures(night: Night) -> Table {
  claim lists_all_exposures(result, night)

  Table(
    ["Exposure", "Start", "Instrument", "Setup", "Class", "Science", "Lost", "Proposal"],
    night.observations.map(seen => (seen.exposure.id, observation_cells(seen) + [seen.proposal])),
  )
}

fn all_calibrations(night: Night) -> Table {
  claim lists_all_calibrations(result, night)

  Table(
    ["Frame", "Start", "Instrument", "Setup", "Type", "Duration", "Charged to"],
    night.frames.map(frame => (frame.exposure.id, frame_cells(frame) + [payers(frame)])),
  )
}

fn payers(frame: Frame) -> Text {
  if frame.shares.is_empty() { return "the observatory" }
  frame.shares.keys().sorted().map(id => "{id} ({frame.shares[id]})").join(", ")
}
