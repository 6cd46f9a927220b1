// The tables and cells that the director's summary and a proposal's report have in common.
part specs/tables

import time { Date }
import ./charges { Frame, Observation }
import ./exposures { Exposure }
import ./ledger { Figures, Ledger, granted, used }
import ./report { Table }
import ./spans { format_instant }

pub fn totals(amounts: [(Text, i128)]) -> Table {
  Table(
    ["Time", "Seconds", "H:MM:SS"],
    amounts.map(((name, seconds)) => (name, ["{seconds}", report.hours_minutes_seconds(seconds)])),
  )
}

pub fn semester_table(heading: Str, lines: [(Text, Figures)]) -> Table {
  claim if lines.all_distinct(line => line.0) {
    every line in lines { shows_figures(result, line.0, line.1) }
  }

  claim every row, _ in result.rows {
    any line in lines { line.0 == row }
  }

  Table(
    [heading, "Granted", "Science", "Calibration", "Weather", "Remaining"],
    lines.map(((name, figures)) => (name, figure_cells(figures))),
  )
}

fn figure_cells(figures: Figures) -> List<Text> {
  [
    "{figures.granted}",
    "{figures.science}",
    "{figures.calibration}",
    "{figures.weather}",
    "{figures.remaining}",
  ]
}

pub fn observation_cells(seen: Observation) -> List<Text> {
  class = if seen.is_lost() { "lost" } else { "science" }
  exposure_cells(seen.exposure) + [class, "{seen.science}", "{seen.lost}"]
}

pub fn frame_cells(frame: Frame) -> List<Text> {
  exposure_cells(frame.exposure) + [frame.kind.name, "{frame.exposure.span.seconds()}"]
}

fn exposure_cells(exposure: Exposure) -> List<Text> {
  [format_instant(exposure.span.start), exposure.setup.instrument, exposure.setup.name]
}
