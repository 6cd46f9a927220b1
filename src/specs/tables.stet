// What it means for a table to show a figure, in either kind of report.
part of tables

// Whether the row with this name has `amount` as its figure, counting its cells from 0.
pub spec fn has_figure(table: Table, row: Str, cell: Int, amount: Int) -> Bool {
  table.rows.get(row) is some(cells)
    and 0 <= cell < cells.size
    and cells[cell].bytes == signed_decimal(amount)
}

// An exposure is classed as lost only if the dome was closed for all of it.
pub spec fn shows_exposure(table: Table, seen: Observation) -> Bool {
  class = if seen.lost > 0 and seen.science == 0 { "lost" } else { "science" }
  table.rows.get(seen.exposure.id) is some(cells)
    and cells.size > 3
    and cells[3] == class
    and has_figure(table, seen.exposure.id, 4, seen.science)
    and has_figure(table, seen.exposure.id, 5, seen.lost)
}

// The row with this name has the proposal's seconds on the dates for which `counts` is true.
pub spec fn shows_seconds(
  table: Table,
  row: Str,
  ledger: Ledger,
  id: Str,
  counts: fn(Date) -> Bool,
) -> Bool {
  has_figure(table, row, 0, granted(ledger.grants, id, counts))
    and has_figure(table, row, 1, used(ledger.charges, id, counts, charge => charge.science))
    and has_figure(table, row, 2, used(ledger.charges, id, counts, charge => charge.calibration))
    and has_figure(table, row, 3, used(ledger.charges, id, counts, charge => charge.weather))
}

spec fn shows_figures(table: Table, row: Str, figures: Figures) -> Bool {
  has_figure(table, row, 0, figures.granted)
    and has_figure(table, row, 1, figures.science)
    and has_figure(table, row, 2, figures.calibration)
    and has_figure(table, row, 3, figures.weather)
    and has_figure(table, row, 4, figures.remaining)
}
