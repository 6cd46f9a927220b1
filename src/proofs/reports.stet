// Facts about both kinds of report, for the proofs about a message that combines them.
import ../ledger { Ledger }
import ../night { Night }
import ../proposal_report { is_title_for, reports_on }
import ../report { Report }
import ../summary { is_summary_title, summarizes }

// Equal reports may have their tables and rows in different orders.
pub proof fn equal_reports_say_the_same(a: Report, b: Report, night: Night, ledger: Ledger?) {
  require b == a
  claim if summarizes(a, night, ledger) { summarizes(b, night, ledger) }
  claim every account in night.accounts {
    if reports_on(a, night, ledger, account) { reports_on(b, night, ledger, account) }
  }

  prove every title, table in a {
    b.get(title) is some(other) and every row: Text { other.rows.get(row) == table.rows.get(row) }
  }
}

// Whatever the ids are, one proposal's tables can't take the place of another's.
pub proof fn titles_differ(id: Str, other: Str, ledger: Ledger?) {
  claim if id != other {
    not is_title_for("Time for {id}", other, ledger)
      and not is_title_for("Semester for {id}, in seconds", other, ledger)
      and not is_title_for("Exposures for {id}, in seconds", other, ledger)
      and not is_title_for("Calibrations for {id}, in seconds", other, ledger)
  }
}

pub proof fn titles_differ_from_summary(id: Str, ledger: Ledger?) {
  claim every title: Text {
    not (is_title_for(title, id, ledger) and is_summary_title(title, ledger))
  }
}
