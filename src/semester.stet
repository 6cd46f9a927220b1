// Charges the nights in a semester's folder, one after another.
import io
import time { Date }
import ./dates
import ./history { Sent }
import ./inputs { BadInput }
import ./ledger { Ledger }
import ./night { Night }
import ./proposal_report
import ./reruns { Mailed }

pub type Semester {
  folder: Path,
  nights: List<Date>,  // oldest first
  pub readonly ledger: Ledger,
  ending: dates.Ending? = none,  // of the nights that have been charged
}

// Charges each night up to and including that of `date`, and returns that one too.
pub fn Semester.read(folder: Path, date: Date) -> (Semester, Night) {
  claim if succeeds { result.0.ledger.agrees_with(result.1, date) }
  claim if succeeds { dates.is_within_limits(result.1, date) }

  ledger = Ledger(inputs.read_grants(folder))
  var semester = Semester { folder, nights: list_nights(folder), ledger }
  if not semester.nights.has(date) {
    fail BadInput { message: "--night: there's no subfolder called {date}" }
  }

  for earlier in semester.nights.filter(night => night < date) {
    invariant every charge in semester.ledger.charges { charge.date < date }

    _ = semester.charge(earlier)
  }

  settled = semester.charge(date)
  (semester, settled)
}

pub fn Semester.folder_of(self, date: Date) -> Path { "{@folder}/{date.text()}" }

pub fn Semester.read_history(self, date: Date) -> Map<Text, Sent> {
  inputs.read_history(@folder_of(date), date) catch e { fail in_subfolder(date, e.message) }
}

// Says which night a mistake is in.
fn in_subfolder(date: Date, message: Str) -> BadInput {
  BadInput { message: "subfolder {date}: {message}" }
}

fn Semester.charge(edit self, date: Date) -> Night {
  claim if succeeds and every earlier in old @ledger.charges { earlier.date < date } {
    @ledger.agrees_with(result, date)
  }

  claim every charge in @ledger.charges { charge.date == date or (old @ledger.charges).has(charge) }

  // An earlier night is held to the two limits, just as the one that's reported is.
  claim if succeeds { dates.is_within_limits(result, date) }

  settled = inputs.read_night(@folder_of(date), @ledger.allocations(date)) catch e {
    fail in_subfolder(date, e.message)
  }

  dates.check(settled, date, :subfolder_name) catch e { fail in_subfolder(date, e.message) }
  @ending = dates.check_follows(settled, date, @ending) catch e {
    fail in_subfolder(date, e.message)
  }

  @ledger.charge(date, settled)
  settled
}

// Goes on from the night of `date`, which was the last to be charged. Returns a warning for each
// later night to rerun, and for a mistake that keeps any from being checked.
pub fn Semester.check_later_nights(take self, date: Date) -> List<Text> {
  later = @nights.filter(night => night > date)
  var mailed = List<Mailed>(), warnings = List<Text>()
  for night in reverse later {
    // A record that can't be read may have replaced any figure from the nights before it.
    figures = @mailed_on(night) catch e {
      warnings.push(unchecked(e))
      break
    }

    mailed.append(figures)
  }

  standing = reruns.latest(mailed)
  last = standing.map(figure => figure.night).max() else return warnings
  for night in later.filter(night => night <= last) {
    _ = @charge(night) catch e { return warnings + [unchecked(e)] }
    ids = reruns.now_wrong(standing, night, @ledger)
    if not ids.is_empty() {
      warnings.push(
        "rerun --night {night}: it mailed a remaining allocation that's now wrong, for {ids.join(", ")}"
      )
    }
  }

  warnings
}

fn Semester.mailed_on(self, night: Date) -> List<Mailed> {
  @read_history(night)
    .values()
    .flat_map(sent => proposal_report.remaining_allocations(sent.message.report))
    .map(((proposal, remaining)) => Mailed { night, proposal, remaining })
}

fn unchecked(mistake: BadInput) -> Text {
  "not every later night could be checked: {mistake.message}"
}

fn list_nights(folder: Path) -> List<Date> {
  names = io.list_names(folder) catch e { fail BadInput { message: "{e.unquoted()}" } }
  names
    .filter(name => not name.starts_with(".") and may_be_folder("{folder}/{name}"))
    .map(name => Date.parse(name) else fail misnamed(name))
    .sorted()
}

// A link that can't be followed may hide a night.
fn may_be_folder(path: Path) -> Bool {
  stat = io.stat(path) catch _ { return true }
  stat is none or stat?.kind == :folder
}

fn misnamed(name: Str) -> BadInput {
  advice = "If it isn't a night, move it out or begin its name with a dot"
  BadInput { message: "subfolder {name} isn't named by a date, such as 2027-01-06. {advice}" }
}
