// A semester's accounts: what each proposal was granted, and what each night charged it.
import time { Date }
import ./grants { Grant }
import ./night { Night }

// What one night took from a proposal that was scheduled on it. The weather isn't charged.
pub data Charge { proposal: Text, date: Date, science: Int, calibration: Int, weather: Int }

pub type Ledger { pub readonly grants: List<Grant>, pub readonly charges: List<Charge> }

// A proposal's seconds over some dates, and what was left after the last of them.
pub data Figures { granted: i128, science: i128, calibration: i128, weather: i128, remaining: i128 }

// A proposal's grants, on the dates for which `counts` is true.
pub spec fn granted(grants: [Grant], id: Str, counts: fn(Date) -> Bool) -> Int {
  grants.sum(grant => if grant.proposal == id and counts(grant.date) { grant.seconds } else { 0 })
}

// The same, for one part of its charges.
pub spec fn used(
  charges: [Charge],
  id: Str,
  counts: fn(Date) -> Bool,
  part: fn(Charge) -> Int,
) -> Int {
  charges.sum(charge => if charge.proposal == id and counts(charge.date) {
    part(charge)
  } else {
    0
  })
}

spec fn charged(charges: [Charge], id: Str, counts: fn(Date) -> Bool) -> Int {
  used(charges, id, counts, charge => charge.science + charge.calibration)
}

pub spec fn Ledger.left_before(self, id: Str, date: Date) -> Int {
  granted(@grants, id, day => day <= date) - charged(@charges, id, day => day < date)
}

pub spec fn Ledger.left(self, id: Str, counts: fn(Date) -> Bool) -> Int {
  granted(@grants, id, counts) - charged(@charges, id, counts)
}

pub spec fn Ledger.left_after(self, id: Str, date: Date) -> Int { @left(id, day => day <= date) }

pub spec fn Ledger.adds_up_to(self, figures: Figures, id: Str, counts: fn(Date) -> Bool) -> Bool {
  figures.granted == granted(@grants, id, counts)
    and figures.science == used(@charges, id, counts, charge => charge.science)
    and figures.calibration == used(@charges, id, counts, charge => charge.calibration)
    and figures.weather == used(@charges, id, counts, charge => charge.weather)
}

// The figures are that date's own, with what was left after it.
pub spec fn Ledger.is_line(self, figures: Figures, id: Str, date: Date) -> Bool {
  @adds_up_to(figures, id, day => day == date) and figures.remaining == @left_after(id, date)
}

pub spec fn Ledger.is_total(self, figures: Figures, id: Str) -> Bool {
  @adds_up_to(figures, id, _ => true) and figures.remaining == @left(id, _ => true)
}

// Whether the proposal had a grant on that date, or was scheduled.
pub spec fn Ledger.has_entry(self, id: Str, date: Date) -> Bool {
  (any grant in @grants { grant.proposal == id and grant.date == date })
    or any charge in @charges { charge.proposal == id and charge.date == date }
}

// The same, for any proposal.
spec fn Ledger.has_any_entry(self, date: Date) -> Bool {
  (any grant in @grants { grant.date == date }) or any charge in @charges { charge.date == date }
}

// Each proposal begins the night with what the ledger gives it, and ends with what the ledger
// leaves.
pub spec fn Ledger.agrees_with(self, night: Night, date: Date) -> Bool {
  every account in night.accounts {
    account.proposal.allocation == @left_before(account.id, date)
      and account.proposal.allocation - account.science - account.calibration
        == @left_after(account.id, date)
  }
}

pub spec fn Ledger.has_nothing_after(self, date: Date) -> Bool {
  (every grant in @grants { grant.date <= date })
    and every charge in @charges { charge.date <= date }
}

pub fn Ledger.new(grants: [Grant]) -> Ledger {
  claim result.grants == grants and result.charges.is_empty()

  Ledger { grants, charges: [] }
}

// Returns what each proposal that has a grant by that night had left before it.
pub fn Ledger.allocations(self, date: Date) -> Map<Text, i128> {
  claim every id: Text {
    result.has(id) == any grant in @grants { grant.proposal == id and grant.date <= date }
  }

  claim every id, seconds in result { seconds == @left_before(id, date) }

  var left = Map<Text, i128>()
  for at, grant in @grants {
    invariant every id: Text {
      (left.get(id) else 0) == granted(@grants[..at], id, day => day <= date)
    }

    if grant.date <= date { left.get_or_insert(grant.proposal, 0) += grant.seconds }
  }

  for at, charge in @charges {
    invariant every id, seconds in left {
      seconds
        == granted(@grants, id, day => day <= date) - charged(@charges[..at], id, day => day < date)
    }

    if charge.date < date and edit left.get(charge.proposal) is some(seconds) {
      seconds -= charge.science + charge.calibration
    }
  }

  left
}

pub fn Ledger.charge(edit self, date: Date, night: Night) {
  claim @grants == old @grants
  claim @charges == old @charges + night.accounts.map(account => charge_of(account, date))

  // What's left after a night is what was left before it, less just that night's charges.
  claim if (every earlier in old @charges { earlier.date < date })
      and every account in night.accounts {
        account.proposal.allocation == (old self).left_before(account.id, date)
      } {
    @agrees_with(night, date)
  }

  @charges.append(night.accounts.map(account => charge_of(account, date)))
}

fn charge_of(account: night.Account, date: Date) -> Charge {
  Charge {
    proposal: account.id,
    date,
    science: account.science,
    calibration: account.calibration,
    weather: account.weather,
  }
}

pub fn Ledger.remaining(self, id: Str, date: Date) -> i128 {
  claim result == @left_after(id, date)

  @sum(id, day => day <= date).remaining
}

// Returns the accounts as they stood after that night, which is all that its reports may use.
pub fn Ledger.up_to(self, date: Date) -> Ledger {
  claim result.grants == @grants.filter(grant => grant.date <= date)
  claim result.charges == @charges.filter(charge => charge.date <= date)
  claim every id: Text {
    result.left_before(id, date) == @left_before(id, date)
      and result.left_after(id, date) == @left_after(id, date)
  }

  @filter((_, day) => day <= date)
}

// Returns the figures of each date on which the proposal had a grant or was scheduled.
pub fn Ledger.statement(self, id: Str) -> List<(Date, Figures)> {
  claim every j, line in result {
    every i in 0..j { result[i].0 < line.0 }
  }

  claim every date: Date {
    @has_entry(id, date) == any line in result { line.0 == date }
  }

  claim every line in result { @is_line(line.1, id, line.0) }

  own = @only(id)
  own.dates().map(date => (date, own.line_for(id, date)))
}

// This spares each line of a statement from going through the other proposals.
fn Ledger.only(self, id: Str) -> Ledger {
  claim every date: Date { result.has_entry(id, date) == @has_entry(id, date) }
  claim every date: Date { result.has_any_entry(date) == @has_entry(id, date) }
  claim every date: Date {
    every figures: Figures {
      result.is_line(figures, id, date) == @is_line(figures, id, date)
    }
  }

  @filter((proposal, _) => proposal == id)
}

fn Ledger.dates(self) -> List<Date> {
  claim every j, item in result {
    every i in 0..j { result[i] < item }
  }

  claim every date: Date { result.has(date) == @has_any_entry(date) }

  var dates = @grants.map(grant => grant.date) + @charges.map(charge => charge.date)
  prove every date in dates { @has_any_entry(date) }
  dates.sort()
  dates.dedup()
  dates
}

fn Ledger.line_for(self, id: Str, date: Date) -> Figures {
  claim @is_line(result, id, date)

  Figures { ..@sum(id, day => day == date), remaining: @remaining(id, date) }
}

// Returns the totals of each proposal that has a grant.
pub fn Ledger.totals(self) -> List<(Text, Figures)> {
  claim every j, line in result {
    every i in 0..j { result[i].0 < line.0 }
  }

  claim every id: Text {
    (any grant in @grants { grant.proposal == id }) == any line in result { line.0 == id }
  }

  claim every line in result { @is_total(line.1, line.0) }

  @proposals().map(id => (id, @total_for(id)))
}

fn Ledger.proposals(self) -> List<Text> {
  claim every j, item in result {
    every i in 0..j { result[i] < item }
  }

  claim every id: Text {
    result.has(id) == any grant in @grants { grant.proposal == id }
  }

  var ids = @grants.map(grant => grant.proposal)
  ids.sort()
  ids.dedup()
  ids
}

fn Ledger.total_for(self, id: Str) -> Figures {
  claim @is_total(result, id)

  @sum(id, _ => true)
}

fn Ledger.sum(self, id: Str, counts: fn(Date) -> Bool) -> Figures {
  counted = @filter((proposal, day) => proposal == id and counts(day))
  given = counted.grants.sum(grant => i128(grant.seconds))
  science = counted.charges.sum(charge => i128(charge.science))
  calibration = counted.charges.sum(charge => i128(charge.calibration))
  weather = counted.charges.sum(charge => i128(charge.weather))
  remaining = given - science - calibration
  Figures { granted: given, science, calibration, weather, remaining }
}

// Keeps the grants and charges whose proposal and date are wanted.
fn Ledger.filter(self, is_wanted: fn(Str, Date) -> Bool) -> Ledger {
  Ledger {
    grants: @grants.filter(grant => is_wanted(grant.proposal, grant.date)),
    charges: @charges.filter(charge => is_wanted(charge.proposal, charge.date)),
  }
}
