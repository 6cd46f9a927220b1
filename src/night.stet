// Adds up what each proposal got from the night.
part proofs/night

import maps
import ./charges { Frame, Observation }
import ./closures { Closure }
import ./exposures { Exposure, is_all_scheduled }
import ./schedule { Proposal, Schedule }
import ./spans { ClosedTimes, first_instant, last_instant }

// One proposal's seconds. Those that were lost to weather aren't charged.
pub data Account { id: Text, proposal: Proposal, science: Int, calibration: Int, weather: Int }

// Only `settle` makes one, so every figure in a report is covered by its claims.
pub type Night {
  pub readonly accounts: List<Account>,  // in order of id
  pub readonly observations: List<Observation>,
  pub readonly frames: List<Frame>,
  pub readonly closures: List<Closure>,
  pub readonly closed_seconds: Int,
}
  // A report's tables and rows are named by these ids, so a repeat would hide one.
  claim @accounts.all_distinct(account => account.id)
  claim @observations.all_distinct(seen => seen.exposure.id)
  claim @frames.all_distinct(frame => frame.exposure.id)

pub fn Account.charged(self) -> Int { @science + @calibration }

// This is negative if the proposal has overrun its allocation.
pub fn Account.remaining(self) -> i128 {
  claim result == @proposal.allocation - @science - @calibration

  i128(@proposal.allocation) - @charged()
}

spec fn is_closed(closures: [Closure], second: Int) -> Bool {
  any closure in closures { closure.span.start <= second < closure.span.end }
}

spec fn count_closed(closures: [Closure], from: Int, to: Int) -> Int {
  range_list(from, to).count(second => is_closed(closures, second))
}

spec fn own_science(observations: [Observation], id: Str) -> Int {
  observations.sum(seen => if seen.proposal == id { seen.science } else { 0 })
}

spec fn own_shares(frames: [Frame], id: Str) -> Int {
  frames.sum(frame => frame.shares.get(id) else 0)
}

// Whether a second is in one of a proposal's blocks, or one of its science exposures.
spec fn is_own_time(account: Account, observations: [Observation], second: Int) -> Bool {
  (any block in account.proposal.blocks { block.span.start <= second < block.span.end })
    or any seen in observations {
      seen.proposal == account.id and seen.exposure.span.start <= second < seen.exposure.span.end
    }
}

pub fn settle(schedule: Schedule, exposures: [Exposure], closures: [Closure]) -> Night {
  proved require is_all_scheduled(exposures, schedule)
  proved require exposures.all_distinct(exposure => exposure.id)

  // Each scheduled proposal has an account, and there are no others.
  claim every id, _ in schedule {
    any account in result.accounts { account.id == id }
  }

  claim every account in result.accounts { schedule.get(account.id) == account.proposal }

  // Each exposure is listed once, as what it is.
  claim result.observations.map(seen => seen.exposure)
    == exposures.filter(exposure => exposure.purpose is :science(_))
  claim result.frames.map(frame => frame.exposure)
    == exposures.filter(exposure => exposure.purpose is :calibration(_))
  claim every seen in result.observations { seen.exposure.purpose == :science(seen.proposal) }
  claim every frame in result.frames { frame.exposure.purpose == :calibration(frame.kind) }

  // Just the seconds that are outside every logged closure are science.
  claim every seen in result.observations {
    seen.lost == count_closed(closures, seen.exposure.span.start, seen.exposure.span.end)
      and seen.science + seen.lost == seen.exposure.span.seconds()
  }

  claim result.closures == closures
  claim result.closed_seconds == count_closed(closures, first_instant, last_instant)

  // Each frame is charged by the spec's rules.
  claim every frame in result.frames {
    frame.adds_up()
      and frame.is_paid_only_by_those_served(result.observations)
      and frame.is_in_proportion(result.observations)
      and frame.has_leftovers_in_order(result.observations)
  }

  // No proposal pays for a standard star that was taken wholly with the dome closed.
  claim every frame in result.frames {
    if frame.saw_no_star(second => is_closed(closures, second)) {
      frame.shares.is_empty() and frame.observatory == frame.exposure.span.seconds()
    }
  }

  // Any other frame is shared by everyone who had science with its setup.
  claim every frame in result.frames {
    frame.saw_no_star(second => is_closed(closures, second))
      or frame.is_shared_by_all_served(result.observations)
  }

  // An account has its own science and shares, and each closed second of its own time.
  claim every account in result.accounts {
    account.science == own_science(result.observations, account.id)
      and account.calibration == own_shares(result.frames, account.id)
  }

  claim every account in result.accounts {
    account.weather == range_list(first_instant, last_instant).count(
      second => is_closed(closures, second) and is_own_time(account, result.observations, second)
    )
  }

  // Nobody is charged a negative amount, or for a night that gave them no science.
  claim every account in result.accounts {
    account.science >= 0
      and account.calibration >= 0
      and (account.science > 0 or account.calibration == 0)
  }

  // No second is charged twice or goes missing. It's a proposal's, the observatory's or lost.
  claim result.accounts.sum(account => account.science + account.calibration)
      + result.frames.sum(frame => frame.observatory)
      + result.observations.sum(seen => seen.lost)
    == exposures.sum(exposure => exposure.span.seconds())

  closed = ClosedTimes(closures.map(closure => closure.span))
  charged = charges.charge(exposures, closed)
  accounts = schedule.map((id, proposal) => account_of(id, proposal, charged, closed))

  // This makes the proof that ids don't repeat much quicker.
  prove every i, account in accounts { account.id == schedule.entry_list()[i].key }
  prove accounts.all_distinct(account => account.id)
  in_order = accounts.sorted_by(account => account.id[..])
  prove every account in in_order {
    account.weather == range_list(first_instant, last_instant).count(
      second => is_closed(closures, second) and is_own_time(account, charged.observations, second)
    )
  } by {
    count_same(
      range_list(first_instant, last_instant),
      second => closed.has(second) and is_own_time(account, charged.observations, second),
      second => is_closed(closures, second) and is_own_time(account, charged.observations, second),
    )
  }

  prove every account in in_order {
    account.science >= 0
      and account.calibration >= 0
      and (account.science > 0 or account.calibration == 0)
  } by {
    pays_only_with_science(charged, account.id)
  }

  proof night_adds_up(in_order, charged, exposures)

  Night {
    accounts: in_order,
    observations: charged.observations,
    frames: charged.frames,
    closures,
    closed_seconds: closed.seconds(),
  }
}

fn account_of(
  id: Str,
  proposal: Proposal,
  charged: charges.Charges,
  closed: ClosedTimes,
) -> Account {
  claim result.id == id and identical(result.proposal, proposal)
  claim result.science == own_science(charged.observations, id)
  claim result.calibration == own_shares(charged.frames, id)
  claim result.weather == range_list(first_instant, last_instant)
    .count(second => closed.has(second) and is_own_time(result, charged.observations, second))

  own = charged.observations.filter(seen => seen.proposal == id)

  // An exposure may run past its block, and the weather can spoil that time too.
  own_time = proposal.blocks.map(block => block.span) + own.map(seen => seen.exposure.span)
  Account {
    id,
    proposal,
    science: own.sum(seen => seen.science),
    calibration: charged.frames.sum(frame => frame.shares.get(id) else 0),
    weather: closed.seconds_in_any(own_time),
  }
}
