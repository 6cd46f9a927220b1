// Adds up what each proposal got from the night.
import ./charges { Frame, Observation }
import ./closures { Closure }
import ./exposures { Exposure }
import ./schedule { Proposal, Schedule }
import ./spans { ClosedTimes }

// One proposal's seconds. Those that were lost to weather aren't charged.
pub data Account { id: Text, proposal: Proposal, science: Int, calibration: Int, weather: Int }

pub data Night {
  accounts: List<Account>,  // in order of id
  observations: List<Observation>,
  frames: List<Frame>,
  closures: List<Closure>,
  closed_seconds: Int,
}

pub fn Account.charged(self) -> Int { @science + @calibration }

// This is negative if the proposal has overrun its allocation.
pub fn Account.remaining(self) -> i128 { i128(@proposal.allocation) - @charged() }

pub fn settle(schedule: Schedule, exposures: [Exposure], closures: [Closure]) -> Night {
  closed = ClosedTimes(closures.map(closure => closure.span))
  charged = charges.charge(exposures, closed)
  accounts = schedule.map((id, proposal) => account_of(id, proposal, charged, closed))
  Night {
    accounts: accounts.sorted_by(account => account.id[..]),
    observations: charged.observations,
    frames: charged.frames,
    closures,
    closed_seconds: closed.seconds(),
  }
}

fn account_of(
  id: Str,
  proposal: Proposal,
  charged: charges.Charges,
  closed: ClosedTimes,
) -> Account {
  own = charged.observations.filter(seen => seen.proposal == id)

  // An exposure may run past its block, and the weather can spoil that time too.
  own_time = proposal.blocks.map(block => block.span) + own.map(seen => seen.exposure.span)
  Account {
    id,
    proposal,
    science: own.sum(seen => seen.science),
    calibration: charged.frames.sum(frame => frame.shares.get(id) else 0),
    weather: closed.seconds_in_any(own_time),
  }
}
