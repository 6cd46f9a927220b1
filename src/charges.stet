// Classifies each exposure, and decides who pays for its seconds.
import maps
import ./exposures { Exposure, FrameType, Setup }
import ./shares { Served }
import ./spans { ClosedTimes }

// An exposure that was taken for a proposal. Each of its seconds is science, or lost to weather.
pub data Observation { exposure: Exposure, proposal: Text, science: Size, lost: Size }

// A calibration frame, with the seconds that each proposal pays and that the observatory pays.
pub data Frame { exposure: Exposure, kind: FrameType, shares: Map<Text, Int>, observatory: Size }

pub data Charges { observations: List<Observation>, frames: List<Frame> }

// An exposure that a closure only cut short is still science.
pub fn Observation.is_lost(self) -> Bool { @science == 0 and @lost > 0 }

// The science seconds that a calibration with this setup serves for this proposal.
pub spec fn science_of(observations: [Observation], setup: Setup, proposal: Text) -> Int {
  observations.sum(seen => if seen.exposure.setup == setup and seen.proposal == proposal {
    seen.science
  } else {
    0
  })
}

// The same, for all of the proposals together.
spec fn all_science_of(observations: [Observation], setup: Setup) -> Int {
  observations.sum(seen => if seen.exposure.setup == setup { seen.science } else { 0 })
}

spec fn is_within_a_second(share: Int, duration: Int, part: Int, whole: Int) -> Bool {
  -whole < share * whole - duration * part < whole
}

// If a's share is rounded up and b's isn't, then a has the larger remainder, or wins a tie by id.
// `science` gives the seconds that the frame served for a proposal, out of `whole`.
spec fn is_rounded_in_order(frame: Frame, science: fn(Text) -> Int, whole: Int) -> Bool {
  duration = frame.exposure.span.seconds()
  every a, share_a in frame.shares {
    every b, share_b in frame.shares {
      if share_a * whole > duration * science(a) and share_b * whole <= duration * science(b) {
        whole > 0
          and (duration * science(a) % whole > duration * science(b) % whole
            or (duration * science(a) % whole == duration * science(b) % whole and a < b))
      }
    }
  }
}

// A frame's charges add up to its duration.
pub spec fn Frame.adds_up(self) -> Bool {
  maps.sum(@shares, share => share) + @observatory == @exposure.span.seconds()
}

// A standard star that lasts a second or more, with every second inside some closure.
pub spec fn Frame.saw_no_star(self, is_closed: fn(Int) -> Bool) -> Bool {
  span = @exposure.span
  @kind is :standard
    and span.start < span.end
    and every second in span.start..span.end { is_closed(second) }
}

// Only a proposal whose science a frame served has a share, and then the observatory has none.
pub spec fn Frame.is_paid_only_by_those_served(self, observations: [Observation]) -> Bool {
  (@shares.is_empty() or @observatory == 0) and every id: Text {
    if @shares.has(id) { science_of(observations, @exposure.setup, id) > 0 }
  }
}

// Each proposal that had science with the frame's setup has a share.
pub spec fn Frame.is_shared_by_all_served(self, observations: [Observation]) -> Bool {
  every id: Text {
    if science_of(observations, @exposure.setup, id) > 0 { @shares.has(id) }
  }
}

// Each share is in proportion to that science.
pub spec fn Frame.is_in_proportion(self, observations: [Observation]) -> Bool {
  every id, share in @shares {
    is_within_a_second(
      share,
      @exposure.span.seconds(),
      science_of(observations, @exposure.setup, id),
      all_science_of(observations, @exposure.setup),
    )
  }
}

// The leftover seconds go to the largest remainders, and then to the lowest ids.
pub spec fn Frame.has_leftovers_in_order(self, observations: [Observation]) -> Bool {
  is_rounded_in_order(
    self,
    id => science_of(observations, @exposure.setup, id),
    all_science_of(observations, @exposure.setup),
  )
}

pub fn charge(exposures: [Exposure], closed: ClosedTimes) -> Charges {
  // Each exposure is listed once, as what it is.
  claim result.observations.map(seen => seen.exposure)
    == exposures.filter(exposure => exposure.purpose is :science(_))
  claim result.frames.map(frame => frame.exposure)
    == exposures.filter(exposure => exposure.purpose is :calibration(_))
  claim every seen in result.observations { seen.exposure.purpose == :science(seen.proposal) }
  claim every frame in result.frames { frame.exposure.purpose == :calibration(frame.kind) }

  // Just the seconds that are outside every closure are science.
  claim every seen in result.observations {
    seen.lost == closed.count_closed(seen.exposure.span.start, seen.exposure.span.end)
      and seen.science + seen.lost == seen.exposure.span.seconds()
  }

  // Each frame is charged by the rules above.
  claim every frame in result.frames { frame.adds_up() }
  claim every frame in result.frames { frame.is_paid_only_by_those_served(result.observations) }
  claim every frame in result.frames {
    if frame.saw_no_star(second => closed.has(second)) {
      frame.shares.is_empty()
    } else {
      frame.is_shared_by_all_served(result.observations)
    }
  }

  claim every frame in result.frames { frame.is_in_proportion(result.observations) }
  claim every frame in result.frames { frame.has_leftovers_in_order(result.observations) }

  observations = exposures.filter_map(exposure => observe(exposure, closed))
  served = science_by_setup(observations)
  frames = exposures.filter_map(exposure => charge_frame(exposure, served, closed))
  Charges { observations, frames }
}

// Returns none for a calibration.
fn observe(exposure: Exposure, closed: ClosedTimes) -> Observation? {
  :science(proposal) = exposure.purpose else return none
  lost = closed.seconds_in(exposure.span)
  Observation { exposure, proposal, science: exposure.span.seconds() - lost, lost }
}

fn science_by_setup(observations: [Observation]) -> Map<Setup, Served> {
  claim every setup: Setup {
    every id: Text {
      recorded(result, setup, id) == science_of(observations, setup, id)
    }
  }

  claim every setup: Setup {
    recorded_total(result, setup) == all_science_of(observations, setup)
  }

  var by_setup = Map<Setup, Served>()
  for at, seen in observations {
    invariant every setup: Setup {
      every id: Text {
        recorded(by_setup, setup, id) == science_of(observations[..at], setup, id)
      }
    }

    invariant every setup: Setup {
      recorded_total(by_setup, setup) == all_science_of(observations[..at], setup)
    }

    if seen.science == 0 { continue }
    edit served = by_setup.get_or_insert(seen.exposure.setup, Map())
    served[seen.proposal] = (served.get(seen.proposal) else 0) + seen.science
  }

  by_setup
}

spec fn recorded(by_setup: Map<Setup, Served>, setup: Setup, proposal: Text) -> Int {
  served = by_setup.get(setup) else return 0
  served.get(proposal) else 0
}

spec fn recorded_total(by_setup: Map<Setup, Served>, setup: Setup) -> Int {
  served = by_setup.get(setup) else return 0
  served.values().sum()
}

// Returns none for science.
fn charge_frame(exposure: Exposure, by_setup: Map<Setup, Served>, closed: ClosedTimes) -> Frame? {
  claim if result is some(frame) {
    every id, share in frame.shares {
      is_within_a_second(
        share,
        exposure.span.seconds(),
        recorded(by_setup, exposure.setup, id),
        recorded_total(by_setup, exposure.setup),
      )
    }
  }

  claim if result is some(frame) {
    is_rounded_in_order(
      frame,
      id => recorded(by_setup, exposure.setup, id),
      recorded_total(by_setup, exposure.setup),
    )
  }

  :calibration(kind) = exposure.purpose else return none
  duration = exposure.span.seconds()

  // Only a standard star needs the sky. Any other frame serves science even from inside a closure.
  is_blind = kind is :standard and duration > 0 and closed.covers(exposure.span)
  if not is_blind and by_setup.get(exposure.setup) is some(served) and not served.is_empty() {
    Frame { exposure, kind, shares: shares.apportion(duration, served), observatory: 0 }
  } else {
    Frame { exposure, kind, shares: Map(), observatory: duration }
  }
}
