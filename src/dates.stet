// The limits on a night's times, which catch most mistyped dates.
import time
import ./night { Night }
import ./spans { Span }

// Whether something holds of each block, exposure and closure.
spec fn every_span(night: Night, holds: fn(Span) -> Bool) -> Bool {
  (every account in night.accounts {
    every block in account.proposal.blocks { holds(block.span) }
  })
    and (every seen in night.observations { holds(seen.exposure.span) })
    and (every frame in night.frames { holds(frame.exposure.span) })
    and every closure in night.closures { holds(closure.span) }
}

// Every time is from 00:00 UTC on the date to 00:00 UTC two days later.
spec fn is_on_date(night: Night, date: time.Date) -> Bool {
  day = date.day_number()
  every_span(night, span => day * 86_400 <= span.start and span.end <= (day + 2) * 86_400)
}

// No time is more than 24 hours after another.
spec fn is_a_day_at_most(night: Night) -> Bool {
  every_span(night, a => every_span(night, b => b.end - a.start <= 24 * 60 * 60))
}

pub spec fn is_within_limits(night: Night, date: time.Date) -> Bool {
  is_on_date(night, date) and is_a_day_at_most(night)
}
