// The limits on a night's times, which catch most mistyped dates.
import time
import ./exposures { Exposure }
import ./night { Night }
import ./spans { Instant, Span, format_instant }

const day_seconds = 86_400

// Whether something holds of each block, exposure and closure.
spec fn every_span(night: Night, holds: fn(Span) -> Bool) -> Bool {
  (every account in night.accounts {
    every block in account.proposal.blocks { holds(block.span) }
  })
    and (every seen in night.observations { holds(seen.exposure.span) })
    and (every frame in night.frames { holds(frame.exposure.span) })
    and every closure in night.closures { holds(closure.span) }
}

// Every time is from 00:00 UTC on the date to 00:00 UTC two days later.
spec fn is_on_date(night: Night, date: time.Date) -> Bool {
  day = date.day_number()
  every_span(night, span => day * 86_400 <= span.start and span.end <= (day + 2) * 86_400)
}

// No time is more than 24 hours after another.
spec fn is_a_day_at_most(night: Night) -> Bool {
  every_span(night, a => every_span(night, b => b.end - a.start <= 24 * 60 * 60))
}

pub spec fn is_within_limits(night: Night, date: time.Date) -> Bool {
  is_on_date(night, date) and is_a_day_at_most(night)
}

pub data Misdated { message: Text }

// A row of any of the three files.
data Entry { file: Str, line: Int, span: Span }

fn Entry.place(self) -> Text { "{@file}, line {@line}" }

// Where a night's date was given, which a refusal says.
pub type DateSource = night_option | subfolder_name

pub fn check(night: Night, date: time.Date, source: DateSource) {
  claim succeeds == is_within_limits(night, date)

  all = entries(night)
  first = all.min_by(entry => entry.span.start) else return
  last = all.max_by(entry => entry.span.end) else return

  midnight = date.start_of_day().seconds()
  if first.span.start < midnight { fail outside(first, first.span.start, date, source) }
  if last.span.end > midnight + 2 * day_seconds { fail outside(last, last.span.end, date, source) }

  // Either end may be the mistake.
  if last.span.end - first.span.start > day_seconds {
    from = "{format_instant(first.span.start)} ({first.place()})"
    to = "{format_instant(last.span.end)} ({last.place()})"
    fail Misdated { message: "the night is longer than 24 hours, from {from} to {to}" }
  }
}

// The last time in a night, and the row that has it.
pub data Ending { date: time.Date, instant: Instant, place: Text }

// `earlier` is where the nights before this one end. Returns where they end with this one.
pub fn check_follows(night: Night, date: time.Date, earlier: Ending?) -> Ending? {
  // Nights may touch, and can't overlap.
  claim succeeds
    == (earlier is not some(end) or every_span(night, span => end.instant <= span.start))
  claim if succeeds {
    every_span(night, span => result is some(end) and span.end <= end.instant)
      and (earlier is not some(was) or (result is some(end) and was.instant <= end.instant))
  }

  // It's a time that one of the nights really has.
  claim if succeeds {
    result == earlier
      or (result is some(end) and not every_span(night, span => span.end != end.instant))
  }

  all = entries(night)
  first = all.min_by(entry => entry.span.start) else return earlier
  last = all.max_by(entry => entry.span.end) else return earlier
  if earlier is some(end) and first.span.start < end.instant {
    own = "{first.place()}: {format_instant(first.span.start)}"
    other = "{format_instant(end.instant)} ({end.date}/{end.place})"
    fail Misdated { message: "{own} is before {other}, so the two nights overlap" }
  }

  Ending { date, instant: last.span.end, place: last.place() }
}

fn entries(night: Night) -> List<Entry> {
  blocks = night.accounts.flat_map(account => account.proposal.blocks)
  blocks.map(block => Entry { file: "schedule.csv", line: block.line, span: block.span })
    + night.observations.map(seen => exposure_entry(seen.exposure))
    + night.frames.map(frame => exposure_entry(frame.exposure))
    + night.closures.map(closure => Entry {
      file: "closures.csv",
      line: closure.line,
      span: closure.span,
    })
}

fn exposure_entry(exposure: Exposure) -> Entry {
  Entry { file: "exposures.csv", line: exposure.line, span: exposure.span }
}

fn outside(entry: Entry, instant: Instant, date: time.Date, source: DateSource) -> Misdated {
  limits = match source {
    :night_option => "the 48 hours from 00:00 UTC on --night {date}"
    :subfolder_name => "the 48 hours from 00:00 UTC on its date, {date}"
  }

  Misdated { message: "{entry.place()}: {format_instant(instant)} is outside {limits}" }
}
