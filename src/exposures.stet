// The telescope's exposure log.
import ./rows { BadLine, Row }
import ./schedule { Schedule }
import ./spans { Instant, Span }

// An exposure is part of one night, so it can't last longer than a day.
const max_duration = 86_400

// A calibration serves the science that has the same instrument and the same name for its setup.
pub data Setup { instrument: Text, name: Text }

pub type FrameType = flat | dark | arc | bias | standard | calibration
pub type Purpose = science(proposal: Text) | calibration(FrameType)
pub data Exposure { line: Int, id: Text, span: Span, setup: Setup, purpose: Purpose }

pub spec fn is_all_scheduled(exposures: [Exposure], schedule: Schedule) -> Bool {
  every exposure in exposures {
    if exposure.purpose is :science(id) { schedule.has(id) }
  }
}

spec fn has_no_overlap(exposures: [Exposure]) -> Bool {
  every j, b in exposures {
    every i in 0..j {
      a = exposures[i]
      a.setup.instrument != b.setup.instrument
        or max(a.span.start, b.span.start) >= min(a.span.end, b.span.end)
    }
  }
}

// Returns the exposures in order of time, whatever the order of the rows.
pub fn parse(text: Str, schedule: Schedule) -> List<Exposure> {
  // No exposure can hide another in a report, or be charged to a proposal that gets no report.
  claim if succeeds { result.all_distinct(exposure => exposure.id) }
  claim if succeeds { is_all_scheduled(result, schedule) }

  // No second of an instrument's time can be charged for two exposures.
  claim if succeeds { has_no_overlap(result) }

  var exposures = List<Exposure>(), lines = Map<Text, Int>()
  for row in rows.read(text, [
    "id", "start", "duration", "type", "instrument", "setup", "proposal",
  ]) {
    exposure = read_exposure(row, schedule)
    if lines.get(exposure.id) is some(earlier) {
      fail row.mistake("line {earlier} already has the id {exposure.id}")
    }

    lines[exposure.id] = row.line
    exposures.push(exposure)
  }

  exposures.sort_by(exposure => (exposure.span.start, exposure.id[..]))
  if first_overlap(exposures) is some((earlier, later)) {
    fail BadLine {
      line: later.line,
      message: "{later.id} starts before {earlier.id} ends, on the same instrument",
    }
  }

  exposures
}

fn read_exposure(row: Row, schedule: Schedule) -> Exposure {
  setup = Setup { instrument: row.text("instrument"), name: row.text_or_blank("setup") }
  Exposure {
    line: row.line,
    id: row.text("id"),
    span: read_span(row),
    setup,
    purpose: read_purpose(row, setup, schedule),
  }
}

fn read_span(row: Row) -> Span {
  start = row.instant("start")
  duration = row.seconds("duration")
  if not (0 <= duration <= max_duration) {
    fail row.mistake("duration must be from 0 to {max_duration} seconds")
  }

  end = Instant.of(start + duration) else fail row.mistake("the exposure ends after the year 9999")
  Span { start, end }
}

// A calibration's proposal is ignored, since it's charged by what it served.
fn read_purpose(row: Row, setup: Setup, schedule: Schedule) -> Purpose {
  type_name = row.text("type").lower_ascii()
  if FrameType.from_name(type_name) is some(frame_type) { return :calibration(frame_type) }
  if type_name != "science" {
    fail row.mistake("type must be one of science, {FrameType.all.map(t => t.name).join(", ")}")
  }

  id = row.text("proposal")
  proposal = schedule.get(id) else fail row.mistake("{id} isn't in the schedule")
  if not proposal.is_scheduled_on(setup.instrument) {
    fail row.mistake("{id} isn't scheduled on {setup.instrument}")
  }

  :science(id)
}

// Returns two exposures that would charge for the same second of one instrument.
fn first_overlap(by_start: [Exposure]) -> (Exposure, Exposure)? {
  claim if result is none { has_no_overlap(by_start) }

  var latest = Map<Text, Exposure>()
  for at, exposure in by_start {
    invariant every done in by_start[..at] {
      done.span.seconds() == 0
        or (latest.get(done.setup.instrument) is some(last) and done.span.end <= last.span.end)
    }

    if exposure.span.seconds() == 0 { continue }
    if latest.get(exposure.setup.instrument) is some(earlier)
        and exposure.span.start < earlier.span.end {
      return (earlier, exposure)
    }

    latest[exposure.setup.instrument] = exposure
  }

  none
}
