// Stretches of time in whole seconds, and how much of one the dome was closed for.
import time

// The ends of the years 0 to 9999, which are those that a timestamp can name.
pub const first_instant = -62_167_219_200
pub const last_instant = 253_402_300_799

// Seconds since 1970 in UTC.
pub type Instant = Int where first_instant <= it <= last_instant

// The seconds from `start` up to, but not including, `end`.
pub data Span { start: Instant, end: Instant } where start <= end

pub fn Span.seconds(self) -> Size {
  // The claims about charges all take an exposure's duration from here.
  claim @start + result == @end

  @end - @start
}

pub fn format_instant(instant: Instant) -> Text {
  moment = Moment.from_seconds(instant)
  "{time.format(moment).first_bytes("2027-01-06T22:00:00".size)}Z"
}

// The times when the dome was closed. They may overlap, as when it's both windy and humid.
pub type ClosedTimes { spans: List<Span> }
  claim every i in 0..@spans.size {
    every j in i + 1..@spans.size { @spans[i].start <= @spans[j].start }
  }

pub spec fn is_inside_any(spans: [Span], second: Int) -> Bool {
  any span in spans { span.start <= second < span.end }
}

pub spec fn ClosedTimes.has(self, second: Int) -> Bool { is_inside_any(@spans, second) }

pub spec fn ClosedTimes.count_closed(self, from: Int, to: Int) -> Int {
  range_list(from, to).count(second => @has(second))
}

pub fn ClosedTimes.new(closures: [Span]) -> ClosedTimes {
  claim every second: Int { result.has(second) == is_inside_any(closures, second) }

  ClosedTimes { spans: closures.sorted_by(span => span.start) }
}

// Counts the seconds of `span` for which the dome was closed.
pub fn ClosedTimes.seconds_in(self, span: Span) -> Size {
  claim result == @count_closed(span.start, span.end)
  claim result <= span.seconds()

  var closed = 0, counted_to: Int = span.start
  for at, closure in @spans {
    invariant span.start <= counted_to <= span.end and 0 <= closed <= counted_to - span.start
    invariant closed == @count_closed(span.start, counted_to)

    // The closures so far have no second left to count.
    invariant every i in 0..at {
      max(@spans[i].start, counted_to) >= min(@spans[i].end, span.end)
    }

    from = max(closure.start, counted_to)
    to = min(closure.end, span.end)
    if from < to {
      proof skips_open_seconds(self, span.start, counted_to, from)
      proof counts_closed_seconds(self, span.start, from, to)
      closed += to - from
      counted_to = to
    }
  }

  proof skips_open_seconds(self, span.start, counted_to, span.end)
  closed
}

pub fn ClosedTimes.covers(self, span: Span) -> Bool {
  claim result == every second in span.start..span.end { @has(second) }

  proof counts_all_only_if_closed(self, span.start, span.end)
  @seconds_in(span) == span.seconds()
}

proof fn counts_all_only_if_closed(times: ClosedTimes, from: Int, to: Int) {
  require from <= to
  claim (times.count_closed(from, to) == to - from)
    == every second in from..to { times.has(second) }
  decreases to - from

  if from < to { counts_all_only_if_closed(times, from, to - 1) }
}

proof fn skips_open_seconds(times: ClosedTimes, start: Int, from: Int, to: Int) {
  require start <= from <= to
  require every span in times.spans { max(span.start, from) >= min(span.end, to) }
  claim times.count_closed(start, to) == times.count_closed(start, from)
  decreases to - from

  if from < to { skips_open_seconds(times, start, from, to - 1) }
}

proof fn counts_closed_seconds(times: ClosedTimes, start: Int, from: Int, to: Int) {
  require start <= from <= to
  require any span in times.spans { span.start <= from and to <= span.end }
  claim times.count_closed(start, to) == times.count_closed(start, from) + to - from
  decreases to - from

  if from < to { counts_closed_seconds(times, start, from, to - 1) }
}

// The seconds from `from` up to `to` that are both closed and inside any of `spans`.
pub spec fn ClosedTimes.count_closed_in(self, spans: [Span], from: Int, to: Int) -> Int {
  range_list(from, to).count(second => @has(second) and is_inside_any(spans, second))
}

// Counts the closed seconds that are in any of `spans`, once each.
pub fn ClosedTimes.seconds_in_any(self, spans: [Span]) -> Size {
  claim result == @count_closed_in(spans, first_instant, last_instant)

  var closed = 0, counted_to: Instant = first_instant
  in_order = spans.sorted_by(span => span.start)
  for at, span in in_order {
    invariant closed == @count_closed_in(spans, first_instant, counted_to)
    invariant every i in 0..at { in_order[i].end <= counted_to }

    if span.end <= counted_to { continue }
    from = max(span.start, counted_to)
    proof skips_seconds_outside(self, spans, counted_to, from)
    proof counts_seconds_inside(self, spans, from, span.end)
    closed += @seconds_in(Span { start: from, end: span.end })
    counted_to = span.end
  }

  proof skips_seconds_outside(self, spans, counted_to, last_instant)
  closed
}

proof fn skips_seconds_outside(times: ClosedTimes, spans: [Span], from: Int, to: Int) {
  require first_instant <= from <= to
  require every span in spans { max(span.start, from) >= min(span.end, to) }
  claim times.count_closed_in(spans, first_instant, to)
    == times.count_closed_in(spans, first_instant, from)
  decreases to - from

  if from < to { skips_seconds_outside(times, spans, from, to - 1) }
}

proof fn counts_seconds_inside(times: ClosedTimes, spans: [Span], from: Int, to: Int) {
  require first_instant <= from <= to
  require any span in spans { span.start <= from and to <= span.end }
  claim times.count_closed_in(spans, first_instant, to)
    == times.count_closed_in(spans, first_instant, from) + times.count_closed(from, to)
  decreases to - from

  if from < to { counts_seconds_inside(times, spans, from, to - 1) }
}

// Counts all of the closed seconds, once each.
pub fn ClosedTimes.seconds(self) -> Size {
  claim result == @count_closed(first_instant, last_instant)

  @seconds_in_any(@spans)
}
