type Second = Int where 0 <= it <= 20

fn span(a: Instant, b: Instant) -> Span { Span { start: min(a, b), end: max(a, b) } }

test "a closure includes its first second, and not its end" {
  closed = ClosedTimes([span(10, 20)])
  expect closed.seconds_in(span(0, 10)) == 0
  expect closed.seconds_in(span(0, 11)) == 1
  expect closed.seconds_in(span(19, 30)) == 1
  expect closed.seconds_in(span(20, 30)) == 0
}

test "closures that overlap or are out of order count each second once" {
  closed = ClosedTimes([span(50, 60), span(10, 30), span(20, 40), span(12, 14)])
  expect closed.seconds_in(span(0, 55)) == 35
  expect closed.seconds() == 40
}

test "the closed seconds in several spans match a count of each second" (
  closures: List<(Second, Second)>,
  wanted: List<(Second, Second)>,
) {
  var expected = 0
  for second in 0..20 {
    if closures.any(((a, b)) => min(a, b) <= second < max(a, b))
        and wanted.any(((a, b)) => min(a, b) <= second < max(a, b)) {
      expected += 1
    }
  }

  closed = ClosedTimes(closures.map(((a, b)) => span(a, b)))
  expect closed.seconds_in_any(wanted.map(((a, b)) => span(a, b))) == expected
}

test "an instant is written in UTC, to the second" {
  expect format_instant(1_799_272_800) == "2027-01-06T22:00:00Z"
  expect format_instant(-62_167_219_200) == "0000-01-01T00:00:00Z"
  expect format_instant(253_402_300_799) == "9999-12-31T23:59:59Z"
}
