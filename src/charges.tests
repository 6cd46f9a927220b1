import ./exposures { Purpose }
import ./spans { Instant, Span }

fn taken(
  start: Instant,
  end: Instant,
  purpose: Purpose,
  setup: Str = "r",
  instrument: Str = "CAM",
) -> Exposure {
  Exposure {
    line: 2,
    id: "e{start}",
    span: Span { start, end },
    setup: Setup { instrument, name: setup },
    purpose,
  }
}

fn closed_from(start: Instant, end: Instant) -> ClosedTimes { ClosedTimes([Span { start, end }]) }

test "science is lost only if the dome was closed for all of it" {
  charges = charge(
    [taken(0, 100, :science("A")), taken(100, 200, :science("A")), taken(200, 300, :science("A"))],
    closed_from(160, 300),
  )
  expect charges.observations.map(seen => (seen.science, seen.lost, seen.is_lost()))
    == [(100, 0, false), (60, 40, false), (0, 100, true)]
}

test "one open second is enough to be science" {
  expect not charge([taken(0, 100, :science("A"))], closed_from(1, 100)).observations[0].is_lost()
}

test "a frame is shared by the open seconds that it served, even if it was taken in a closure" {
  charges = charge(
    [
      taken(0, 100, :science("A")),
      taken(100, 200, :science("B")),
      taken(200, 300, :science("C")),
      taken(300, 330, :calibration(:dark)),
    ],
    closed_from(150, 400),
  )
  expect charges.frames[0].shares == Map.of_pairs([("A", 20), ("B", 10)])
  expect charges.frames[0].observatory == 0
}

test "the observatory pays for a frame that served no science" {
  science = each(
    taken(100, 200, :science("A"), setup: "g"),
    taken(100, 200, :science("A"), instrument: "SPEC"),
    taken(100, 100, :science("A")),
    taken(500, 600, :science("A")),
  )
  charges = charge([taken(0, 30, :calibration(:flat)), science], closed_from(500, 600))
  expect charges.frames[0].shares.is_empty()
  expect charges.frames[0].observatory == 30
}
