import ./exposures
import ./schedule

fn january(day: Int) -> Date { Date.of(2027, 1, day) else panic("January has that day") }

fn grant(proposal: Str, day: Int, seconds: Int) -> Grant {
  Grant { proposal, date: january(day), seconds }
}

// A night on which P1 has 600 seconds of science, and pays for a flat of 50.
fn night_for_p1() -> Night {
  proposals = schedule.parse("""
    proposal,investigator,email,instrument,start,end,allocation
    P1,Ann,ann@x.org,CAM,2027-01-06T22:00:00Z,2027-01-06T23:00:00Z,0
    """)
  log = """
    id,start,duration,type,instrument,setup,proposal
    e1,2027-01-06T21:00:00Z,50,flat,CAM,r,
    e2,2027-01-06T22:00:00Z,600,science,CAM,r,P1
    """
  night.settle(proposals, exposures.parse(log, proposals), [])
}

test "a grant counts from its own night, and an overrun carries over" {
  var ledger = Ledger([grant("P1", 8, 1000), grant("P2", 7, 0), grant("P1", 6, 500)])
  ledger.charge(january(6), night_for_p1())
  expect ledger.allocations(january(5)).is_empty()
  expect ledger.allocations(january(6)) == Map.of_pairs([("P1", i128(500))])
  expect ledger.allocations(january(7)) == Map.of_pairs([("P1", i128(-150)), ("P2", 0)])
  expect [5, 6, 7, 8].map(day => ledger.remaining("P1", january(day))) == [0, -150, -150, 850]
}

test "the largest grants add up exactly" {
  seconds = each(Int.max_value(), Int.min_value())
  var ledger = Ledger([grant("P1", 1, seconds), grant("P1", 1, seconds)])
  ledger.charge(january(6), night_for_p1())
  expect ledger.allocations(january(7))["P1"] == 2 * i128(seconds) - 650
  expect ledger.remaining("P1", january(6)) == 2 * i128(seconds) - 650
}

fn figures(granted: Int, science: Int, calibration: Int, remaining: Int) -> Figures {
  Figures { granted, science, calibration, weather: 0, remaining }
}

test "a statement has each date's own figures, and the totals have every proposal with a grant" {
  var ledger = Ledger([
    grant("P2", 1, 0),
    grant("P1", 8, 70),
    grant("P10", 7, 5),
    grant("P1", 6, 1000),
    grant("P1", 8, -70),
    grant("P1", 9, 1),
    grant("P3", 9, 1),
  ])
  for day in [6, 7, 9] { ledger.charge(january(day), night_for_p1()) }

  so_far = ledger.up_to(january(8))
  expect so_far.statement("P1") == [
    (january(6), figures(1000, 600, 50, 350)),
    (january(7), figures(0, 600, 50, -300)),
    (january(8), figures(0, 0, 0, -300)),
  ]
  expect so_far.totals() == [
    ("P1", figures(1000, 1200, 100, -300)),
    ("P10", figures(5, 0, 0, 5)),
    ("P2", figures(0, 0, 0, 0)),
  ]
}
