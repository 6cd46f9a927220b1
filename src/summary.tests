import ./tables { night_of }

test "closures with the same times share a row, whatever the order of the log" {
  wind = "2027-01-06T22:00:00Z,2027-01-06T22:10:00Z,wind"
  humidity = "2027-01-06T22:00:00Z,2027-01-06T22:10:00Z,humidity"
  longer = "2027-01-06T22:00:00Z,2027-01-06T22:20:00Z,ice"
  log = each("{wind}\n{longer}\n{humidity}", "{longer}\n{humidity}\n{wind}")
  expect closures(night_of("", log)).rows.map((name, cells) => [name] + cells) == [
    ["2027-01-06T22:00:00Z to 2027-01-06T22:10:00Z", "600", "humidity, wind"],
    ["2027-01-06T22:00:00Z to 2027-01-06T22:20:00Z", "1200", "ice"],
  ]
}

test "the summary names each payer of a frame in order of id, even one who pays 0 seconds" {
  settled = night_of("""
    flat,2027-01-06T21:00:00Z,10,flat,CAM,r,
    long,2027-01-06T22:00:00Z,1000,science,CAM,r,P2
    short,2027-01-06T22:30:00Z,1,science,CAM,r,P1
    """)
  expect all_calibrations(settled).rows["flat"].last() == "P1 (0), P2 (10)"
}
