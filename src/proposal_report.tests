import ./tables { night_of }

test "a frame that served a proposal is listed, even if its share is 0 seconds" {
  settled = night_of("""
    bias,2027-01-06T21:00:00Z,0,bias,CAM,r,
    flat,2027-01-06T21:01:00Z,10,flat,CAM,r,
    other,2027-01-06T21:02:00Z,10,flat,CAM,g,
    long,2027-01-06T22:00:00Z,1000,science,CAM,r,P1
    short,2027-01-06T22:30:00Z,1,science,CAM,r,P2
    """)
  expect report.text(for_account(settled, settled.accounts[1])).ends_with("""
    Calibrations for P2, in seconds
    -------------------------------
    Frame  Start                 Instrument  Setup  Type  Duration  Your share
    bias   2027-01-06T21:00:00Z  CAM         r      bias         0           0
    flat   2027-01-06T21:01:00Z  CAM         r      flat        10           0

    """)
}

test "an exposure of no length is listed, and isn't lost" {
  settled = night_of("e1,2027-01-06T22:00:00Z,0,science,CAM,r,P1")
  expect own_exposures(settled, "P1").rows["e1"]
    == ["2027-01-06T22:00:00Z", "CAM", "r", "science", "0", "0"]
}
