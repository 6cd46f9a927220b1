import ./closures as closure_log
import ./exposures
import ./schedule

const block = "CAM,2027-01-06T22:00:00Z,2027-01-06T23:00:00Z,3600"

// A night on which P1 and P2 are scheduled.
pub fn night_of(exposure_rows: Str, closure_rows: Str = "") -> Night {
  proposals = schedule.parse("""
    proposal,investigator,email,instrument,start,end,allocation
    P1,Ann,ann@x.org,{block}
    P2,Bo,bo@x.org,{block}
    """)
  log = "id,start,duration,type,instrument,setup,proposal\n{exposure_rows}"
  closed = closure_log.parse("start,end,reason\n{closure_rows}")
  night.settle(proposals, exposures.parse(log, proposals), closed)
}

test "a frame that served a proposal is listed, even if its share is 0 seconds" {
  settled = night_of("""
    bias,2027-01-06T21:00:00Z,0,bias,CAM,r,
    flat,2027-01-06T21:01:00Z,10,flat,CAM,r,
    other,2027-01-06T21:02:00Z,10,flat,CAM,g,
    long,2027-01-06T22:00:00Z,1000,science,CAM,r,P1
    short,2027-01-06T22:30:00Z,1,science,CAM,r,P2
    """)
  expect report.text(for_proposal(settled, settled.accounts[1])).ends_with("""
    Calibrations for P2, in seconds
    -------------------------------
    Frame  Start                 Instrument  Setup  Type  Duration  Your share
    bias   2027-01-06T21:00:00Z  CAM         r      bias         0           0
    flat   2027-01-06T21:01:00Z  CAM         r      flat        10           0

    """)
}

test "an exposure of no length is listed, and isn't lost" {
  settled = night_of("e1,2027-01-06T22:00:00Z,0,science,CAM,r,P1")
  expect own_exposures(settled, "P1").rows["e1"]
    == ["2027-01-06T22:00:00Z", "CAM", "r", "science", "0", "0"]
}
