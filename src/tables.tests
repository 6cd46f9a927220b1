// A helper for the tests of both kinds of report.
import ./closures
import ./exposures
import ./night { Night }
import ./schedule

const block = "CAM,2027-01-06T22:00:00Z,2027-01-06T23:00:00Z,3600"

// A night on which P1 and P2 are scheduled.
pub fn night_of(exposure_rows: Str, closure_rows: Str = "") -> Night {
  proposals = schedule.parse("""
    proposal,investigator,email,instrument,start,end,allocation
    P1,Ann,ann@x.org,{block}
    P2,Bo,bo@x.org,{block}
    """)
  log = "id,start,duration,type,instrument,setup,proposal\n{exposure_rows}"
  closed = closures.parse("start,end,reason\n{closure_rows}")
  night.settle(proposals, exposures.parse(log, proposals), closed)
}
