// These tests run the command on nights that are at or past the two limits on a night's times.
import server/scenarios { CommandResult, run_command, write_file, checkpoint }
import ./helpers { command, correct, example_files, expect_refused, mail_counts, with_night }

const far_east_text: [u8] = embed "../test/expected/far_east.txt"
const far_west_text: [u8] = embed "../test/expected/far_west.txt"

fn outside(date: Str) -> Text { "is outside the 48 hours from 00:00 UTC on --night {date}" }

test "a closure in the wrong year is refused" with scenarios {
  with_night(() => {
    correct("night/closures.csv", "2027-01-06T23:30:00Z,2027", "2026-01-06T23:30:00Z,2026")
    expect_refused(command, "closures.csv, line 2: 2026-01-06T23:30:00Z {outside("2027-01-06")}")
  })
}

test "a closure that's left on the day before is refused" with scenarios {
  with_night(() => {
    correct("night/closures.csv", "07T00:15:00Z,2027-01-07", "06T00:15:00Z,2027-01-06")
    expect_refused(
      command,
      "the night is longer than 24 hours, from 2027-01-06T00:15:00Z (closures.csv, line 3)"
        + " to 2027-01-07T03:00:00Z (schedule.csv, line 4)",
    )
  })
}

test "a mistyped --night is refused, and the right one still works" with scenarios {
  with_night(() => {
    (date, row) = each(
      ("2026-01-06", "schedule.csv, line 4: 2027-01-07T03:00:00Z"),
      ("9999-12-31", "exposures.csv, line 2: 2027-01-06T21:00:00Z"),
      ("2027-01-07", "exposures.csv, line 2: 2027-01-06T21:00:00Z"),
    )
    expect_refused(command.replace("2027-01-06", date), "{row} {outside(date)}")
    expect run_command(command).exit_code == 0
  })
}

test "a night may begin at 00:00 UTC and last 24 hours, and no longer" with scenarios {
  with_night(() => {
    write_file(
      "night/schedule.csv",
      """
        proposal,investigator,email,instrument,start,end,allocation
        P1,Ann Okafor,ann@example.org,CAM,2027-01-06T22:00:00+13:00,2027-01-07T05:00:00+13:00,36000
        """,
    )
    write_file(
      "night/exposures.csv",
      """
        id,start,duration,type,instrument,setup,proposal
        e1,2027-01-06T13:00:00+13:00,0,bias,CAM,r,
        e2,2027-01-06T23:00:00+13:00,900,science,CAM,r,P1
        e3,2027-01-07T12:50:00+13:00,600,dark,CAM,r,
        """,
    )
    write_file(
      "night/closures.csv",
      """
        start,end,reason
        """,
    )
    expect run_command("{command} --dry-run")
      == CommandResult { stdout: far_east_text.utf8_lossy() }

    correct("night/exposures.csv", "600,dark", "601,dark")
    expect_refused(
      command,
      "the night is longer than 24 hours, from 2027-01-06T00:00:00Z (exposures.csv, line 2)"
        + " to 2027-01-07T00:00:01Z (exposures.csv, line 4)",
    )

    correct("night/exposures.csv", "13:00:00+", "12:59:59+")
    expect_refused(command, "exposures.csv, line 2: 2027-01-05T23:59:59Z {outside("2027-01-06")}")
  })
}

test "a night may end at 00:00 UTC two days later, and no later" with scenarios {
  with_night(() => {
    write_file(
      "night/schedule.csv",
      """
        proposal,investigator,email,instrument,start,end,allocation
        P1,Ann Okafor,ann@example.org,CAM,2027-01-06T19:00:00-10:00,2027-01-07T06:00:00-10:00,36000
        """,
    )
    write_file(
      "night/exposures.csv",
      """
        id,start,duration,type,instrument,setup,proposal
        e1,2027-01-06T20:00:00-10:00,900,science,CAM,r,P1
        """,
    )
    write_file(
      "night/closures.csv",
      """
        start,end,reason
        2027-01-07T04:00:00-10:00,2027-01-07T14:00:00-10:00,ice
        """,
    )
    expect run_command("{command} --dry-run")
      == CommandResult { stdout: far_west_text.utf8_lossy() }

    correct("night/closures.csv", "14:00:00", "14:00:01")
    expect_refused(command, "closures.csv, line 2: 2027-01-08T00:00:01Z {outside("2027-01-06")}")
  })
}

test "a mistake in any file is reported before a time that's outside the night" with scenarios {
  with_night(() => {
    correct("night/schedule.csv", "CAM,2027-01-06T22", "CAM,2026-01-06T22")
    correct("night/closures.csv", "humidity", "")
    expect_refused(command, "closures.csv, line 3: reason is blank")
  })
}

test "files with no rows pass for any night" with scenarios {
  with_night(() => {
    for (path, contents) in example_files() { write_file(path, contents.cut('\n').0) }
    since = checkpoint()
    date = each("0000-01-01", "2027-01-06", "9999-12-31")
    expect run_command(command.replace("2027-01-06", date)).exit_code == 0
    expect mail_counts(since) == [1, 0, 0]
  })
}
