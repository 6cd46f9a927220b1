// These tests run the real main on a simulated machine, which has the example night in night/.
import server/scenarios {
  CommandResult, run_command, write_file, checkpoint, set_peer, start_command,
}
import ./helpers { ann_text, command, correct, mail_counts, mail_to, summary_text, with_night }

const standards_text: [u8] = embed "../test/expected/standards.txt"

test "each person is mailed once, and the summary is printed" with scenarios {
  with_night(() => {
    since = checkpoint()
    summary = summary_text.utf8_lossy()
    expect run_command(command) == CommandResult {
      stdout: "{summary}\ndir@example.org: sent\nann@example.org: sent\nbo@example.org: sent\n",
    }

    expect since.outgoing_calls("MAIL").map(call => call.header("subject"))
      == List.filled(3, "Observing report for the night of 2027-01-06")
    expect since.outgoing_calls("MAIL").map(call => call.header("to"))
      == ["dir@example.org", "Ann Okafor <ann@example.org>", "Bo Lindqvist <bo@example.org>"]
    expect since.outgoing_calls("MAIL").all(call => call.header("from") == "night@example.org")
    expect mail_counts(since) == [1, 1, 1]
    expect mail_to(since, "ann") == [ann_text.utf8_lossy()]
    expect mail_to(since, "dir")[0].ends_with(summary)
  })
}

test "a message that wasn't sent is reported even after `| head` has gone" with scenarios {
  with_night(() => {
    set_peer("smtp", :down)
    process = start_command(command)
    process.close_output()
    expect process.wait_for_exit(1m) == 1
    expect process.stderr().contains("ann@example.org: not sent: ")
  })
}

test "a mistake in the options stops the run before any mail" with scenarios {
  with_night(() => {
    since = checkpoint()
    (right, wrong) = each(("01-06", "02-30"), ("dir@example.org", "dir"), ("--from", "--form"))
    expect run_command(command.replace(right, wrong)).exit_code == 2
    expect mail_counts(since) == [0, 0, 0]
  })
}

test "a dry run prints one message for each person" with scenarios {
  with_night(() => {
    since = checkpoint()
    printed = run_command("{command} --dry-run").stdout
    expect printed.lines().filter(line => line.starts_with("To: "))
      == ["To: dir@example.org", "To: ann@example.org", "To: bo@example.org"]
    expect printed.contains("To: ann@example.org\n{ann_text.utf8_lossy()}\nTo: bo")
    expect mail_counts(since) == [0, 0, 0]
  })
}

test "a dry run says who is up to date, and doesn't use up a correction" with scenarios {
  with_night(() => {
    set_peer("smtp", :drop)
    expect run_command(command).exit_code == 1
    set_peer("smtp", :ok)
    expect run_command("{command} --resend bo@example.org").exit_code == 1

    since = checkpoint()
    expect run_command("{command} --dry-run") == CommandResult {
      stdout: """
        dir@example.org: may have been sent, and nothing has changed
        ann@example.org: may have been sent, and nothing has changed
        bo@example.org: already sent, and nothing has changed

        """,
    }

    correct("night/exposures.csv", "60,arc", "50,arc")
    printed = run_command("{command} --dry-run").stdout
    expect run_command(command).exit_code == 0
    expect mail_counts(since) == [1, 1, 0]
    expect printed.contains("To: ann@example.org\n{mail_to(since, "ann")[0]}")
  })
}

test "a standard star that was taken with the dome shut is in no investigator's report"
    with scenarios {
  with_night(() => {
    correct("night/exposures.csv", "e7,", "e8,2027-01-07T00:10:00Z,300,standard,SPEC,red,\ne7,")
    since = checkpoint()
    expect run_command(command).exit_code == 0
    expect mail_to(since, "ann") == [ann_text.utf8_lossy()]
    expect mail_to(since, "dir")[0].contains(
      "e8     2027-01-07T00:10:00Z  SPEC        red    standard       300  the observatory\n"
    )
  })
}

// e3 has one open second, e4 has no length, e5 is a flat, and e6 is covered by two closures.
test "the observatory pays for a standard star only if it lasts and is wholly in closures"
    with scenarios {
  with_night(() => {
    write_file(
      "night/schedule.csv",
      """
        proposal,investigator,email,instrument,start,end,allocation
        P1,Ann Okafor,ann@example.org,CAM,2027-01-06T22:00:00Z,2027-01-06T23:00:00Z,36000
        P2,Bo Lindqvist,bo@example.org,CAM,2027-01-06T23:00:00Z,2027-01-07T01:00:00Z,7200
        """,
    )
    write_file(
      "night/exposures.csv",
      """
        id,start,duration,type,instrument,setup,proposal
        e1,2027-01-06T22:00:00Z,1200,science,CAM,r,P1
        e2,2027-01-06T23:00:00Z,600,science,CAM,r,P2
        e3,2027-01-06T23:29:59Z,100,standard,CAM,r,
        e4,2027-01-06T23:35:00Z,0,standard,CAM,r,
        e5,2027-01-06T23:40:00Z,60,flat,CAM,r,
        e6,2027-01-06T23:55:00Z,600,standard,CAM,r,
        """,
    )
    write_file(
      "night/closures.csv",
      """
        start,end,reason
        2027-01-06T23:30:00Z,2027-01-07T00:00:00Z,wind
        2027-01-07T00:00:00Z,2027-01-07T00:05:00Z,humidity
        """,
    )
    expect run_command("{command} --dry-run")
      == CommandResult { stdout: standards_text.utf8_lossy() }
  })
}
