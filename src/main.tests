// These tests run the real main on a simulated machine, which has the example night in night/.
import tasks
import server/scenarios {
  CommandResult, remove_file, run_command, write_file, checkpoint, set_peer, start_command,
}
import ./closures
import ./exposures
import ./helpers {
  ann_text, closures_csv, command, correct, expect_refused, exposures_csv, mail_counts, mail_to,
  refusal, schedule_csv, summary_text, with_night,
}
import ./night
import ./report
import ./schedule
import ./tables

const standards_text: [u8] = embed "../test/expected/standards.txt"

test "each person is mailed once, and the summary is printed" with scenarios {
  with_night(() => {
    since = checkpoint()
    summary = summary_text.utf8_lossy()
    expect run_command(command) == CommandResult {
      stdout: "{summary}\ndir@example.org: sent\nann@example.org: sent\nbo@example.org: sent\n",
    }

    expect since.outgoing_calls("MAIL").map(call => call.header("subject"))
      == List.filled(3, "Observing report for the night of 2027-01-06")
    expect since.outgoing_calls("MAIL").map(call => call.header("to"))
      == ["dir@example.org", "Ann Okafor <ann@example.org>", "Bo Lindqvist <bo@example.org>"]
    expect since.outgoing_calls("MAIL").all(call => call.header("from") == "night@example.org")
    expect mail_counts(since) == [1, 1, 1]
    expect mail_to(since, "ann") == [ann_text.utf8_lossy()]
    expect mail_to(since, "dir")[0].ends_with(summary)
  })
}

test "a message that wasn't sent is reported even after `| head` has gone" with scenarios {
  with_night(() => {
    set_peer("smtp", :down)
    process = start_command(command)
    process.close_output()
    expect process.wait_for_exit(1m) == 1
    expect process.stderr().contains("ann@example.org: not sent: ")
  })
}

test "a mistake in the options stops the run before any mail" with scenarios {
  with_night(() => {
    since = checkpoint()
    (right, wrong) = each(("01-06", "02-30"), ("dir@example.org", "dir"), ("--from", "--form"))
    expect run_command(command.replace(right, wrong)).exit_code == 2
    expect mail_counts(since) == [0, 0, 0]
  })
}

test "a dry run prints one message for each person" with scenarios {
  with_night(() => {
    since = checkpoint()
    printed = run_command("{command} --dry-run").stdout
    expect printed.lines().filter(line => line.starts_with("To: "))
      == ["To: dir@example.org", "To: ann@example.org", "To: bo@example.org"]
    expect printed.contains("To: ann@example.org\n{ann_text.utf8_lossy()}\nTo: bo")
    expect mail_counts(since) == [0, 0, 0]
  })
}

test "a dry run says who is up to date, and doesn't use up a correction" with scenarios {
  with_night(() => {
    set_peer("smtp", :drop)
    expect run_command(command).exit_code == 1
    set_peer("smtp", :ok)
    expect run_command("{command} --resend bo@example.org").exit_code == 1

    since = checkpoint()
    expect run_command("{command} --dry-run") == CommandResult {
      stdout: """
        dir@example.org: may have been sent, and nothing has changed
        ann@example.org: may have been sent, and nothing has changed
        bo@example.org: already sent, and nothing has changed

        """,
    }

    correct("night/exposures.csv", "60,arc", "50,arc")
    printed = run_command("{command} --dry-run").stdout
    expect run_command(command).exit_code == 0
    expect mail_counts(since) == [1, 1, 0]
    expect printed.contains("To: ann@example.org\n{mail_to(since, "ann")[0]}")
  })
}

test "a mistake in a log is reported with its file and line" with scenarios {
  with_night(() => {
    correct("night/exposures.csv", "P3", "P9")
    expect run_command(command) == refusal("exposures.csv, line 8: P9 isn't in the schedule")
  })
}

const line_break = "a cell has a line break, or a quote isn't closed. Look for a stray quote"

test "ditto marks don't swallow a closure" with scenarios {
  with_night(() => {
    write_file(
      "night/closures.csv",
      """
        start,end,reason
        2027-01-06T21:30:00Z,2027-01-06T21:40:00Z,wind
        2027-01-06T21:45:00Z,2027-01-06T21:50:00Z,"
        2027-01-06T22:00:00Z,2027-01-06T22:30:00Z,"

        """,
    )
    expect_refused(command, "closures.csv, line 3: {line_break}")
  })
}

test "ditto marks in a column that's ignored don't swallow an exposure" with scenarios {
  with_night(() => {
    lines: List<Text> = [
      "id,start,duration,type,observer,instrument,setup,proposal",
      "f1,2027-01-06T21:00:00Z,100,flat,Lee,CAM,r,",
      "e1,2027-01-06T22:00:00Z,1200,science,Lee,CAM,r,P1",
      `e2,2027-01-06T23:00:00Z,900,science,",CAM,r,P2`,
      `e3,2027-01-07T00:00:00Z,600,science,",CAM,r,P1`,
    ]
    write_file("night/exposures.csv", lines.join("\r\n") + "\r\n")
    expect_refused(command, "exposures.csv, line 4: {line_break}")
  })
}

test "a standard star that was taken with the dome shut is in no investigator's report"
    with scenarios {
  with_night(() => {
    correct("night/exposures.csv", "e7,", "e8,2027-01-07T00:10:00Z,300,standard,SPEC,red,\ne7,")
    since = checkpoint()
    expect run_command(command).exit_code == 0
    expect mail_to(since, "ann") == [ann_text.utf8_lossy()]
    expect mail_to(since, "dir")[0].contains(
      "e8     2027-01-07T00:10:00Z  SPEC        red    standard       300  the observatory\n"
    )
  })
}

// e3 has one open second, e4 has no length, e5 is a flat, and e6 is covered by two closures.
test "the observatory pays for a standard star only if it lasts and is wholly in closures"
    with scenarios {
  with_night(() => {
    write_file(
      "night/schedule.csv",
      """
        proposal,investigator,email,instrument,start,end,allocation
        P1,Ann Okafor,ann@example.org,CAM,2027-01-06T22:00:00Z,2027-01-06T23:00:00Z,36000
        P2,Bo Lindqvist,bo@example.org,CAM,2027-01-06T23:00:00Z,2027-01-07T01:00:00Z,7200
        """,
    )
    write_file(
      "night/exposures.csv",
      """
        id,start,duration,type,instrument,setup,proposal
        e1,2027-01-06T22:00:00Z,1200,science,CAM,r,P1
        e2,2027-01-06T23:00:00Z,600,science,CAM,r,P2
        e3,2027-01-06T23:29:59Z,100,standard,CAM,r,
        e4,2027-01-06T23:35:00Z,0,standard,CAM,r,
        e5,2027-01-06T23:40:00Z,60,flat,CAM,r,
        e6,2027-01-06T23:55:00Z,600,standard,CAM,r,
        """,
    )
    write_file(
      "night/closures.csv",
      """
        start,end,reason
        2027-01-06T23:30:00Z,2027-01-07T00:00:00Z,wind
        2027-01-07T00:00:00Z,2027-01-07T00:05:00Z,humidity
        """,
    )
    expect run_command("{command} --dry-run")
      == CommandResult { stdout: standards_text.utf8_lossy() }
  })
}

test "no kind of space around a cell changes who pays" with scenarios {
  with_night(() => {
    space = each(" ", "\u{a0}", "\u{202f}", "\u{3000}", "\u{200b}", "\u{feff}")
    correct("night/exposures.csv", "flat,CAM,r,", "flat,CAM,r{space},")
    correct("night/exposures.csv", "arc,SPEC", "arc,{space}SPEC")
    expect run_command(command).stdout.starts_with(summary_text)
  })
}

test "a missing closure log isn't taken for a clear night" with scenarios {
  with_night(() => {
    remove_file("night/closures.csv")
    expect run_command(command) == refusal("night/closures.csv: no such file or folder")
  })
}

// Changes one byte of a file, or cuts it short there.
fn damaged(file: [u8], position: u16, new_byte: u8?) -> Text {
  var bytes = copy file
  index = Int(position) % bytes.size
  if new_byte is some(byte) { bytes[index] = byte } else { bytes.truncate(index) }
  bytes.utf8_lossy()
}

test "a damaged log is refused or reported, without a crash or a hang" (
  position: u16,
  new_byte: u8?,
) {
  files = [schedule_csv, exposures_csv, closures_csv]
  var texts = files.map(file => file.utf8_lossy())
  chosen = each(0..3)
  texts[chosen] = damaged(files[chosen], position, new_byte)
  _ = tasks.isolated(limits: tasks.Limits { cpu: :total(1s), memory: 1 << 28 }, () => {
    proposals = schedule.parse(texts[0]) catch _ { return 0 }
    taken = exposures.parse(texts[1], proposals) catch _ { return 0 }
    closed = closures.parse(texts[2]) catch _ { return 0 }
    report.text(tables.summary(night.settle(proposals, taken, closed))).size
  })
}
