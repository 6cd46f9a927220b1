// These tests run the command on logs that have mistakes, stray characters or damage.
import tasks
import server/scenarios { remove_file, run_command, write_file }
import ./closures
import ./exposures
import ./helpers {
  closures_csv, command, correct, expect_refused, exposures_csv, refusal, schedule_csv,
  summary_text, with_night,
}
import ./night
import ./report
import ./schedule
import ./summary

test "a mistake in a log is reported with its file and line" with scenarios {
  with_night(() => {
    correct("night/exposures.csv", "P3", "P9")
    expect run_command(command) == refusal("exposures.csv, line 8: P9 isn't in the schedule")
  })
}

test "an overlap is reported on the later exposure's line, wherever that is" with scenarios {
  with_night(() => {
    correct("night/exposures.csv", "e1,", "f2,2027-01-06T22:29:59Z,5,dark,CAM,r,\ne1,")
    expect_refused(
      command,
      "exposures.csv, line 2: f2 starts before e3 ends, on the same instrument",
    )
  })
}

test "a missing closure log isn't taken for a clear night" with scenarios {
  with_night(() => {
    remove_file("night/closures.csv")
    expect run_command(command) == refusal("night/closures.csv: no such file or folder")
  })
}

test "no kind of space around a cell changes who pays" with scenarios {
  with_night(() => {
    space = each(" ", "\u{a0}", "\u{202f}", "\u{3000}", "\u{200b}", "\u{feff}")
    correct("night/exposures.csv", "flat,CAM,r,", "flat,CAM,r{space},")
    correct("night/exposures.csv", "arc,SPEC", "arc,{space}SPEC")
    expect run_command(command).stdout.starts_with(summary_text)
  })
}

const line_break = "a cell has a line break, or a quote isn't closed. Look for a stray quote"

test "ditto marks don't swallow a closure" with scenarios {
  with_night(() => {
    write_file(
      "night/closures.csv",
      """
        start,end,reason
        2027-01-06T21:30:00Z,2027-01-06T21:40:00Z,wind
        2027-01-06T21:45:00Z,2027-01-06T21:50:00Z,"
        2027-01-06T22:00:00Z,2027-01-06T22:30:00Z,"

        """,
    )
    expect_refused(command, "closures.csv, line 3: {line_break}")
  })
}

test "ditto marks in a column that's ignored don't swallow an exposure" with scenarios {
  with_night(() => {
    lines: List<Text> = [
      "id,start,duration,type,observer,instrument,setup,proposal",
      "f1,2027-01-06T21:00:00Z,100,flat,Lee,CAM,r,",
      "e1,2027-01-06T22:00:00Z,1200,science,Lee,CAM,r,P1",
      `e2,2027-01-06T23:00:00Z,900,science,",CAM,r,P2`,
      `e3,2027-01-07T00:00:00Z,600,science,",CAM,r,P1`,
    ]
    write_file("night/exposures.csv", lines.join("\r\n") + "\r\n")
    expect_refused(command, "exposures.csv, line 4: {line_break}")
  })
}

// Changes one byte of a file, or cuts it short there.
fn damaged(file: [u8], position: u16, new_byte: u8?) -> Text {
  var bytes = copy file
  index = Int(position) % bytes.size
  if new_byte is some(byte) { bytes[index] = byte } else { bytes.truncate(index) }
  bytes.utf8_lossy()
}

test "a damaged log is refused or reported, without a crash or a hang" (
  position: u16,
  new_byte: u8?,
) {
  files = [schedule_csv, exposures_csv, closures_csv]
  var texts = files.map(file => file.utf8_lossy())
  chosen = each(0..3)
  texts[chosen] = damaged(files[chosen], position, new_byte)
  _ = tasks.isolated(limits: tasks.Limits { cpu: :total(1s), memory: 1 << 28 }, () => {
    proposals = schedule.parse(texts[0]) catch _ { return 0 }
    taken = exposures.parse(texts[1], proposals) catch _ { return 0 }
    closed = closures.parse(texts[2]) catch _ { return 0 }
    report.text(summary.for_night(night.settle(proposals, taken, closed))).size
  })
}
