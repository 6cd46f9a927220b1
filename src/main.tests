// These tests run the real main on a simulated machine, which has the example night in night/.
import tasks
import unicode
import server/scenarios {
  CommandResult, remove_file, run_command, write_file, checkpoint, set_peer, start_command,
}
import ./closures
import ./exposures
import ./helpers {
  ann_text, closures_csv, command, correct, example_files, expect_refused, exposures_csv,
  mail_counts, mail_to, refusal, schedule_csv, summary_text, with_night,
}
import ./night
import ./report
import ./schedule
import ./tables

const far_east_text: [u8] = embed "../test/expected/far_east.txt"
const far_west_text: [u8] = embed "../test/expected/far_west.txt"
const standards_text: [u8] = embed "../test/expected/standards.txt"

test "each person is mailed once, and the summary is printed" with scenarios {
  with_night(() => {
    since = checkpoint()
    summary = summary_text.utf8_lossy()
    expect run_command(command) == CommandResult {
      stdout: "{summary}\ndir@example.org: sent\nann@example.org: sent\nbo@example.org: sent\n",
    }

    expect since.outgoing_calls("MAIL").map(call => call.header("subject"))
      == List.filled(3, "Observing report for the night of 2027-01-06")
    expect since.outgoing_calls("MAIL").map(call => call.header("to"))
      == ["dir@example.org", "Ann Okafor <ann@example.org>", "Bo Lindqvist <bo@example.org>"]
    expect since.outgoing_calls("MAIL").all(call => call.header("from") == "night@example.org")
    expect mail_counts(since) == [1, 1, 1]
    expect mail_to(since, "ann") == [ann_text.utf8_lossy()]
    expect mail_to(since, "dir")[0].ends_with(summary)
  })
}

test "one address in two spellings gets one message, with both proposals" with scenarios {
  with_night(() => {
    (first, second) = each(
      ("zo\u{eb}@example.org", "zoe\u{308}@example.org"),
      ("zoë@müller.de", "zoë@xn--mller-kva.de"),
      ("νικος.π@example.org", "ΝΙΚΟΣ.Π@example.org"),
    )
    correct("night/schedule.csv", "ann@example.org", first)
    correct("night/schedule.csv", "Ann@example.org", second)
    printed = run_command("{command} --dry-run").stdout
    expect printed.lines().count(line => line.starts_with("To: ")) == 3
    expect printed.contains(ann_text.utf8_lossy())
  })
}

test "a message that wasn't sent is reported even after `| head` has gone" with scenarios {
  with_night(() => {
    set_peer("smtp", :down)
    process = start_command(command)
    process.close_output()
    expect process.wait_for_exit(1m) == 1
    expect process.stderr().contains("ann@example.org: not sent: ")
  })
}

test "a mistake in the options stops the run before any mail" with scenarios {
  with_night(() => {
    since = checkpoint()
    (right, wrong) = each(("01-06", "02-30"), ("dir@example.org", "dir"), ("--from", "--form"))
    expect run_command(command.replace(right, wrong)).exit_code == 2
    expect mail_counts(since) == [0, 0, 0]
  })
}

test "a dry run prints one message for each person" with scenarios {
  with_night(() => {
    since = checkpoint()
    printed = run_command("{command} --dry-run").stdout
    expect printed.lines().filter(line => line.starts_with("To: "))
      == ["To: dir@example.org", "To: ann@example.org", "To: bo@example.org"]
    expect printed.contains("To: ann@example.org\n{ann_text.utf8_lossy()}\nTo: bo")
    expect mail_counts(since) == [0, 0, 0]
  })
}

test "a dry run says who is up to date, and doesn't use up a correction" with scenarios {
  with_night(() => {
    set_peer("smtp", :drop)
    expect run_command(command).exit_code == 1
    set_peer("smtp", :ok)
    expect run_command("{command} --resend bo@example.org").exit_code == 1

    since = checkpoint()
    expect run_command("{command} --dry-run") == CommandResult {
      stdout: """
        dir@example.org: may have been sent, and nothing has changed
        ann@example.org: may have been sent, and nothing has changed
        bo@example.org: already sent, and nothing has changed

        """,
    }

    correct("night/exposures.csv", "60,arc", "50,arc")
    printed = run_command("{command} --dry-run").stdout
    expect run_command(command).exit_code == 0
    expect mail_counts(since) == [1, 1, 0]
    expect printed.contains("To: ann@example.org\n{mail_to(since, "ann")[0]}")
  })
}

test "a mistake in a log is reported with its file and line" with scenarios {
  with_night(() => {
    correct("night/exposures.csv", "P3", "P9")
    expect run_command(command) == refusal("exposures.csv, line 8: P9 isn't in the schedule")
  })
}

const line_break = "a cell has a line break, or a quote isn't closed. Look for a stray quote"

test "ditto marks don't swallow a closure" with scenarios {
  with_night(() => {
    write_file(
      "night/closures.csv",
      """
        start,end,reason
        2027-01-06T21:30:00Z,2027-01-06T21:40:00Z,wind
        2027-01-06T21:45:00Z,2027-01-06T21:50:00Z,"
        2027-01-06T22:00:00Z,2027-01-06T22:30:00Z,"

        """,
    )
    expect_refused(command, "closures.csv, line 3: {line_break}")
  })
}

test "ditto marks in a column that's ignored don't swallow an exposure" with scenarios {
  with_night(() => {
    lines: List<Text> = [
      "id,start,duration,type,observer,instrument,setup,proposal",
      "f1,2027-01-06T21:00:00Z,100,flat,Lee,CAM,r,",
      "e1,2027-01-06T22:00:00Z,1200,science,Lee,CAM,r,P1",
      `e2,2027-01-06T23:00:00Z,900,science,",CAM,r,P2`,
      `e3,2027-01-07T00:00:00Z,600,science,",CAM,r,P1`,
    ]
    write_file("night/exposures.csv", lines.join("\r\n") + "\r\n")
    expect_refused(command, "exposures.csv, line 4: {line_break}")
  })
}

test "punctuation that isn't ASCII is no part of an investigator's address" with scenarios {
  with_night(() => {
    correct("night/schedule.csv", "bo@", "金，bo@")
    expect_refused(command, "schedule.csv, line 3: email must be one address")
  })
}

test "punctuation that isn't ASCII is no part of the director's address, or the sender's"
    with scenarios {
  with_night(() => {
    option = each("--director dir@example.org", "--from night@example.org")
    expect_refused(
      command.replace(option, option + each(";", "；")),
      "{option.cut(' ').0} must be one e-mail address (see --help)",
    )
  })
}

fn outside(date: Str) -> Text { "is outside the 48 hours from 00:00 UTC on --night {date}" }

test "a closure in the wrong year is refused" with scenarios {
  with_night(() => {
    correct("night/closures.csv", "2027-01-06T23:30:00Z,2027", "2026-01-06T23:30:00Z,2026")
    expect_refused(command, "closures.csv, line 2: 2026-01-06T23:30:00Z {outside("2027-01-06")}")
  })
}

test "a closure that's left on the day before is refused" with scenarios {
  with_night(() => {
    correct("night/closures.csv", "07T00:15:00Z,2027-01-07", "06T00:15:00Z,2027-01-06")
    expect_refused(
      command,
      "the night is longer than 24 hours, from 2027-01-06T00:15:00Z (closures.csv, line 3)"
        + " to 2027-01-07T03:00:00Z (schedule.csv, line 4)",
    )
  })
}

test "a mistyped --night is refused, and the right one still works" with scenarios {
  with_night(() => {
    (date, row) = each(
      ("2026-01-06", "schedule.csv, line 4: 2027-01-07T03:00:00Z"),
      ("9999-12-31", "exposures.csv, line 2: 2027-01-06T21:00:00Z"),
      ("2027-01-07", "exposures.csv, line 2: 2027-01-06T21:00:00Z"),
    )
    expect_refused(command.replace("2027-01-06", date), "{row} {outside(date)}")
    expect run_command(command).exit_code == 0
  })
}

test "a night may begin at 00:00 UTC and last 24 hours, and no longer" with scenarios {
  with_night(() => {
    write_file(
      "night/schedule.csv",
      """
        proposal,investigator,email,instrument,start,end,allocation
        P1,Ann Okafor,ann@example.org,CAM,2027-01-06T22:00:00+13:00,2027-01-07T05:00:00+13:00,36000
        """,
    )
    write_file(
      "night/exposures.csv",
      """
        id,start,duration,type,instrument,setup,proposal
        e1,2027-01-06T13:00:00+13:00,0,bias,CAM,r,
        e2,2027-01-06T23:00:00+13:00,900,science,CAM,r,P1
        e3,2027-01-07T12:50:00+13:00,600,dark,CAM,r,
        """,
    )
    write_file(
      "night/closures.csv",
      """
        start,end,reason
        """,
    )
    expect run_command("{command} --dry-run")
      == CommandResult { stdout: far_east_text.utf8_lossy() }

    correct("night/exposures.csv", "600,dark", "601,dark")
    expect_refused(
      command,
      "the night is longer than 24 hours, from 2027-01-06T00:00:00Z (exposures.csv, line 2)"
        + " to 2027-01-07T00:00:01Z (exposures.csv, line 4)",
    )

    correct("night/exposures.csv", "13:00:00+", "12:59:59+")
    expect_refused(command, "exposures.csv, line 2: 2027-01-05T23:59:59Z {outside("2027-01-06")}")
  })
}

test "a night may end at 00:00 UTC two days later, and no later" with scenarios {
  with_night(() => {
    write_file(
      "night/schedule.csv",
      """
        proposal,investigator,email,instrument,start,end,allocation
        P1,Ann Okafor,ann@example.org,CAM,2027-01-06T19:00:00-10:00,2027-01-07T06:00:00-10:00,36000
        """,
    )
    write_file(
      "night/exposures.csv",
      """
        id,start,duration,type,instrument,setup,proposal
        e1,2027-01-06T20:00:00-10:00,900,science,CAM,r,P1
        """,
    )
    write_file(
      "night/closures.csv",
      """
        start,end,reason
        2027-01-07T04:00:00-10:00,2027-01-07T14:00:00-10:00,ice
        """,
    )
    expect run_command("{command} --dry-run")
      == CommandResult { stdout: far_west_text.utf8_lossy() }

    correct("night/closures.csv", "14:00:00", "14:00:01")
    expect_refused(command, "closures.csv, line 2: 2027-01-08T00:00:01Z {outside("2027-01-06")}")
  })
}

test "a mistake in any file is reported before a time that's outside the night" with scenarios {
  with_night(() => {
    correct("night/schedule.csv", "CAM,2027-01-06T22", "CAM,2026-01-06T22")
    correct("night/closures.csv", "humidity", "")
    expect_refused(command, "closures.csv, line 3: reason is blank")
  })
}

test "files with no rows pass for any night" with scenarios {
  with_night(() => {
    for (path, contents) in example_files() { write_file(path, contents.cut('\n').0) }
    since = checkpoint()
    date = each("0000-01-01", "2027-01-06", "9999-12-31")
    expect run_command(command.replace("2027-01-06", date)).exit_code == 0
    expect mail_counts(since) == [1, 0, 0]
  })
}

test "a standard star that was taken with the dome shut is in no investigator's report"
    with scenarios {
  with_night(() => {
    correct("night/exposures.csv", "e7,", "e8,2027-01-07T00:10:00Z,300,standard,SPEC,red,\ne7,")
    since = checkpoint()
    expect run_command(command).exit_code == 0
    expect mail_to(since, "ann") == [ann_text.utf8_lossy()]
    expect mail_to(since, "dir")[0].contains(
      "e8     2027-01-07T00:10:00Z  SPEC        red    standard       300  the observatory\n"
    )
  })
}

// e3 has one open second, e4 has no length, e5 is a flat, and e6 is covered by two closures.
test "the observatory pays for a standard star only if it lasts and is wholly in closures"
    with scenarios {
  with_night(() => {
    write_file(
      "night/schedule.csv",
      """
        proposal,investigator,email,instrument,start,end,allocation
        P1,Ann Okafor,ann@example.org,CAM,2027-01-06T22:00:00Z,2027-01-06T23:00:00Z,36000
        P2,Bo Lindqvist,bo@example.org,CAM,2027-01-06T23:00:00Z,2027-01-07T01:00:00Z,7200
        """,
    )
    write_file(
      "night/exposures.csv",
      """
        id,start,duration,type,instrument,setup,proposal
        e1,2027-01-06T22:00:00Z,1200,science,CAM,r,P1
        e2,2027-01-06T23:00:00Z,600,science,CAM,r,P2
        e3,2027-01-06T23:29:59Z,100,standard,CAM,r,
        e4,2027-01-06T23:35:00Z,0,standard,CAM,r,
        e5,2027-01-06T23:40:00Z,60,flat,CAM,r,
        e6,2027-01-06T23:55:00Z,600,standard,CAM,r,
        """,
    )
    write_file(
      "night/closures.csv",
      """
        start,end,reason
        2027-01-06T23:30:00Z,2027-01-07T00:00:00Z,wind
        2027-01-07T00:00:00Z,2027-01-07T00:05:00Z,humidity
        """,
    )
    expect run_command("{command} --dry-run")
      == CommandResult { stdout: standards_text.utf8_lossy() }
  })
}

test "no kind of space around a cell changes who pays" with scenarios {
  with_night(() => {
    space = each(" ", "\u{a0}", "\u{202f}", "\u{3000}", "\u{200b}", "\u{feff}")
    correct("night/exposures.csv", "flat,CAM,r,", "flat,CAM,r{space},")
    correct("night/exposures.csv", "arc,SPEC", "arc,{space}SPEC")
    expect run_command(command).stdout.starts_with(summary_text)
  })
}

test "a missing closure log isn't taken for a clear night" with scenarios {
  with_night(() => {
    remove_file("night/closures.csv")
    expect run_command(command) == refusal("night/closures.csv: no such file or folder")
  })
}

// Changes one byte of a file, or cuts it short there.
fn damaged(file: [u8], position: u16, new_byte: u8?) -> Text {
  var bytes = copy file
  index = Int(position) % bytes.size
  if new_byte is some(byte) { bytes[index] = byte } else { bytes.truncate(index) }
  bytes.utf8_lossy()
}

test "a damaged log is refused or reported, without a crash or a hang" (
  position: u16,
  new_byte: u8?,
) {
  files = [schedule_csv, exposures_csv, closures_csv]
  var texts = files.map(file => file.utf8_lossy())
  chosen = each(0..3)
  texts[chosen] = damaged(files[chosen], position, new_byte)
  _ = tasks.isolated(limits: tasks.Limits { cpu: :total(1s), memory: 1 << 28 }, () => {
    proposals = schedule.parse(texts[0]) catch _ { return 0 }
    taken = exposures.parse(texts[1], proposals) catch _ { return 0 }
    closed = closures.parse(texts[2]) catch _ { return 0 }
    report.text(tables.summary(night.settle(proposals, taken, closed))).size
  })
}

// Where in an address a character may be typed.
table Spot    | before: Str       | after: Str {
  first       | ""                | "kim@example.org"
  in_the_name | "k"               | "m@example.org"
  in_a_domain | "kim@al"          | "la.org"
  last        | "kim@example.org" | ""
}

// Where an address may be given.
type Entry = email | copy_to | from | director

// Returns the exit code of a dry run that's given the address there.
fn Entry.exit_code_for(self, address: Str) -> Int {
  given = Entry.all.map(entry => if entry == self { "{address}" } else { "al@example.org" })
  [email, copy_to, from, director] = given else panic("there are four")
  write_file(
    "night/schedule.csv",
    """
      proposal,investigator,email,instrument,start,end,allocation,copy_to
      P1,Al,{email},CAM,2027-01-06T22:00:00Z,2027-01-06T23:00:00Z,60,{copy_to}
      """,
  )
  write_file("night/exposures.csv", exposures_csv.cut('\n').0)
  run_command("night --night 2027-01-06 --from {from} --director {director} --dry-run").exit_code
}

// Picks a character that isn't ASCII from one of Unicode's categories. A surrogate isn't one.
fn character_in(category: unicode.Category, range: u16, offset: u16) -> Char? {
  ends = unicode.category_ranges(category.label) else panic("that's a category")
  ranges = ends.chunks(2).map(pair => (max(pair[0], 128), pair[1])).filter(pair => pair.0 <= pair.1)
  (first, last) = ranges[Int(range) % ranges.size]
  Char.of(u32(first + Int(offset) % (last - first + 1)))
}

test "outside ASCII, an address may have any letter, digit or combining mark, and nothing else" (
  entry: Entry,
  spot: Spot,
  range: u16,
  offset: u16,
) with scenarios {
  with_night(() => {
    for category in unicode.Category.all {
      c = character_in(category, range, offset) else continue

      // The spaces around a cell are ignored.
      if "{c}".is_blank() and spot is :first | :last { continue }

      address = "{spot.before}{c}{spot.after}"
      is_allowed = "Lu Ll Lt Lm Lo Nd Mn Mc Me".words().has(category.label)
      expect (address, entry.exit_code_for(address)) == (address, if is_allowed { 0 } else { 2 })
    }
  })
}

test "punctuation is refused even where a domain's ASCII form would hide it" with scenarios {
  with_night(() => {
    expect each(Entry.all).exit_code_for(each("kim@l·l.org", "kim@ア・ア.org")) == 2
  })
}
