// These tests run the real main on a simulated machine, with schedules that have copy_to.
import tasks
import server/scenarios {
  CommandResult, remove_file, run_command, write_file, checkpoint, set_peer,
}
import ./helpers {
  command, expect_refused, mail_counts, mail_to, record_path, semester_command, with_files,
}

const copies_text: [u8] = embed "../test/expected/copies.txt"
const closed_text: [u8] = embed "../test/expected/copies_closed.txt"
const semester_text: [u8] = embed "../test/expected/copies_semester.txt"

const exposures_csv = """
  id,start,duration,type,instrument,setup,proposal
  f1,2027-01-06T21:00:00Z,100,flat,CAM,r,
  e1,2027-01-06T22:00:00Z,1200,science,CAM,r,P1
  e2,2027-01-06T23:00:00Z,900,science,CAM,r,P2
  e3,2027-01-07T00:00:00Z,600,science,CAM,r,P1
  """

const closures_csv = "start,end,reason\n2027-01-06T23:10:00Z,2027-01-06T23:30:00Z,wind\n"

// The arguments are the copy_to cells of P1's first block, P2's block and P1's second.
fn copy_to(first: Str, of_p2: Str, second: Str, heading: Str = "copy_to") {
  write_file(
    "night/schedule.csv",
    """
      proposal,investigator,email,instrument,start,end,allocation,{heading}
      P1,Ann Okafor,ann@example.org,CAM,2027-01-06T22:00:00Z,2027-01-06T23:00:00Z,36000,{first}
      P2,Bo Lindqvist,bo@example.org,CAM,2027-01-06T23:00:00Z,2027-01-07T00:00:00Z,7200,{of_p2}
      P1,Ann Okafor,ann@example.org,CAM,2027-01-07T00:00:00Z,2027-01-07T01:00:00Z,36000,{second}
      """,
  )
}

fn with_logs(scene: fn()) {
  with_files([("night/exposures.csv", exposures_csv), ("night/closures.csv", closures_csv)], scene)
}

const opening = "Observing report for the night of 2027-01-06\n\n"

// The tables that copies.txt has for this person.
fn tables_of(name: Str) -> Text {
  (_, some(rest)) = copies_text.utf8_lossy().cut_text("To: {name}@example.org\n{opening}")
    else panic("they have a message there")
  rest.cut_text("\nTo: ").0
}

// A dry run prints just these people's messages, each with the tables of those beside their name.
fn expect_preview(messages: [(Str, List<Str>)]) {
  texts = messages.map(((name, owners)) => {
    "To: {name}@example.org\n{opening}{owners.map(owner => tables_of(owner)).join("\n")}\n"
  })

  expect run_command("{command} --dry-run") == CommandResult { stdout: texts.join("") }
}

test "an observer gets the investigator's report, and nobody else's changes" with scenarios {
  with_logs(() => {
    copy_to("", " ", ";")
    expect_preview([("dir", ["dir"]), ("ann", ["ann"]), ("bo", ["bo"])])
    copy_to("", "kim@example.org", "")
    expect_preview([("dir", ["dir"]), ("ann", ["ann"]), ("bo", ["bo"]), ("kim", ["bo"])])
  })
}

test "copies come last, in order of address, and are mailed as they're printed" with scenarios {
  with_logs(() => {
    copy_to("zoe@example.org ; Al@Example.org;", "kim@example.org", "lee@example.org", "Copy_To")
    expect run_command("{command} --dry-run") == CommandResult { stdout: copies_text.utf8_lossy() }

    since = checkpoint()
    expect run_command(command).exit_code == 0
    mails = since.outgoing_calls("MAIL")
    expect mails[3..].map(call => call.header("to"))
      == ["Al@Example.org", "kim@example.org", "lee@example.org", "zoe@example.org"]
    expect mails[3..].map(call => call.body) == [1, 2, 1, 1].map(at => mails[at].body)
    expect mails.all(call => call.header("subject") == opening.trim())
  })
}

test "capitals don't change the order of the copies" with scenarios {
  with_logs(() => {
    copy_to("Zoe@example.org", "al@example.org", "")
    expect_preview([
      ("dir", ["dir"]),
      ("ann", ["ann"]),
      ("bo", ["bo"]),
      ("al", ["bo"]),
      ("zoe", ["ann"]),
    ])
  })
}

test "a copy covers the whole night, even one that was lost" with scenarios {
  with_logs(() => {
    copy_to("kim@example.org", "", "")
    write_file("night/exposures.csv", exposures_csv.lines()[0])
    write_file(
      "night/closures.csv",
      "start,end,reason\n2027-01-06T20:00:00Z,2027-01-07T06:00:00Z,humidity\n",
    )
    expect run_command("{command} --dry-run") == CommandResult { stdout: closed_text.utf8_lossy() }
  })
}

test "an observer of two proposals gets one message, with each of them once" with scenarios {
  with_logs(() => {
    copy_to("kim@example.org;KIM@example.org", "Kim@example.org", "kim@EXAMPLE.org")
    expect_preview([("dir", ["dir"]), ("ann", ["ann"]), ("bo", ["bo"]), ("kim", ["ann", "bo"])])
  })
}

test "a director or an investigator who is copied still gets one message" with scenarios {
  with_logs(() => {
    copy_to("BO@example.org; al@example.org", "dir@example.org", "Ann@example.org")
    expect_preview([
      ("dir", ["dir", "bo"]),
      ("ann", ["ann"]),
      ("bo", ["ann", "bo"]),
      ("al", ["ann"]),
    ])

    since = checkpoint()
    expect run_command(command).exit_code == 0
    expect since.outgoing_calls("MAIL").map(call => call.header("to")) == [
      "dir@example.org",
      "Ann Okafor <ann@example.org>",
      "Bo Lindqvist <bo@example.org>",
      "al@example.org",
    ]
    expect mail_to(since, "bo") == ["{opening}{tables_of("ann")}\n{tables_of("bo")}"]
  })
}

const not_addresses = "copy_to must be addresses separated by semicolons"

test "a name or a comma in copy_to stops the run before any mail" with scenarios {
  with_logs(() => {
    copy_to("", "Kim Sato", "")
    expect_refused(command, "schedule.csv, line 3: {not_addresses}")
    copy_to("kim@example.org", "", `"lee@example.org, zoe@example.org"`)
    expect_refused(command, "schedule.csv, line 4: {not_addresses}")
  })
}

test "a comma in copy_to that isn't quoted gets the advice to use a semicolon" with scenarios {
  with_logs(() => {
    copy_to("", "kim@example.org, al@example.org", "")
    expect_refused(
      command,
      "schedule.csv, line 3: a row has a different number of cells than the header."
        + " If copy_to has a comma, use a semicolon",
    )
  })
}

test "punctuation that isn't ASCII is no part of an address in copy_to" with scenarios {
  with_logs(() => {
    cell = each(
      "“kim@example.org”",
      "金，kim@example.org",
      "kim@example.org；",
      "al@example.org; “kim@example.org”",
    )
    copy_to("", cell, "")
    expect_refused(command, "schedule.csv, line 3: {not_addresses}")
  })
}

test "an address may be in any script, and a note may be quoted" with scenarios {
  with_logs(() => {
    copy_to("", "金3@example.org; संजय@example.org; o'brien@example.org; josé@example.org", "")
    write_file(
      "night/closures.csv",
      closures_csv
        .replace("reason", "reason,note")
        .replace("wind", `"wind","gusts, and seeing 2.5"""`),
    )
    expect_preview([
      ("dir", ["dir"]),
      ("ann", ["ann"]),
      ("bo", ["bo"]),
      ("josé", ["bo"]),
      ("o'brien", ["bo"]),
      ("संजय", ["bo"]),
      ("金3", ["bo"]),
    ])
  })
}

// Runs the command, and returns the address of each mail that the relay took.
fn mailed_by(arguments: Str, exit_code: Int = 0) -> List<Text> {
  since = checkpoint()
  expect run_command(arguments).exit_code == exit_code
  since.outgoing_calls("MAIL").map(call => call.header("to"))
}

test "an address that's added to a mailed night is the only one to be mailed" with scenarios {
  with_logs(() => {
    copy_to("", "", "", "notes")
    expect mailed_by(command).size == 3
    copy_to("kim@example.org", "", "")
    expect mailed_by(command) == ["kim@example.org"]
    copy_to("al@example.org", "", "KIM@example.org; ann@example.org")
    expect mailed_by(command) == ["al@example.org"]

    since = checkpoint()
    copy_to("al@example.org; bo@example.org", "", "kim@example.org")
    expect mailed_by(command) == ["Bo Lindqvist <bo@example.org>"]
    expect mail_to(since, "bo")[0].contains("since version 1:\n  - Time for P1: added\n")
    expect mailed_by(command).is_empty()
  })
}

test "a copy is corrected as its original is, and withdrawn once" with scenarios {
  with_logs(() => {
    copy_to("kim@example.org", "lee@example.org", "")
    expect mailed_by(command).size == 5
    since = checkpoint()
    write_file("night/closures.csv", closures_csv.replace("23:30", "23:40"))
    expect mailed_by(command).size == 3
    expect mail_to(since, "lee") == mail_to(since, "bo")
    expect mail_to(since, "lee")[0].contains("Seconds was 1200, now 1800;")

    copy_to("", "lee@example.org", "")
    expect mailed_by(command) == ["kim@example.org"]
    expect mailed_by(command).is_empty()
    expect mail_to(since, "kim")[0].contains("Your earlier report is withdrawn.")
  })
}

test "a copy that's refused or unconfirmed exits with 1, until it's sent" with scenarios {
  with_logs(() => {
    copy_to("", "", "")
    expect mailed_by(command).size == 3
    copy_to("kim@example.org", "", "")
    set_peer("smtp", :status(550))
    expect run_command(command).exit_code == 1
    set_peer("smtp", :drop)
    expect run_command(command).stderr.ends_with("rerun with --resend kim@example.org\n")

    set_peer("smtp", :ok)
    expect mailed_by(command, exit_code: 1).is_empty()
    expect mailed_by("{command} --resend Kim@example.org") == ["kim@example.org"]
  })
}

test "two runs at once mail each copy once" with scenarios {
  with_logs(() => {
    copy_to("kim@example.org; bo@example.org", "kim@example.org", "")
    since = checkpoint()
    results = simulate(only: [], () => tasks.map_index(2, _ => run_command(command)))
    expect results.all(result => result.exit_code == 0)
    expect mail_counts(since, ["dir", "ann", "bo", "kim"]) == [1, 1, 1, 1]
  })
}

test "whatever fails, an added observer is mailed once or warned of, and nobody else again"
    with scenarios {
  with_logs(() => {
    copy_to("", "", "")
    expect mailed_by(command).size == 3
    copy_to("kim@example.org", "", "")
    since = checkpoint()
    _ = simulate(() => run_command(command))
    rerun = run_command(command)
    texts = mail_to(since, "kim")
    expect since.outgoing_calls("MAIL").size == texts.size
    expect texts == [opening + tables_of("ann")]
      or (texts.is_empty() and rerun.stderr.contains("kim@example.org: may have been sent"))
  })
}

// Writes two nights into 2027A/, with these cells for the copy_to of P1's first block on each.
fn write_semester(on_sixth: Str, on_seventh: Str) {
  write_file("2027A/grants.csv", "proposal,date,seconds\nP1,2027-01-01,36000\nP2,2027-01-01,7200\n")
  write_file(
    "2027A/2027-01-06/schedule.csv",
    """
      proposal,investigator,email,instrument,start,end,copy_to
      P1,Ann Okafor,ann@example.org,CAM,2027-01-06T22:00:00Z,2027-01-06T23:00:00Z,{on_sixth}
      P2,Bo Lindqvist,bo@example.org,CAM,2027-01-06T23:00:00Z,2027-01-07T00:00:00Z,
      P1,Ann Okafor,ann@example.org,CAM,2027-01-07T00:00:00Z,2027-01-07T01:00:00Z,
      """,
  )
  write_file("2027A/2027-01-06/exposures.csv", exposures_csv)
  write_file("2027A/2027-01-06/closures.csv", closures_csv)
  write_file(
    "2027A/2027-01-07/schedule.csv",
    """
      proposal,investigator,email,instrument,start,end,copy_to
      P1,Ann Okafor,ann@example.org,CAM,2027-01-07T22:00:00Z,2027-01-07T23:00:00Z,{on_seventh}
      """,
  )
  write_file(
    "2027A/2027-01-07/exposures.csv",
    """
      id,start,duration,type,instrument,setup,proposal
      f1,2027-01-07T21:00:00Z,40,flat,CAM,g,
      e1,2027-01-07T22:00:00Z,1500,science,CAM,g,P1
      """,
  )
  write_file("2027A/2027-01-07/closures.csv", "start,end,reason\n")
}

const sixth = semester_command(6)
const seventh = semester_command(7)

test "a copy has the semester's table, and only this night's schedule says who gets one"
    with scenarios {
  with_logs(() => {
    write_semester("lee@example.org", "kim@example.org")
    expect run_command("{seventh} --dry-run")
      == CommandResult { stdout: semester_text.utf8_lossy() }
    expect mailed_by(sixth)[3..] == ["lee@example.org"]
    expect mailed_by(seventh)[2..] == ["kim@example.org"]

    write_semester("lee@example.org; al@example.org", "kim@example.org")
    expect mailed_by(sixth) == ["al@example.org"]
    expect mailed_by(seventh).is_empty()
  })
}

test "a mistake in an earlier night's copy_to is refused" with scenarios {
  with_logs(() => {
    write_semester("lee@example.org; zoe", "kim@example.org")
    expect_refused(seventh, "subfolder 2027-01-06: schedule.csv, line 2: {not_addresses}")
  })
}

test "a copy counts as mailing a remaining allocation, and the summary doesn't" with scenarios {
  with_logs(() => {
    copied = each("", "kim@example.org", "dir@example.org")
    write_semester("", copied)
    expect run_command(seventh).exit_code == 0

    // This leaves sent/ as it is when the relay refuses just Ann's message.
    remove_file(record_path("ann@example.org", "2027A/2027-01-07"))
    write_file("2027A/2027-01-06/exposures.csv", exposures_csv.replace("600", "500"))
    warning: Text = if copied.is_empty() {
      ""
    } else {
      "night-report: rerun --night 2027-01-07: it mailed a remaining allocation that's now wrong, for P1\n"
    }

    expect run_command(sixth).stderr == warning
    expect run_command(seventh).exit_code == 0
    expect run_command(sixth).stderr == ""
  })
}
