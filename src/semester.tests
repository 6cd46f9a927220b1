// These tests run the real main on a simulated machine, which has the example semester in 2027A/.
import tasks
import server/scenarios {
  CommandResult, read_file, remove_file, run_command, write_file, checkpoint, set_peer,
  start_command, wait, Checkpoint,
}
import ./helpers {
  correct, expect_refused, january, mail_counts, mail_to, semester_command, with_files,
}

const example: [(Str, [u8])] = embed "../example-semester/"
const ninth_text: [u8] = embed "../test/expected/semester_9.txt"
const sixth_text: [u8] = embed "../test/expected/semester_6.txt"
const corrected_seventh_text: [u8] = embed "../test/expected/semester_7_corrected.txt"
const people: List<Text> = ["dir", "ann", "bo", "cy"]

fn with_semester(scene: fn()) {
  with_files([], () => {
    for (name, contents) in example {
      if name.ends_with(".csv") { write_file("2027A/{name}", contents) }
    }

    scene()
  })
}

fn write_empty_night(day: Int) {
  folder = "2027A/{january(day)}"
  write_file("{folder}/schedule.csv", "proposal,investigator,email,instrument,start,end\n")
  write_file("{folder}/exposures.csv", "id,start,duration,type,instrument,setup,proposal\n")
  write_file("{folder}/closures.csv", "start,end,reason\n")
}

test "a night's allocations are what the earlier nights left, mailed or not" with scenarios {
  with_semester(() => {
    since = checkpoint()
    expect run_command(semester_command(9)).exit_code == 0
    expect mail_counts(since, people) == [1, 1, 0, 1]
    expect mail_to(since, "ann")[0].contains("Allocation before this night    30533  8:28:53\n")
    expect mail_to(since, "cy")[0].contains("Allocation before this night      467  0:07:47\n")
  })
}

fn expect_preview(day: Int, text: [u8]) {
  expect run_command("{semester_command(day)} --dry-run")
    == CommandResult { stdout: text.utf8_lossy() }
}

test "the reports have the semester's tables, and other files change nothing" with scenarios {
  with_semester(() => {
    write_file("2027A/notes.txt", "P2 moves to Cy on 9 January.\n")
    write_file("2027A/.backup/notes.txt", "\n")
    expect_preview(9, ninth_text)

    since = checkpoint()
    result = run_command(semester_command(9))
    expect result.stdout.contains("\nThe semester so far, in seconds\n")
    expect ["dir", "ann", "cy"]
        .map(name => "To: {name}@example.org\n{mail_to(since, name)[0]}\n")
        .join("")
      == ninth_text.utf8_lossy()
  })
}

test "no later night or grant changes a night's reports" with scenarios {
  with_semester(() => {
    correct("2027A/2027-01-09/exposures.csv", "flat", "flta")
    expect_preview(6, sixth_text)
    correct(
      "2027A/grants.csv",
      "P4,",
      "P1,2027-01-07,{Int.max_value()}\nP1,9999-12-31,{Int.max_value()}\nP4,",
    )
    remove_file("2027A/2027-01-07/schedule.csv")
    expect_preview(6, sixth_text)
  })
}

test "an earlier night is charged from its logs as they now stand" with scenarios {
  with_semester(() => {
    expect run_command(semester_command(6)).exit_code == 0
    correct("2027A/2027-01-06/closures.csv", "23:30", "22:50")
    expect_preview(7, corrected_seventh_text)
  })
}

test "a correction says what changed in the semester's tables" with scenarios {
  with_semester(() => {
    expect run_command(semester_command(9)).exit_code == 0
    correct("2027A/2027-01-07/exposures.csv", "600,science", "500,science")
    since = checkpoint()
    expect run_command(semester_command(9)).exit_code == 0
    expect mail_counts(since, people) == [1, 0, 0, 1]
    expect mail_to(since, "cy")[0].contains("""
        - Semester for P2, in seconds: 2027-01-07: Science was 600, now 500; Remaining was -533, now -433
        - Semester for P2, in seconds: 2027-01-09: Remaining was 150, now 250

      Time for P2
      """)
    expect mail_to(since, "dir")[0].contains(
      "- The semester so far, in seconds: P2: Science was 1800, now 1700; Remaining was 150, now 250\n"
    )
  })
}

test "each night keeps its own record of what was sent" with scenarios {
  with_semester(() => {
    since = checkpoint()
    for day in [6, 7, 9, 6, 7, 9] { expect run_command(semester_command(day)).exit_code == 0 }
    expect mail_counts(since, people) == [3, 3, 2, 1]

    write_file("2027A/2027-01-07/sent/x.json", "\{")
    expect run_command(semester_command(7)).stderr
      .starts_with("night-report: subfolder 2027-01-07: sent/x.json is damaged: ")
    expect run_command(semester_command(9)).exit_code == 0
  })
}

test "a night needs a subfolder, and a file won't do" with scenarios {
  with_semester(() => {
    expect_refused(semester_command(8), "--night: there's no subfolder called 2027-01-08")
    write_file("2027A/2027-01-08", "")
    expect_refused(semester_command(8), "--night: there's no subfolder called 2027-01-08")
    expect run_command(semester_command(9)).exit_code == 0
  })
}

test "grants.csv has to be there, with no mistake even in a later grant" with scenarios {
  with_semester(() => {
    correct("2027A/grants.csv", "9999", "lots")
    expect_refused(
      semester_command(6),
      "grants.csv, line 9: seconds must be a whole number of seconds",
    )
    remove_file("2027A/grants.csv")
    expect_refused(semester_command(6), "2027A/grants.csv: no such file or folder")
  })
}

test "a note of two lines in grants.csv is refused" with scenarios {
  with_semester(() => {
    write_file(
      "2027A/grants.csv",
      "proposal,date,seconds,note\nP1,2027-01-01,36000,\"first call\nranked A\"\n",
    )
    expect_refused(
      semester_command(6),
      "grants.csv, line 2: a cell has a line break, or a quote isn't closed. Look for a stray quote",
    )
  })
}

test "a subfolder that isn't named by a date is refused" with scenarios {
  with_semester(() => {
    name = each("2027-1-7", "2027-02-30", "2027-01-07 copy", "sent")
    write_file("2027A/{name}/closures.csv", "")
    expect_refused(
      semester_command(each(6, 9)),
      "subfolder {name} isn't named by a date, such as 2027-01-06."
        + " If it isn't a night, move it out or begin its name with a dot",
    )
  })
}

table Slip   | file: Str                  | right: Str         | wrong: Str             | message: Str {
  wrong_year | "2027-01-06/closures.csv"  | "2027-01-06T23:30" | "2026-01-06T23:30"     | "2027-01-06: closures.csv, line 2: 2026-01-06T23:30:00Z is outside the 48 hours from 00:00 UTC on its date, 2027-01-06"
  too_long   | "2027-01-07/exposures.csv" | "07T12:00"         | "08T23:00"             | "2027-01-07: the night is longer than 24 hours, from 2027-01-07T22:00:00Z (schedule.csv, line 2) to 2027-01-08T23:01:00Z (exposures.csv, line 2)"
  in_a_log   | "2027-01-07/exposures.csv" | "red,P3"           | "red,P1"               | "2027-01-07: exposures.csv, line 4: P1 isn't in the schedule"
  late_grant | "grants.csv"               | "P3,2027-01-07"    | "P3,2027-01-08"        | "2027-01-07: schedule.csv, line 3: P3 has no grant by this night"
  allocation | "2027-01-07/schedule.csv"  | "start,end"        | "start,end,allocation" | "2027-01-07: schedule.csv, line 1: remove the allocation column"
}

test "a mistake in this night or an earlier one is refused, with its subfolder" with scenarios {
  with_semester(() => {
    slip = each(Slip.all)
    path = "2027A/{slip.file}"
    correct(path, slip.right, slip.wrong)
    if slip is :allocation { correct(path, "Z\n", "Z,67\n") }
    expect_refused(semester_command(each(7, 9)), "subfolder {slip.message}")
  })
}

// In the example, the night of 6 January ends at 12:00:00 and the next begins then.
test "nights may touch, and can't overlap by a second" with scenarios {
  with_semester(() => {
    expect run_command("{semester_command(9)} --dry-run").exit_code == 0
    time = each("2027-01-07T11:59:00Z", "2027-01-07T11:59:59Z")
    correct("2027A/2027-01-07/exposures.csv", "red,P3\n", "red,P3\ne4,{time},0,bias,SPEC,red,\n")
    expect_refused(
      semester_command(each(7, 9)),
      "subfolder 2027-01-07: exposures.csv, line 5: {time} is before 2027-01-07T12:00:00Z"
        + " (2027-01-06/exposures.csv, line 5), so the two nights overlap",
    )
    expect run_command(semester_command(6)).exit_code == 0
  })
}

test "a night that's wholly before an earlier one is refused" with scenarios {
  with_semester(() => {
    write_empty_night(5)
    write_empty_night(4)
    write_file(
      "2027A/2027-01-04/closures.csv",
      "start,end,reason\n2027-01-05T10:00:00Z,2027-01-05T11:00:00Z,ice",
    )
    expect run_command("{semester_command(6)} --dry-run").exit_code == 0
    correct(
      "2027A/2027-01-05/closures.csv",
      "\n",
      "\n2027-01-05T01:00:00Z,2027-01-05T02:00:00Z,ice",
    )
    expect_refused(
      semester_command(6),
      "subfolder 2027-01-05: closures.csv, line 2: 2027-01-05T01:00:00Z is before"
        + " 2027-01-05T11:00:00Z (2027-01-04/closures.csv, line 2), so the two nights overlap",
    )
  })
}

test "runs on one semester take turns, even for different nights" with scenarios {
  with_semester(() => {
    since = checkpoint()
    set_peer("smtp", :slow(2s))
    first = start_command(semester_command(6))
    wait(1s)
    second = start_command(semester_command(7))
    dry = start_command("{semester_command(7)} --dry-run")
    wait(1s)
    correct("2027A/grants.csv", "P3,2027-01-07,7200", "P3,2027-01-07,7777")
    expect first.wait_for_exit(1m) == 0 and second.wait_for_exit(1m) == 0
    expect dry.wait_for_exit(1m) == 0 and not dry.stdout().contains("7200")
    expect since.outgoing_calls("MAIL").map(call => call.header("subject"))
      == [6, 6, 6, 7, 7, 7].map(day => "Observing report for the night of {january(day)}")
    expect mail_to(since, "ann")[1].contains("Allocation before this night     7777")
  })
}

test "a night that's being mailed on its own is waited for, and then corrected" with scenarios {
  with_semester(() => {
    path = "2027A/2027-01-07/schedule.csv"
    correct(path, "end\n", "end,allocation\n")
    correct(path, "Z\n", "Z,7200\n")
    since = checkpoint()
    set_peer("smtp", :slow(2s))
    alone = start_command(semester_command(7).replace(" --semester", "/2027-01-07"))
    wait(1s)
    correct(path, ",allocation", "")
    correct(path, ",7200", "")
    expect run_command(semester_command(7)).exit_code == 0 and alone.wait_for_exit(1m) == 0
    expect mail_counts(since) == [2, 2, 2]
    expect mail_to(since, "ann")[1]
      .contains("What changed since version 1:\n  - Semester for P3, in seconds: added\n\n")
  })
}

test "several runs at once mail each person once for each night" with scenarios {
  with_semester(() => {
    since = checkpoint()
    results =
      simulate(only: [], () => tasks.map([9, 7, 9], day => run_command(semester_command(day))))
    expect results.all(result => result.exit_code == 0)
    expect mail_counts(since, people) == [2, 2, 1, 1]
  })
}

fn rerun(day: Int, ids: Str) -> Text {
  "night-report: rerun --night {january(day)}: it mailed a remaining allocation that's now wrong, for {ids}\n"
}

fn mail_nights(days: [Int]) {
  for day in days { expect_warnings(day, "") }
}

// A dry run and a real one both succeed, and give just these warnings.
fn expect_warnings(day: Int, warnings: Str) {
  for arguments in ["{semester_command(day)} --dry-run", semester_command(day)] {
    result = run_command(arguments)
    expect (result.exit_code, result.stderr) == (0, warnings)
  }
}

test "just the latest night to have mailed a wrong figure is named, until it's rerun"
    with scenarios {
  with_semester(() => {
    mail_nights([6, 7, 9])
    correct("2027A/2027-01-06/closures.csv", "23:30", "22:50")
    since = checkpoint()
    for day in [6, 7] { expect_warnings(day, rerun(9, "P1, P2")) }
    expect mail_to(since, "cy").is_empty()

    mail_nights([9, 6])
  })
}

test "a night is named for its investigator, though a later summary has the figure" with scenarios {
  with_semester(() => {
    mail_nights([6, 7, 9])
    correct("2027A/grants.csv", "7200", "7000")
    expect_warnings(6, rerun(7, "P3"))
    correct("2027A/grants.csv", "36000", "35000")
    expect_warnings(6, rerun(7, "P3") + rerun(9, "P1"))
  })
}

test "a night isn't named if its figures are right again, or if it mailed nothing" with scenarios {
  with_semester(() => {
    mail_nights([6, 7])
    correct("2027A/grants.csv", "P2,2027-01-06,1000", "P2,2027-01-06,900")
    expect_warnings(6, rerun(7, "P2"))
    correct("2027A/grants.csv", "P4,", "P2,2027-01-07,100\nP4,")
    expect_warnings(6, "")
  })
}

test "an unconfirmed message counts as mailed, and a refused one doesn't" with scenarios {
  with_semester(() => {
    mail_nights([6, 7])
    is_refused = each(true, false)
    if is_refused { set_peer("smtp", :status(550)) } else { set_peer("smtp", :drop) }
    expect run_command(semester_command(9)).exit_code == 1

    correct("2027A/grants.csv", "P2,2027-01-06,1000", "P2,2027-01-06,900")
    result = run_command(semester_command(6))
    expect result.exit_code == 1
    expect result.stderr.ends_with(rerun(if is_refused { 7 } else { 9 }, "P2"))
    expect result.stderr.count("rerun --night") == 1
  })
}

test "once a night has withdrawn a figure, the one before it is the latest again" with scenarios {
  with_semester(() => {
    mail_nights([6, 7, 9])
    correct("2027A/grants.csv", "P2,2027-01-06,1000", "P2,2027-01-06,900")
    write_empty_night(9)
    expect_warnings(6, rerun(9, "P1, P2"))
    mail_nights([9])
    expect_warnings(6, rerun(7, "P2"))
  })
}

const cannot_check = "night-report: not every later night could be checked: subfolder"

test "a mistake in a later night gets a warning only if it prevents the check" with scenarios {
  with_semester(() => {
    mail_nights([6, 7])
    correct("2027A/grants.csv", "7200", "7000")
    correct("2027A/2027-01-09/closures.csv", "humidity", "")
    expect_warnings(6, rerun(7, "P3"))

    correct("2027A/2027-01-09/closures.csv", "Z,\n", "Z,ice\n")
    mail_nights([9])
    correct("2027A/2027-01-09/closures.csv", "ice", "")
    expect_warnings(
      6,
      rerun(7, "P3") + "{cannot_check} 2027-01-09: closures.csv, line 2: reason is blank\n",
    )
  })
}

test "a mistake in a night between prevents the check, though it wasn't mailed" with scenarios {
  with_semester(() => {
    mail_nights([9])
    correct("2027A/grants.csv", "P3,2027-01-07", "P3,2027-01-08")
    expect_warnings(
      6,
      "{cannot_check} 2027-01-07: schedule.csv, line 3: P3 has no grant by this night\n",
    )
  })
}

test "a later record that can't be read gets a warning, and the nights after it are checked"
    with scenarios {
  with_semester(() => {
    mail_nights([6, 7, 9])
    correct("2027A/grants.csv", "36000", "35000")
    write_file("2027A/2027-01-07/sent/x.json", "\{")
    result = run_command(semester_command(6))
    expect result.exit_code == 0
    expect result.stderr.starts_with("{cannot_check} 2027-01-07: sent/x.json is damaged: ")
    expect result.stderr.ends_with(rerun(9, "P1"))
  })
}

test "the nights to rerun are named even after `| head` has gone" with scenarios {
  with_semester(() => {
    mail_nights([9])
    correct("2027A/grants.csv", "36000", "35000")
    process = start_command(semester_command(6) + each("", " --dry-run"))
    process.close_output()
    expect process.wait_for_exit(1m) == 0
    expect process.stderr() == rerun(9, "P1")
  })
}

// A small semester of four nights. Each proposal has its own investigator and hour, and a flat
// with its own setup.
type Day = Int where 6 <= it <= 9
type Amount = Int where 0 <= it <= 3

table Holder | id: Str | hour: Int {
  ann        | "P1"    | 20
  bo         | "P10"   | 21
  cy         | "P2"    | 22
}

// Its block ends with `weather` closed seconds.
data Use { science: Amount, flat: Amount, weather: Amount }

type Action = grant(Holder, Day, i8) | log(Holder, Day, Use?) | run(Day, is_dry: Bool)

type Actions = List<Action> where it.size <= 10

data Model {
  grants: List<(Holder, Int, Int)>,
  uses: Map<(Holder, Int), Use>,
  mailed: Map<(Holder, Int), Int> = Map(),
}

fn Model.write(self) {
  lines = @grants.map(((holder, day, seconds)) => "{holder.id},{january(day)},{seconds}\n")
  write_file("2027A/grants.csv", "proposal,date,seconds\n{lines.join("")}")
  for day in 6..=9 { write_empty_night(day) }
  for (holder, day), use in @uses {
    (id, at) = (holder.id, "{january(day)}T{holder.hour}")
    add_row(
      day,
      "schedule",
      "{id},Dr {holder},{holder}@example.org,CAM,{at}:00:00Z,{at}:30:0{use.weather}Z",
    )
    add_row(day, "exposures", "s{id},{at}:00:00Z,{use.science},science,CAM,{id},{id}")
    add_row(day, "exposures", "f{id},{at}:10:00Z,{use.flat},flat,CAM,{id},")
    add_row(day, "closures", "{at}:30:00Z,{at}:40:00Z,wind")
  }
}

fn add_row(day: Int, log: Str, row: Str) {
  path = "2027A/{january(day)}/{log}.csv"
  write_file(path, "{read_file(path) else panic("the night has that log")}{row}\n")
}

// Goes through January a day at a time. Returns the rows of the holder's table, as numbers.
fn Model.statement(self, holder: Holder, last_day: Int) -> List<(Int, List<Int>)> {
  var rows = List<(Int, List<Int>)>(), left = 0
  for day in 1..=last_day {
    given = @grants.filter(grant => grant.0 == holder and grant.1 == day).map(grant => grant.2)
    if given.is_empty() and not @uses.has((holder, day)) { continue }
    use = @uses.get((holder, day)) else Use { science: 0, flat: 0, weather: 0 }
    calibration = if use.science > 0 { use.flat } else { 0 }
    left += given.sum() - use.science - calibration
    rows.push((day, [given.sum(), use.science, calibration, use.weather, left]))
  }

  rows
}

fn Model.left(self, holder: Holder, day: Int) -> Int {
  (_, figures) = @statement(holder, day).last() else panic("everyone has a grant on the 1st")
  figures[4]
}

fn Model.warnings(self, day: Int) -> Text {
  var text = ""
  for later in day + 1..=9 {
    wrong = Holder.all.filter(holder => {
      @mailed.get((holder, later)) is some(figure)
        and figure != @left(holder, later)
        and not @mailed.any((key, _) => key.0 == holder and key.1 > later)
    })

    if not wrong.is_empty() {
      text.add(rerun(later, wrong.map(holder => holder.id).join(", ")))
    }
  }

  text
}

fn row_text(name: Str, figures: [Int]) -> Text {
  "{name} {figures.map(figure => "{figure}").join(" ")}"
}

// The rows of the table with this title, with one space between cells.
fn rows_of(text: Str, title: Str) -> List<Text> {
  (_, some(rest)) = text.cut_text("\n{title}\n") else return []
  rest.cut_text("\n\n").0.lines()[2..].map(line => line.words().list().join(" "))
}

fn Model.expect_mail(self, since: Checkpoint, day: Int) {
  for holder in Holder.all {
    texts = mail_to(since, holder.name)
    is_scheduled = @uses.has((holder, day))
    expect texts.size <= 1
    if is_scheduled and @mailed.get((holder, day)) != @left(holder, day) { expect texts.size == 1 }
    for text in texts {
      rows = if is_scheduled { @statement(holder, day) } else { [] }
      expect rows_of(text, "Semester for {holder.id}, in seconds")
        == rows.map(((date, figures)) => row_text(january(date), figures))
      expect text.count("\nSemester for ") <= 1 and not text.contains("The semester so far")
      if is_scheduled {
        expect rows_of(text, "Time for {holder.id}")[5]
          .starts_with("Remaining allocation {@left(holder, day)} ")
      }
    }
  }

  for text in mail_to(since, "dir") {
    expect rows_of(text, "The semester so far, in seconds") == Holder.all.map(holder => {
      rows = @statement(holder, day)
      totals = List.filled_by(4, column => rows.sum(row => row.1[column]))
      row_text(holder.id, totals + [@left(holder, day)])
    })
  }
}

test "any series of grants, corrections and runs matches a model that goes a day at a time" (
  nights: [(Holder, Day, Use); 6],
  actions: Actions,
) with scenarios {
  set_time_limit(120s)
  with_semester(() => {
    var model = Model {
      grants: Holder.all.map(holder => (holder, 1, 5)),
      uses: Map.of(nights, ((holder, day, use)) => ((holder, Int(day)), use)),
    }

    opening: List<Action> = [:run(7, false), :run(9, false), :run(8, false)]
    for action in opening + actions + [:run(6, false)] {
      match action {
        :grant(holder, day, seconds) => model.grants.push((holder, day, seconds))
        :log(holder, day, some(use)) => model.uses[(holder, day)] = use
        :log(holder, day, none) => _ = model.uses.swap_remove((holder, day))
        :run(day, is_dry) => {
          model.write()
          since = checkpoint()
          result = run_command(
            if is_dry { "{semester_command(day)} --dry-run" } else { semester_command(day) }
          )
          expect (result.exit_code, result.stderr) == (0, model.warnings(day))
          if is_dry { continue }

          model.expect_mail(since, day)
          for holder in Holder.all {
            _ = model.mailed.swap_remove((holder, day))
            if model.uses.has((holder, day)) {
              model.mailed[(holder, day)] = model.left(holder, day)
            }
          }
        }
      }
    }
  })
}

test "whatever fails, nobody gets wrong accounts, or the same ones twice" with scenarios {
  with_semester(() => {
    since = checkpoint()
    _ = simulate(() => run_command(semester_command(9)))
    again = run_command(semester_command(9))
    for name in ["dir", "ann", "cy"] {
      texts = mail_to(since, name)
      expect texts.all(text => ninth_text.contains("To: {name}@example.org\n{text}\n"))
      expect texts.size == 1
        or (texts.is_empty() and again.stderr.contains("{name}@example.org: may have been sent"))
    }
  })
}
