// night-report FOLDER [--semester] --night DATE --from ADDRESS --director ADDRESS
//
// Reads a night's logs, mails each investigator and the director, and prints a summary.
import cli
import io
import time
import ./dates
import ./email { Email, Entered }
import ./inputs { BadInput, read_history, read_night }
import ./ledger { Ledger }
import ./night { Night }
import ./outbox { Outbox }
import ./output
import ./plan
import ./report
import ./semester { Semester }
import ./tables

// Mails each investigator what their proposals got from a night, through the relay whose HOST:PORT
// is in SMTP. If the relay needs a login, set SMTP_LOGIN to user:password@HOST. Each address in the
// schedule's copy_to column gets a copy of that proposal's report.
data Options {
  folder: cli.File,     // holds schedule.csv, exposures.csv and closures.csv
  semester: Bool,       // keep accounts: FOLDER holds grants.csv, and a subfolder for each night
  night: time.Date,     // the date on which the night began
  from: Entered,        // who the messages come from
  director: Entered,    // who gets the summary of the whole night
  resend: List<Email>,  // mail this person again, if the relay never confirmed their message
  dry_run: Bool,        // print each message, and send nothing
  no_tls: Bool,         // use a relay on this machine that has no TLS
}

Options is cli.Cli {
  folder as "FOLDER",
  night as "--night DATE",
  from as "--from ADDRESS",
  director as "--director ADDRESS",
  resend as "--resend ADDRESS"
}

// `folder` is the night's own.
fn plan_deliveries(
  options: Options,
  folder: Path,
  settled: Night,
  ledger: Ledger? = none,
) -> List<plan.Delivery> {
  proved require if ledger is some(kept) {
    kept.agrees_with(settled, options.night) and kept.has_nothing_after(options.night)
  }

  records = read_history(folder, options.night) catch e {
    fail if options.semester { semester.in_subfolder(options.night, e.message) } else { e }
  }

  dates.check(settled, options.night) catch e { fail BadInput { message: e.message } }
  for email in options.resend {
    if not records.has(email.key()) {
      fail BadInput { message: "--resend: nothing was sent to {email}" }
    }
  }

  plan.deliveries(options.night, settled, ledger, options.director.email, records, options.resend)
}

fn lock(folder: Path) -> io.Lock {
  io.lock("{folder}/") catch e { fail BadInput { message: "{e.unquoted()}" } }
}

// Returns the exit code.
fn preview(deliveries: [plan.Delivery]) -> u8 {
  if output.print(output.preview(deliveries)) { 0 } else { 3 }
}

// Returns the exit code.
fn report_in_semester(options: Options) -> u8 {
  _turn = lock(options.folder.path())
  (semester, settled) = Semester.read(options.folder.path(), options.night)

  // This keeps out a run that was given just the subfolder.
  folder = semester.folder_of(options.night)
  _lock = lock(folder)
  so_far = semester.ledger.up_to(options.night)
  deliveries = plan_deliveries(options, folder, settled, so_far)
  exit_code: u8 = if options.dry_run {
    preview(deliveries)
  } else {
    send_reports(options, folder, deliveries, tables.summary(settled, so_far))
  }

  for warning in semester.check_later_nights(options.night) { output.warn(warning) }
  exit_code
}

// Returns the exit code.
fn send_reports(
  options: Options,
  folder: Path,
  deliveries: [plan.Delivery],
  summary: report.Report,
) -> u8 {
  var outgoing = Outbox(folder, options.from.email, not options.no_tls) catch e {
    fail BadInput { message: e.advice }
  }

  outcomes = deliveries.map(delivery => outgoing.deliver(delivery))

  // Nothing is printed sooner, so that a slow reader can't hold up the mail.
  is_printed = output.print(output.results(summary, deliveries, outcomes))

  // These come last, so that a long summary doesn't scroll them away.
  output.warn_of_unsent(folder, deliveries, outcomes)
  if outcomes.any(outcome => outcome is not :sent | :up_to_date) { return 1 }
  if is_printed { 0 } else { 3 }
}

fn run(options: Options) -> u8 {
  // A dry run sends nothing and records nothing.
  claim if options.dry_run { Outbox.deliver never called }
  claim never uses network except [Outbox.deliver]
  claim never uses files except [
    Outbox.deliver,
    io.lock,
    io.read,
    io.read_text,
    io.list_names,
    io.stat,
    io.stat_no_follow,
    inputs.links_outside,
  ]

  // Nothing is mailed without a plan for --night, which only a night within the limits can have.
  claim before Outbox.deliver(_, _) { plan.deliveries(date: options.night) returned _ }

  // Any other print ends the program if its output is lost, with no warnings and the wrong code.
  claim never uses Console except [io.write_stdout]

  if options.semester { return report_in_semester(options) }

  folder = options.folder.path()
  if options.dry_run {
    return preview(plan_deliveries(options, folder, read_night(folder)))
  }

  // The logs are read under the lock too, so that a run with old ones can't undo a correction.
  _lock = lock(folder)
  settled = read_night(folder)
  send_reports(options, folder, plan_deliveries(options, folder, settled), tables.summary(settled))
}

fn main() -> u8 {
  options = cli.read<Options>("night-report", prints_help: false) catch e {
    if e.reason is not :help { return cli.report(e) }
    return if output.print(e.help.map(line => "{line}\n").join(""), "help") { 0 } else { 3 }
  }

  run(options) catch e {
    output.warn(e.message)
    2
  }
}
