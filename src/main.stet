// night-report FOLDER [--semester] --night DATE --from ADDRESS --director ADDRESS
//
// Reads a night's logs, mails each investigator and the director, and prints a summary.
import cli
import io
import time
import ./dates
import ./email { Email, EnteredEmail }
import ./history { Sent }
import ./inputs { BadInput, read_history, read_night }
import ./ledger { Ledger }
import ./night { Night }
import ./outbox { Outbox }
import ./output
import ./plan { Delivery }
import ./semester { Semester }
import ./summary

// Mails each investigator what their proposals got from a night, through the relay whose HOST:PORT
// is in SMTP. If the relay needs a login, set SMTP_LOGIN to user:password@HOST. Each address in the
// schedule's copy_to column gets a copy of that proposal's report.
data Options {
  folder: cli.File,        // holds schedule.csv, exposures.csv and closures.csv
  semester: Bool,          // keep accounts: FOLDER holds grants.csv, and a subfolder for each night
  night: time.Date,        // the date on which the night began
  from: EnteredEmail,      // who the messages come from
  director: EnteredEmail,  // who gets the summary of the whole night
  resend: List<Email>,     // mail this person again, if the relay never confirmed their message
  dry_run: Bool,           // print each message, and send nothing
  no_tls: Bool,            // use a relay on this machine that has no TLS
}

Options is cli.Cli {
  folder as "FOLDER",
  night as "--night DATE",
  from as "--from ADDRESS",
  director as "--director ADDRESS",
  resend as "--resend ADDRESS"
}

// README.md says what each code means. `cli.report` uses 2 for a mistake too.
table Exit     | code: u8 {
  done         | 0
  not_all_sent | 1
  mistake      | 2
  output_lost  | 3
}

fn main() -> u8 {
  options = cli.read<Options>("night-report", prints_help: false) catch e {
    if e.reason is not :help { return cli.report(e) }
    return print(e.help.map(line => "{line}\n").join(""), "help").code
  }

  exit = run(options) catch e {
    output.warn(e.message)
    Exit.mistake
  }

  exit.code
}

fn run(options: Options) -> Exit {
  // A dry run sends nothing and records nothing.
  claim if options.dry_run { Outbox.deliver never called }
  claim never uses network except [Outbox.deliver]
  claim never uses files except [
    Outbox.deliver,
    io.lock,
    io.read,
    io.read_text,
    io.list_names,
    io.stat,
    io.stat_no_follow,
    inputs.links_outside,
  ]

  // Nothing is mailed without a plan for --night, which only a night within the limits can have.
  claim before Outbox.deliver(_, _) { plan.deliveries(date: options.night) returned _ }

  // Any other print ends the program if its output is lost, with no warnings and the wrong code.
  claim never uses Console except [io.write_stdout]

  if options.semester { report_in_semester(options) } else { report_alone(options) }
}

fn report_alone(options: Options) -> Exit {
  folder = options.folder.path()

  // The logs are read under the lock too, so that a run with old ones can't undo a correction. A
  // dry run can undo nothing, so it doesn't wait.
  _lock: io.Lock? = if options.dry_run { none } else { lock(folder) }
  settled = read_night(folder)
  records = read_history(folder, options.night)

  // This comes after sent/, whose date says more plainly that --night is mistyped.
  dates.check(settled, options.night, :night_option) catch e {
    fail BadInput { message: e.message }
  }

  report_night(options, folder, settled, records, ledger: none)
}

fn report_in_semester(options: Options) -> Exit {
  // Even a dry run waits, since the nights that it names for a rerun depend on what others mail.
  _turn = lock(options.folder.path())

  // This checks the times of each night that it charges, including this one.
  (semester, settled) = Semester.read(options.folder.path(), options.night)

  // This keeps out a run that was given just the subfolder.
  folder = semester.folder_of(options.night)
  _lock = lock(folder)
  records = semester.read_history(options.night)
  exit = report_night(options, folder, settled, records, semester.ledger.up_to(options.night))

  for warning in semester.check_later_nights(options.night) { output.warn(warning) }
  exit
}

fn lock(folder: Path) -> io.Lock {
  io.lock("{folder}/") catch e { fail BadInput { message: "{e.unquoted()}" } }
}

// Plans the night's messages, and then previews or sends them. `folder` is the night's own, and
// only a night in a semester has a `ledger`.
fn report_night(
  options: Options,
  folder: Path,
  settled: Night,
  records: Map<Text, Sent>,
  ledger: Ledger?,
) -> Exit {
  proved require dates.is_within_limits(settled, options.night)
  proved require if ledger is some(kept) {
    kept.agrees_with(settled, options.night) and kept.has_nothing_after(options.night)
  }

  for email in options.resend {
    if not records.has(email.key()) {
      fail BadInput { message: "--resend: nothing was sent to {email}" }
    }
  }

  deliveries =
    plan.deliveries(options.night, settled, ledger, options.director.email, records, options.resend)
  if options.dry_run { return print(output.preview(deliveries)) }

  // Nothing is printed until the mail has gone, so that a slow reader can't hold it up.
  outcomes = send(options, folder, deliveries)
  exit = print(output.results(summary.for_night(settled, ledger), deliveries, outcomes))

  // These come last, so that a long summary doesn't scroll them away.
  output.warn_of_unsent(folder, deliveries, outcomes)
  if outcomes.all(outcome => outcome is :sent | :up_to_date) { exit } else { :not_all_sent }
}

fn send(options: Options, folder: Path, deliveries: [Delivery]) -> List<outbox.Outcome> {
  var outgoing = Outbox(folder, options.from.email, not options.no_tls) catch e {
    fail BadInput { message: e.advice }
  }

  deliveries.map(delivery => outgoing.deliver(delivery))
}

fn print(text: Str, what: Str = "summary") -> Exit {
  if output.print(text, what) { :done } else { :output_lost }
}
