// night-report FOLDER --night DATE --from ADDRESS --director ADDRESS
//
// Reads a night's logs, mails each investigator and the director, and prints a summary.
import cli
import io
import time
import ./closures
import ./email { Email }
import ./exposures
import ./history { Sent }
import ./night { Night }
import ./outbox { Outbox }
import ./plan
import ./report
import ./rows { BadLine }
import ./schedule
import ./tables

// Mails each investigator what their proposals got from a night, through the relay whose HOST:PORT
// is in SMTP. If the relay needs a login, set SMTP_LOGIN to user:password@HOST.
data Options {
  folder: cli.File,     // holds schedule.csv, exposures.csv and closures.csv
  night: time.Date,     // the date on which the night began
  from: Email,          // who the messages come from
  director: Email,      // who gets the summary of the whole night
  resend: List<Email>,  // mail this person again, if the relay never confirmed their message
  dry_run: Bool,        // print each message, and send nothing
  no_tls: Bool,         // use a relay on this machine that has no TLS
}

Options is cli.Cli {
  folder as "FOLDER",
  night as "--night DATE",
  from as "--from ADDRESS",
  director as "--director ADDRESS",
  resend as "--resend ADDRESS"
}

// A mistake in what the command was given.
data BadInput { message: Text }

fn read_log<T: Owned>(folder: Path, name: Str, parse: fn(Str) -> T fails BadLine) -> T {
  text = io.read_text("{folder}/{name}") catch e { fail BadInput { message: "{e.unquoted()}" } }
  parse(text) catch e {
    fail BadInput { message: "{name}, line {e.line}: {e.message}" }
  }
}

fn read_night(folder: Path) -> Night {
  proposals = read_log(folder, "schedule.csv", text => schedule.parse(text))
  taken = read_log(folder, "exposures.csv", text => exposures.parse(text, proposals))
  closed = read_log(folder, "closures.csv", text => closures.parse(text))
  night.settle(proposals, taken, closed)
}

fn read_history(folder: Path, date: time.Date) -> Map<Text, Sent> {
  records = history.load(folder) catch e {
    fail BadInput {
      message: match e {
        io.Error(reason) => "{reason.unquoted()}"
        history.Damaged(file) => "sent/{file.name} is damaged: {file.reason}"
      },
    }
  }

  // Either the date is mistyped, or the folder was copied from another night's.
  for _, sent in records {
    if sent.message.night != date {
      fail BadInput { message: "sent/ records the night of {sent.message.night}, and not {date}" }
    }
  }

  records
}

fn plan_deliveries(options: Options, settled: Night) -> List<plan.Delivery> {
  records = read_history(options.folder.path(), options.night)
  for email in options.resend {
    if not records.has(email.key) {
      fail BadInput { message: "--resend: nothing was sent to {email}" }
    }
  }

  plan.deliveries(options.night, settled, options.director, records, options.resend)
}

fn preview(options: Options) {
  for delivery in plan_deliveries(options, read_night(options.folder.path())) {
    key = delivery.letter.to.key
    match delivery.step {
      :send(message) => Console.print("To: {key}\n{message.text()}")
      :up_to_date => Console.print("{key}: already sent, and nothing has changed")
      :in_doubt => Console.print("{key}: may have been sent, and nothing has changed")
    }
  }
}

// Returns true if the relay has taken everyone's message.
fn send_reports(options: Options) -> Bool {
  folder = options.folder.path()

  // The logs are read under the lock too, so that a run with old ones can't undo a correction.
  _lock = io.lock("{folder}/") catch e { fail BadInput { message: "{e.unquoted()}" } }
  settled = read_night(folder)
  deliveries = plan_deliveries(options, settled)
  var outgoing = Outbox(folder, options.from, not options.no_tls) catch e {
    fail BadInput { message: "{e}" }
  }

  outcomes = deliveries.map(delivery => outgoing.deliver(delivery))

  // Nothing is printed sooner, so that a closed pipe can't stop the mail halfway.
  Console.print(report.text(tables.summary(settled)))
  for at, delivery in deliveries { print_outcome(delivery, outcomes[at]) }

  outcomes.all(outcome => outcome is :sent | :up_to_date)
}

fn print_outcome(delivery: plan.Delivery, outcome: outbox.Outcome) {
  key = delivery.letter.to.key
  match outcome {
    :sent => Console.print("{key}: sent")
    :up_to_date => Console.print("{key}: already sent, and nothing has changed")
    :not_sent(reason) => warn("{key}: not sent: {reason}")
    :unconfirmed(reason) => {
      warn("{key}: may have been sent: {reason}. If it didn't arrive, rerun with --resend {key}")
    }
  }

  if delivery.step is :send(message) and message.version > 1 {
    Console.print("  What changed for {key}:\n{message.change_list().trim_end()}")
  }
}

fn warn(text: Str) { io.print_error("night-report: {text}") }

fn run(options: Options) -> u8 {
  // A dry run sends nothing and records nothing.
  claim if options.dry_run { Outbox.deliver never called }
  claim never uses network except [Outbox.deliver]
  claim never uses files except [Outbox.deliver, io.lock, io.read, io.read_text, io.list_names]

  // A print to a closed pipe ends the program, which would hide a warning about unsent mail.
  claim never uses Console except [preview]
  claim never uses Stdout except [preview, io.write_stdout]

  if options.dry_run {
    preview(options)
    return 0
  }

  if send_reports(options) { 0 } else { 1 }
}

fn main() -> u8 {
  options = cli.read<Options>("night-report") catch e { return cli.report(e) }
  run(options) catch e {
    warn(e.message)
    2
  }
}
