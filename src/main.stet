// night-report FOLDER --night DATE --from ADDRESS --director ADDRESS
//
// Reads a night's logs, mails each investigator and the director, and prints a summary.
import cli
import io
import time
import ./closures
import ./email { Email }
import ./exposures
import ./letters
import ./message { Message }
import ./night { Night }
import ./outbox { Outbox }
import ./report
import ./rows { BadLine }
import ./schedule
import ./tables

// Mails each investigator what their proposals got from a night, through the relay whose HOST:PORT
// is in SMTP. If the relay needs a login, set SMTP_LOGIN to user:password@HOST.
data Options {
  folder: cli.File,  // holds schedule.csv, exposures.csv and closures.csv
  night: time.Date,  // the date on which the night began
  from: Email,       // who the messages come from
  director: Email,   // who gets the summary of the whole night
  dry_run: Bool,     // print each message, and send nothing
  no_tls: Bool,      // use a relay on this machine that has no TLS
}

Options is cli.Cli {
  folder as "FOLDER",
  night as "--night DATE",
  from as "--from ADDRESS",
  director as "--director ADDRESS"
}

// A mistake in what the command was given.
data BadInput { message: Text }

fn read_log<T: Owned>(folder: Path, name: Str, parse: fn(Str) -> T fails BadLine) -> T {
  text = io.read_text("{folder}/{name}") catch e { fail BadInput { message: "{e.unquoted()}" } }
  parse(text) catch e {
    fail BadInput { message: "{name}, line {e.line}: {e.message}" }
  }
}

fn read_night(folder: Path) -> Night {
  proposals = read_log(folder, "schedule.csv", text => schedule.parse(text))
  taken = read_log(folder, "exposures.csv", text => exposures.parse(text, proposals))
  closed = read_log(folder, "closures.csv", text => closures.parse(text))
  night.settle(proposals, taken, closed)
}

fn preview(options: Options) {
  settled = read_night(options.folder.path())
  for key, letter in letters.address(settled.accounts, options.director) {
    message = Message { night: options.night, report: letter.report(settled) }
    Console.print("To: {key}\n{message.text()}")
  }
}

// Returns true if the relay has taken everyone's message.
fn send_reports(options: Options) -> Bool {
  settled = read_night(options.folder.path())
  var outgoing = Outbox(options.from, not options.no_tls) catch e {
    fail BadInput { message: "{e}" }
  }

  outcomes = letters.address(settled.accounts, options.director).map((key, letter) => {
    (
      key,
      outgoing.deliver(letter, Message { night: options.night, report: letter.report(settled) }),
    )
  })

  // Nothing is printed sooner, so that a closed pipe can't stop the mail halfway.
  Console.print(report.text(tables.summary(settled)))
  for (key, outcome) in outcomes {
    match outcome {
      :sent => Console.print("{key}: sent")
      :not_sent(reason) => warn("{key}: not sent: {reason}")
      :unconfirmed => warn("{key}: the relay didn't confirm the message")
    }
  }

  outcomes.all(((_, outcome)) => outcome is :sent)
}

fn warn(text: Str) { io.print_error("night-report: {text}") }

fn run(options: Options) -> u8 {
  claim if options.dry_run { Outbox.deliver never called }

  if options.dry_run {
    preview(options)
    return 0
  }

  if send_reports(options) { 0 } else { 1 }
}

fn main() -> u8 {
  options = cli.read<Options>("night-report") catch e { return cli.report(e) }
  run(options) catch e {
    warn(e.message)
    2
  }
}
