// night-report FOLDER --night DATE --director ADDRESS
//
// Reads a night's logs, and prints a summary of the night or the message for each person.
import cli
import io
import system
import time
import ./closures
import ./email { Email }
import ./exposures
import ./letters
import ./message { Message }
import ./night { Night }
import ./report
import ./rows { BadLine }
import ./schedule
import ./tables

// Reports what each proposal got from a night.
data Options {
  folder: cli.File,  // holds schedule.csv, exposures.csv and closures.csv
  night: time.Date,  // the date on which the night began
  director: Email,   // who gets the summary of the whole night
  dry_run: Bool,     // print each message, and send nothing
}

Options is cli.Cli {
  folder as "FOLDER", night as "--night DATE", director as "--director ADDRESS"
}

// A mistake in what the command was given.
data BadInput { message: Text }

fn read_log<T: Owned>(folder: Path, name: Str, parse: fn(Str) -> T fails BadLine) -> T {
  text = io.read_text("{folder}/{name}") catch e { fail BadInput { message: "{e.unquoted()}" } }
  parse(text) catch e {
    fail BadInput { message: "{name}, line {e.line}: {e.message}" }
  }
}

fn read_night(folder: Path) -> Night {
  proposals = read_log(folder, "schedule.csv", text => schedule.parse(text))
  taken = read_log(folder, "exposures.csv", text => exposures.parse(text, proposals))
  closed = read_log(folder, "closures.csv", text => closures.parse(text))
  night.settle(proposals, taken, closed)
}

fn report_error(exit_code: u8, text: Str) -> u8 {
  io.report(exit_code, "night-report: {system.unquoted_line(text)}")
}

fn main() -> u8 {
  options = cli.read<Options>("night-report") catch e { return cli.report(e) }
  settled = read_night(options.folder.path()) catch e { return report_error(2, e.message) }
  if options.dry_run {
    for key, letter in letters.address(settled.accounts, options.director) {
      message = Message { night: options.night, report: letter.report(settled) }
      Console.print("To: {key}\n{message.text()}")
    }
  } else {
    Console.print(report.text(tables.summary(settled)).trim_end())
  }

  0
}
