// Helpers for the tests that run the real main on a simulated machine.
import codec
import sha256
import server/scenarios {
  CommandResult, read_file, run_command, write_file, checkpoint, mail_relay_address, Checkpoint,
}
import ./main

pub const schedule_csv: [u8] = embed "../example/schedule.csv"
pub const exposures_csv: [u8] = embed "../example/exposures.csv"
pub const closures_csv: [u8] = embed "../example/closures.csv"

// The director's summary of the example night, and Ann's message about it.
pub const summary_text: [u8] = embed "../test/expected/summary.txt"
pub const ann_text: [u8] = embed "../test/expected/ann.txt"

// The arguments that report the night in night/.
pub const command = "night --night 2027-01-06 --from night@example.org --director dir@example.org"

// The arguments that report this night of January, in the semester in 2027A/.
pub fn semester_command(day: Int) -> Text {
  "2027A --semester --night {january(day)} --from night@example.org --director dir@example.org"
}

pub fn january(day: Int) -> Text { "2027-01-{day.zero_pad(2)}" }

// The machine starts with these files. Unless there are `settings`, SMTP names a relay that works.
pub fn with_files(files: [(Str, [u8])], settings: [Str] = [], scene: fn()) {
  usual: [Str] = ["SMTP={mail_relay_address("smtp")}"]
  chosen = if settings.is_empty() { usual } else { settings }
  scenarios.run(main.main, autostart: false, settings: chosen, files: files, scene)
}

pub fn example_files() -> List<(Str, [u8])> {
  [
    ("night/schedule.csv", schedule_csv),
    ("night/exposures.csv", exposures_csv),
    ("night/closures.csv", closures_csv),
  ]
}

// The machine has the example night in night/.
pub fn with_night(settings: [Str] = [], scene: fn()) {
  with_files(example_files(), settings, scene)
}

pub fn correct(path: Str, wrong: Str, right: Str) {
  text = read_file(path) else panic("the machine has that file")
  expect text.contains(wrong)
  write_file(path, text.replace(wrong, right))
}

pub fn record_path(key: Str, folder: Str = "night") -> Text {
  "{folder}/sent/{codec.hex(sha256.sha256(key))}.json"
}

// The text of each mail that the relay has taken for this name at example.org.
pub fn mail_to(since: Checkpoint, name: Str) -> List<Text> {
  since.outgoing_calls("MAIL {name}@example.org").map(call => call.body.replace("\r\n", "\n"))
}

// The example night's director and investigators.
pub const everyone: List<Text> = ["dir", "ann", "bo"]

pub fn mail_counts(since: Checkpoint, names: [Text] = everyone) -> List<Int> {
  names.map(name => mail_to(since, name).size)
}

pub fn refusal(message: Str) -> CommandResult {
  CommandResult { exit_code: 2, stderr: "night-report: {message}\n" }
}

// The night is refused in a dry run and in a real one, and nobody is mailed.
pub fn expect_refused(arguments: Str, message: Str) {
  since = checkpoint()
  expect run_command("{arguments} --dry-run") == refusal(message)
  expect run_command(arguments) == refusal(message)
  expect since.outgoing_calls("MAIL").is_empty()
}
