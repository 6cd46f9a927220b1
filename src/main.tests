// These tests run the real main on a simulated machine, which has the example night in night/.
import tasks
import server/scenarios { CommandResult, read_file, remove_file, run_command, write_file }

const schedule_csv: [u8] = embed "../example/schedule.csv"
const exposures_csv: [u8] = embed "../example/exposures.csv"
const closures_csv: [u8] = embed "../example/closures.csv"
const summary_text: [u8] = embed "../test/expected/summary.txt"
const ann_text: [u8] = embed "../test/expected/ann.txt"
const command = "night --night 2027-01-06 --director dir@example.org"

fn with_night(scene: fn()) {
  scenarios.run(
    main,
    autostart: false,
    files: [
      ("night/schedule.csv", schedule_csv),
      ("night/exposures.csv", exposures_csv),
      ("night/closures.csv", closures_csv),
    ],
    scene,
  )
}

fn correct(name: Str, wrong: Str, right: Str) {
  text = read_file("night/{name}") else panic("the night has that file")
  expect text.contains(wrong)
  write_file("night/{name}", text.replace(wrong, right))
}

fn refusal(message: Str) -> CommandResult {
  CommandResult { exit_code: 2, stderr: "night-report: {message}\n" }
}

test "the summary of the example night" with scenarios {
  with_night(() => {
    expect run_command(command) == CommandResult { stdout: summary_text.utf8_lossy() }
  })
}

test "a dry run prints one message for each person" with scenarios {
  with_night(() => {
    printed = run_command("{command} --dry-run").stdout
    expect printed.lines().filter(line => line.starts_with("To: "))
      == ["To: dir@example.org", "To: ann@example.org", "To: bo@example.org"]
    expect printed.contains("To: ann@example.org\n{ann_text.utf8_lossy()}\nTo: bo")
  })
}

test "a mistake in a log is reported with its file and line" with scenarios {
  with_night(() => {
    correct("exposures.csv", "P3", "P9")
    expect run_command(command) == refusal("exposures.csv, line 8: P9 isn't in the schedule")
  })
}

test "a missing closure log isn't taken for a clear night" with scenarios {
  with_night(() => {
    remove_file("night/closures.csv")
    expect run_command(command) == refusal("night/closures.csv: no such file or folder")
  })
}

// Changes one byte of a file, or cuts it short there.
fn damaged(file: [u8], position: u16, new_byte: u8?) -> Text {
  var bytes = copy file
  index = Int(position) % bytes.size
  if new_byte is some(byte) { bytes[index] = byte } else { bytes.truncate(index) }
  bytes.utf8_lossy()
}

test "a damaged log is refused or reported, without a crash or a hang" (
  position: u16,
  new_byte: u8?,
) {
  files = [schedule_csv, exposures_csv, closures_csv]
  var texts = files.map(file => file.utf8_lossy())
  chosen = each(0..3)
  texts[chosen] = damaged(files[chosen], position, new_byte)
  _ = tasks.isolated(limits: tasks.Limits { cpu: :total(1s), memory: 1 << 28 }, () => {
    proposals = schedule.parse(texts[0]) catch _ { return 0 }
    taken = exposures.parse(texts[1], proposals) catch _ { return 0 }
    closed = closures.parse(texts[2]) catch _ { return 0 }
    report.text(tables.summary(night.settle(proposals, taken, closed))).size
  })
}
