// These tests run the command on a night whose sent/ has records that it didn't expect.
import server/scenarios { read_file, run_command, write_file, checkpoint }
import ./helpers { command, correct, mail_counts, record_path, refusal, with_night }

test "a folder that was reported as one night can't be reported as another" with scenarios {
  with_night(() => {
    expect run_command(command).exit_code == 0
    expect run_command(command.replace("01-06", "01-07"))
      == refusal("sent/ records the night of 2027-01-06, and not 2027-01-07")
  })
}

test "a damaged record stops the run before any mail" with scenarios {
  with_night(() => {
    since = checkpoint()
    write_file("night/sent/x.json", "\{")
    result = run_command(command)
    expect result.exit_code == 2
    expect result.stderr.starts_with("night-report: sent/x.json is damaged: ")
    expect mail_counts(since) == [0, 0, 0]
  })
}

test "a record under another name stops the run before any mail" with scenarios {
  with_night(() => {
    expect run_command(command).exit_code == 0
    record = read_file(record_path("ann@example.org")) else panic("Ann has a record")
    write_file("night/sent/copy.json", record)
    correct("night/exposures.csv", "100,flat", "90,flat")
    since = checkpoint()
    expect run_command(command) == refusal("sent/copy.json is damaged: it has been renamed")
    expect mail_counts(since) == [0, 0, 0]
  })
}

test "a record that an earlier release named by another key still counts" with scenarios {
  with_night(() => {
    correct("night/schedule.csv", "bo@example.org", "zoë@müller.de")
    former = record_path("zoë@müller.de")
    write_file(
      former,
      `{"to":"zoë@müller.de","is_confirmed":true,"message":`
        + `{"night":"2027-01-06","version":4,"changes":[],"report":{}}}`,
    )
    expect run_command("{command} --dry-run").stdout.contains("(version 5)")

    current = record_path("zoë@xn--mller-kva.de")
    write_file(current, (read_file(former) else panic("it was written")).replace(":4,", ":5,"))
    expect run_command("{command} --dry-run").stdout.contains("(version 6)")
  })
}
