// These tests start from a night and a semester that an earlier release mailed, in test/mailed/.
// Never write those records again: observatories have others like them, which still have to count.
import server/scenarios { CommandResult, remove_file, run_command, write_file }
import ./helpers { command, correct, expect_refused, record_path, semester_command, with_files }

const mailed: [(Str, [u8])] = embed "../test/mailed/"
const director_holds_text: [u8] = embed "../test/expected/director_holds.txt"
const resent_text: [u8] = embed "../test/expected/mailed_resent.txt"
const corrected_text: [u8] = embed "../test/expected/mailed_corrected.txt"
const semester_text: [u8] = embed "../test/expected/mailed_semester.txt"

test "without its records, the night is reported afresh, here to a director who holds P2"
    with scenarios {
  with_files(mailed, () => {
    for name in ["dir", "ann", "bo"] { remove_file(record_path("{name}@example.org")) }
    expect run_command("{command.replace("dir@", "bo@")} --dry-run")
      == CommandResult { stdout: director_holds_text.utf8_lossy() }
  })
}

test "an old record is only resent if it's unconfirmed, and --resend names it" with scenarios {
  with_files(mailed, () => {
    for key in ["dir@example.org", "bo@example.org"] {
      correct(record_path(key), `"is_confirmed":true`, `"is_confirmed":false`)
    }

    expect run_command("{command} --dry-run --resend ann@example.org --resend Bo@example.org")
      == CommandResult { stdout: resent_text.utf8_lossy() }
  })
}

test "old records are corrected and withdrawn" with scenarios {
  with_files(mailed, () => {
    correct("night/closures.csv", "\n", "\n2027-01-06T22:30:00Z,2027-01-06T22:40:00Z,wind\n")
    correct("night/schedule.csv", "ann@", "okafor@")
    expect run_command("{command} --dry-run")
      == CommandResult { stdout: corrected_text.utf8_lossy() }
  })
}

test "a remaining allocation that's now wrong is found in an old record" with scenarios {
  with_files(mailed, () => {
    expect run_command("{semester_command(6)} --dry-run") == CommandResult {
      stdout: semester_text.utf8_lossy(),
      stderr: "night-report: rerun --night 2027-01-07:"
        + " it mailed a remaining allocation that's now wrong, for P2\n",
    }
  })
}

test "a damaged record is reported before a wrong year in a lone night, and after it in a semester"
    with scenarios {
  with_files(mailed, () => {
    for folder in ["night", "2027A/2027-01-06"] {
      correct("{folder}/closures.csv", "\n", "\n2026-01-06T22:30:00Z,2026-01-06T22:40:00Z,wind\n")
      write_file("{folder}/sent/x.json", "\{")
    }

    alone = run_command(command + each("", " --dry-run"))
    expect (alone.exit_code, alone.stdout) == (2, "")
    expect alone.stderr.starts_with("night-report: sent/x.json is damaged: ")
    expect_refused(
      semester_command(6),
      "subfolder 2027-01-06: closures.csv, line 2: 2026-01-06T22:30:00Z"
        + " is outside the 48 hours from 00:00 UTC on its date, 2027-01-06",
    )
  })
}
