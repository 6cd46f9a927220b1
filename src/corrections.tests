// These tests mail the example night, and then rerun the command after its logs are corrected.
import server/scenarios { run_command, write_file, checkpoint, set_peer }
import ./helpers {
  ann_text, command, correct, exposures_csv, mail_counts, mail_to, summary_text, with_night,
}

test "a rerun mails nobody again, even with the log in another order" with scenarios {
  with_night(() => {
    expect run_command(command).exit_code == 0
    since = checkpoint()
    lines = exposures_csv.utf8_lossy().lines().map(line => "{line}\n")
    write_file("night/exposures.csv", lines[0] + lines[1..].reversed().join(""))
    result = run_command(command)
    expect result.exit_code == 0
    expect result.stdout.count("already sent, and nothing has changed") == 3
    expect mail_counts(since) == [0, 0, 0]
  })
}

test "a correction goes to just the people it affects, and says what changed" with scenarios {
  with_night(() => {
    expect run_command(command).exit_code == 0
    since = checkpoint()
    correct("night/exposures.csv", "60,arc", "50,arc")
    result = run_command(command)
    expect result.exit_code == 0
    expect mail_counts(since) == [1, 1, 0]

    expect mail_to(since, "ann")[0].starts_with("""
      Corrected observing report for the night of 2027-01-06 (version 2)

      What changed since version 1:
        - Time for P3: Share of calibrations: Seconds was 60, now 50; H:MM:SS was 0:01:00, now 0:00:50
        - Time for P3: Total charged: Seconds was 1860, now 1850; H:MM:SS was 0:31:00, now 0:30:50
        - Time for P3: Remaining allocation: Seconds was -60, now -50; H:MM:SS was -0:01:00, now -0:00:50
        - Calibrations for P3, in seconds: e6: Duration was 60, now 50; Your share was 60, now 50

      Time for P1
      """)

    change = "- Proposals, in seconds: P3: Calibration was 60, now 50; Remaining was -60, now -50\n"
    expect mail_to(since, "dir")[0].contains(change)
    expect result.stdout.contains(change)
  })
}

test "each correction is the next version, even after one that wasn't confirmed" with scenarios {
  with_night(() => {
    expect run_command(command).exit_code == 0
    correct("night/exposures.csv", "60,arc", "50,arc")
    is_confirmed = each(true, false)
    if not is_confirmed { set_peer("smtp", :drop) }
    expect run_command(command).exit_code == if is_confirmed { 0 } else { 1 }

    set_peer("smtp", :ok)
    since = checkpoint()
    correct("night/exposures.csv", "50,arc", "40,arc")
    result = run_command(command)
    expect result.exit_code == 0
    expect result.stdout.contains("What changed for ann@example.org:\n  - Time for P3: ")
    expect mail_counts(since) == [1, 1, 0]
    expect mail_to(since, "ann")[0].starts_with("""
      Corrected observing report for the night of 2027-01-06 (version 3)

      What changed since version 2:
        - Time for P3: Share of calibrations: Seconds was 50, now 40;
      """)
  })
}

test "what an unconfirmed correction changed isn't lost to the next one" with scenarios {
  with_night(() => {
    expect run_command(command).exit_code == 0
    correct("night/exposures.csv", "60,arc", "50,arc")
    set_peer("smtp", :drop)
    expect run_command(command).exit_code == 1

    set_peer("smtp", :ok)
    since = checkpoint()
    correct("night/exposures.csv", "100,flat", "90,flat")
    expect run_command(command).exit_code == 0
    expect mail_to(since, "ann")[0].contains("e1: Duration was 100, now 90;")
    expect mail_to(since, "ann")[0].contains("e6: Duration was 60, now 50;")
  })
}

test "a correction that undoes an unconfirmed one says so to whoever missed that" with scenarios {
  with_night(() => {
    expect run_command(command).exit_code == 0
    correct("night/exposures.csv", "60,arc", "50,arc")
    set_peer("smtp", :drop)
    expect run_command(command).exit_code == 1
    expect run_command("{command} --resend ann@example.org").exit_code == 1

    set_peer("smtp", :ok)
    since = checkpoint()
    correct("night/exposures.csv", "50,arc", "60,arc")
    expect run_command(command).exit_code == 0
    expect mail_to(since, "ann")[0].contains("""
      Your share was 50, now 60

      What changed since version 1, if that's the last that reached you:
        Nothing.

      Time for P1
      """)
  })
}

test "a correction to one proposal reaches another whose share it moves" with scenarios {
  with_night(() => {
    expect run_command(command).exit_code == 0
    since = checkpoint()
    correct("night/closures.csv", "2027-01-06T23:30:00Z", "2027-01-06T23:50:00Z")
    expect run_command(command).exit_code == 0
    expect mail_to(since, "ann")[0].contains("e1: Your share was 67, now 50\n")
    expect mail_to(since, "bo")[0].contains("e5: Class was lost, now science;")
  })
}

test "someone who was mailed by mistake is told so, once" with scenarios {
  with_night(() => {
    expect run_command(command).exit_code == 0
    since = checkpoint()
    correct("night/schedule.csv", "bo@example.org", "lindqvist@example.org")
    for _ in 0..2 { expect run_command(command).exit_code == 0 }

    expect mail_counts(since) == [1, 0, 1]
    expect mail_to(since, "bo")[0] == """
      Corrected observing report for the night of 2027-01-06 (version 2)

      Your earlier report is withdrawn. As corrected, this night has nothing for you.

      """
    expect mail_to(since, "lindqvist").map(text => text.starts_with("Observing report")) == [true]
  })
}

test "a replaced director loses the summary, and keeps any report of their own" with scenarios {
  with_night(() => {
    expect run_command(command).exit_code == 0
    since = checkpoint()
    expect run_command(command.replace("dir@", "ann@")).exit_code == 0
    expect mail_counts(since) == [1, 1, 0]
    expect mail_to(since, "dir")[0].contains("Your earlier report is withdrawn.")
    expect mail_to(since, "ann")[0].contains(summary_text.utf8_lossy())

    expect run_command(command.replace("dir@", "new@")).exit_code == 0
    expect mail_counts(since) == [1, 2, 0]
    expect mail_to(since, "new")[0].ends_with(summary_text.utf8_lossy())
    (_, some(own_report)) = ann_text.utf8_lossy().cut('\n') else panic("it has a subject line")
    expect mail_to(since, "ann")[1] == """
      Corrected observing report for the night of 2027-01-06 (version 3)

      What changed since version 2:
        - The whole night: removed
        - Proposals, in seconds: removed
        - Dome closures: removed
        - All exposures, in seconds: removed
        - All calibrations, in seconds: removed
      {own_report}
      """
  })
}
