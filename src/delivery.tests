// These tests mail the example night while the relay or the disk fails, or another run is under
// way.
import tasks
import server/scenarios {
  remove_file, run_command, checkpoint, set_peer, set_disk_fault, start_command, wait, PeerResponse,
}
import ./helpers {
  ann_text, command, correct, everyone, mail_counts, mail_to, record_path, refusal, with_night,
}

test "a relay that's down is reported for each person" with scenarios {
  with_night(() => {
    set_peer("smtp", :down)
    result = run_command(command)
    expect result.exit_code == 1
    reason = "the relay isn't accepting mail right now (at connect: connection refused)"
    expect result.stderr
      == everyone.map(name => "night-report: {name}@example.org: not sent: {reason}\n").join("")
  })
}

test "a rerun sends what the relay didn't take" with scenarios {
  with_night(() => {
    set_peer("smtp", each(PeerResponse.down, PeerResponse.status(451), PeerResponse.status(550)))
    expect run_command(command).exit_code == 1
    set_peer("smtp", :ok)
    since = checkpoint()
    expect run_command(command).exit_code == 0
    expect mail_counts(since) == [1, 1, 1]
    expect mail_to(since, "ann") == [ann_text.utf8_lossy()]
  })
}

test "a message that the relay never confirmed is only sent again on request" with scenarios {
  with_night(() => {
    set_peer("smtp", :drop)
    first = run_command(command)
    expect first.exit_code == 1
    expect first.stderr.contains("rerun with --resend ann@example.org\n")

    set_peer("smtp", :ok)
    since = checkpoint()
    expect run_command(command).exit_code == 1
    expect mail_counts(since) == [0, 0, 0]

    expect run_command("{command} --resend Ann@example.org").exit_code == 1
    expect mail_to(since, "ann") == [ann_text.utf8_lossy()]
    expect mail_counts(since) == [0, 1, 0]

    // Ann's is confirmed by now, so she doesn't get it again.
    resend_all = everyone.map(name => "--resend {name}@example.org").join(" ")
    expect run_command("{command} {resend_all}").exit_code == 0
    expect mail_counts(since) == [1, 1, 1]
  })
}

test "a mistyped address to resend to is refused" with scenarios {
  with_night(() => {
    expect run_command("{command} --resend an@example.org")
      == refusal("--resend: nothing was sent to an@example.org")
  })
}

test "a withdrawal that's refused for good is retried until the file that's named is removed"
    with scenarios {
  with_night(() => {
    correct("night/schedule.csv", "bo@example.org", "ob@example.org")
    expect run_command(command).exit_code == 0
    correct("night/schedule.csv", "ob@example.org", "bo@example.org")
    set_peer("smtp", :status(451))
    expect not run_command(command).stderr.contains("sent/")

    set_peer("smtp", :status(550))
    refused = "not sent: the mail was refused (550 at recipients)"
    path = record_path("ob@example.org")
    for _ in 0..2 {
      result = run_command(command)
      expect result.exit_code == 1
      expect result.stderr == """
        night-report: dir@example.org: {refused}
        night-report: bo@example.org: {refused}
        night-report: ob@example.org: {refused}. To give up this withdrawal, remove {path}

        """
    }

    remove_file(path)
    set_peer("smtp", :ok)
    since = checkpoint()
    expect run_command(command).exit_code == 0
    expect mail_counts(since) == [1, 0, 1]
    expect mail_to(since, "ob").is_empty()
  })
}

test "two runs at once mail each person once" with scenarios {
  with_night(() => {
    since = checkpoint()
    results = simulate(only: [], () => tasks.map_index(2, _ => run_command(command)))
    expect results.all(result => result.exit_code == 0)
    expect mail_counts(since) == [1, 1, 1]
  })
}

test "a run that waits for another reads the logs as they are when its turn comes" with scenarios {
  with_night(() => {
    since = checkpoint()
    set_peer("smtp", :slow(2s))
    first = start_command(command)
    wait(1s)
    second = start_command(command)
    wait(1s)
    correct("night/exposures.csv", "60,arc", "50,arc")
    expect first.wait_for_exit(1m) == 0 and second.wait_for_exit(1m) == 0
    expect mail_counts(since) == [2, 2, 1]
    expect mail_to(since, "ann")[1].contains("e6: Duration was 60, now 50;")
  })
}

test "a lone night's dry run doesn't wait for a run that's mailing it" with scenarios {
  with_night(() => {
    set_peer("smtp", :slow(2s))
    mailing = start_command(command)
    wait(1s)
    expect run_command("{command} --dry-run").stdout.contains("To: bo@example.org\n")
    expect mailing.wait_for_exit(1m) == 0
  })
}

test "nothing is mailed that can't be recorded first" with scenarios {
  with_night(() => {
    since = checkpoint()
    set_disk_fault(:full)
    expect run_command(command).exit_code == 1
    expect mail_counts(since) == [0, 0, 0]

    set_disk_fault(:ok)
    expect run_command(command).exit_code == 0
    expect mail_counts(since) == [1, 1, 1]
  })
}

// Runs the command with kills, power cuts and a failing disk and network, and then once more.
fn expect_one_mail_despite_faults() {
  since = checkpoint()
  _ = simulate(() => run_command(command))
  rerun = run_command(command)
  for name in everyone {
    count = mail_to(since, name).size
    expect count == 1
      or (count == 0 and rerun.stderr.contains("{name}@example.org: may have been sent"))
  }

  expect rerun.exit_code == if rerun.stderr.is_empty() { 0 } else { 1 }
}

test "whatever fails, nobody is mailed twice, or missed without a warning" with scenarios {
  with_night(expect_one_mail_despite_faults)
}

test "whatever fails, a correction isn't mailed twice, or missed without a warning" with scenarios {
  with_night(() => {
    expect run_command(command).exit_code == 0
    correct("night/exposures.csv", "100,flat", "90,flat")
    expect_one_mail_despite_faults()
  })
}
