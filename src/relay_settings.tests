// These tests run the command with right and wrong settings for the relay.
import server/scenarios { run_command, checkpoint, set_peer, mail_relay_address }
import ./helpers { command, mail_counts, refusal, with_night }

test "the relay has to be named" with scenarios {
  setting = each("OTHER=1", "SMTP=", "SMTP=log")
  with_night([setting], () => {
    expect run_command(command)
      == refusal("set SMTP to the relay's HOST:PORT, or use --dry-run to see the messages")
  })
}

test "a relay with no port gets advice that works" with scenarios {
  with_night(["SMTP=localhost"], () => {
    expect run_command(command)
      == refusal("set SMTP to the relay's HOST:PORT, or use --dry-run to see the messages")
  })
}

test "a relay that wants a login gets advice that works" with scenarios {
  with_night(() => {
    set_peer("smtp", :status(530))
    result = run_command(command)
    expect result.exit_code == 1
    expect result.stderr.count("(530 ") == 3
    expect result.stderr.count(". Set SMTP_LOGIN to user:password@HOST\n") == 3
  })
}

test "a login is only used for the relay that it names" with scenarios {
  relay = mail_relay_address("smtp")
  is_for_relay = each(true, false)
  host = if is_for_relay { relay.cut(':').0 } else { "elsewhere.example" }
  settings: [Str] = ["SMTP={relay}", "SMTP_LOGIN=night:secret@{host}"]
  with_night(settings, () => {
    since = checkpoint()
    expect run_command(command).exit_code == if is_for_relay { 0 } else { 2 }
    expect mail_counts(since) == if is_for_relay { [1, 1, 1] } else { [0, 0, 0] }
  })
}

test "each mistake in the relay's settings is explained in the command's own terms" with scenarios {
  relay = each("localhost:25", "mail.example:25", "localhost", "localhost:x", ":25", "LOG")
  login = each("", "night", "night:secret", "night:secret@elsewhere.example")
  no_tls = each(true, false)
  is_valid = relay == "localhost:25" or (relay == "mail.example:25" and not no_tls)
  if is_valid and login.is_empty() { return }

  settings: [Str] = ["SMTP={relay}", "SMTP_LOGIN={login}"]
  with_night(settings, () => {
    expect run_command(if no_tls { "{command} --no-tls" } else { command })
      == refusal(match (is_valid, no_tls) {
        (false, false) => "set SMTP to the relay's HOST:PORT, or use --dry-run to see the messages"
        (false, true) => "with --no-tls, set SMTP to a relay on this machine, such as localhost:25"
        (true, false) => "set SMTP_LOGIN to user:password@HOST, with the same HOST as SMTP"
        (true, true) => "SMTP_LOGIN can't be used with --no-tls"
      })
  })
}
