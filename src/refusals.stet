// Works out whose fault it is that the relay didn't take a message, and explains that in the
// command's own terms.
//
// The library only gives the reply's code and step in its message, which may end with advice for a
// programmer: "… (530 5.7.0 at sender. The relay may want a login, which Relay.… sets)". The
// relay's own words are never in it. test/refusals.py and test/bad_sender.py check that the library
// still words it so.
import error
import ./email { Email }

// A refusal has just one cause, and a withdrawal may only be given up if that's :recipient. So no
// warning can both blame --from and offer that.
pub type Cause =
  | login      // The relay wants one.
  | host       // It refused the name that it was greeted with.
  | sender     // Its reply shows that it can't take --from.
  | recipient  // It refused the recipient or their message, and not just for now.
  | other

pub data Refusal { cause: Cause, reason: Text }

// `message` is the library's, for this verdict.
pub fn diagnose(
  verdict: error.Verdict<Text>,
  message: Str,
  sender: Email,
  use_tls: Bool,
) -> Refusal {
  reply = reply_in(message)
  cause: Cause = if reply.starts_with("530 ") {
    :login
  } else if message.contains("Relay.with_hello") {
    :host
  } else if is_about_sender(reply, sender) {
    :sender
  } else if is_for_good(verdict, reply) and not reply.ends_with(" at sender") {
    :recipient
  } else {
    :other
  }

  reason: Text = match cause {
    :login => {
      advice = "the relay wants a login ({reply}). Set SMTP_LOGIN to user:password@HOST"
      if use_tls { advice } else { "{advice}, and leave out --no-tls" }
    }
    // The library greets the relay with the sender's domain.
    :host =>
      "the relay refused this host ({reply}). Check the domain of --from, which names the host"
    :sender => "the relay can't take --from ({reply})"
    :recipient | :other => message
  }

  Refusal { cause, reason }
}

// Returns the part such as "530 5.7.0 at sender".
fn reply_in(message: Str) -> Str {
  (_, some(details)) = message.cut('(') else return ""
  details.cut_text(". ").0.trim_suffix(")")
}

// These statuses are about the sender: its mailbox, its domain, its DKIM and SPF, or the right to
// send as it. A relay may hold one back until it has the recipient, or the whole message.
const sender_statuses: List<Text> = [
  "5.1.7", "5.1.8", "5.7.20", "5.7.21", "5.7.22", "5.7.23", "5.7.24", "5.7.26", "5.7.27", "5.7.60",
]

fn is_about_sender(reply: Str, sender: Email) -> Bool {
  status = reply.words().get(1) else ""

  // These don't say which address isn't ASCII.
  wants_ascii = reply.contains("SMTPUTF8") or status is "5.6.7" | "5.6.9"
  sender_statuses.has(status) or (wants_ascii and not sender.address.as_str().is_ascii())
}

// The library would retry many a 5xx, such as a 550 that comes after the whole message.
fn is_for_good(verdict: error.Verdict<Text>, reply: Str) -> Bool {
  verdict is :give_up(_, _) or (verdict is :retry(_) and reply.starts_with("5"))
}
