// Explains why the relay didn't take a message, in the command's own terms.
//
// The library only gives the reply's code and step in its message, which may end with advice for a
// programmer: "… (530 5.7.0 at sender. The relay may want a login, which Relay.… sets)". The
// relay's own words are never in it. test/refusals.py and test/bad_sender.py check that the library
// still words it so.
import error
import ./email { Email }

// Returns the part such as "530 5.7.0 at sender".
fn reply_in(message: Str) -> Str {
  (_, some(details)) = message.cut('(') else return ""
  details.cut_text(". ").0.trim_suffix(")")
}

// These statuses are about the sender: its mailbox, its domain, its DKIM and SPF, or the right to
// send as it. A relay may hold one back until it has the recipient, or the whole message.
const sender_statuses: List<Text> = [
  "5.1.7", "5.1.8", "5.7.20", "5.7.21", "5.7.22", "5.7.23", "5.7.24", "5.7.26", "5.7.27", "5.7.60",
]

fn is_senders_fault(message: Str, sender: Email) -> Bool {
  reply = reply_in(message)
  status = reply.words().get(1) else ""

  // These don't say which address isn't ASCII.
  wants_ascii = reply.contains("SMTPUTF8") or status is "5.6.7" | "5.6.9"
  sender_statuses.has(status) or (wants_ascii and not sender.address.as_str().is_ascii())
}

pub fn explain(message: Str, sender: Email, use_tls: Bool) -> Text {
  reply = reply_in(message)
  if reply.starts_with("530 ") {
    advice = "the relay wants a login ({reply}). Set SMTP_LOGIN to user:password@HOST"
    return if use_tls { advice } else { "{advice}, and leave out --no-tls" }
  }

  // The library greets the relay with the sender's domain.
  if message.contains("Relay.with_hello") {
    return "the relay refused this host ({reply}). Check the domain of --from, which names the host"
  }

  if is_senders_fault(message, sender) { return "the relay can't take --from ({reply})" }

  message
}

// Whether the relay refused the recipient or the message itself, and not just for now.
pub fn is_for_good(verdict: error.Verdict<Text>, sender: Email) -> Bool {
  (:give_up(refusal, _) | :retry(refusal)) = verdict else return false
  message = "{refusal}"
  reply = reply_in(message)
  if reply.ends_with(" at sender") or is_senders_fault(message, sender) { return false }

  // The library would retry many a 5xx, such as a 550 that comes after the whole message.
  verdict is :give_up(_, _) or reply.starts_with("5")
}
