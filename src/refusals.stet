// Explains why the relay didn't take a message, in the command's own terms.
//
// The library only gives the reply's code and step in its message, which may end with advice for a
// programmer: "… (530 5.7.0 at sender. The relay may want a login, which Relay.… sets)". The
// relay's own words are never in it. test/refusals.py checks that the library still words it so.
import error

// Returns the part such as "530 5.7.0 at sender".
fn reply_in(message: Str) -> Str {
  (_, some(details)) = message.cut('(') else return ""
  details.cut_text(". ").0.trim_suffix(")")
}

pub fn explain(message: Str, use_tls: Bool) -> Text {
  reply = reply_in(message)
  if reply.starts_with("530 ") {
    advice = "the relay wants a login ({reply}). Set SMTP_LOGIN to user:password@HOST"
    return if use_tls { advice } else { "{advice}, and leave out --no-tls" }
  }

  // The library greets the relay with the sender's domain.
  if message.contains("Relay.with_hello") {
    return "the relay refused this host ({reply}). Check the domain of --from, which names the host"
  }

  message
}

// Whether the relay refused the recipient or the message itself, and not just for now.
pub fn is_for_good(verdict: error.Verdict<Text>) -> Bool {
  (:give_up(refusal, _) | :retry(refusal)) = verdict else return false
  message = "{refusal}"
  reply = reply_in(message)
  if reply.ends_with(" at sender") { return false }

  // The library would retry many a 5xx, such as a 550 that comes after the whole message.
  verdict is :give_up(_, _) or reply.starts_with("5")
}
