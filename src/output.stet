// Words and prints what a run tells the person who started it.
import io
import ./history
import ./outbox { Outcome }
import ./plan { Delivery }
import ./report { Report }

// Returns false if the text was lost. A reader that stops early, as `head` does, has lost nothing.
pub fn print(text: Str, what: Str) -> Bool {
  io.write_stdout(text) catch e {
    if e.reason is :closed { return true }
    warn("the {what} wasn't printed: {e.unquoted()}")
    return false
  }

  true
}

pub fn warn(text: Str) { io.print_error("night-report: {text}") }

// Returns what a dry run prints.
pub fn preview(deliveries: [Delivery]) -> Text {
  deliveries.map(delivery => "{previewed(delivery)}\n").join("")
}

fn previewed(delivery: Delivery) -> Text {
  key = delivery.letter.to.key()
  match delivery.step {
    :send(message) => "To: {key}\n{message.text()}"
    :up_to_date => "{key}: already sent, and nothing has changed"
    :in_doubt => "{key}: may have been sent, and nothing has changed"
  }
}

// Returns what a real run prints. Each delivery has its outcome at the same position.
pub fn results(summary: Report, deliveries: [Delivery], outcomes: [Outcome]) -> Text {
  var text = "{report.text(summary)}\n"
  for at, delivery in deliveries { text.add(progress(delivery, outcomes[at])) }
  text
}

fn progress(delivery: Delivery, outcome: Outcome) -> Text {
  key = delivery.letter.to.key()
  var text: Text = match outcome {
    :sent => "{key}: sent\n"
    :up_to_date => "{key}: already sent, and nothing has changed\n"
    :not_sent(_) | :unconfirmed(_) => ""
  }

  if delivery.step is :send(message) and message.version > 1 {
    text.add("  What changed for {key}:\n{message.change_list()}")
  }

  text
}

// Warns of each message that the relay didn't take, or didn't confirm. `folder` is the night's own.
pub fn warn_of_unsent(folder: Path, deliveries: [Delivery], outcomes: [Outcome]) {
  removable = paths_of_refused_withdrawals(folder, deliveries, outcomes)
  for at, delivery in deliveries {
    key = delivery.letter.to.key()
    match outcomes[at] {
      :sent | :up_to_date => {}
      :not_sent(refusal) => {
        var warning = "{key}: not sent: {refusal.reason}"
        if removable.get(key) is some(paths) {
          warning.add(". To give up this withdrawal, remove {paths.join(" and ")}")
        }

        warn(warning)
      }
      :unconfirmed(reason) => {
        warn("{key}: may have been sent: {reason}. If it didn't arrive, rerun with --resend {key}")
      }
    }
  }
}

// Returns the files in sent/ for each address whose withdrawal the relay has refused for good.
fn paths_of_refused_withdrawals(
  folder: Path,
  deliveries: [Delivery],
  outcomes: [Outcome],
) -> Map<Text, List<Text>> {
  var keys = Set<Text>()
  for at, delivery in deliveries {
    is_withdrawal = delivery.step is :send(message) and message.is_withdrawal()
    is_refused = outcomes[at] is :not_sent(refusal) and refusal.cause is :recipient
    if is_withdrawal and is_refused { keys.add(delivery.letter.to.key()) }
  }

  if keys.is_empty() { return Map() }

  // The folder is read again, since putting a record back may have added a file.
  history.paths_of(folder, keys) catch _ {
    warn("sent/ couldn't be read again, to find the files of the withdrawals that were refused")
    Map()
  }
}
