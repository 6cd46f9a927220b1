// Decides what a run owes each person, given what they've been sent already.
import time
import ./changes
import ./email { Email }
import ./history { Sent }
import ./letters { Letter }
import ./message { Message }
import ./night { Night }
import ./report { Report }

// With `in_doubt`, the same report was sent before, and the relay never said that it had it.
pub type Step = send(Message) | up_to_date | in_doubt

pub data Delivery { letter: Letter, earlier: Sent?, step: Step }

pub fn deliveries(
  date: time.Date,
  night: Night,
  director: Email,
  sent: Map<Text, Sent>,
) -> List<Delivery> {
  letters.address(night.accounts, director).map((key, letter) => {
    earlier: Sent? = copy sent.get(key)
    Delivery { letter, earlier, step: next_step(earlier, date, letter.report(night)) }
  })
}

fn next_step(earlier: Sent?, night: time.Date, report: Report) -> Step {
  // A person is mailed just when their last message, if any, had another report.
  claim (result is :send(_)) == not (earlier is some(sent) and sent.message.report == report)
  claim if result is :send(message) { message.report == report }

  // A message that may not have arrived is never passed off as sent.
  claim if result is :up_to_date { earlier is some(sent) and sent.is_confirmed }

  last = earlier else return :send(Message { night, version: 1, report })
  if last.message.report != report {
    changed = changes.between(last.message.report, report)
    return :send(Message { night, version: last.message.version + 1, changes: changed, report })
  }

  if last.is_confirmed { :up_to_date } else { :in_doubt }
}
