// Decides what a run owes each person, given what they've been sent already.
import time
import ./changes
import ./dates
import ./email { Email }
import ./history { Sent }
import ./ledger { Ledger }
import ./letters { Letter }
import ./message { Message, OlderChanges }
import ./night { Night }
import ./proofs/reports
import ./proposal_report
import ./report { Report }
import ./summary

// With `in_doubt`, the same report was sent before, and the relay never said that it had it.
pub type Step = send(Message) | up_to_date | in_doubt

pub data Delivery { letter: Letter, earlier: Sent?, step: Step }

pub fn deliveries(
  date: time.Date,
  night: Night,
  ledger: Ledger?,
  director: Email,
  sent: Map<Text, Sent>,
  resend: [Email],
) -> List<Delivery> {
  // No message is planned for a night that has a time outside the limits.
  proved require dates.is_within_limits(night, date)

  // In a semester, what's left is the grants less the charges, and nothing later has a part in it.
  proved require if ledger is some(kept) {
    kept.agrees_with(night, date) and kept.has_nothing_after(date)
  }

  // Everyone who is in this night, or was told that they were, has exactly one delivery.
  claim result.all_distinct(delivery => delivery.letter.to.key())
  claim every account in night.accounts {
    any delivery in result {
      delivery.letter.to.key() == account.proposal.email.key()
        and delivery.letter.proposals.has(account.id)
    }
  }

  claim every account in night.accounts {
    every observer in account.proposal.copy_to {
      any delivery in result {
        delivery.letter.to.key() == observer.key() and delivery.letter.proposals.has(account.id)
      }
    }
  }

  claim every _, record in sent {
    any delivery in result { delivery.letter.to.key() == record.to.key() }
  }

  // Nobody is assigned another person's proposal, unless its copy_to names them.
  claim every delivery in result { is_all_for_them(delivery.letter, night) }

  // The director has the summary, and nobody else does, even someone who had it before.
  claim any delivery in result { delivery.letter.to.key() == director.key() }
  claim every delivery in result {
    delivery.letter.is_for_director == (delivery.letter.to.key() == director.key())
  }

  // A message has all that its reader should hear about, and nothing else.
  claim every delivery in result {
    if delivery.step is :send(message) {
      is_report_for(message.report, delivery.letter.to, night, ledger, director)
    }
  }

  // Each step is decided by that person's own record and report.
  claim every delivery in result {
    (delivery.step is :send(_))
      == not (sent.get(delivery.letter.to.key()) is some(last)
        and last.message.report == delivery.letter.report(night, ledger)
        and (last.is_confirmed or not resend.any(email => email.key() == delivery.letter.to.key())))
  }

  // A message follows on from that record, and so does the warning that one may not have arrived.
  claim every delivery in result {
    identical(delivery.earlier, sent.get(delivery.letter.to.key()))
  }

  claim every delivery in result { follows(delivery.step, delivery.earlier, date) }

  // A correction names each table and row that differs from that record, and no other. It does the
  // same for each older message that may be the last to have arrived.
  claim every delivery in result { says_what_changed(delivery.step, delivery.earlier) }

  recipients(night, director, sent).map(letter => {
    earlier: Sent? = copy sent.get(letter.to.key())
    may_resend = resend.any(email => email.key() == letter.to.key())
    contents = letter.report(night, ledger)
    step = next_step(earlier, date, contents, may_resend)
    proof if step is :send(message) {
      equal_report_is_for_them(contents, message.report, letter.to, night, ledger, director)
    }

    Delivery { letter, earlier, step }
  })
}

// The first message is version 1, a correction is one more than the last, and a repeat is exact.
spec fn follows(step: Step, earlier: Sent?, date: time.Date) -> Bool {
  last = earlier
    else return step is :send(first)
      and first.version == 1
      and first.night == date
      and first.changes.is_empty()
  match step {
    :send(message) if last.message.report == message.report => identical(message, last.message)
    :send(message) => message.version == last.message.version + 1 and message.night == date
    :up_to_date => last.is_confirmed
    :in_doubt => not last.is_confirmed
  }
}

spec fn says_what_changed(step: Step, earlier: Sent?) -> Bool {
  :send(message) = step else return true
  last = earlier else return true
  last.message.report == message.report
    or (lists_changes(message.changes, last.message.report, message.report)
      and message.older_changes.size == last.fallbacks.size
      and every i, older in message.older_changes {
        older.since == last.fallbacks[i].version
          and lists_changes(older.changes, last.fallbacks[i].report, message.report)
      })
}

spec fn lists_changes(lines: [Text], before: Report, after: Report) -> Bool {
  changes.names_every_change(lines, before, after)
    and every line in lines { changes.is_a_change(line, before, after) }
}

spec fn is_report_for(
  contents: Report,
  reader: Email,
  night: Night,
  ledger: Ledger?,
  director: Email,
) -> Bool {
  is_complete(contents, reader, night, ledger, director)
    and every title, _ in contents { may_read(title, reader, night, ledger, director) }
}

proof fn equal_report_is_for_them(
  a: Report,
  b: Report,
  reader: Email,
  night: Night,
  ledger: Ledger?,
  director: Email,
) {
  require b == a, is_report_for(a, reader, night, ledger, director)
  claim is_report_for(b, reader, night, ledger, director)

  reports.equal_reports_say_the_same(a, b, night, ledger)
}

spec fn is_complete(
  contents: Report,
  reader: Email,
  night: Night,
  ledger: Ledger?,
  director: Email,
) -> Bool {
  (reader.key() != director.key() or summary.summarizes(contents, night, ledger))
    and every account in night.accounts {
      if account.proposal.goes_to(reader.key()) {
        proposal_report.reports_on(contents, night, ledger, account)
      }
    }
}

spec fn may_read(
  title: Str,
  reader: Email,
  night: Night,
  ledger: Ledger?,
  director: Email,
) -> Bool {
  (reader.key() == director.key() and summary.is_summary_title(title, ledger))
    or any account in night.accounts {
      account.proposal.goes_to(reader.key())
        and proposal_report.is_title_for(title, account.id, ledger)
    }
}

spec fn is_all_for_them(letter: Letter, night: Night) -> Bool {
  every id in letter.proposals {
    any account in night.accounts {
      account.id == id and account.proposal.goes_to(letter.to.key())
    }
  }
}

// Someone whom a correction has taken out of the night gets an empty letter, to withdraw theirs.
fn recipients(night: Night, director: Email, sent: Map<Text, Sent>) -> List<Letter> {
  claim result.all_distinct(letter => letter.to.key())
  claim every letter in result { is_all_for_them(letter, night) }
  claim every account in night.accounts {
    any letter in result {
      letter.to.key() == account.proposal.email.key() and letter.proposals.has(account.id)
    }
  }

  claim every account in night.accounts {
    every observer in account.proposal.copy_to {
      any letter in result {
        letter.to.key() == observer.key() and letter.proposals.has(account.id)
      }
    }
  }

  claim every _, record in sent {
    any letter in result { letter.to.key() == record.to.key() }
  }

  claim any letter in result { letter.to.key() == director.key() }
  claim every letter in result {
    letter.is_for_director == (letter.to.key() == director.key())
  }

  var owed = letters.by_reader(night.accounts, director)
  spec current = owed
  for _, record in sent {
    invariant every to, letter in owed { letter.to.key() == to and is_all_for_them(letter, night) }
    invariant every to, letter in owed { letter.is_for_director == (to == director.key()) }
    invariant every to, letter in current { owed.get(to) is some(kept) and identical(kept, letter) }
    invariant every done, had in sent { _rest.has(done) or owed.has(had.to.key()) }

    if not owed.has(record.to.key()) { owed[record.to.key()] = Letter { name: "", to: record.to } }
  }

  prove every account in night.accounts {
    every observer in account.proposal.copy_to {
      owed.get(observer.key()) is some(letter) and letter.proposals.has(account.id)
    }
  }

  owed.values()
}

fn next_step(earlier: Sent?, night: time.Date, report: Report, may_resend: Bool) -> Step {
  // A person is mailed unless their last message had the same report. Then they're only mailed if
  // the relay never confirmed that one, and the user asks.
  claim (result is :send(_))
    == not (earlier is some(sent)
      and sent.message.report == report
      and (sent.is_confirmed or not may_resend))
  claim if result is :send(message) { message.report == report }

  // A message that may not have arrived is never passed off as sent.
  claim if result is :up_to_date { earlier is some(sent) and sent.is_confirmed }

  claim follows(result, earlier, night)
  claim says_what_changed(result, earlier)

  last = earlier else return :send(Message { night, version: 1, report })
  if last.message.report != report {
    return :send(Message {
      night,
      version: last.message.version + 1,
      changes: changes.between(last.message.report, report),
      older_changes: last.fallbacks.map(older => OlderChanges {
        since: older.version,
        changes: changes.between(older.report, report),
      }),
      report,
    })
  }

  if last.is_confirmed { :up_to_date } else if may_resend { :send(last.message) } else { :in_doubt }
}
