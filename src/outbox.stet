// Hands messages to the mail relay, and records them so that none goes twice.
import settings
import smtp
import server/mail
import ./email { Email }
import ./history { Sent }
import ./letters { Letter }
import ./message { Message }
import ./plan { Delivery }
import ./refusals { Refusal }

pub type Outcome = sent | up_to_date | not_sent(Refusal) | unconfirmed(reason: Text)

pub unique type Outbox {
  relay: mail.Relay,
  sender: Email,
  folder: Path,
  use_tls: Bool,
  // Once the relay itself is at fault, more tries would only wait, or get the login locked.
  relay_fault: Refusal? = none,
}

// The library's own messages are for a programmer, and some advise what this command refuses.
pub table BadSetting | advice: Str {
  no_relay           | "set SMTP to the relay's HOST:PORT, or use --dry-run to see the messages"
  no_local_relay     | "with --no-tls, set SMTP to a relay on this machine, such as localhost:25"
  bad_login          | "set SMTP_LOGIN to user:password@HOST, with the same HOST as SMTP"
  login_without_tls  | "SMTP_LOGIN can't be used with --no-tls"
}

// Uses the relay that SMTP names, with the login in SMTP_LOGIN if there is one.
pub fn Outbox.new(folder: Path, sender: Email, use_tls: Bool) -> Outbox {
  // For "log", the library would print each message and call it sent.
  setting = settings.text("SMTP") catch _ { fail BadSetting.no_relay }
  if not (setting is some(address) and address.trim() is not "" | "log") {
    fail BadSetting.no_relay
  }

  var relay = if use_tls {
    mail.relay("SMTP") catch _ { fail BadSetting.no_relay }
  } else {
    mail.relay_plain("SMTP") catch _ { fail BadSetting.no_local_relay }
  }

  if settings.has("SMTP_LOGIN") {
    if not use_tls { fail BadSetting.login_without_tls }
    relay = relay.with_login_from_env("SMTP_LOGIN") catch _ { fail BadSetting.bad_login }
  }

  Outbox { relay, sender, folder, use_tls }
}

pub fn Outbox.deliver(edit self, delivery: Delivery) -> Outcome {
  // The relay is offered the planned message, once at most, and for its own reader alone.
  claim mail.try_send_smtp_if.calls.size <= 1
  claim never uses network except [mail.try_send_smtp_if]
  claim before mail.try_send_smtp_if(_, _, offered) {
    delivery.step is :send(message)
      and offered.subject == message.subject()
      and offered.text == message.text()
      and offered.to.map(mailbox => mailbox.address) == [delivery.letter.to.address]
      and offered.cc.is_empty()
      and offered.bcc.is_empty()
  }

  // Nobody is reported as having their message unless the relay took it.
  claim if result is :sent { mail.try_send_smtp_if returned :done(_) }
  claim (result is :up_to_date) == (delivery.step is :up_to_date)

  // Nor is a message that may have gone reported as not sent.
  claim if result is :not_sent(_) {
    mail.try_send_smtp_if never returned :done(_) | :outcome_unknown(_)
  }

  // The record says what was sent.
  claim if result is :sent {
    delivery.step is :send(message)
      and last history.save(_, record) returned _
      and record.is_confirmed
      and record.to.key() == delivery.letter.to.key()
      and identical(record.message, message)
  }

  // Until the relay has taken it, the record is unconfirmed, and keeps each message that its reader
  // may have. Nothing else is saved, unless the relay refuses.
  claim never uses files except [history.save, history.restore]
  claim before history.save(_, record) {
    (delivery.step is :send(message)
        and identical(record.message, message)
        and if record.is_confirmed {
          mail.try_send_smtp_if returned :done(_)
        } else {
          record.remembers(delivery.earlier)
        })
      or (mail.try_send_smtp_if returned :retry(_) | :busy(_) | :give_up(_, _)
        and identical(delivery.earlier, record))
  }

  // It's only taken back if the relay refused the message, and then it goes back to what it was.
  claim before history.restore(_, to, record) {
    mail.try_send_smtp_if returned :retry(_) | :busy(_) | :give_up(_, _)
      and to.key() == delivery.letter.to.key()
      and identical(record, delivery.earlier)
  }

  // A message that wasn't sent isn't left on record, unless the disk fails.
  claim result is not :not_sent(_) or history.save never called or history.restore called

  match delivery.step {
    :up_to_date => :up_to_date
    :in_doubt => :unconfirmed("an earlier run has no record of the relay's answer")
    :send(message) => @send(delivery.letter, message, delivery.earlier)
  }
}

fn Outbox.send(edit self, letter: Letter, message: Message, earlier: Sent?) -> Outcome {
  if @relay_fault is some(refusal) { return :not_sent(refusal) }

  record = Sent.unconfirmed(letter.to, message, earlier)
  var is_marked = false, disk_fault: Text? = none
  verdict = mail.try_send_smtp_if(@relay, "", @mail_for(letter, message), confirm: () => {
    is_marked = true  // Even a save that fails may have replaced the file.
    history.save(@folder, record) catch e {
      disk_fault = "{e.unquoted()}"
      return false
    }

    true
  })

  match verdict {
    :done(_) => {
      history.save(@folder, Sent { to: letter.to, message, is_confirmed: true }) catch e {
        return :unconfirmed("the relay took it, but that wasn't recorded: {e.unquoted()}")
      }

      :sent
    }
    :outcome_unknown(e) => :unconfirmed("{e}")
    :retry(e) | :busy(e) | :give_up(e, _) => {
      var refusal = refusals.diagnose(verdict, "{e}", @sender, @use_tls)
      if verdict is :busy(_) { @relay_fault = refusal }
      if disk_fault is some(reason) { refusal.reason = reason }
      if is_marked {
        history.restore(@folder, letter.to, earlier) catch fault {
          refusal.reason.add(", and a rerun may take it for unconfirmed: {fault.unquoted()}")
        }
      }

      :not_sent(refusal)
    }
  }
}

fn Outbox.mail_for(self, letter: Letter, message: Message) -> smtp.Mail {
  smtp.Mail {
    sender: smtp.Mailbox { name: "", address: @sender.address },
    to: [smtp.Mailbox { name: letter.name, address: letter.to.address }],
    subject: message.subject(),
    text: message.text(),
  }
}
