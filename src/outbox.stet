// Hands messages to the mail relay.
import error
import settings
import smtp
import server/mail
import ./email { Email }
import ./letters { Letter }
import ./message { Message }

pub type Outcome = sent | not_sent(reason: Text) | unconfirmed

pub unique type Outbox {
  relay: mail.Relay,
  sender: Email,
  // Once the relay itself is at fault, more tries would only wait, or get the login locked.
  relay_fault: Text? = none,
}

// Uses the relay that SMTP names, with the login in SMTP_LOGIN if there is one.
pub fn Outbox.new(sender: Email, use_tls: Bool) -> Outbox {
  // The library would print each message and call it sent.
  if settings.text("SMTP") is some(setting) and setting.trim() == "log" {
    fail error.other("SMTP must be HOST:PORT. To see the messages, use --dry-run")
  }

  var relay = if use_tls { mail.relay("SMTP") } else { mail.relay_plain("SMTP") }
  if settings.has("SMTP_LOGIN") { relay = relay.with_login_from_env("SMTP_LOGIN") }
  Outbox { relay, sender }
}

pub fn Outbox.deliver(edit self, letter: Letter, message: Message) -> Outcome {
  if @relay_fault is some(reason) { return :not_sent(reason) }

  match mail.try_send_smtp(@relay, "", @mail_for(letter, message)) {
    :done(_) => :sent
    :outcome_unknown(_) => :unconfirmed
    :retry(e) | :give_up(e, _) => :not_sent("{e}")
    :busy(e) => {
      @relay_fault = "{e}"
      :not_sent("{e}")
    }
  }
}

fn Outbox.mail_for(self, letter: Letter, message: Message) -> smtp.Mail {
  smtp.Mail {
    sender: smtp.Mailbox { name: "", address: @sender.address },
    to: [smtp.Mailbox { name: letter.name, address: letter.to.address }],
    subject: message.subject(),
    text: message.text(),
  }
}
