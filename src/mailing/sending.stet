// Sends letters through the SMTP relay that the environment names.
pub module

import settings
import smtp
import tasks
import server/mail
import ./letters { Letter }

pub type Delivery =
  | sent
  | printed  // SMTP is log, so there's no relay
  | not_sent(reason: Text)
  | unknown(reason: Text)  // the relay may have taken the letter, but didn't say so

pub unique type Mailer {
  relay: mail.Relay,
  sender: smtp.Mailbox,
  only_prints: Bool,
  has_relay_failed: Bool = false,
}

// Reads the relay's HOST:PORT from SMTP, and its login, if it needs one, from SMTP_LOGIN.
pub fn Mailer.from_env(sender: smtp.Mailbox, uses_tls: Bool) -> Mailer {
  var relay = if uses_tls { mail.relay("SMTP") } else { mail.relay_plain("SMTP") }
  if settings.has("SMTP_LOGIN") { relay = relay.with_login_from_env("SMTP_LOGIN") }
  Mailer { relay, sender, only_prints: settings.text("SMTP") is some(name) and name == "log" }
}

// Makes one attempt, since a second could deliver the letter twice.
pub fn Mailer.send(edit self, letter: Letter) -> Delivery {
  // The relay gets this letter at most once, for its addressee alone.
  claim mail.send.calls.size <= 1
  claim before mail.send(_, message, _) {
    message.to == [letter.to]
      and message.cc.is_empty()
      and message.bcc.is_empty()
      and message.subject == letter.subject
      and message.text == letter.text
  }

  // It's tried unless the relay has failed.
  claim (mail.send called) == not old @has_relay_failed

  // It's only called sent if the relay accepted it, and unsent if the relay can't have taken it.
  claim (result is :sent) == (mail.send returned :accepted(_) and not @only_prints)
  claim (result is :printed) == (mail.send returned :accepted(_) and @only_prints)
  claim (result is :not_sent(_))
    == (mail.send never called or mail.send returned :rejected(_) or mail.send returned :retry(_))

  // Trying a wrong password again for each letter could lock the account.
  if @has_relay_failed { return :not_sent("the relay failed earlier") }

  match mail.send(@relay, letter.to_mail(@sender), mail.Options {}) {
    :accepted(_) => if @only_prints { :printed } else { :sent }
    :partly_accepted(_) => panic("a letter has just one recipient")
    :outcome_unknown(receipt) => :unknown(reason_in(receipt))
    :rejected(receipt) | :retry(receipt) => {
      @has_relay_failed = receipt.is_server_fault
      :not_sent(reason_in(receipt))
    }
  }
}

// The text may come from the relay, so it has to be escaped before it's shown.
fn reason_in(receipt: mail.Receipt) -> Text {
  if receipt.code == 0 and tasks.is_canceled() { return "interrupted" }
  if receipt.connect_error is some(problem) { return "{problem}" }

  // The relay's hello went well, so what ended the send is something that it left out.
  if receipt.stage is :hello and receipt.code == 250 {
    if not settings.has("SMTP_LOGIN") { return "the relay doesn't offer TLS" }
    return "the relay doesn't offer both TLS and signing in with a password"
  }

  if receipt.code != 0 {
    return "the relay said {receipt.code} {receipt.message.lines().join(" ")}".trim()
  }

  "the relay didn't complete the step \"{receipt.stage.name}\""
}
