// Hands the mail about requests, bars and shops to the relay. Call these in a job's handler. They
// fail while a setting for mail is wrong, as they do in an outage, so the job is tried again.
import error
import smtp
import server/jobs
import server/mail
import ./mail_settings

pub fn site_url() -> Href {
  mail_settings.site_url() catch e { fail held_up_by(e) }
}

// Sends a mail that only repeats its subject, and links to the page that has the rest.
pub fn send_link(to: Str, subject: Str, link: Href, key: Str) {
  send(to, subject, "{subject}.\n\n{link}\n", key)
}

pub fn send(to: Str, subject: Str, text: Str, key: Str) {
  mailer = mail_settings.mailer() catch e { fail held_up_by(e) }
  address = smtp.Address.parse_international(to) else fail jobs.give_up(error.other("bad address"))
  message = smtp.Mail {
    sender: smtp.Mailbox { name: "Steel Offcut Exchange", address: mailer.sender },
    to: [smtp.Mailbox { name: "", address }],
    subject,
    text,
  }

  jobs.require_sent(mail.try_send_smtp(mailer.relay, key, message))
}

fn held_up_by(wrong_setting: error.Error) -> error.Error {
  error.other("mail is waiting until a setting is put right: {wrong_setting}")
}
