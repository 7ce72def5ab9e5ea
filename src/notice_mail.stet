// Sends the notices that notices.stet has queued.
import error
import smtp
import server/jobs { Queue }
import server/mail
import ./mail_settings
import ./mail_settings { Mailer }
import ./notices { Notice, Notices }
import ./state { database }

// Runs until the server stops. `account_mail.send_links` logs what's wrong with the settings.
pub fn send_notices() {
  mailer = mail_settings.mailer() catch _ { return }
  site_url = mail_settings.site_url() catch _ { return }
  Notices {}.run_calls(database, :one_peer, job => send(mailer, site_url, job))
}

// If this fails, it's called again later.
fn send(mailer: Mailer, site_url: Href, job: jobs.Job<Notice>) {
  notice = job.value
  if notice.deadline is some(deadline) and Clock.now() >= deadline { return }
  recipient = database.members().get(notice.recipient_id) else return
  if recipient.disabled { return }
  address = smtp.Address.parse_international(recipient.name)
    else fail jobs.give_up(error.other("bad address"))

  link: Href = match notice.statement {
    some(number) => "{site_url}/artworks/{notice.artwork_id}/offers/{number}"
    none => "{site_url}/artworks/{notice.artwork_id}"
  }

  message = smtp.Mail {
    sender: smtp.Mailbox { name: "", address: mailer.sender },
    to: [smtp.Mailbox { name: "", address }],
    subject: notice.subject,
    text: "{notice.text}\n\n{link}\n",
  }

  jobs.require_sent(mail.try_send_smtp(mailer.relay, job.idempotency_key, message))
}
