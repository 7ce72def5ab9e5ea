// Sends the notices that notices.stet has queued.
import error
import smtp
import server/jobs { Queue }
import server/mail
import ./mail_settings
import ./mail_settings { Mailer }
import ./notices { Notice, Notices, TransferNotice, TransferNotices }
import ./state { database }

// Runs until the server stops. `account_mail.send_links` logs what's wrong with the settings.
pub fn send_notices() {
  mailer = mail_settings.mailer() catch _ { return }
  site_url = mail_settings.site_url() catch _ { return }
  Notices {}.run_calls(database, :one_peer, job => send(mailer, site_url, job))
}

// If this fails, it's called again later.
fn send(mailer: Mailer, site_url: Href, job: jobs.Job<Notice>) {
  notice = job.value
  if notice.deadline is some(deadline) and Clock.now() >= deadline { return }
  recipient = database.members().get(notice.recipient_id) else return
  if recipient.disabled and not notice.is_about_payment { return }

  link: Href = match notice.statement {
    some(number) => "{site_url}/artworks/{notice.artwork_id}/offers/{number}"
    none => "{site_url}/artworks/{notice.artwork_id}"
  }

  deliver(mailer, job.idempotency_key, recipient.name, notice.subject, "{notice.text}\n\n{link}\n")
}

// Runs until the server stops. No outage is long enough to lose one of these.
pub fn send_transfer_notices() {
  mailer = mail_settings.mailer() catch _ { return }
  site_url = mail_settings.site_url() catch _ { return }
  TransferNotices {}.run_calls(
    database,
    :one_peer,
    job => send_transfer(mailer, site_url, job),
    options: jobs.Options { give_up: :not_ever },
  )
}

fn send_transfer(mailer: Mailer, site_url: Href, job: jobs.Job<TransferNotice>) {
  notice = job.value
  var text: Text = "{notice.text}\n"
  if notice.artwork_id is some(id) {
    link: Href = "{site_url}/artworks/{id}"
    text.add("\n{link}\n")
  }

  deliver(mailer, job.idempotency_key, notice.email, notice.subject, text)
}

fn deliver(mailer: Mailer, idempotency_key: Str, email: Str, subject: Str, text: Str) {
  address =
    smtp.Address.parse_international(email) else fail jobs.give_up(error.other("bad address"))

  message = smtp.Mail {
    sender: smtp.Mailbox { name: "", address: mailer.sender },
    to: [smtp.Mailbox { name: "", address }],
    subject,
    text,
  }

  jobs.require_sent(mail.try_send_smtp(mailer.relay, idempotency_key, message))
}
