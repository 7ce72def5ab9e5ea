// Sends the notices that notices.stet has written.
import error
import logging
import smtp
import server/jobs { Queue }
import server/mail
import server/saved_state { Tx }
import ./invitations
import ./mail_settings
import ./mail_settings { Mailer }
import ./notices { Notice, TransferNotice, TransferNotices }
import ./outbox
import ./outbox { Lane, Lanes }
import ./state { State, database }

// Runs until the server stops. `account_mail.send_links` logs what's wrong with the settings.
pub fn send_notices() {
  mailer = mail_settings.mailer() catch _ { return }
  Lanes {}.run(
    database,
    :one_peer,
    job => send_first(mailer, job.value),
    finish,
    options: jobs.Options { give_up: :not_ever },
  )
}

// The notice that a lane's job dealt with. If it hasn't gone, it was dropped.
data Done { id: Text, has_gone: Bool }

// If this fails, it's called again later.
fn send_first(mailer: Mailer, lane: Lane) -> Done? {
  (id, notice) = try outbox.first(database.state(), lane)
  Done { id, has_gone: send(mailer, id, notice) }
}

fn send(mailer: Mailer, id: Str, notice: Notice) -> Bool {
  if notice.deadline is some(deadline) and Clock.now() >= deadline { return false }
  recipient = database.members().get(notice.recipient_id) else return false
  if recipient.disabled and not notice.goes_to_disabled { return false }

  link: Href = match notice.statement {
    some(number) => "{mailer.site_url}/artworks/{notice.artwork_id}/offers/{number}"
    none => "{mailer.site_url}/artworks/{notice.artwork_id}"
  }

  text: Text = "{notice.text}\n\n{link}\n"
  verdict = deliver(mailer, id, recipient.name, notice.subject, text)
  if verdict is :give_up(reason, _) {
    logging.warn("a notice to {notice.recipient_id} is dropped: {reason}")
    return false
  }

  jobs.require_sent(verdict)
  true
}

fn finish(edit db: State, edit tx: Tx, lane: Lane, done: Done?) {
  outbox.move_on(edit db, edit tx, lane, done?.id)
  if done?.has_gone == true { invitations.renew_if_lost(edit tx, lane.recipient_id) }
}

// Runs until the server stops. No outage is long enough to lose one of these.
pub fn send_transfer_notices() {
  mailer = mail_settings.mailer() catch _ { return }
  TransferNotices {}.run_calls(
    database,
    :one_peer,
    job => send_transfer(mailer, job),
    options: jobs.Options { give_up: :not_ever },
  )
}

fn send_transfer(mailer: Mailer, job: jobs.Job<TransferNotice>) {
  notice = job.value
  var text: Text = "{notice.text}\n"
  if notice.artwork_id is some(id) {
    link: Href = "{mailer.site_url}/artworks/{id}"
    text.add("\n{link}\n")
  }

  jobs.require_sent(deliver(mailer, job.idempotency_key, notice.email, notice.subject, text))
}

fn deliver(
  mailer: Mailer,
  idempotency_key: Str,
  email: Str,
  subject: Str,
  text: Str,
) -> error.Verdict<Text> {
  address =
    smtp.Address.parse_international(email) else fail jobs.give_up(error.other("bad address"))

  mail.try_send_smtp(mailer.relay, idempotency_key, mailer.compose(address, subject, text))
}
