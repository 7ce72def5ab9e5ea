// The mail that tells owners about an offer, a payment or a transfer. It leaves out an offer's
// votes and amounts, which are only shown to someone who has signed in.
import json { Json }
import time
import server/jobs
import server/password_reset
import server/saved_state { Tx }
import ./account
import ./model/artwork { Artwork, Transfer }
import ./model/dues
import ./model/offer { PaymentStep }
import ./model/payment { Party }
import ./outbox
import ./state { BuyoutCall, State, database }

// With `statement`, the mail links to that closed offer, and not to the artwork. One that asks for
// an answer has a `deadline`, and isn't sent after that. Only one that `is_about_payment` goes to
// someone who is disabled.
pub data Notice {
  recipient_id: Text,
  artwork_id: Text,
  subject: Text,
  text: Text,
  statement: Int? = none,
  deadline: Moment? = none,
  is_about_payment: Bool = false,
}

pub Notice is Json { is_saved = true }

fn ask(
  edit db: State,
  edit tx: Tx,
  recipient_ids: [Text],
  artwork_id: Str,
  subject: Str,
  request: Str,
  deadline: Moment,
  is_about_payment: Bool = false,
) {
  text: Text = "{request} by {in_utc(deadline)}."
  for recipient_id in recipient_ids {
    notice = Notice { recipient_id, artwork_id, subject, text, deadline, is_about_payment }
    outbox.post(edit db, edit tx, notice)
  }
}

pub fn offer_entered(edit db: State, edit tx: Tx, artwork_id: Str, artwork: Artwork) {
  offer = artwork.offer else return
  subject: Text = "There's an offer for {artwork.label.title}"
  request = "Please vote to sell or keep"
  ask(edit db, edit tx, offer.stakes.keys(), artwork_id, subject, request, offer.terms.voting_ends)
  invite_afresh(edit tx, offer.stakes.keys())
}

// Mails a new link to those who haven't accepted their invitation, since theirs may be dead.
pub fn invite_afresh(edit tx: Tx, ids: [Text]) {
  for id in ids {
    if tx.members.get(id)?.invited == true { password_reset.queue_code(edit tx, id, database) }
  }
}

// Call this after each vote. If the votes stay as they are and start a buyout, the keepers are told
// when voting ends, even if it's the deadline that ends it and nobody is there.
pub fn plan_buyout_call(edit db: State, artwork_id: Str, artwork: Artwork, now: Moment) {
  db.buyout_calls.remove(artwork_id)
  offer = artwork.offer else return
  at = if offer.stage(now) == :voting { offer.terms.voting_ends } else { now }
  if offer.stage(at) != :buyout { return }

  db.buyout_calls.put(artwork_id, BuyoutCall {
    at,
    title: artwork.label.title,
    pledging_ends: offer.terms.pledging_ends,
    keeper_ids: offer.stakes.keys().filter(id => offer.stakes.get(id)?.vote != :sell),
  })
}

pub fn call_keepers(edit db: State, edit tx: Tx, artwork_id: Str) {
  call = db.buyout_calls.get(artwork_id) else panic("a row that's due is there")
  db.buyout_calls.remove(artwork_id)
  if tx.now >= call.pledging_ends { return }  // The server was down for the whole buyout.

  subject: Text = "Your chance to keep {call.title}"
  request = "Most of the shares voted to sell. The sale is stopped only if the keepers pledge for all of those"
  ask(edit db, edit tx, call.keeper_ids, artwork_id, subject, request, call.pledging_ends)
  invite_afresh(edit tx, call.keeper_ids)
}

pub fn offer_closed(edit db: State, edit tx: Tx, artwork_id: Str, artwork: Artwork) {
  db.buyout_calls.remove(artwork_id)
  outbox.drop_requests(edit db, artwork_id)
  closed = artwork.closed_offers.last() else return
  title = artwork.label.title
  subject: Text = match closed.outcome {
    :sold => "{title} has been sold"
    :bought_out => "The keepers of {title} have bought out the sellers"
    :declined => "The offer for {title} has been declined"
    :withdrawn => "The offer for {title} has been withdrawn"
    :fell_through => "The sale of {title} has fallen through, since the buyer defaulted"
  }

  (text, statement) = ("Your statement says what that means for you.", artwork.closed_offers.size)
  is_about_payment = closed.outcome == :fell_through
  for recipient_id in closed.offer.stakes.keys() {
    notice = Notice { recipient_id, artwork_id, subject, text, statement, is_about_payment }
    outbox.post(edit db, edit tx, notice)
  }
}

// ## Payments
// In each of these, `artwork` is as the step left it.

pub fn payment_recorded(
  edit db: State,
  edit tx: Tx,
  artwork_id: Str,
  artwork: Artwork,
  step: PaymentStep,
) {
  offer = artwork.offer else return
  title = artwork.label.title
  match step {
    :call(deadline) => {
      outbox.drop_requests(edit db, artwork_id)
      ids = offer.stakes.keys().filter(id => dues.owed_by(offer, :owner(id)) > 0)
      (subject, request) =
        (Text("Your payment for {title} is due"), "Please pay the gallery for your pledge")
      ask(edit db, edit tx, ids, artwork_id, subject, request, deadline, is_about_payment: true)
    }
    :receive(payer, _) => {
      text =
        "The gallery has recorded a payment from you. The offer shows anything that's left to pay."
      tell(edit db, edit tx, payer, artwork_id, "Your payment for {title} has been received", text)
    }
    :void(index) => {
      text = "That payment no longer counts. The offer shows anything that's left to pay."
      payer = offer.payments.receipts[index].payer
      subject: Text = "A receipt of yours for {title} has been voided"
      tell(edit db, edit tx, payer, artwork_id, subject, text)
    }
    :restore(index) => {
      text = "That payment counts again. The offer shows anything that's left to pay."
      payer = offer.payments.receipts[index].payer
      subject: Text = "A receipt of yours for {title} has been restored"
      tell(edit db, edit tx, payer, artwork_id, subject, text)
    }
  }
}

pub fn default_declared(edit db: State, edit tx: Tx, artwork_id: Str, artwork: Artwork) {
  offer = artwork.offer else return offer_closed(edit db, edit tx, artwork_id, artwork)
  outbox.drop_requests(edit db, artwork_id)
  last = offer.payments.defaults.last() else panic("a default that leaves the offer open is listed")
  names = last.keeper_ids.map(id => account.name_of(db, id)).join(" and ")
  has_reopened = offer.stage(tx.now) == :buyout
  sequel: Text = if has_reopened {
    "The other keepers can still stop the sale, by pledging for those shares by {in_utc(offer.pledging_ends())}."
  } else {
    "No keeper is left, so the sale goes ahead."
  }

  subject: Text = "There's been a default in the buyout of {artwork.label.title}"
  text: Text = "{names} didn't pay in full, and lost their pledge. {sequel}"
  for id in offer.stakes.keys() {
    tell(edit db, edit tx, :owner(id), artwork_id, subject, text)
  }

  if has_reopened { invite_afresh(edit tx, offer.stakes.keys()) }
}

// Its reader may have left, so this has the offer's own label, and links to its statement.
pub fn paid_out(
  edit db: State,
  edit tx: Tx,
  artwork_id: Str,
  artwork: Artwork,
  number: Int,
  index: Int,
) {
  closed = artwork.closed_offers[number - 1]
  debt = closed.debts[index]
  subject: Text = "The gallery has paid your {debt.reason.name} for {closed.label.title}"
  tell(
    edit db,
    edit tx,
    debt.payee,
    artwork_id,
    subject,
    "Your statement has the amount.",
    statement: number,
  )
}

fn tell(
  edit db: State,
  edit tx: Tx,
  party: Party,
  artwork_id: Str,
  subject: Str,
  text: Str,
  statement: Int? = none,
) {
  :owner(recipient_id) = party else return
  notice = Notice { recipient_id, artwork_id, subject, text, statement, is_about_payment: true }
  outbox.post(edit db, edit tx, notice)
}

// ## Transfers

// This goes whatever then happens to the artwork or the account, so it holds all that's sent, and
// has a queue of its own. With `artwork_id`, the mail links to that artwork.
pub data TransferNotice { email: Text, subject: Text, text: Text, artwork_id: Text? }

pub TransferNotice is Json { is_saved = true }

pub data TransferNotices {}

pub TransferNotices is jobs.Queue {
  name = "transfer_notices"
  Value = TransferNotice
}

// `artwork` is as the transfer left it.
pub fn transfer_recorded(
  db: State,
  edit tx: Tx,
  artwork_id: Str,
  artwork: Artwork,
  transfer: Transfer,
) {
  Transfer { from_id, to_id, shares, at } = transfer
  (giver, receiver) = (account.name_of(db, from_id), account.name_of(db, to_id))
  title = artwork.label.title
  moved: Text = "{in_words(shares)} in {title} went from {giver} to {receiver} on {in_utc(at)}."
  for id in [from_id, to_id] {
    reader = tx.members.get(id) else panic("whoever has shares has an account")
    held = artwork.holdings.get(id) else 0
    TransferNotices {}.add(edit tx, id, TransferNotice {
      email: reader.name,
      subject: "Shares in {title} have been transferred",
      text: "{moved}\nAfter that transfer, you hold {in_words(held)}.",
      artwork_id: if held > 0 { Text(artwork_id) } else { none },
    })
  }
}

// ## Wording

table in_words(shares: Int) -> Text {
  0    => "none"
  1    => "1 share"
  else => "{shares.with_commas()} shares"
}

// The server doesn't know the reader's time zone.
fn in_utc(at: Moment) -> Text {
  clock = time.time_of_day(at)
  "{time.date(at)} at {clock.hour.zero_pad(2)}:{clock.minute.zero_pad(2)} UTC"
}
