// The mail that tells owners about an offer, a payment or a transfer. It leaves out an offer's
// votes and amounts, which are only shown to someone who has signed in.
import json { Json }
import time
import server/jobs
import server/saved_state { Tx }
import server/store
import ./account
import ./invitations
import ./model/artwork { Artwork, Transfer }
import ./model/dues
import ./model/offer { Outcome, PaymentStep }
import ./model/payment { Party }
import ./outbox
import ./state { BuyoutAnnouncement, State }

// What a step of an offer has to tell people. With `statement`, the mail links to that closed
// offer, and not to the artwork. A request has a `deadline`, and isn't sent after that. Mail about
// money `goes_to_disabled` people too, since they can still be put in default.
data Message {
  subject: Text,
  text: Text,
  statement: Int? = none,
  deadline: Moment? = none,
  goes_to_disabled: Bool,
}

// One person's copy of a Message, which is saved until it has gone.
pub data Notice {
  recipient_id: Text,
  artwork_id: Text,
  subject: Text,
  text: Text,
  statement: Int? = none,
  deadline: Moment? = none,
  goes_to_disabled: Bool = false,
}

pub Notice is store.Row { goes_to_disabled as "is_about_payment" }

// Earlier releases saved it in a job.
pub Notice is Json {
  is_saved = true
  goes_to_disabled as "is_about_payment"
}

fn notify(edit db: State, edit tx: Tx, artwork_id: Str, recipient_ids: [Text], message: Message) {
  Message { subject, text, statement, deadline, goes_to_disabled } = message
  for recipient_id in recipient_ids {
    notice = Notice {
      recipient_id,
      artwork_id,
      subject,
      text,
      statement,
      deadline,
      goes_to_disabled,
    }

    outbox.post(edit db, edit tx, notice)
  }
}

// ## Offers

pub fn offer_entered(edit db: State, edit tx: Tx, artwork_id: Str, artwork: Artwork) {
  offer = artwork.offer else return
  owner_ids = offer.stakes.keys()
  notify(edit db, edit tx, artwork_id, owner_ids, Message {
    subject: "There's an offer for {artwork.label.title}",
    text: "Please vote to sell or keep by {in_utc(offer.terms.voting_ends)}.",
    deadline: offer.terms.voting_ends,
    goes_to_disabled: false,
  })

  invitations.renew(edit tx, owner_ids)
}

// Call this after each vote. If the votes stay as they are and start a buyout, the keepers are told
// when voting ends, even if it's the deadline that ends it and nobody is there.
pub fn plan_announcement(edit db: State, artwork_id: Str, artwork: Artwork, now: Moment) {
  db.announcements.remove(artwork_id)
  offer = artwork.offer else return
  at = if offer.stage(now) == :voting { offer.terms.voting_ends } else { now }
  if offer.stage(at) != :buyout { return }

  db.announcements.put(artwork_id, BuyoutAnnouncement {
    at,
    title: artwork.label.title,
    pledging_ends: offer.terms.pledging_ends,
    keeper_ids: offer.stakes.keys().filter(id => offer.stakes.get(id)?.vote != :sell),
  })
}

pub fn announce_buyout(edit db: State, edit tx: Tx, artwork_id: Str) {
  planned = db.announcements.get(artwork_id) else panic("a row that's due is there")
  db.announcements.remove(artwork_id)
  if tx.now >= planned.pledging_ends { return }  // The server was down for the whole buyout.

  notify(edit db, edit tx, artwork_id, planned.keeper_ids, Message {
    subject: "Your chance to keep {planned.title}",
    text: "Most of the shares voted to sell. The sale is stopped only if the keepers pledge for all of those by {in_utc(planned.pledging_ends)}.",
    deadline: planned.pledging_ends,
    goes_to_disabled: false,
  })

  invitations.renew(edit tx, planned.keeper_ids)
}

pub fn offer_closed(edit db: State, edit tx: Tx, artwork_id: Str, artwork: Artwork) {
  db.announcements.remove(artwork_id)
  outbox.drop_requests(edit db, artwork_id)
  closed = artwork.closed_offers.last() else return
  notify(edit db, edit tx, artwork_id, closed.offer.stakes.keys(), Message {
    subject: outcome_in_words(closed.outcome, artwork.label.title),
    text: "Your statement says what that means for you.",
    statement: artwork.closed_offers.size,
    goes_to_disabled: closed.outcome == :fell_through,  // That one is also the news of a default.
  })
}

fn outcome_in_words(outcome: Outcome, title: Str) -> Text {
  match outcome {
    :sold => "{title} has been sold"
    :bought_out => "The keepers of {title} have bought out the sellers"
    :declined => "The offer for {title} has been declined"
    :withdrawn => "The offer for {title} has been withdrawn"
    :fell_through => "The sale of {title} has fallen through, since the buyer defaulted"
  }
}

// ## Payments
// In each of these, `artwork` is as the step left it.

pub fn payment_recorded(
  edit db: State,
  edit tx: Tx,
  artwork_id: Str,
  artwork: Artwork,
  step: PaymentStep,
) {
  offer = artwork.offer else return
  if step is :call(_) { outbox.drop_requests(edit db, artwork_id) }
  payer_ids = match step {
    :call(_) => offer.stakes.keys().filter(id => dues.owed_by(offer, :owner(id)) > 0)
    :receive(payer, _) => recipients_for(payer)
    :void(index) | :restore(index) => recipients_for(offer.payments.receipts[index].payer)
  }

  notify(edit db, edit tx, artwork_id, payer_ids, payment_message(step, artwork.label.title))
}

fn payment_message(step: PaymentStep, title: Str) -> Message {
  see_offer = "The offer shows anything that's left to pay."
  match step {
    :call(deadline) => Message {
      subject: "Your payment for {title} is due",
      text: "Please pay the gallery for your pledge by {in_utc(deadline)}.",
      deadline,
      goes_to_disabled: true,
    }
    :receive(_, _) => Message {
      subject: "Your payment for {title} has been received",
      text: "The gallery has recorded a payment from you. {see_offer}",
      goes_to_disabled: true,
    }
    :void(_) => Message {
      subject: "A receipt of yours for {title} has been voided",
      text: "That payment no longer counts. {see_offer}",
      goes_to_disabled: true,
    }
    :restore(_) => Message {
      subject: "A receipt of yours for {title} has been restored",
      text: "That payment counts again. {see_offer}",
      goes_to_disabled: true,
    }
  }
}

pub fn default_declared(edit db: State, edit tx: Tx, artwork_id: Str, artwork: Artwork) {
  offer = artwork.offer else return offer_closed(edit db, edit tx, artwork_id, artwork)
  outbox.drop_requests(edit db, artwork_id)
  last = offer.payments.defaults.last() else panic("a default that leaves the offer open is listed")
  names = last.keeper_ids.map(id => account.name_of(db, id)).join(" and ")
  has_reopened = offer.stage(tx.now) == :buyout
  sequel: Text = if has_reopened {
    "The other keepers can still stop the sale, by pledging for those shares by {in_utc(offer.pledging_ends())}."
  } else {
    "No keeper is left, so the sale goes ahead."
  }

  owner_ids = offer.stakes.keys()
  notify(edit db, edit tx, artwork_id, owner_ids, Message {
    subject: "There's been a default in the buyout of {artwork.label.title}",
    text: "{names} didn't pay in full, and lost their pledge. {sequel}",
    goes_to_disabled: true,
  })

  if has_reopened { invitations.renew(edit tx, owner_ids) }
}

// Its reader may have left, so this has the offer's own label, and links to its statement.
pub fn paid_out(
  edit db: State,
  edit tx: Tx,
  artwork_id: Str,
  artwork: Artwork,
  number: Int,
  index: Int,
) {
  closed = artwork.closed_offers[number - 1]
  debt = closed.debts[index]
  notify(edit db, edit tx, artwork_id, recipients_for(debt.payee), Message {
    subject: "The gallery has paid your {debt.reason.name} for {closed.label.title}",
    text: "Your statement has the amount.",
    statement: number,
    goes_to_disabled: true,
  })
}

// The buyer has no account, and is never mailed.
table recipients_for(party: Party) -> List<Text> {
  :buyer     => []
  :owner(id) => [id]
}

// ## Transfers

// This goes whatever then happens to the artwork or the account, so it holds all that's sent, and
// has a queue of its own. With `artwork_id`, the mail links to that artwork.
pub data TransferNotice { email: Text, subject: Text, text: Text, artwork_id: Text? }

pub TransferNotice is Json { is_saved = true }

pub data TransferNotices {}

pub TransferNotices is jobs.Queue {
  name = "transfer_notices"
  Value = TransferNotice
}

// `artwork` is as the transfer left it.
pub fn transfer_recorded(
  db: State,
  edit tx: Tx,
  artwork_id: Str,
  artwork: Artwork,
  transfer: Transfer,
) {
  Transfer { from_id, to_id, shares, at } = transfer
  (giver, receiver) = (account.name_of(db, from_id), account.name_of(db, to_id))
  title = artwork.label.title
  moved: Text = "{in_words(shares)} in {title} went from {giver} to {receiver} on {in_utc(at)}."
  for id in [from_id, to_id] {
    reader = tx.members.get(id) else panic("whoever has shares has an account")
    held = artwork.holdings.get(id) else 0
    TransferNotices {}.add(edit tx, id, TransferNotice {
      email: reader.name,
      subject: "Shares in {title} have been transferred",
      text: "{moved}\nAfter that transfer, you hold {in_words(held)}.",
      artwork_id: if held > 0 { Text(artwork_id) } else { none },
    })
  }
}

// ## Wording

table in_words(shares: Int) -> Text {
  0    => "none"
  1    => "1 share"
  else => "{shares.with_commas()} shares"
}

// The server doesn't know the reader's time zone.
fn in_utc(at: Moment) -> Text {
  clock = time.time_of_day(at)
  "{time.date(at)} at {clock.hour.zero_pad(2)}:{clock.minute.zero_pad(2)} UTC"
}
