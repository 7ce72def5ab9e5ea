// The mail that tells owners about an offer or a transfer. It leaves out an offer's price and its
// votes, which are only shown to someone who has signed in.
import json { Json }
import time
import server/jobs
import server/saved_state { Tx }
import ./account
import ./model/artwork { Artwork, Transfer }
import ./state { BuyoutCall, State }

// With `statement`, the mail links to that closed offer, and not to the artwork. One that asks for
// an answer has a `deadline`, and isn't sent after that.
pub data Notice {
  recipient_id: Text,
  artwork_id: Text,
  subject: Text,
  text: Text,
  statement: Int? = none,
  deadline: Moment? = none,
}

pub Notice is Json { is_saved = true }

pub data Notices {}

pub Notices is jobs.Queue {
  name = "notices"
  Value = Notice
}

// The mail that asks for answers waits under this name, so that closing the offer can cancel it.
fn requests_about(artwork_id: Str) -> Text { "{artwork_id} requests" }

fn ask(
  edit tx: Tx,
  recipient_ids: [Text],
  artwork_id: Str,
  subject: Str,
  request: Str,
  deadline: Moment,
) {
  text: Text = "{request} by {in_utc(deadline)}."
  for recipient_id in recipient_ids {
    notice = Notice { recipient_id, artwork_id, subject, text, deadline }
    Notices {}.add(edit tx, requests_about(artwork_id), notice)
  }
}

pub fn offer_entered(edit tx: Tx, artwork_id: Str, artwork: Artwork) {
  offer = artwork.offer else return
  subject: Text = "There's an offer for {artwork.label.title}"
  request = "Please vote to sell or keep"
  ask(edit tx, offer.stakes.keys(), artwork_id, subject, request, offer.terms.voting_ends)
}

// Call this after each vote. If the votes stay as they are and start a buyout, the keepers are told
// when voting ends, even if it's the deadline that ends it and nobody is there.
pub fn plan_buyout_call(edit db: State, artwork_id: Str, artwork: Artwork, now: Moment) {
  db.buyout_calls.remove(artwork_id)
  offer = artwork.offer else return
  at = if offer.stage(now) == :voting { offer.terms.voting_ends } else { now }
  if offer.stage(at) != :buyout { return }

  db.buyout_calls.put(artwork_id, BuyoutCall {
    at,
    title: artwork.label.title,
    pledging_ends: offer.terms.pledging_ends,
    keeper_ids: offer.stakes.keys().filter(id => offer.stakes.get(id)?.vote != :sell),
  })
}

pub fn call_keepers(edit db: State, edit tx: Tx, artwork_id: Str) {
  call = db.buyout_calls.get(artwork_id) else panic("a row that's due is there")
  db.buyout_calls.remove(artwork_id)
  subject: Text = "Your chance to keep {call.title}"
  request = "Most of the shares voted to sell. The sale is stopped only if the keepers pledge for all of those"
  ask(edit tx, call.keeper_ids, artwork_id, subject, request, call.pledging_ends)
}

pub fn offer_closed(edit db: State, edit tx: Tx, artwork_id: Str, artwork: Artwork) {
  db.buyout_calls.remove(artwork_id)
  Notices {}.remove_for(edit tx, requests_about(artwork_id))
  closed = artwork.closed_offers.last() else return
  title = artwork.label.title
  subject: Text = match closed.outcome {
    :sold => "{title} has been sold"
    :bought_out => "The keepers of {title} have bought out the sellers"
    :declined => "The offer for {title} has been declined"
    :withdrawn => "The offer for {title} has been withdrawn"
    :fell_through => "The sale of {title} has fallen through, since the buyer defaulted"
  }

  (text, statement) = ("Your statement says what that means for you.", artwork.closed_offers.size)
  for recipient_id in closed.offer.stakes.keys() {
    notice = Notice { recipient_id, artwork_id, subject, text, statement }
    Notices {}.add(edit tx, artwork_id, notice)
  }
}

// ## Transfers

// This goes whatever then happens to the artwork or the account, so it holds all that's sent, and
// has a queue of its own. With `artwork_id`, the mail links to that artwork.
pub data TransferNotice { email: Text, subject: Text, text: Text, artwork_id: Text? }

pub TransferNotice is Json { is_saved = true }

pub data TransferNotices {}

pub TransferNotices is jobs.Queue {
  name = "transfer_notices"
  Value = TransferNotice
}

// `artwork` is as the transfer left it.
pub fn transfer_recorded(
  db: State,
  edit tx: Tx,
  artwork_id: Str,
  artwork: Artwork,
  transfer: Transfer,
) {
  Transfer { from_id, to_id, shares, at } = transfer
  (giver, receiver) = (account.name_of(db, from_id), account.name_of(db, to_id))
  title = artwork.label.title
  moved: Text = "{in_words(shares)} in {title} went from {giver} to {receiver} on {in_utc(at)}."
  for id in [from_id, to_id] {
    reader = tx.members.get(id) else panic("whoever has shares has an account")
    held = artwork.holdings.get(id) else 0
    TransferNotices {}.add(edit tx, id, TransferNotice {
      email: reader.name,
      subject: "Shares in {title} have been transferred",
      text: "{moved}\nAfter that transfer, you hold {in_words(held)}.",
      artwork_id: if held > 0 { Text(artwork_id) } else { none },
    })
  }
}

// ## Wording

table in_words(shares: Int) -> Text {
  0    => "none"
  1    => "1 share"
  else => "{shares.with_commas()} shares"
}

// The server doesn't know the reader's time zone.
fn in_utc(at: Moment) -> Text {
  clock = time.time_of_day(at)
  "{time.date(at)} at {clock.hour.zero_pad(2)}:{clock.minute.zero_pad(2)} UTC"
}
