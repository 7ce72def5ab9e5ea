// The director calls for payment, and records what comes of that.
import calls { Seen }
import server/backend { Staff, Tx, User }
import ./access
import ./model/artwork { Artwork }
import ./model/offer { PaymentStep }
import ./model/payment { Amount, Call, Party, Payments, Receipt }
import ./model/rules
import ./notices
import ./offers
import ./payment_reports { Revision }
import ./state { State }

export mutation call(
  staff: Staff,
  edit db: State,
  edit tx: Tx,
  seen: Seen<Revision>,
  deadline: Moment,
) {
  claim if succeeds {
    saved_payments(db, seen.value)?.call == Call { at: tx.now, deadline }
  }

  record(staff, edit db, edit tx, seen, :call(deadline))
}

export mutation receive(
  staff: Staff,
  edit db: State,
  edit tx: Tx,
  seen: Seen<Revision>,
  payer: Party,
  amount: Amount,
) {
  claim if succeeds {
    saved_payments(db, seen.value)?.receipts.last() == Receipt { payer, amount, at: tx.now }
  }

  record(staff, edit db, edit tx, seen, :receive(payer, amount))
}

export mutation void(staff: Staff, edit db: State, edit tx: Tx, seen: Seen<Revision>, index: Int) {
  claim if succeeds {
    saved_payments(db, seen.value)?.receipts.get(index)?.voided_at == tx.now
  }

  record(staff, edit db, edit tx, seen, :void(index))
}

export mutation restore(
  staff: Staff,
  edit db: State,
  edit tx: Tx,
  seen: Seen<Revision>,
  index: Int,
) {
  claim if succeeds {
    saved_payments(db, seen.value)?.receipts.get(index) is some(receipt)
      and receipt.voided_at is none
      and receipt.undone_voids.last()?.restored_at == tx.now
  }

  record(staff, edit db, edit tx, seen, :restore(index))
}

export mutation declare_default(staff: Staff, edit db: State, edit tx: Tx, seen: Seen<Revision>) {
  claim if succeeds {
    saved_payments(old db, seen.value)?.step_count() == seen.value.steps
  }

  // No buyout reopens with an owner locked out.
  claim if succeeds
      and db.saved_artwork(seen.value.artwork_id) is some(saved)
      and saved.offer?.stage(tx.now) == :buyout {
    every id, _ in saved.holdings { (old tx).members.get(id)?.disabled != true }
  }

  id = seen.value.artwork_id
  var artwork = access.artwork(db, User.of_staff(staff), id)
  check_up_to_date(seen, artwork)
  artwork.declare_default(seen.value.offer_number, tx.now)
  if artwork.offer?.stage(tx.now) == :buyout {
    why = "This would reopen the buyout, so every owner has to be able to sign in."
    offers.check_owners_enabled(db, tx, artwork.holdings.keys(), why)
  }

  prove if artwork.offer?.stage(tx.now) == :buyout {
    every owner_id, _ in artwork.holdings { tx.members.get(owner_id)?.disabled != true }
  }

  notices.default_declared(edit db, edit tx, id, artwork)
  db.save_artwork(id, artwork)
}

// A debt never changes until it's paid, so a screen that shows it unpaid is up to date.
export mutation pay_out(
  staff: Staff,
  edit db: State,
  edit tx: Tx,
  artwork_id: Text,
  number: Int,
  index: Int,
) {
  claim if succeeds {
    db.saved_artwork(artwork_id)?.closed_offers.get(number - 1)?.debts.get(index)?.paid_at == tx.now
  }

  var artwork = access.artwork(db, User.of_staff(staff), artwork_id)
  artwork.pay_out(number, index, tx.now)
  notices.paid_out(edit db, edit tx, artwork_id, artwork, number, index)
  db.save_artwork(artwork_id, artwork)
}

// The payments of the offer that the director was looking at, if that's the one that is open.
spec fn saved_payments(db: State, seen: Revision) -> Payments? {
  saved = try db.saved_artwork(seen.artwork_id)
  if seen.offer_number != saved.closed_offers.size + 1 { return none }
  saved.offer?.payments
}

fn record(staff: Staff, edit db: State, edit tx: Tx, seen: Seen<Revision>, step: PaymentStep) {
  // This is all that the proof of `State.rules` needs of the four mutations, which keeps it short.
  claim if succeeds {
    db.artworks.differs_only_at((old db).artworks, seen.value.artwork_id)
      and (old db).saved_artwork(seen.value.artwork_id) is some(was)
      and db.saved_artwork(seen.value.artwork_id) is some(now)
      and rules.all_hold(was, now, (old tx).user_id, (old tx).now)
  }

  claim (tx.user_id, tx.role, tx.now) == ((old tx).user_id, (old tx).role, (old tx).now)
  claim if succeeds {
    saved_payments(old db, seen.value)?.step_count() == seen.value.steps
  }

  id = seen.value.artwork_id
  var artwork = access.artwork(db, User.of_staff(staff), id)
  check_up_to_date(seen, artwork)
  artwork.record_payment(seen.value.offer_number, step, tx.now)
  notices.payment_recorded(edit db, edit tx, id, artwork, step)
  db.save_artwork(id, artwork)
}

fn check_up_to_date(seen: Seen<Revision>, artwork: Artwork) {
  offer = artwork.open_offer(seen.value.offer_number)
  seen.check_unchanged(
    Revision { ..seen.value, steps: offer.payments.step_count() },
    message: "The payments have changed since you saw them. Check them, and try again.",
  )
}
