// The director calls for payment, and records what comes of that.
import calls { Seen }
import server/backend { Staff, Tx, User }
import ./access
import ./model/artwork { Artwork }
import ./model/offer { PaymentStep }
import ./model/payment { Amount, Party }
import ./notices
import ./offers
import ./payment_reports { Revision }
import ./state { State }

export mutation call(
  staff: Staff,
  edit db: State,
  edit tx: Tx,
  seen: Seen<Revision>,
  deadline: Moment,
) {
  record(staff, edit db, edit tx, seen, :call(deadline))
}

export mutation receive(
  staff: Staff,
  edit db: State,
  edit tx: Tx,
  seen: Seen<Revision>,
  payer: Party,
  amount: Amount,
) {
  record(staff, edit db, edit tx, seen, :receive(payer, amount))
}

export mutation void(staff: Staff, edit db: State, edit tx: Tx, seen: Seen<Revision>, index: Int) {
  record(staff, edit db, edit tx, seen, :void(index))
}

export mutation declare_default(staff: Staff, edit db: State, edit tx: Tx, seen: Seen<Revision>) {
  id = seen.value.artwork_id
  var artwork = access.artwork(db, User.of_staff(staff), id)
  check_up_to_date(seen, artwork)
  artwork.declare_default(seen.value.offer_number, tx.now)
  if artwork.offer?.stage(tx.now) == :buyout {
    why = "This would reopen the buyout, so every owner has to be able to sign in."
    offers.check_owners_enabled(db, tx, artwork.holdings.keys(), why)
  }

  notices.default_declared(edit db, edit tx, id, artwork)
  db.save_artwork(id, artwork)
}

// A debt never changes until it's paid, so a screen that shows it unpaid is up to date.
export mutation pay_out(
  staff: Staff,
  edit db: State,
  edit tx: Tx,
  artwork_id: Text,
  number: Int,
  index: Int,
) {
  var artwork = access.artwork(db, User.of_staff(staff), artwork_id)
  artwork.pay_out(number, index, tx.now)
  notices.paid_out(edit tx, artwork_id, artwork, number, index)
  db.save_artwork(artwork_id, artwork)
}

fn record(staff: Staff, edit db: State, edit tx: Tx, seen: Seen<Revision>, step: PaymentStep) {
  id = seen.value.artwork_id
  var artwork = access.artwork(db, User.of_staff(staff), id)
  check_up_to_date(seen, artwork)
  artwork.record_payment(seen.value.offer_number, step, tx.now)
  notices.payment_recorded(edit tx, id, artwork, step)
  db.save_artwork(id, artwork)
}

fn check_up_to_date(seen: Seen<Revision>, artwork: Artwork) {
  offer = artwork.open_offer(seen.value.offer_number)
  seen.check_unchanged(
    Revision { ..seen.value, steps: offer.payments.step_count() },
    message: "The payments have changed since you saw them. Check them, and try again.",
  )
}
