// The director enters an offer, and closes it.
import server/backend { Staff, Tx, User }
import ./access
import ./model/offer { Outcome }
import ./model/terms { Terms }
import ./notices
import ./state { State }

export mutation enter(staff: Staff, edit db: State, edit tx: Tx, artwork_id: Text, terms: Terms) {
  var artwork = access.artwork(db, User.of_staff(staff), artwork_id)
  artwork.enter_offer(terms, tx.now)
  notices.offer_entered(edit tx, artwork_id, artwork)
  db.save_artwork(artwork_id, artwork)
}

// `outcome` is the one that the director was shown. Nothing can change an offer once it's decided,
// so if that's still right, then so were the figures on their screen.
export mutation close(
  staff: Staff,
  edit db: State,
  edit tx: Tx,
  artwork_id: Text,
  number: Int,
  outcome: Outcome,
) {
  var artwork = access.artwork(db, User.of_staff(staff), artwork_id)
  artwork.close_offer(number, outcome, tx.now)
  notices.offer_closed(edit db, edit tx, artwork_id, artwork)
  db.save_artwork(artwork_id, artwork)
}
