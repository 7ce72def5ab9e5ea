// The director enters an offer, and closes it.
import calls
import server/backend { Staff, Tx, User }
import ./access
import ./account
import ./model/dues
import ./model/offer { Outcome }
import ./model/terms { Terms }
import ./notices
import ./roles { Role }
import ./state { State }

export mutation enter(staff: Staff, edit db: State, edit tx: Tx, artwork_id: Text, terms: Terms) {
  claim if succeeds { db.saved_artwork(artwork_id)?.offer?.terms == terms }

  // No offer begins with an owner locked out.
  claim if succeeds and db.saved_artwork(artwork_id) is some(saved) {
    every id, _ in saved.holdings { (old tx).members.get(id)?.disabled != true }
  }

  var artwork = access.artwork(db, User.of_staff(staff), artwork_id)
  artwork.enter_offer(terms, tx.now)
  check_owners_enabled(db, tx, artwork.holdings.keys(), "Every owner has to be able to vote.")
  notices.offer_entered(edit db, edit tx, artwork_id, artwork)
  db.save_artwork(artwork_id, artwork)
}

pub fn check_owners_enabled(db: State, tx: Tx, owner_ids: [Text], why: Str) {
  claim if succeeds {
    every id in owner_ids { tx.members.get(id)?.disabled != true }
  }

  var disabled = List<Text>()
  for id in owner_ids {
    if tx.members.get(id) is some(owner) and owner.disabled {
      disabled.push("{owner.name} ({account.name_of(db, id)})")
    }
  }

  if not disabled.is_empty() {
    fail calls.invalid("{why} First enable {disabled.join(" and ")}.")
  }
}

// `outcome` is the one that the director was shown. They have no choice in it or in its figures, so
// that's all that has to be up to date.
export mutation close(
  staff: Staff,
  edit db: State,
  edit tx: Tx,
  artwork_id: Text,
  number: Int,
  outcome: Outcome,
) {
  claim if succeeds {
    db.saved_artwork(artwork_id) is some(saved)
      and saved.offer is none
      and saved.closed_offers.size == number
      and saved.closed_offers.last()?.outcome == outcome
  }

  // The director can always record what the owners decided, once it's been paid for.
  claim if staff.role >= Role.director.rank()
      and (old db).saved_artwork(artwork_id) is some(saved)
      and saved.offer is some(open)
      and open.stage(tx.now) == :decided(outcome)
      and dues.standing(open, tx.now) is :not_due | :paid
      and number == saved.closed_offers.size + 1 {
    succeeds
  }

  var artwork = access.artwork(db, User.of_staff(staff), artwork_id)
  artwork.close_offer(number, outcome, tx.now)
  notices.offer_closed(edit db, edit tx, artwork_id, artwork)
  db.save_artwork(artwork_id, artwork)
}
