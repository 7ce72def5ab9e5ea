// An owner's answer to an offer: their vote, and then a keeper's pledge.
import calls { CallError, Seen }
import server/backend { Tx, User }
import ./access
import ./model/offer { Offer, Vote }
import ./model/shares { Pledge }
import ./state { State }

// The offer that an owner is looking at, and what they had answered so far. Passing this back keeps
// a vote from landing on a later offer, and a late request from undoing a newer one.
pub data Answer { artwork_id: Text, offer_number: Int, vote: Vote?, pledged: Int, has_passed: Bool }

export mutation vote(user: User, edit db: State, edit tx: Tx, seen: Seen<Answer>, vote: Vote) {
  answer(user, edit db, tx, seen, (edit offer) => offer.cast_vote(tx.user_id, vote, tx.now))
}

export mutation pledge(user: User, edit db: State, edit tx: Tx, seen: Seen<Answer>, count: Pledge) {
  answer(user, edit db, tx, seen, (edit offer) => offer.pledge(tx.user_id, count, tx.now))
}

export mutation set_passed(
  user: User,
  edit db: State,
  edit tx: Tx,
  seen: Seen<Answer>,
  has_passed: Bool,
) {
  answer(user, edit db, tx, seen, (edit offer) => offer.set_passed(tx.user_id, has_passed, tx.now))
}

fn answer(
  user: User,
  edit db: State,
  tx: Tx,
  seen: Seen<Answer>,
  change: fn(edit Offer) fails CallError,
) {
  id = seen.value.artwork_id
  var artwork = access.artwork(db, user, id)
  var offer = artwork.open_offer(seen.value.offer_number)
  stake = offer.stake_of(tx.user_id)
  seen.check_unchanged(
    Answer { ..seen.value, vote: stake.vote, pledged: stake.pledged, has_passed: stake.has_passed },
    message: "You've changed your answer on another screen. Check it, and try again.",
  )

  change(edit offer)
  artwork.offer = offer
  db.save_artwork(id, artwork)
}
