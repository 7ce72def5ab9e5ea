// An owner's answer to an offer: their vote, and then a keeper's pledge.
import calls { Seen }
import server/backend { Tx, User }
import ./access
import ./model/artwork { Artwork }
import ./model/offer { Move, Stake, Vote }
import ./model/shares { Pledge }
import ./notices
import ./state { State }

// The offer that an owner is looking at, and what they had answered so far. Passing this back keeps
// a vote from landing on a later offer, and a late request from undoing a newer one.
pub data Answer { artwork_id: Text, offer_number: Int, vote: Vote?, pledged: Int, has_passed: Bool }

export mutation vote(user: User, edit db: State, edit tx: Tx, seen: Seen<Answer>, vote: Vote) {
  make_move(user, edit db, tx, seen, :vote(vote))
}

export mutation pledge(user: User, edit db: State, edit tx: Tx, seen: Seen<Answer>, count: Pledge) {
  make_move(user, edit db, tx, seen, :pledge(count))
}

export mutation set_passed(
  user: User,
  edit db: State,
  edit tx: Tx,
  seen: Seen<Answer>,
  has_passed: Bool,
) {
  make_move(user, edit db, tx, seen, :set_passed(has_passed))
}

fn make_move(user: User, edit db: State, tx: Tx, seen: Seen<Answer>, move: Move) {
  id = seen.value.artwork_id
  var artwork = access.artwork(db, user, id)
  check_up_to_date(seen, artwork, user.id)
  artwork.answer(seen.value.offer_number, tx.user_id, move, tx.now)
  if move is :vote(_) { notices.plan_buyout_call(edit db, id, artwork, tx.now) }
  db.save_artwork(id, artwork)
}

fn check_up_to_date(seen: Seen<Answer>, artwork: Artwork, owner_id: Str) {
  offer = artwork.open_offer(seen.value.offer_number)
  Stake { vote, pledged, has_passed, .. } = offer.stake_of(owner_id)
  seen.check_unchanged(
    Answer { ..seen.value, vote, pledged, has_passed },
    message: "You've changed your answer on another screen. Check it, and try again.",
  )
}
