// An owner's answer to an offer: their vote, and then a keeper's pledge.
import calls { Seen }
import server/backend { Tx, User }
import ./access
import ./model/artwork { Artwork }
import ./model/offer { Move, Offer, Stake, Vote }
import ./model/rules
import ./model/shares { Pledge }
import ./notices
import ./state { State }

// The offer that an owner is looking at, and what they had answered so far. Passing this back keeps
// a vote from landing on a later offer, and a late request from undoing a newer one.
pub data Answer { artwork_id: Text, offer_number: Int, vote: Vote?, pledged: Int, has_passed: Bool }

export mutation vote(user: User, edit db: State, edit tx: Tx, seen: Seen<Answer>, vote: Vote) {
  claim if succeeds { saved_stake(db, seen.value, tx.user_id)?.vote == vote }

  // An owner's vote is never turned away while voting is open.
  claim if offer_as_seen(old db, user, tx, seen.value)?.stage(tx.now) == :voting { succeeds }

  make_move(user, edit db, tx, seen, :vote(vote))
}

export mutation pledge(user: User, edit db: State, edit tx: Tx, seen: Seen<Answer>, count: Pledge) {
  claim if succeeds { saved_stake(db, seen.value, tx.user_id)?.pledged == count }

  // A keeper's pledge that fits is never turned away, unless a default rules it out.
  claim if offer_as_seen(old db, user, tx, seen.value) is some(open)
      and open.stage(tx.now) == :buyout
      and seen.value.vote != :sell
      and saved_stake(old db, seen.value, user.id) is some(own)
      and not own.has_defaulted
      and own.least_pledge <= count <= open.uncovered() + seen.value.pledged {
    succeeds
  }

  make_move(user, edit db, tx, seen, :pledge(count))
}

export mutation set_passed(
  user: User,
  edit db: State,
  edit tx: Tx,
  seen: Seen<Answer>,
  has_passed: Bool,
) {
  claim if succeeds {
    saved_stake(db, seen.value, tx.user_id)?.has_passed == has_passed
  }

  make_move(user, edit db, tx, seen, :set_passed(has_passed))
}

// An owner's stake in the offer that they were looking at, if that's the one that is open.
spec fn saved_stake(db: State, answer: Answer, owner_id: Str) -> Stake? {
  saved = try db.saved_artwork(answer.artwork_id)
  if answer.offer_number != saved.closed_offers.size + 1 { return none }
  (try saved.offer).stakes.get(owner_id)
}

// The open offer, if the caller is an owner whose screen is up to date. The server gives `user` and
// `tx` the same id, but a proof doesn't know that.
spec fn offer_as_seen(db: State, user: User, tx: Tx, answer: Answer) -> Offer? {
  saved = try db.saved_artwork(answer.artwork_id)
  own = try saved_stake(db, answer, user.id)
  is_current =
    (own.vote, own.pledged, own.has_passed) == (answer.vote, answer.pledged, answer.has_passed)
  if is_current and saved.holdings.has(user.id) and user.id == tx.user_id {
    saved.offer
  } else {
    none
  }
}

fn make_move(user: User, edit db: State, tx: Tx, seen: Seen<Answer>, move: Move) {
  // This is all that the proof of `State.rules` needs of the three mutations, which keeps it short.
  claim if succeeds {
    db.artworks.differs_only_at((old db).artworks, seen.value.artwork_id)
      and (old db).saved_artwork(seen.value.artwork_id) is some(was)
      and db.saved_artwork(seen.value.artwork_id) is some(now)
      and rules.all_hold(was, now, tx.user_id, tx.now)
      and rules.is_open_to_owners(was, now)
  }

  id = seen.value.artwork_id
  var artwork = access.artwork(db, user, id)
  check_up_to_date(seen, artwork, user.id)
  artwork.answer(seen.value.offer_number, tx.user_id, move, tx.now)
  if move is :vote(_) { notices.plan_announcement(edit db, id, artwork, tx.now) }
  db.save_artwork(id, artwork)
}

fn check_up_to_date(seen: Seen<Answer>, artwork: Artwork, owner_id: Str) {
  offer = artwork.open_offer(seen.value.offer_number)
  Stake { vote, pledged, has_passed, .. } = offer.stake_of(owner_id)
  seen.check_unchanged(
    Answer { ..seen.value, vote, pledged, has_passed },
    message: "You've changed your answer on another screen. Check it, and try again.",
  )
}
