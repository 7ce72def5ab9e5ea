// How a saved artwork may change, from what it `was` to what it is `now`. `State.rules` asks these
// of every change. They're written apart from the code that makes the changes, so that they can
// catch its slips.
import ./artwork { Artwork, ClosedOffer, Transfer }
import ./offer { Offer, Stage, Stake }

// What each method that changes an artwork claims, so that a mutation's proof can rest on it.
pub spec fn all_hold(was: Artwork, now: Artwork, user_id: Str, at: Moment) -> Bool {
  opaque

  keeps_total(was, now)
    and opens_fairly(was, now)
    and changes_own_answer(was, now, user_id, at)
    and keeps_history(was, now)
    and closes_rightly(was, now, at)
    and records_transfer(was, now)
}

// What a method claims as well, if someone other than a director may call it.
pub spec fn is_open_to_owners(was: Artwork, now: Artwork) -> Bool {
  opaque

  changes_only_stakes(was, now)
}

pub fn keeps_total(was: Artwork, now: Artwork) -> Bool {
  now.holdings.values().sum() == was.holdings.values().sum()
}

// All that an owner can change is in the stakes of the open offer.
pub fn changes_only_stakes(was: Artwork, now: Artwork) -> Bool {
  was.offer is not none and now.offer is not none and now == Artwork { ..was, offer: now.offer }
}

// A new offer starts with no answers, and is put to every owner for the shares that they hold.
pub fn opens_fairly(was: Artwork, now: Artwork) -> Bool {
  offer = now.offer else return true
  if was.offer is not none { return true }

  not now.is_sold()
    and offer.stakes.size == now.holdings.size
    and now.holdings.all((id, shares) => offer.stakes.get(id) == Stake { shares })
}

// While an offer stays open, the only change is to the caller's own answer.
pub fn changes_own_answer(was: Artwork, now: Artwork, user_id: Str, at: Moment) -> Bool {
  (some(before), some(after)) = (was.offer, now.offer) else return true
  stage = before.stage(at)

  now.holdings == was.holdings
    and after.terms == before.terms
    and after.stakes.size == before.stakes.size
    and before.stakes.all((id, old_stake) => {
      after.stakes.get(id) is some(stake)
        and (stake == old_stake or (id == user_id and is_answer(old_stake, stake, stage)))
    })
}

fn is_answer(was: Stake, now: Stake, stage: Stage) -> Bool {
  match stage {
    :voting => now.shares == was.shares and now.pledged == 0 and not now.has_passed
    :buyout => now.shares == was.shares and now.vote == was.vote and was.vote != :sell
    :decided(_) => false
  }
}

// An offer ends only by being added to the history as it stood, and nothing else changes that.
pub fn keeps_history(was: Artwork, now: Artwork) -> Bool {
  if was.offer is none or now.offer is not none { return now.closed_offers == was.closed_offers }

  now.closed_offers.last() is some(closed)
    and was.offer == closed.offer
    and now.closed_offers[..now.closed_offers.size - 1] == was.closed_offers
}

pub fn closes_rightly(was: Artwork, now: Artwork, at: Moment) -> Bool {
  if was.offer is none or now.offer is not none { return true }

  now.closed_offers.last() is some(closed)
    and has_right_outcome(closed, at)
    and moves_right_shares(was, now, closed)
}

fn has_right_outcome(closed: ClosedOffer, at: Moment) -> Bool {
  offer = closed.offer
  is_voting = offer.stage(at) == :voting
  has_majority = offer.selling() > offer.total() - offer.selling()
  is_covered = offer.covered() == offer.selling()

  match closed.outcome {
    :withdrawn => is_voting
    :declined => not is_voting and not has_majority
    :bought_out => not is_voting and has_majority and is_covered
    :sold => not is_voting and has_majority and not is_covered and have_had_chance(offer, at)
  }
}

fn have_had_chance(offer: Offer, at: Moment) -> Bool {
  at >= offer.terms.pledging_ends
    or offer.stakes.all((_, stake) => stake.vote == :sell or stake.has_passed)
}

// A buyout gives each keeper what they pledged for. Any other outcome moves nothing.
fn moves_right_shares(was: Artwork, now: Artwork, closed: ClosedOffer) -> Bool {
  if closed.outcome != :bought_out { return now.holdings == was.holdings }

  closed.offer.stakes.all((id, stake) => {
    held = now.holdings.get(id) else 0
    held == if stake.vote == :sell { 0 } else { stake.shares + stake.pledged }
  })
}

// Between offers, shares move only as a transfer that's added to the history says.
pub fn records_transfer(was: Artwork, now: Artwork) -> Bool {
  if now.transfers == was.transfers { return was.offer is not none or now.holdings == was.holdings }

  was.offer is none
    and not was.is_sold()
    and now.transfers.last() is some(transfer)
    and now.transfers[..now.transfers.size - 1] == was.transfers
    and moves_as_recorded(was, now, transfer)
}

fn moves_as_recorded(was: Artwork, now: Artwork, transfer: Transfer) -> Bool {
  Transfer { from_id, to_id, shares, .. } = transfer
  now.held_by(from_id) == was.held_by(from_id) - shares
    and now.held_by(to_id) == was.held_by(to_id) + shares
    and was.holdings.all((id, held) => id == from_id or id == to_id or now.held_by(id) == held)
}
