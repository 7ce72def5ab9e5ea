// How an offer is put to the owners, and how they may answer it.
part of rules

// A new offer starts with no answers or payments, and is put to every owner for the shares that
// they hold.
pub fn opens_fairly(was: Artwork, now: Artwork) -> Bool {
  offer = now.offer else return true
  if was.offer is not none { return true }

  not is_sold(now)
    and offer.payments == Payments {}
    and offer.stakes.size == now.holdings.size
    and now.holdings.all((id, shares) => offer.stakes.get(id) == Stake { shares })
}

// The owners whom this change puts a new offer to, or whose buyout it reopens.
pub fn newly_asked(was: Artwork, now: Artwork) -> List<Text> {
  is_asking = match (was.offer, now.offer) {
    (none, some(_)) => true
    (some(before), some(after)) => has_new_default(before, after) and not have_all_given_up(after)
    (_, none) => false
  }

  if is_asking { now.holdings.keys() } else { [] }
}

// Otherwise an offer could be decided before its owners had heard of it.
pub fn allows_time(was: Artwork, now: Artwork, at: Moment) -> Bool {
  (none, some(offer)) = (was.offer, now.offer) else return true
  Terms { voting_ends, pledging_ends, .. } = offer.terms
  at + 24h <= voting_ends and voting_ends + 24h <= pledging_ends and pledging_ends <= at + 24h * 366
}

pub fn pledges_fit(now: Artwork) -> Bool {
  now.offer is not some(offer) or pledged_for(offer) <= on_sale(offer)
}

// While an offer stays open, the only change to its stakes is to the caller's own answer, or by a
// default.
pub fn changes_own_answer(was: Artwork, now: Artwork, user_id: Str, at: Moment) -> Bool {
  (some(before), some(after)) = (was.offer, now.offer) else return true
  now.holdings == was.holdings
    and after.terms == before.terms
    and after.stakes.size == before.stakes.size
    and (has_new_default(before, after) or before.stakes.all((id, old_stake) => {
      after.stakes.get(id) is some(stake)
        and (stake == old_stake or (id == user_id and is_answer(old_stake, stake, before, at)))
    }))
}

fn is_answer(was: Stake, now: Stake, offer: Offer, at: Moment) -> Bool {
  if (now.shares, now.least_pledge, now.has_defaulted)
      != (was.shares, was.least_pledge, was.has_defaulted) {
    return false
  }

  if is_voting(offer, at) { return now.pledged == 0 and not now.has_passed }

  now.vote == was.vote
    and was.vote != :sell
    and not was.has_defaulted
    and (now.pledged >= was.least_pledge or now.pledged == was.pledged)
    and has_majority(offer)
    and not is_covered(offer)
    and not have_had_chance(offer, at)
}

// All that an owner can change is in the stakes of the open offer.
pub fn changes_only_stakes(was: Artwork, now: Artwork) -> Bool {
  (some(before), some(after)) = (was.offer, now.offer) else return false
  after.payments == before.payments and now == Artwork { ..was, offer: now.offer }
}
