// How an offer may close.
part of rules

pub fn closes_rightly(was: Artwork, now: Artwork, at: Moment) -> Bool {
  if was.offer is none or now.offer is not none { return true }

  now.closed_offers.last() is some(closed)
    and has_right_outcome(closed, at)
    and moves_right_shares(was, now, closed)
}

fn has_right_outcome(closed: ClosedOffer, at: Moment) -> Bool {
  offer = closed.offer
  if is_voting(offer, at) {
    return closed.outcome == :withdrawn and not has_majority(offer)
  }

  match closed.outcome {
    :withdrawn => false
    :declined => not has_majority(offer)
    :bought_out => has_majority(offer) and is_covered(offer)
    :sold => has_majority(offer) and not is_covered(offer) and have_had_chance(offer, at)
    :fell_through => has_majority(offer)
      and is_past_deadline(offer, at)
      and not is_covered(offer)
      and cents_paid(offer, :buyer) < offer.terms.price.units
  }
}

// A buyout gives each keeper what they pledged for. Any other outcome moves nothing.
fn moves_right_shares(was: Artwork, now: Artwork, closed: ClosedOffer) -> Bool {
  if closed.outcome != :bought_out { return now.holdings == was.holdings }

  closed.offer.stakes.all((id, stake) => {
    held = now.holdings.get(id) else 0
    held == if stake.vote == :sell { 0 } else { stake.shares + stake.pledged }
  })
}

// No buyout moves shares, and nothing is recorded as sold, until it's been called for and paid.
pub fn closes_paid(was: Artwork, now: Artwork) -> Bool {
  closed = just_closed(was, now) else return true
  closed.outcome is not :sold | :bought_out
    or (closed.offer.payments.call is not none and is_paid_in_full(closed.offer))
}

// An offer closes owing just what it has received. `keeps_history` holds both sides after that.
pub fn balances(was: Artwork, now: Artwork) -> Bool {
  closed = just_closed(was, now) else return true
  closed.debts.sum(debt => i128(debt.amount.units))
      == closed.offer.payments.receipts.sum(cents_unless_void)
    and closed.debts.all(debt => debt.paid_at is none)
}

fn just_closed(was: Artwork, now: Artwork) -> ClosedOffer? {
  if was.offer is none or now.offer is not none { none } else { now.closed_offers.last() }
}
