// What an artwork's record has to keep as it was.
part of rules

// A new artwork has joint owners, and no past.
pub fn starts_afresh(new: Artwork, at: Moment) -> Bool {
  new.holdings.size >= 2 and new.added_at == at and new.transfers.is_empty()
}

// An offer ends only by being added to the history as it stood. After that, all that can happen is
// that its debts are marked as paid.
pub fn keeps_history(was: Artwork, now: Artwork, at: Moment) -> Bool {
  if was.offer is none or now.offer is not none {
    return now.closed_offers.size == was.closed_offers.size
      and every i, closed in was.closed_offers { only_pays_out(closed, now.closed_offers[i], at) }
  }

  now.closed_offers.last() is some(closed)
    and was.offer == closed.offer
    and now.closed_offers[..now.closed_offers.size - 1] == was.closed_offers
}

fn only_pays_out(was: ClosedOffer, now: ClosedOffer, at: Moment) -> Bool {
  now == was
    or (was == ClosedOffer { ..now, debts: was.debts }
      and now.debts.size == was.debts.size
      and every i, debt in was.debts {
        now.debts[i] == debt
          or (debt.paid_at is none and now.debts[i] == Debt { ..debt, paid_at: at })
      })
}

// Each event is dated when it's saved. `keeps_history` and `records_transfer` hold the older ones.
pub fn has_true_times(was: Artwork, now: Artwork, at: Moment) -> Bool {
  now.added_at == was.added_at
    and (now.transfers.size == was.transfers.size or now.transfers.last()?.at == at)
    and match (was.offer, now.offer) {
      (none, none) => true
      (none, some(entered)) => entered.entered_at == at
      (some(before), some(after)) => after.entered_at == before.entered_at
      (some(_), none) => now.closed_offers.last()?.closed_at == at
    }
}

// The order of the stakes decides who gets an odd cent, and the other rules' `==` ignores it.
pub fn keeps_order(was: Artwork, now: Artwork) -> Bool {
  if was.offer is some(before) {
    is_same = match now.offer {
      some(after) => has_same_order(before, after)
      none => now.closed_offers.last() is some(closed) and has_same_order(before, closed.offer)
    }

    if not is_same { return false }
  }

  every i, old_closed in was.closed_offers {
    now.closed_offers.get(i) is some(closed) and has_same_order(old_closed.offer, closed.offer)
  }
}

fn has_same_order(was: Offer, now: Offer) -> Bool { now.stakes.keys() == was.stakes.keys() }

// The owners decide on the work as it was labeled when the offer was entered, and the offer takes
// that label into the history, where `keeps_history` holds it.
pub fn keeps_label(was: Artwork, now: Artwork) -> Bool {
  if was.offer is none { return true }

  now.label == was.label and (now.offer is not none or now.closed_offers.last()?.label == was.label)
}
