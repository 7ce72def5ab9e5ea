// How an open offer's payments may change.
part of rules

// Apart from a default, an open offer's payments change by a call, a receipt, a void or a
// restoration, which is dated.
pub fn records_payment(was: Artwork, now: Artwork, at: Moment) -> Bool {
  (some(before), some(after)) = (was.offer, now.offer) else return true
  if after.payments == before.payments or has_new_default(before, after) { return true }

  after.stakes == before.stakes
    and (is_call(before, after.payments, at)
      or is_receipt(before, after.payments, at)
      or is_void(before.payments, after.payments, at)
      or is_restoration(before.payments, after.payments, at))
}

pub fn is_call(offer: Offer, now: Payments, at: Moment) -> Bool {
  offer.payments == Payments { ..now, call: none }
    and now.call is some(call)
    and call.at == at
    and at + 24h * 7 <= call.deadline <= at + 24h * 90
    and not is_voting(offer, at)
    and has_majority(offer)
    and (is_covered(offer) or have_had_chance(offer, at))
}

pub fn is_receipt(offer: Offer, now: Payments, at: Moment) -> Bool {
  now.call is not none
    and now.receipts.last() is some(receipt)
    and offer.payments == Payments { ..now, receipts: now.receipts[..now.receipts.size - 1] }
    and (receipt.at, receipt.voided_at) == (at, none)
    and receipt.undone_voids.is_empty()
    and receipt.amount.units <= cents_unpaid(offer, receipt.payer)
}

pub fn is_void(was: Payments, now: Payments, at: Moment) -> Bool {
  was == Payments { ..now, receipts: was.receipts }
    and now.receipts.size == was.receipts.size
    and every i, receipt in was.receipts {
      now.receipts[i] == receipt
        or (receipt.voided_at is none
          and now.receipts[i] == Receipt { ..copy receipt, voided_at: at })
    }
}

pub fn is_restoration(was: Payments, now: Payments, at: Moment) -> Bool {
  was == Payments { ..now, receipts: was.receipts }
    and now.receipts.size == was.receipts.size
    and every i, receipt in was.receipts {
      now.receipts[i] == receipt or is_restored(receipt, now.receipts[i], at)
    }
}

// The void that stood joins the earlier ones, and nothing else about the receipt changes.
fn is_restored(was: Receipt, now: Receipt, at: Moment) -> Bool {
  was.voided_at is some(voided_at)
    and now == Receipt { ..was, voided_at: none, undone_voids: now.undone_voids }
    and now.undone_voids.last() == UndoneVoid { voided_at, restored_at: at }
    and now.undone_voids[..now.undone_voids.size - 1] == was.undone_voids
}

// Nothing takes a payer's receipts above the most that a call in the offer has charged them. One
// whom an earlier release let go above that can only come down.
pub fn stays_within_charges(was: Artwork, now: Artwork) -> Bool {
  (some(before), some(after)) = (was.offer, now.offer) else return true
  after.payments.receipts == before.payments.receipts or after.payments.receipts.all(receipt => {
    paid = cents_paid(after, receipt.payer)
    paid <= cents_paid(before, receipt.payer) or has_been_charged(before, receipt.payer, paid)
  })
}

// From its deadline on, a buyout's call can be ended by putting in default just those who owe on
// it.
pub fn defaults_rightly(was: Artwork, now: Artwork, at: Moment) -> Bool {
  (some(before), some(after)) = (was.offer, now.offer) else return true
  not has_new_default(before, after) or is_default(before, after, at)
}

pub fn is_default(before: Offer, after: Offer, at: Moment) -> Bool {
  Payments { call, receipts, defaults } = after.payments
  call is none
    and receipts == before.payments.receipts
    and defaults.last() is some(last)
    and defaults[..defaults.size - 1] == before.payments.defaults
    and before.payments.call == last.call
    and last.call.deadline <= last.at
    and last.at == at
    and last.costs == payouts.costs(before).by_owner
    and not last.keeper_ids.is_empty()
    and last.keeper_ids.all(id => cents_unpaid(before, :owner(id)) > 0)
    and before.stakes.all((id, stake) => {
      is_unpaid = cents_unpaid(before, :owner(id)) > 0
      last.keeper_ids.has(id) == is_unpaid
        and after.stakes.get(id) == after_default(stake, is_unpaid)
    })
}

pub fn after_default(stake: Stake, is_unpaid: Bool) -> Stake {
  pledged = if is_unpaid { 0 } else { stake.pledged }
  Stake {
    ..stake,
    pledged,
    least_pledge: pledged,
    has_passed: false,
    has_defaulted: stake.has_defaulted or is_unpaid,
  }
}

fn has_new_default(was: Offer, now: Offer) -> Bool {
  now.payments.defaults != was.payments.defaults
}

// ## What those rules rule out

// No change to an open offer loses a receipt, or the date of any of its voids and restorations.
// Once the offer has closed, `keeps_history` holds all of it.
pub proof fn no_void_is_forgotten(was: Artwork, now: Artwork, at: Moment) {
  claim if records_payment(was, now, at)
      and defaults_rightly(was, now, at)
      and was.offer is some(before)
      and now.offer is some(after) {
    every i, receipt in before.payments.receipts {
      after.payments.receipts.get(i) is some(later) and remembers(later, receipt)
    }
  }
}

spec fn remembers(later: Receipt, earlier: Receipt) -> Bool {
  (later.payer, later.amount, later.at) == (earlier.payer, earlier.amount, earlier.at)
    and every i, undone in earlier.undone_voids { later.undone_voids.get(i) == undone }
    and (earlier.voided_at is none
      or later.voided_at == earlier.voided_at
      or later.undone_voids.get(earlier.undone_voids.size)?.voided_at == earlier.voided_at)
}

// A change that touches a receipt moves no shares, changes nobody's answer, and undoes no default.
pub proof fn receipts_change_alone(was: Artwork, now: Artwork, user_id: Str, at: Moment) {
  claim if records_payment(was, now, at)
      and defaults_rightly(was, now, at)
      and changes_own_answer(was, now, user_id, at)
      and was.offer is some(before)
      and now.offer is some(after)
      and after.payments.receipts != before.payments.receipts {
    now.holdings == was.holdings
      and after.stakes == before.stakes
      and after.payments.defaults == before.payments.defaults
  }
}
