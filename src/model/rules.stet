// How a saved artwork may change, from what it `was` to what it is `now`. `State.rules` asks these
// of every change. They're written apart from the code that makes the changes, so that they can
// catch its slips.
import ./artwork { Artwork, ClosedOffer, Transfer }
import ./debts { Debt }
import ./offer { Offer, Stake }
import ./payment { Default, Party, Payments, Receipt, UndoneVoid }
import ./payouts
import ./terms { Money, Terms }

// What each method that changes an artwork claims, so that a mutation's proof can rest on it.
pub spec fn all_hold(was: Artwork, now: Artwork, user_id: Str, at: Moment) -> Bool {
  opaque

  keeps_total(was, now)
    and pledges_fit(now)
    and opens_fairly(was, now)
    and allows_time(was, now, at)
    and changes_own_answer(was, now, user_id, at)
    and keeps_history(was, now, at)
    and closes_rightly(was, now, at)
    and balances(was, now)
    and records_transfer(was, now)
    and has_true_times(was, now, at)
    and keeps_order(was, now)
    and keeps_label(was, now)
    // These four work out the keepers' costs, and no proof knows that that returns. If it didn't,
    // their guards wouldn't either, and nothing would be saved.
    and (if records_payment(was, now, at) returns holds { holds })
    and (if stays_within_charges(was, now) returns holds { holds })
    and (if defaults_rightly(was, now, at) returns holds { holds })
    and (if closes_paid(was, now) returns holds { holds })
}

// What a method claims as well, if someone other than a director may call it.
pub spec fn is_open_to_owners(was: Artwork, now: Artwork) -> Bool {
  opaque

  changes_only_stakes(was, now)
}

// A new artwork has joint owners, and no past.
pub fn starts_afresh(new: Artwork, at: Moment) -> Bool {
  new.holdings.size >= 2 and new.added_at == at and new.transfers.is_empty()
}

pub fn keeps_total(was: Artwork, now: Artwork) -> Bool {
  now.holdings.values().sum() == was.holdings.values().sum()
}

pub fn pledges_fit(now: Artwork) -> Bool {
  now.offer is not some(offer) or pledged_for(offer) <= on_sale(offer)
}

// All that an owner can change is in the stakes of the open offer.
pub fn changes_only_stakes(was: Artwork, now: Artwork) -> Bool {
  (some(before), some(after)) = (was.offer, now.offer) else return false
  after.payments == before.payments and now == Artwork { ..was, offer: now.offer }
}

// A new offer starts with no answers or payments, and is put to every owner for the shares that
// they hold.
pub fn opens_fairly(was: Artwork, now: Artwork) -> Bool {
  offer = now.offer else return true
  if was.offer is not none { return true }

  not is_sold(now)
    and offer.payments == Payments {}
    and offer.stakes.size == now.holdings.size
    and now.holdings.all((id, shares) => offer.stakes.get(id) == Stake { shares })
}

// Otherwise an offer could be decided before its owners had heard of it.
pub fn allows_time(was: Artwork, now: Artwork, at: Moment) -> Bool {
  (none, some(offer)) = (was.offer, now.offer) else return true
  Terms { voting_ends, pledging_ends, .. } = offer.terms
  at + 24h <= voting_ends and voting_ends + 24h <= pledging_ends and pledging_ends <= at + 24h * 366
}

// The owners whom this change puts a new offer to, or whose buyout it reopens.
pub fn newly_asked(was: Artwork, now: Artwork) -> List<Text> {
  is_asking = match (was.offer, now.offer) {
    (none, some(_)) => true
    (some(before), some(after)) => has_new_default(before, after) and not have_all_given_up(after)
    (_, none) => false
  }

  if is_asking { now.holdings.keys() } else { [] }
}

// While an offer stays open, the only change to its stakes is to the caller's own answer, or by a
// default.
pub fn changes_own_answer(was: Artwork, now: Artwork, user_id: Str, at: Moment) -> Bool {
  (some(before), some(after)) = (was.offer, now.offer) else return true
  now.holdings == was.holdings
    and after.terms == before.terms
    and after.stakes.size == before.stakes.size
    and (has_new_default(before, after) or before.stakes.all((id, old_stake) => {
      after.stakes.get(id) is some(stake)
        and (stake == old_stake or (id == user_id and is_answer(old_stake, stake, before, at)))
    }))
}

fn is_answer(was: Stake, now: Stake, offer: Offer, at: Moment) -> Bool {
  if (now.shares, now.least_pledge, now.has_defaulted)
      != (was.shares, was.least_pledge, was.has_defaulted) {
    return false
  }

  if is_voting(offer, at) { return now.pledged == 0 and not now.has_passed }

  now.vote == was.vote
    and was.vote != :sell
    and not was.has_defaulted
    and (now.pledged >= was.least_pledge or now.pledged == was.pledged)
    and has_majority(offer)
    and not is_covered(offer)
    and not have_had_chance(offer, at)
}

// Apart from a default, an open offer's payments change by a call, a receipt, a void or a
// restoration, which is dated.
pub fn records_payment(was: Artwork, now: Artwork, at: Moment) -> Bool {
  (some(before), some(after)) = (was.offer, now.offer) else return true
  if after.payments == before.payments or has_new_default(before, after) { return true }

  after.stakes == before.stakes
    and (is_call(before, after.payments, at)
      or is_receipt(before, after.payments, at)
      or is_void(before.payments, after.payments, at)
      or is_restoration(before.payments, after.payments, at))
}

pub fn is_call(offer: Offer, now: Payments, at: Moment) -> Bool {
  offer.payments == Payments { ..now, call: none }
    and now.call is some(call)
    and call.at == at
    and at + 24h * 7 <= call.deadline <= at + 24h * 90
    and not is_voting(offer, at)
    and has_majority(offer)
    and (is_covered(offer) or have_had_chance(offer, at))
}

pub fn is_receipt(offer: Offer, now: Payments, at: Moment) -> Bool {
  now.call is not none
    and now.receipts.last() is some(receipt)
    and offer.payments == Payments { ..now, receipts: now.receipts[..now.receipts.size - 1] }
    and (receipt.at, receipt.voided_at) == (at, none)
    and receipt.undone_voids.is_empty()
    and receipt.amount.units <= cents_unpaid(offer, receipt.payer)
}

pub fn is_void(was: Payments, now: Payments, at: Moment) -> Bool {
  was == Payments { ..now, receipts: was.receipts }
    and now.receipts.size == was.receipts.size
    and every i, receipt in was.receipts {
      now.receipts[i] == receipt
        or (receipt.voided_at is none
          and now.receipts[i] == Receipt { ..copy receipt, voided_at: at })
    }
}

pub fn is_restoration(was: Payments, now: Payments, at: Moment) -> Bool {
  was == Payments { ..now, receipts: was.receipts }
    and now.receipts.size == was.receipts.size
    and every i, receipt in was.receipts {
      now.receipts[i] == receipt or is_restored(receipt, now.receipts[i], at)
    }
}

// The void that stood joins the earlier ones, and nothing else about the receipt changes.
fn is_restored(was: Receipt, now: Receipt, at: Moment) -> Bool {
  was.voided_at is some(voided_at)
    and now == Receipt { ..was, voided_at: none, undone_voids: now.undone_voids }
    and now.undone_voids.last() == UndoneVoid { voided_at, restored_at: at }
    and now.undone_voids[..now.undone_voids.size - 1] == was.undone_voids
}

// Nothing takes a payer's receipts above the most that a call in the offer has charged them. One
// whom an earlier release let go above that can only come down.
pub fn stays_within_charges(was: Artwork, now: Artwork) -> Bool {
  (some(before), some(after)) = (was.offer, now.offer) else return true
  after.payments.receipts == before.payments.receipts or after.payments.receipts.all(receipt => {
    paid = cents_paid(after, receipt.payer)
    paid <= cents_paid(before, receipt.payer) or has_been_charged(before, receipt.payer, paid)
  })
}

// Whether any of the offer's calls has charged this payer that much, or more.
pub fn has_been_charged(offer: Offer, payer: Party, cents: i128) -> Bool {
  (offer.payments.call is not none and cents <= cents_charged(offer, payer))
    or offer.payments.defaults.any(ended => cents <= cents_once_charged(offer, ended, payer))
}

// If the costs weren't saved, this goes by the sellers' whole proceeds.
pub fn cents_once_charged(offer: Offer, ended: Default, payer: Party) -> i128 {
  :owner(id) = payer else return 0
  place = offer.stakes.keys().find(id) else return 0
  costs = ended.costs else return payouts.owed_to_sellers(offer).units
  costs.get(place)?.units else 0
}

// From its deadline on, a buyout's call can be ended by putting in default just those who owe on
// it.
pub fn defaults_rightly(was: Artwork, now: Artwork, at: Moment) -> Bool {
  (some(before), some(after)) = (was.offer, now.offer) else return true
  not has_new_default(before, after) or is_default(before, after, at)
}

pub fn is_default(before: Offer, after: Offer, at: Moment) -> Bool {
  Payments { call, receipts, defaults } = after.payments
  call is none
    and receipts == before.payments.receipts
    and defaults.last() is some(last)
    and defaults[..defaults.size - 1] == before.payments.defaults
    and before.payments.call == last.call
    and last.call.deadline <= last.at
    and last.at == at
    and last.costs == payouts.costs(before).by_owner
    and not last.keeper_ids.is_empty()
    and last.keeper_ids.all(id => cents_unpaid(before, :owner(id)) > 0)
    and before.stakes.all((id, stake) => {
      is_unpaid = cents_unpaid(before, :owner(id)) > 0
      last.keeper_ids.has(id) == is_unpaid
        and after.stakes.get(id) == after_default(stake, is_unpaid)
    })
}

pub fn after_default(stake: Stake, is_unpaid: Bool) -> Stake {
  pledged = if is_unpaid { 0 } else { stake.pledged }
  Stake {
    ..stake,
    pledged,
    least_pledge: pledged,
    has_passed: false,
    has_defaulted: stake.has_defaulted or is_unpaid,
  }
}

fn has_new_default(was: Offer, now: Offer) -> Bool {
  now.payments.defaults != was.payments.defaults
}

// An offer ends only by being added to the history as it stood. After that, all that can happen is
// that its debts are marked as paid.
pub fn keeps_history(was: Artwork, now: Artwork, at: Moment) -> Bool {
  if was.offer is none or now.offer is not none {
    return now.closed_offers.size == was.closed_offers.size
      and every i, closed in was.closed_offers { only_pays_out(closed, now.closed_offers[i], at) }
  }

  now.closed_offers.last() is some(closed)
    and was.offer == closed.offer
    and now.closed_offers[..now.closed_offers.size - 1] == was.closed_offers
}

fn only_pays_out(was: ClosedOffer, now: ClosedOffer, at: Moment) -> Bool {
  now == was
    or (was == ClosedOffer { ..now, debts: was.debts }
      and now.debts.size == was.debts.size
      and every i, debt in was.debts {
        now.debts[i] == debt
          or (debt.paid_at is none and now.debts[i] == Debt { ..debt, paid_at: at })
      })
}

pub fn closes_rightly(was: Artwork, now: Artwork, at: Moment) -> Bool {
  if was.offer is none or now.offer is not none { return true }

  now.closed_offers.last() is some(closed)
    and has_right_outcome(closed, at)
    and moves_right_shares(was, now, closed)
}

fn has_right_outcome(closed: ClosedOffer, at: Moment) -> Bool {
  offer = closed.offer
  if is_voting(offer, at) {
    return closed.outcome == :withdrawn and not has_majority(offer)
  }

  match closed.outcome {
    :withdrawn => false
    :declined => not has_majority(offer)
    :bought_out => has_majority(offer) and is_covered(offer)
    :sold => has_majority(offer) and not is_covered(offer) and have_had_chance(offer, at)
    :fell_through => has_majority(offer)
      and is_past_deadline(offer, at)
      and not is_covered(offer)
      and cents_paid(offer, :buyer) < offer.terms.price.units
  }
}

// A buyout gives each keeper what they pledged for. Any other outcome moves nothing.
fn moves_right_shares(was: Artwork, now: Artwork, closed: ClosedOffer) -> Bool {
  if closed.outcome != :bought_out { return now.holdings == was.holdings }

  closed.offer.stakes.all((id, stake) => {
    held = now.holdings.get(id) else 0
    held == if stake.vote == :sell { 0 } else { stake.shares + stake.pledged }
  })
}

// No buyout moves shares, and nothing is recorded as sold, until it's been called for and paid.
pub fn closes_paid(was: Artwork, now: Artwork) -> Bool {
  closed = just_closed(was, now) else return true
  closed.outcome is not :sold | :bought_out
    or (closed.offer.payments.call is not none and is_paid_in_full(closed.offer))
}

// An offer closes owing just what it has received. `keeps_history` holds both sides after that.
pub fn balances(was: Artwork, now: Artwork) -> Bool {
  closed = just_closed(was, now) else return true
  closed.debts.sum(debt => i128(debt.amount.units)) == closed.offer.payments.receipts.sum(cents_in)
    and closed.debts.all(debt => debt.paid_at is none)
}

fn just_closed(was: Artwork, now: Artwork) -> ClosedOffer? {
  if was.offer is none or now.offer is not none { none } else { now.closed_offers.last() }
}

// Between offers, shares move only as a transfer that's added to the history says.
pub fn records_transfer(was: Artwork, now: Artwork) -> Bool {
  if now.transfers == was.transfers { return was.offer is not none or now.holdings == was.holdings }

  was.offer is none
    and not is_sold(was)
    and now.transfers.last() is some(transfer)
    and now.transfers[..now.transfers.size - 1] == was.transfers
    and moves_as_recorded(was, now, transfer)
}

fn moves_as_recorded(was: Artwork, now: Artwork, transfer: Transfer) -> Bool {
  Transfer { from_id, to_id, shares, .. } = transfer
  held_by(now, from_id) == held_by(was, from_id) - shares
    and held_by(now, to_id) == held_by(was, to_id) + shares
    and was.holdings.all((id, held) => id == from_id or id == to_id or held_by(now, id) == held)
}

// Each event is dated when it's saved. `keeps_history` and `records_transfer` hold the older ones.
pub fn has_true_times(was: Artwork, now: Artwork, at: Moment) -> Bool {
  now.added_at == was.added_at
    and (now.transfers.size == was.transfers.size or now.transfers.last()?.at == at)
    and match (was.offer, now.offer) {
      (none, none) => true
      (none, some(entered)) => entered.entered_at == at
      (some(before), some(after)) => after.entered_at == before.entered_at
      (some(_), none) => now.closed_offers.last()?.closed_at == at
    }
}

// The owners decide on the work as it was labeled when the offer was entered, and the offer takes
// that label into the history, where `keeps_history` holds it.
pub fn keeps_label(was: Artwork, now: Artwork) -> Bool {
  if was.offer is none { return true }

  now.label == was.label and (now.offer is not none or now.closed_offers.last()?.label == was.label)
}

// The order of the stakes decides who gets an odd cent, and the other rules' `==` ignores it.
pub fn keeps_order(was: Artwork, now: Artwork) -> Bool {
  if was.offer is some(before) {
    is_same = match now.offer {
      some(after) => has_same_order(before, after)
      none => now.closed_offers.last() is some(closed) and has_same_order(before, closed.offer)
    }

    if not is_same { return false }
  }

  every i, old_closed in was.closed_offers {
    now.closed_offers.get(i) is some(closed) and has_same_order(old_closed.offer, closed.offer)
  }
}

fn has_same_order(was: Offer, now: Offer) -> Bool { now.stakes.keys() == was.stakes.keys() }

// ## What those rules rule out

// No change to an open offer loses a receipt, or the date of any of its voids and restorations.
// Once the offer has closed, `keeps_history` holds all of it.
pub proof fn no_void_is_forgotten(was: Artwork, now: Artwork, at: Moment) {
  claim if records_payment(was, now, at)
      and defaults_rightly(was, now, at)
      and was.offer is some(before)
      and now.offer is some(after) {
    every i, receipt in before.payments.receipts {
      after.payments.receipts.get(i) is some(later) and remembers(later, receipt)
    }
  }
}

spec fn remembers(later: Receipt, earlier: Receipt) -> Bool {
  (later.payer, later.amount, later.at) == (earlier.payer, earlier.amount, earlier.at)
    and every i, undone in earlier.undone_voids { later.undone_voids.get(i) == undone }
    and (earlier.voided_at is none
      or later.voided_at == earlier.voided_at
      or later.undone_voids.get(earlier.undone_voids.size)?.voided_at == earlier.voided_at)
}

// A change that touches a receipt moves no shares, changes nobody's answer, and undoes no default.
pub proof fn receipts_change_alone(was: Artwork, now: Artwork, user_id: Str, at: Moment) {
  claim if records_payment(was, now, at)
      and defaults_rightly(was, now, at)
      and changes_own_answer(was, now, user_id, at)
      and was.offer is some(before)
      and now.offer is some(after)
      and after.payments.receipts != before.payments.receipts {
    now.holdings == was.holdings
      and after.stakes == before.stakes
      and after.payments.defaults == before.payments.defaults
  }
}

// ## Where an artwork and its offer stand
// These don't ask the methods of Artwork or Offer, since a slip in those would then be in the rules
// too.

pub fn has_no_offers(artwork: Artwork) -> Bool {
  artwork.offer is none and artwork.closed_offers.is_empty()
}

// Whether this person has shares in the artwork, and its offer is in its vote or its buyout.
pub spec fn has_say(artwork: Artwork, user_id: Str, at: Moment) -> Bool {
  artwork.holdings.has(user_id)
    and artwork.offer is some(offer)
    and (is_voting(offer, at)
      or (has_majority(offer) and not is_covered(offer) and not have_had_chance(offer, at)))
}

fn is_sold(artwork: Artwork) -> Bool { artwork.closed_offers.last()?.outcome == :sold }

fn held_by(artwork: Artwork, owner_id: Str) -> Int { artwork.holdings.get(owner_id) else 0 }

fn is_voting(offer: Offer, at: Moment) -> Bool {
  at < offer.terms.voting_ends
    and offer.payments.call is none
    and offer.payments.defaults.is_empty()
    and offer.stakes.any((_, stake) => stake.vote is none)
    and offer.stakes.all((_, stake) => stake.pledged == 0 and not stake.has_passed)
}

fn has_majority(offer: Offer) -> Bool {
  2 * on_sale(offer) > offer.stakes.values().sum(stake => stake.shares)
}

fn is_covered(offer: Offer) -> Bool { pledged_for(offer) == on_sale(offer) }

fn have_had_chance(offer: Offer, at: Moment) -> Bool {
  is_reopened = offer.payments.defaults.last() is some(last) and at < last.at + 24h * 7
  (at >= offer.terms.pledging_ends and not is_reopened)
    or offer.payments.call is not none
    or have_all_given_up(offer)
}

fn have_all_given_up(offer: Offer) -> Bool {
  offer.stakes.all((_, stake) => stake.vote == :sell or stake.has_passed or stake.has_defaulted)
}

fn on_sale(offer: Offer) -> Int {
  offer.stakes.values().sum(stake => if stake.vote == :sell { stake.shares } else { 0 })
}

fn pledged_for(offer: Offer) -> Int { offer.stakes.values().sum(stake => stake.pledged) }

fn is_past_deadline(offer: Offer, at: Moment) -> Bool {
  offer.payments.call is some(call) and at >= call.deadline
}

pub fn is_paid_in_full(offer: Offer) -> Bool {
  cents_unpaid(offer, :buyer) <= 0
    and offer.stakes.all((id, _) => cents_unpaid(offer, :owner(id)) <= 0)
}

// What a sale or a buyout charges this payer, less their receipts. It may be negative.
pub fn cents_unpaid(offer: Offer, payer: Party) -> i128 {
  claim never panics

  paid = cents_paid(offer, payer)
  prove 0 <= paid <= offer.payments.receipts.size * Int.max_value()
  cents_charged(offer, payer) - paid
}

// The costs come from payouts.stet, whose claims say what they are.
pub fn cents_charged(offer: Offer, payer: Party) -> Int {
  match (payer, is_covered(offer)) {
    (:buyer, false) => offer.terms.price.units
    (:owner(id), true) if cost_of(offer, id) is some(cost) => cost.units
    else => 0
  }
}

pub fn cents_paid(offer: Offer, payer: Party) -> i128 {
  offer.payments.receipts.sum(it => if it.payer == payer { cents_in(it) } else { 0 })
}

// This is none for someone who isn't an owner. A proof also takes a function with an optional
// result to return, which it wouldn't of `costs` itself.
fn cost_of(offer: Offer, owner_id: Str) -> Money? {
  payouts.costs(offer).by_owner.get(try offer.stakes.keys().find(owner_id))
}

// No list of these can overflow its sum, so the rules can't panic.
fn cents_in(receipt: Receipt) -> i128 {
  if receipt.voided_at is none { receipt.amount.units } else { 0 }
}
