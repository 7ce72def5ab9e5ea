// What each payer has been charged and has paid, for the rules and for other files' claims. This
// doesn't ask dues.stet, which is proved against it.
part of rules

pub fn is_paid_in_full(offer: Offer) -> Bool {
  cents_unpaid(offer, :buyer) <= 0
    and offer.stakes.all((id, _) => cents_unpaid(offer, :owner(id)) <= 0)
}

// What a sale or a buyout charges this payer, less their receipts. It may be negative.
pub fn cents_unpaid(offer: Offer, payer: Party) -> i128 {
  claim never panics

  paid = cents_paid(offer, payer)
  prove 0 <= paid <= offer.payments.receipts.size * Int.max_value()
  cents_charged_now(offer, payer) - paid
}

// ## Charged

// Whether any of the offer's calls has charged this payer that much, or more.
pub fn has_been_charged(offer: Offer, payer: Party, cents: i128) -> Bool {
  (offer.payments.call is not none and cents <= cents_charged_now(offer, payer))
    or offer.payments.defaults.any(ended => cents <= cents_charged_earlier(offer, ended, payer))
}

// The buyer's price or a keeper's cost, as the pledges now stand, whether or not it's been called
// for. The costs come from payouts.stet, whose claims say what they are.
pub fn cents_charged_now(offer: Offer, payer: Party) -> Int {
  match (payer, is_covered(offer)) {
    (:buyer, false) => offer.terms.price.units
    (:owner(id), true) if cost_of(offer, id) is some(cost) => cost.units
    else => 0
  }
}

// A keeper's cost on an earlier call, which that default ended. If the costs weren't saved, this
// goes by the sellers' whole proceeds.
pub fn cents_charged_earlier(offer: Offer, ended: Default, payer: Party) -> i128 {
  :owner(id) = payer else return 0
  place = offer.stakes.keys().find(id) else return 0
  costs = ended.costs else return payouts.owed_to_sellers(offer).units
  costs.get(place)?.units else 0
}

// This is none for someone who isn't an owner. A proof also takes a function with an optional
// result to return, which it wouldn't of `costs` itself.
fn cost_of(offer: Offer, owner_id: Str) -> Money? {
  payouts.costs(offer).by_owner.get(try offer.stakes.keys().find(owner_id))
}

// ## Paid

pub fn cents_paid(offer: Offer, payer: Party) -> i128 {
  offer.payments.receipts.sum(it => if it.payer == payer { cents_unless_void(it) } else { 0 })
}

// What one receipt adds to its payer's total. No list of these can overflow its sum, so the rules
// can't panic.
fn cents_unless_void(receipt: Receipt) -> i128 {
  if receipt.voided_at is none { receipt.amount.units } else { 0 }
}
