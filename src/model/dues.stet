// What a sale or a buyout charges each payer, and how far they've paid it.
import ../../share/standing { Standing }
import ./offer { Offer }
import ./payment { Default, Party }
import ./payouts
import ./rules
import ./terms { Money }

// `paid` can be more than `charge`, if a keeper's cost has been worked out afresh since they paid.
pub data Due { payer: Party, charge: Money, paid: Money }

pub fn Due.left(self) -> Money {
  if @paid < @charge { @charge - @paid } else { 0 }
}

// For an offer that's been decided as a sale or a buyout. A buyout has one of these for each owner.
pub fn dues(offer: Offer) -> List<Due> {
  claim every due in result {
    due.charge.units - due.paid.units == rules.cents_unpaid(offer, due.payer)
  }

  // Nobody who owes anything is left out.
  claim every payer: Party {
    rules.cents_unpaid(offer, payer) <= 0 or any due in result { due.payer == payer }
  }

  if offer.is_buyer_paying() {
    return [Due { payer: :buyer, charge: offer.terms.price, paid: offer.payments.paid_by(:buyer) }]
  }

  (ids, costs) = (offer.stakes.keys(), payouts.costs(offer).by_owner)
  List.filled_by(ids.size, i => {
    Due { payer: :owner(ids[i]), charge: costs[i], paid: offer.payments.paid_by(:owner(ids[i])) }
  })
}

// What they still owe on the call that stands, if there is one.
pub fn owed_by(offer: Offer, payer: Party) -> Money {
  claim result.units
    == if offer.payments.call is none { 0 } else { max(0, rules.cents_unpaid(offer, payer)) }

  if offer.payments.call is none { return 0 }
  dues(offer).first_where(due => due.payer == payer)?.left() else 0
}

// The most that any of the offer's calls has charged them.
pub fn most_charged(offer: Offer, payer: Party) -> Money {
  claim every cents: i128 {
    cents <= 0 or (cents <= result.units) == rules.has_been_charged(offer, payer, cents)
  }

  earlier = offer.payments.defaults.map(ended => ended_charge(offer, ended, payer))
  max(charge_that_stands(offer, payer), earlier.max() else 0)
}

fn charge_that_stands(offer: Offer, payer: Party) -> Money {
  claim max(0, result.units)
    == if offer.payments.call is none { 0 } else { max(0, rules.cents_charged_now(offer, payer)) }

  if offer.payments.call is none { return 0 }
  dues(offer).first_where(due => due.payer == payer)?.charge else 0
}

// If that call's costs weren't saved, this goes by the sellers' whole proceeds.
fn ended_charge(offer: Offer, ended: Default, payer: Party) -> Money {
  claim result.units == rules.cents_charged_earlier(offer, ended, payer)

  :owner(id) = payer else return 0
  place = offer.stakes.keys().find(id) else return 0
  if ended.costs is some(costs) { costs[place] } else { payouts.owed_to_sellers(offer) }
}

pub fn standing(offer: Offer, now: Moment) -> Standing {
  claim (result == :not_due) == (offer.stage(now) is not :decided(:sold | :bought_out))
  claim if result != :not_due {
    result == match offer.payments.call {
      none => Standing.to_call
      some(_) if rules.is_paid_in_full(offer) => :paid
      some(call) => if now < call.deadline { :awaited } else { :overdue }
    }
  }

  if offer.stage(now) is not :decided(:sold | :bought_out) { return :not_due }
  call = offer.payments.call else return :to_call
  if dues(offer).all(due => due.paid >= due.charge) { return :paid }
  if now < call.deadline { :awaited } else { :overdue }
}
