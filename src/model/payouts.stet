// What each owner gets or pays. These lists are in the order of the offer's stakes.
import ./offer { Offer }
import ./terms { Money }

// Each owner's part of the price. A seller gets this whether the buyer or the keepers pay it.
pub fn proceeds(offer: Offer) -> List<Money> {
  claim result.size == offer.stakes.size
  claim result.sum(part => part.units) == offer.terms.price.units

  // Each is less than a cent from the exact figure.
  claim every i, stake in offer.stakes.values() {
    -offer.total()
      < result[i].units * offer.total() - offer.terms.price.units * stake.shares
      < offer.total()
  }

  split(offer.terms.price, offer.stakes.values().map(stake => Int(stake.shares)))
}

// What a buyout has to raise.
pub fn owed_to_sellers(offer: Offer) -> Money {
  claim result.units == range_list(0, offer.stakes.size).sum(i => {
    if offer.stakes.values()[i].vote == :sell { proceeds(offer)[i].units } else { 0 }
  })

  (stakes, parts) = (offer.stakes.values(), proceeds(offer))
  var owed: Money = 0
  for i, stake in stakes {
    if stake.is_seller() { owed += parts[i] }
  }

  owed
}

pub data Costs { by_owner: List<Money>, uncovered: Money }

// What each keeper pays for their pledge, and what's still to be raised. This divides the sellers'
// rounded proceeds, and not the price, so that the two sides agree to the cent.
pub fn costs(offer: Offer) -> Costs {
  claim result.by_owner.size == offer.stakes.size
  claim if offer.selling() > 0 {
    result.by_owner.sum(cost => cost.units) + result.uncovered.units == owed_to_sellers(offer).units
  }

  claim if offer.uncovered() == 0 { result.uncovered == 0 }
  claim every i, stake in offer.stakes.values() { stake.pledged > 0 or result.by_owner[i] == 0 }

  if offer.selling() == 0 {
    return Costs { by_owner: List.filled(offer.stakes.size, Money(0)), uncovered: 0 }
  }

  var weights = offer.stakes.values().map(stake => Int(stake.pledged))
  weights.push(offer.uncovered())
  var by_owner = split(owed_to_sellers(offer), weights)
  uncovered = by_owner.pop() else panic("there's a part for each weight")
  Costs { by_owner, uncovered }
}

fn split(amount: Money, weights: [Int]) -> List<Money> {
  amount.split_by_weights(weights) else panic("someone has shares")
}
