// What each owner gets or pays. These lists are in the order of the offer's stakes.
import ./offer { Offer }
import ./terms { Money }

// Each owner's part of the price. A seller gets this whether the buyer or the keepers pay it.
pub fn proceeds(offer: Offer) -> List<Money> {
  split(offer.terms.price, offer.stakes.values().map(stake => Int(stake.shares)))
}

// What a buyout has to raise.
pub fn owed_to_sellers(offer: Offer) -> Money {
  (stakes, parts) = (offer.stakes.values(), proceeds(offer))
  var owed: Money = 0
  for i, stake in stakes {
    if stake.is_seller() { owed += parts[i] }
  }

  owed
}

pub data Costs { by_owner: List<Money>, uncovered: Money }

// What each keeper pays for their pledge, and what's still to be raised. This divides the sellers'
// rounded proceeds, and not the price, so that the two sides agree to the cent.
pub fn costs(offer: Offer) -> Costs {
  if offer.selling() == 0 {
    return Costs { by_owner: List.filled(offer.stakes.size, Money(0)), uncovered: 0 }
  }

  var weights = offer.stakes.values().map(stake => Int(stake.pledged))
  weights.push(offer.uncovered())
  var by_owner = split(owed_to_sellers(offer), weights)
  uncovered = by_owner.pop() else panic("there's a part for each weight")
  Costs { by_owner, uncovered }
}

fn split(amount: Money, weights: [Int]) -> List<Money> {
  amount.split_by_weights(weights) else panic("someone has shares")
}
