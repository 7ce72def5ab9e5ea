// What each owner gets or pays. These lists are in the order of the offer's stakes.
import ../../share/quote { quote }
import ./offer { Offer, shares_offered }
import ./terms { Money }

// How many cents `amount` is from `part / whole` of `total`, times `whole` to keep it exact.
pub spec fn rounding(amount: Money, total: Money, part: Int, whole: Int) -> Int {
  (amount.units * whole - total.units * part).abs()
}

// Each owner's part of the price. A seller gets this whether the buyer or the keepers pay it.
pub fn proceeds(offer: Offer) -> List<Money> {
  require offer.stakes.size > 0
  claim never panics
  claim result.size == offer.stakes.size
  claim result.sum(part => part.units) == offer.terms.price.units

  claim every part in result { part >= 0 }

  // Each is less than a cent from the exact figure.
  claim every i, stake in offer.stakes.values() {
    -offer.total()
      < result[i].units * offer.total() - offer.terms.price.units * stake.shares
      < offer.total()
  }

  split(offer.terms.price, offer.stakes.values().map(stake => Int(stake.shares)))
}

// What a buyout has to raise.
pub fn owed_to_sellers(offer: Offer) -> Money {
  require offer.stakes.size > 0
  claim never panics
  claim result.units == range_list(0, offer.stakes.size).sum(i => {
    if offer.stakes.values()[i].vote == :sell { proceeds(offer)[i].units } else { 0 }
  })

  // The sellers' odd cents add up, to at most half a cent for each owner.
  claim 2 * rounding(result, offer.terms.price, offer.selling(), offer.total())
    <= offer.stakes.size * offer.total()

  (stakes, parts) = (offer.stakes.values(), proceeds(offer))
  spec (price, total) = (offer.terms.price.units, offer.total())
  var owed: Money = 0
  for i, stake in stakes {
    invariant 0 <= owed.units <= parts[..i].sum(it => it.units)

    // The sellers' rounding and the keepers' come to a cent an owner at most. In the end they
    // cancel out, so each is half of that.
    invariant {
      sellers = owed.units * total - price * stakes[..i].sum(shares_offered)
      all = parts[..i].sum(it => it.units) * total - price * stakes[..i].sum(it => it.shares)
      sellers.abs() + (all - sellers).abs() <= i * total
    }

    if stake.is_seller() { owed += parts[i] }
  }

  owed
}

pub data Costs { by_owner: List<Money>, uncovered: Money }

// What each keeper pays for their pledge, and what's still to be raised. This divides the sellers'
// rounded proceeds, and not the price, so that the two sides agree to the cent.
pub fn costs(offer: Offer) -> Costs {
  // The rules ask for these costs, and a proof can't rest on a call that may panic.
  claim never panics
  claim result.by_owner.size == offer.stakes.size
  claim if offer.selling() > 0 {
    result.by_owner.sum(cost => cost.units) + result.uncovered.units == owed_to_sellers(offer).units
  }

  claim if offer.uncovered() == 0 { result.uncovered == 0 }
  claim every i, stake in offer.stakes.values() { stake.pledged > 0 or result.by_owner[i] == 0 }

  // Each pays less than a cent from their pledge's part of what the sellers are owed.
  claim every i, stake in offer.stakes.values() {
    stake.pledged == 0
      or rounding(result.by_owner[i], owed_to_sellers(offer), stake.pledged, offer.selling())
        < offer.selling()
  }

  // That's what the page quoted for it, or a cent less if it said "up to".
  claim every i, stake in offer.stakes.values() {
    if stake.pledged > 0 {
      quoted = quote(owed_to_sellers(offer).units, offer.selling(), stake.pledged)
      saving = quoted.most_cents - result.by_owner[i].units
      saving == 0 or (saving == 1 and not quoted.is_exact)
    }
  }

  // And it's less than a cent from the offered price, plus half a cent for each owner.
  claim every i, stake in offer.stakes.values() {
    2 * rounding(result.by_owner[i], offer.terms.price, stake.pledged, offer.total())
      < (2 + offer.stakes.size) * offer.total()
  }

  // The true bound is a quarter of a cent for each owner. That depends on who gets the odd cents,
  // which `split_by_weights` describes but doesn't claim.
  tested claim every i, stake in offer.stakes.values() {
    4 * rounding(result.by_owner[i], offer.terms.price, stake.pledged, offer.total())
      < (4 + offer.stakes.size) * offer.total()
  }

  if offer.selling() == 0 {
    return Costs { by_owner: List.filled(offer.stakes.size, Money(0)), uncovered: 0 }
  }

  var weights = offer.stakes.values().map(stake => Int(stake.pledged))
  weights.push(offer.uncovered())
  owed = owed_to_sellers(offer)
  var by_owner = split(owed, weights)
  uncovered = by_owner.pop() else panic("there's a part for each weight")
  prove every i, stake in offer.stakes.values() {
    2 * rounding(by_owner[i], offer.terms.price, stake.pledged, offer.total())
      < (2 + offer.stakes.size) * offer.total()
  } by {
    roundings_add_up(
      by_owner[i],
      owed,
      offer.terms.price,
      stake.pledged,
      offer.selling(),
      offer.total(),
      offer.stakes.size,
    )
  }

  Costs { by_owner, uncovered }
}

// Pledges don't change what a quote is made from, and nothing else may change during a buyout. So
// a quote still holds when the buyout ends, however old the screen that showed it.
pub proof fn quote_lasts(seen: Offer, later: Offer) {
  require later.terms == seen.terms
    and later.stakes.size == seen.stakes.size
    and seen.stakes.size > 0
  require every i, was in seen.stakes.values() {
    later.stakes.values()[i].shares == was.shares and later.stakes.values()[i].vote == was.vote
  }

  claim later.selling() == seen.selling()
  claim if owed_to_sellers(seen) returns then and owed_to_sellers(later) returns now { now == then }

  prove later.stakes.values().map(it => Int(it.shares))
    == seen.stakes.values().map(it => Int(it.shares))
}

// A keeper bears their own rounding, and at most all of the sellers'.
proof fn roundings_add_up(
  cost: Money,
  owed: Money,
  price: Money,
  pledged: Int,
  selling: Int,
  total: Int,
  owners: Int,
) {
  require 0 <= pledged <= selling and total > 0
  require rounding(cost, owed, pledged, selling) < selling
  require 2 * rounding(owed, price, selling, total) <= owners * total
  claim 2 * rounding(cost, price, pledged, total) < (2 + owners) * total

  own = cost.units * selling - owed.units * pledged
  sellers = owed.units * total - price.units * selling
  in_all = cost.units * total - price.units * pledged
  prove in_all * selling == own * total + sellers * pledged
  prove -selling * total < own * total < selling * total
  prove -owners * total * pledged <= 2 * sellers * pledged <= owners * total * pledged
  prove owners * total * pledged <= owners * total * selling
  prove -(2 + owners) * total * selling < 2 * in_all * selling < (2 + owners) * total * selling
}

fn split(amount: Money, weights: [Int]) -> List<Money> {
  amount.split_by_weights(weights) else panic("someone has shares")
}
