import random
import ./artwork { under_offer }
import ./dues
import ./offer { opening, week }
import ./payouts { OwnerCount, drawn_buyout }
import ./terms { Price }

// Each payer pays all that they owe, all but a cent of it, or nothing.
fn pay_somehow(edit offer: Offer, edit rng: random.Rng, now: Moment) {
  offer.call_for_payment(now + week, now)
  for due in dues.dues(copy offer) {
    paid = due.left() - [Money(0), 0, 0, 0.01, due.left()][rng.below(5)]
    if paid > 0 { offer.receive(due.payer, Amount(paid), now) }
  }
}

// The server's tests have few owners and round figures. Here costs move by a cent between calls.
test "however many defaults there are, each owner is owed their proceeds and all that they overpaid" (
  price: Price,
  owners: OwnerCount,
  seed: u32,
) {
  var artwork = under_offer(drawn_buyout(price, owners, seed))
  var rng = random.new(seed), now = opening + week
  while artwork.offer is not none {
    var offer = artwork.open_offer(1)
    left = offer.stakes.keys().filter(id => offer.stake_of(id).may_yet_pledge())
    if offer.stage(now) == :buyout and rng.below(8) > 0 {
      id = left[rng.below(left.size)]
      offer.pledge(id, offer.stake_of(id).pledged + offer.uncovered(), now)
    }

    now += week * 2
    pay_somehow(edit offer, edit rng, now)
    artwork.offer = copy offer
    now += week
    if dues.standing(offer, now) == :overdue {
      artwork.declare_default(1, now)
    } else {
      artwork.close_offer(1, if offer.uncovered() == 0 { :bought_out } else { :sold }, now)
    }
  }

  closed = artwork.closed_offers[0]
  (offer, outcome) = (closed.offer, closed.outcome)
  for i, id in offer.stakes.keys() {
    has_sold = outcome == :sold or not artwork.holdings.has(id)
    gets: Money = if has_sold { payouts.proceeds(offer)[i] } else { 0 }
    pays: Money = if outcome == :bought_out { payouts.costs(offer).by_owner[i] } else { 0 }
    refund = offer.payments.paid_by(:owner(id)) - pays
    expect closed.debts
        .filter(it => it.payee == :owner(id))
        .map(it => (it.reason, Money(it.amount)))
      == [(Reason.proceeds, gets), (Reason.refund, refund)].filter(it => it.1 != 0)
  }
}
