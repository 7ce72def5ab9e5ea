// What the gallery owes once an offer has closed.
import ./offer { Offer, Outcome }
import ./payment { Amount, Party }
import ./payouts
import ./terms { Money }

pub type Reason = proceeds | refund

pub data Debt { payee: Party, reason: Reason, amount: Amount, paid_at: Moment? = none }

// The proceeds come first, and then the refunds. A sale or a buyout has to have been paid in full.
pub fn debts(offer: Offer, outcome: Outcome) -> List<Debt> {
  proceeds_owed(offer, outcome) + refunds_owed(offer, outcome)
}

fn proceeds_owed(offer: Offer, outcome: Outcome) -> List<Debt> {
  (ids, stakes, parts) = (offer.stakes.keys(), offer.stakes.values(), payouts.proceeds(offer))
  var owed = List<Debt>()
  for i, id in ids {
    if outcome == :sold or (outcome == :bought_out and stakes[i].is_seller()) {
      add(edit owed, :owner(id), :proceeds, parts[i])
    }
  }

  owed
}

// Each payer gets back whatever they paid that the outcome doesn't charge them.
fn refunds_owed(offer: Offer, outcome: Outcome) -> List<Debt> {
  (ids, costs) = (offer.stakes.keys(), payouts.costs(offer).by_owner)
  var owed = List<Debt>()
  for i, id in ids {
    cost: Money = if outcome == :bought_out { costs[i] } else { 0 }
    add(edit owed, :owner(id), :refund, offer.payments.paid_by(:owner(id)) - cost)
  }

  price: Money = if outcome == :sold { offer.terms.price } else { 0 }
  add(edit owed, :buyer, :refund, offer.payments.paid_by(:buyer) - price)
  owed
}

fn add(edit owed: List<Debt>, payee: Party, reason: Reason, amount: Money) {
  require amount >= 0

  if amount > 0 { owed.push(Debt { payee, reason, amount }) }
}
