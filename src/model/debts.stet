// What the gallery owes once an offer has closed.
import ./offer { Offer, Outcome }
import ./payment { Amount, Party, Receipt }
import ./payouts
import ./rules
import ./terms { Money }

pub type Reason = proceeds | refund

pub data Debt { payee: Party, reason: Reason, amount: Amount, paid_at: Moment? = none }

spec fn cents_of(debt: Debt) -> Int { debt.amount.units }

// Proceeds are a seller's part of the price, and a refund is what its payer wasn't charged for.
spec fn is_rightly_owed(debt: Debt, offer: Offer, outcome: Outcome) -> Bool {
  debt.paid_at is none and match debt.reason {
    :proceeds => debt.payee is :owner(id)
      and offer.stakes.get(id) is some(own)
      and (outcome == :sold or (outcome == :bought_out and own.vote == :sell))
      and payouts.rounding(debt.amount, offer.terms.price, own.shares, offer.total())
        < offer.total()
    :refund if outcome is :sold | :bought_out =>
      debt.amount.units == -rules.cents_unpaid(offer, debt.payee)
    :refund => debt.amount.units == cents_from(offer.payments.receipts, debt.payee)
  }
}

// The proceeds come first, and then the refunds. A sale or a buyout has to have been paid in full.
pub fn debts(offer: Offer, outcome: Outcome) -> List<Debt> {
  proved require outcome != :bought_out or (offer.selling() > 0 and offer.uncovered() == 0)
  proved require outcome != :sold or offer.uncovered() > 0

  // Every cent that came in goes out again.
  claim result.sum(cents_of) == offer.payments.receipts.sum(it => it.cents())
  claim every debt in result { is_rightly_owed(debt, offer, outcome) }

  // Whoever gives up their shares is owed all of the money for them, and it has come in.
  claim if outcome == :sold {
    offer.payments.receipts.sum(it => it.cents()) >= offer.terms.price.units
  }

  claim if outcome == :bought_out {
    offer.payments.receipts.sum(it => it.cents()) >= payouts.owed_to_sellers(offer).units
  }

  proceeds_owed(offer, outcome) + refunds_owed(offer, outcome)
}

fn proceeds_owed(offer: Offer, outcome: Outcome) -> List<Debt> {
  claim if outcome == :sold { result.sum(cents_of) == offer.terms.price.units }
  claim if outcome == :bought_out and payouts.owed_to_sellers(offer) returns owed {
    result.sum(cents_of) == owed.units
  }

  claim outcome is :sold | :bought_out or result.is_empty()
  claim every debt in result { is_rightly_owed(debt, offer, outcome) }

  (ids, stakes, parts) = (offer.stakes.keys(), offer.stakes.values(), payouts.proceeds(offer))
  var owed = List<Debt>()
  for i, id in ids {
    invariant owed.sum(cents_of) == match outcome {
      :sold => parts[..i].sum(it => it.units)
      :bought_out => range_list(0, i).sum(j => {
        if offer.stakes.values()[j].vote == :sell { payouts.proceeds(offer)[j].units } else { 0 }
      })
      else => 0
    }

    if outcome == :sold or (outcome == :bought_out and stakes[i].is_seller()) {
      add(edit owed, :owner(id), :proceeds, parts[i])
    }
  }

  owed
}

// Each payer gets back whatever they paid that the outcome doesn't charge them.
fn refunds_owed(offer: Offer, outcome: Outcome) -> List<Debt> {
  claim offer.payments.receipts.sum(it => it.cents()) - result.sum(cents_of) == match outcome {
    :sold => offer.terms.price.units
    :bought_out => payouts.costs(offer).by_owner.sum(it => it.units)
    else => 0
  }

  claim if (outcome != :sold or offer.uncovered() > 0)
      and (outcome != :bought_out or offer.uncovered() == 0) {
    every debt in result { is_rightly_owed(debt, offer, outcome) }
  }

  (ids, costs) = (offer.stakes.keys(), payouts.costs(offer).by_owner)
  var owed = List<Debt>()
  for i, id in ids {
    invariant owed.sum(cents_of)
        + (if outcome == :bought_out { costs[..i].sum(it => it.units) } else { 0 })
      == cents_from_each(offer.payments.receipts, ids[..i])

    cost: Money = if outcome == :bought_out { costs[i] } else { 0 }
    add(edit owed, :owner(id), :refund, offer.payments.paid_by(:owner(id)) - cost)
  }

  proof receipts_add_up(offer.payments.receipts, ids)
  price: Money = if outcome == :sold { offer.terms.price } else { 0 }
  add(edit owed, :buyer, :refund, offer.payments.paid_by(:buyer) - price)
  owed
}

fn add(edit owed: List<Debt>, payee: Party, reason: Reason, amount: Money) {
  require amount >= 0

  if amount > 0 { owed.push(Debt { payee, reason, amount }) }
}

spec fn cents_from(receipts: [Receipt], payer: Party) -> Int {
  receipts.sum(it => if it.payer == payer { it.cents() } else { 0 })
}

spec fn cents_from_each(receipts: [Receipt], ids: [Text]) -> Int {
  ids.sum(id => cents_from(receipts, :owner(id)))
}

// Adding up the receipts payer by payer counts each of them once.
proof fn receipts_add_up(receipts: [Receipt], ids: [Text]) {
  require every i in 0..ids.size {
    every j in 0..i { ids[i] != ids[j] }
  }

  claim cents_from_each(receipts, ids)
    == receipts.sum(it => if it.payer is :owner(id) and ids.has(id) { it.cents() } else { 0 })

  if ids.size > 0 { receipts_add_up(receipts, ids[..ids.size - 1]) }
}
