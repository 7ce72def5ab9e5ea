// What the director records once a sale or a buyout has been decided.
part of offer

// A receipt is voided or restored by its place in the offer's list.
pub type PaymentStep =
  | call(deadline: Moment)
  | receive(Party, Amount)
  | void(index: Int)
  | restore(index: Int)

pub fn Offer.call_for_payment(edit self, deadline: Moment, now: Moment) {
  claim succeeds
    == (dues.standing(old self, now) == :to_call and now + 24h * 7 <= deadline <= now + 24h * 90)
  claim if succeeds { rules.is_call(old self, @payments, now) }

  if @payments.call is not none { fail calls.invalid("Payment has already been called for.") }
  if @stage(now) is not :decided(:sold | :bought_out) {
    fail calls.invalid("Payment can be called for only once a sale or a buyout has been decided.")
  }

  if deadline < now + shortest_call or deadline > now + longest_call {
    fail calls.invalid("Choose a deadline from 7 to 90 days away.", field: "deadline")
  }

  @payments.call = Call { at: now, deadline }
}

pub fn Offer.receive(edit self, payer: Party, amount: Amount, now: Moment) {
  claim succeeds
    == (old @payments.call is not none and amount.units <= rules.cents_unpaid(old self, payer))
  claim if succeeds { rules.is_receipt(old self, @payments, now) }
  claim if succeeds {
    @payments.receipts.last() == Receipt { payer, amount, at: now }
  }

  if @payments.call is none {
    fail calls.invalid("A receipt can be recorded only while a call for payment stands.")
  }

  left = dues.owed_by(self, payer)
  if left == 0 { fail calls.invalid("They owe nothing on this call.") }
  if amount > left {
    fail calls.invalid("That's more than they still owe.", field: "amount")
  }

  @payments.receipts.push(Receipt { payer, amount, at: now })
}

pub fn Offer.void_receipt(edit self, index: Int, now: Moment) {
  claim if succeeds { rules.is_void(old @payments, @payments, now) }

  receipt = @payments.receipts.get(index) else fail calls.invalid("There's no such receipt.")
  if receipt.voided_at is not none { fail calls.invalid("That receipt is already void.") }
  @payments.receipts[index] = Receipt { ..receipt, voided_at: now }
}

// This needs no call to stand. If it leaves its payer with more paid than they owe, that's
// refunded.
pub fn Offer.restore_receipt(edit self, index: Int, now: Moment) {
  // Whatever else has happened in the offer, a void can be undone if a call has charged that much.
  claim succeeds
    == ((old @payments.receipts).get(index) is some(void)
      and void.voided_at is not none
      and rules.has_been_charged(
        old self,
        void.payer,
        rules.cents_paid(old self, void.payer) + void.amount.units,
      ))
  claim if succeeds { rules.is_restoration(old @payments, @payments, now) }

  var receipt = @payments.receipts.get(index) else fail calls.invalid("There's no such receipt.")
  voided_at = receipt.voided_at.take() else fail calls.invalid("That receipt isn't void.")
  most = dues.most_charged(self, receipt.payer)
  if @payments.paid_by(receipt.payer) + receipt.amount > most {
    figure = @terms.currency.in_words(most)
    fail calls.invalid(
      "That would take their receipts above {figure}, the most that a call in this offer has charged them."
    )
  }

  receipt.undone_voids.push(UndoneVoid { voided_at, restored_at: now })
  @payments.receipts[index] = receipt
}

// Ends a buyout's call. Whoever hasn't paid in full is out, and the others may cover their shares.
pub fn Offer.drop_defaulters(edit self, now: Moment) {
  claim if dues.standing(old self, now) == :overdue and (old self).uncovered() == 0 {
    rules.is_default(old self, self, now)
  }

  claim @payments.step_count() == (old @payments).step_count() + 1
  claim @stakes.keys() == (old @stakes).keys() and @total() == (old self).total()

  call = @payments.call else panic("only a call that stands can be overdue")
  (ids, costs) = (@stakes.keys(), payouts.costs(self).by_owner)
  keeper_ids = ids.filter(id => dues.owed_by(self, :owner(id)) > 0)
  prove if dues.standing(self, now) == :overdue and @uncovered() == 0 {
    call.deadline <= now and not keeper_ids.is_empty()
  }

  for i, id in ids {
    invariant @stakes.keys() == ids and @total() == (old self).total()
    invariant every other, was in old @stakes {
      @stakes.get(other)
        == if ids[..i].has(other) { rules.after_default(was, keeper_ids.has(other)) } else { was }
    }

    stake = @stakes.get(id) else panic("that's one of its keys")
    @stakes[id] = if keeper_ids.has(id) {
      Stake { ..stake, has_passed: false, pledged: 0, least_pledge: 0, has_defaulted: true }
    } else {
      Stake { ..stake, has_passed: false, least_pledge: stake.pledged }
    }
  }

  @payments.call = none
  @payments.defaults.push(Default { call, at: now, keeper_ids, costs })
}
