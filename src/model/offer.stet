// An offer, and the owners' answers to it. They vote, and if most shares are for selling, the
// keepers may pledge to take over the sellers' shares.
import calls
import server/store
import ../../share/limits { longest_call, max_owners, shortest_call, shortest_reopening }
import ./dues
import ./payment { Amount, Call, Default, Party, Payments, Receipt, UndoneVoid }
import ./payouts
import ./rules
import ./shares { Holdings, Pledge, Shares }
import ./terms { Terms }

pub type Vote = sell | keep
pub type Outcome = sold | bought_out | declined | withdrawn | fell_through

// An offer that's decided waits for the director to record its outcome.
pub type Stage = voting | buyout | decided(Outcome)

// One owner's part in an offer. Whoever hasn't voted to sell is a keeper. `least_pledge` is what
// they had pledged when another keeper last defaulted.
pub data Stake {
  shares: Shares,
  vote: Vote? = none,
  pledged: Pledge = 0,
  has_passed: Bool = false,
  least_pledge: Pledge = 0,
  has_defaulted: Bool = false,
} where vote != :sell or pledged == 0

pub fn Stake.is_seller(self) -> Bool { @vote == :sell }

// Whether a buyout waits for this owner.
pub fn Stake.may_yet_pledge(self) -> Bool { not (@is_seller() or @has_passed or @has_defaulted) }

pub fn shares_offered(stake: Stake) -> Int {
  if stake.vote == :sell { stake.shares } else { 0 }
}

// `stakes` has every owner, by their account's id.
pub type Offer {
  pub readonly terms: Terms,
  pub readonly entered_at: Moment,
  pub readonly stakes: Map<Text, Stake>,
  pub readonly payments: Payments = Payments {},
} where stakes.size <= max_owners
  // The keepers never take more shares than the sellers have. All code that makes or changes an
  // offer has to prove this, and it's tested as one is read from the disk.
  claim @stakes.values().sum(it => it.pledged)
    <= @stakes.values().sum(it => if it.vote == :sell { it.shares } else { 0 })
  // So every receipt has someone to be refunded to.
  claim every receipt in @payments.receipts { receipt.payer is not :owner(id) or @stakes.has(id) }

pub Offer is store.Row

pub fn Offer.new(terms: Terms, holdings: Holdings, now: Moment) -> Offer {
  require holdings.size <= max_owners
  claim result.terms == terms and result.stakes.size == holdings.size
  claim every id, shares in holdings { result.stakes.get(id) == Stake { shares } }

  var stakes = Map<Text, Stake>()
  for id, count in holdings { stakes[id] = Stake { shares: count } }
  Offer { terms, entered_at: now, stakes }
}

// ## Where it stands

pub fn Offer.total(self) -> Int { @stakes.values().sum(it => it.shares) }
pub fn Offer.selling(self) -> Int { @stakes.values().sum(shares_offered) }
pub fn Offer.covered(self) -> Int { @stakes.values().sum(it => it.pledged) }
pub fn Offer.uncovered(self) -> Int { @selling() - @covered() }

// The fewest shares that are more than half.
pub fn Offer.majority(self) -> Int { @total() / 2 + 1 }

// The buyout's deadline, which a default may have put off.
pub fn Offer.pledging_ends(self) -> Moment {
  claim result >= @terms.pledging_ends
  claim match @payments.defaults.last() {
    none => result == @terms.pledging_ends
    some(last) => result >= last.at + 24h * 7
      and (result == last.at + 24h * 7 or result == @terms.pledging_ends)
  }

  last = @payments.defaults.last() else return @terms.pledging_ends
  max(@terms.pledging_ends, last.at + shortest_reopening)
}

pub fn Offer.stage(self, now: Moment) -> Stage {
  spec sellers = @stakes.values().sum(it => if it.vote == :sell { it.shares } else { 0 })
  spec others = @stakes.values().sum(it => it.shares) - sellers
  spec pledges = @stakes.values().sum(it => it.pledged)

  // Nobody loses an artwork to half the shares or fewer, or after covering every seller.
  claim if result == :decided(:sold) { sellers > others and pledges < sellers }

  // Once the vote is over, nothing but a full buyout takes a sale from the majority.
  claim if sellers > others and pledges < sellers {
    result == :voting or result == :buyout or result == :decided(:sold)
  }

  // A full buyout always stops the sale, and nobody's shares are taken over by anything less.
  claim (result == :decided(:bought_out)) == (sellers > others and pledges == sellers)

  // The keepers are asked to pledge only if most shares are for selling, and there's still time.
  claim if result == :buyout {
    sellers > others and pledges < sellers and now < @pledging_ends()
  }

  // And they get all of that time, unless they've all passed or defaulted. A sale is only called
  // for after that.
  claim if result == :decided(:sold) and now < @pledging_ends() and @payments.call is none {
    every _, it in @stakes { it.vote == :sell or it.has_passed or it.has_defaulted }
  }

  claim if result == :buyout {
    any _, it in @stakes {
      it.vote != :sell and not it.has_passed and not it.has_defaulted
    }
  }

  // Half the shares or fewer end the offer with the vote.
  claim if result != :voting { (result == :decided(:declined)) == (sellers <= others) }
  claim result is not :decided(:withdrawn | :fell_through)

  // Nobody can change their vote under a keeper who has answered.
  claim if result == :voting {
    every _, it in @stakes { it.pledged == 0 and not it.has_passed }
  }

  // Nobody's vote is cut short, and no offer drags on past its deadlines.
  claim if now < @terms.voting_ends
      and not @payments.have_begun()
      and every _, it in @stakes { it.pledged == 0 and not it.has_passed } {
    (result == :voting) == any _, it in @stakes { it.vote is none }
  }

  claim if now >= @terms.voting_ends { result != :voting }
  claim if now >= @terms.voting_ends and now >= @pledging_ends() { result is :decided(_) }

  // A call holds the decision that it was made for, even if the server's clock is put back.
  claim if @payments.call is not none { result is :decided(_) }

  if @is_voting(now) { return :voting }
  if @selling() < @majority() { return :decided(:declined) }
  if @uncovered() == 0 { return :decided(:bought_out) }
  if @payments.call is not none { return :decided(:sold) }

  is_anyone_left = @stakes.any((_, stake) => stake.may_yet_pledge())
  if now < @pledging_ends() and is_anyone_left { :buyout } else { :decided(:sold) }
}

// Time can't undo a decision, and no owner may move once there is one.
pub proof fn decision_is_final(offer: Offer, now: Moment, later: Moment) {
  claim if offer.stage(now) is :decided(_) and later >= now {
    offer.stage(later) == offer.stage(now)
  }
}

// Once a keeper has answered or a call has been made, voting is over even if the server's clock is
// put back.
fn Offer.is_voting(self, now: Moment) -> Bool {
  now < @terms.voting_ends
    and not @payments.have_begun()
    and @stakes.any((_, stake) => stake.vote is none)
    and @covered() == 0
    and not @stakes.any((_, stake) => stake.has_passed)
}

// ## What an owner may do

pub type Move = vote(Vote) | pledge(Pledge) | set_passed(Bool)

pub fn Offer.cast_vote(edit self, owner_id: Str, vote: Vote, now: Moment) {
  claim succeeds == ((old @stakes).has(owner_id) and (old self).stage(now) == :voting)
  claim if succeeds { @stakes.get(owner_id)?.vote == vote }

  stake = @stake_of(owner_id)
  if @stage(now) != :voting { fail calls.invalid("Voting on this offer has ended.") }
  @stakes[owner_id] = Stake { ..stake, vote }
}

// Replaces the keeper's pledge, so 0 takes it back.
pub fn Offer.pledge(edit self, owner_id: Str, count: Pledge, now: Moment) {
  // The rules would all hold if every pledge were refused, so this says just when one is accepted.
  claim succeeds
    == ((old @stakes).get(owner_id) is some(own)
      and own.vote != :sell
      and not own.has_defaulted
      and count >= own.least_pledge
      and (old self).stage(now) == :buyout
      and (old self).covered() - own.pledged + count <= (old self).selling())
  claim if succeeds { @stakes.get(owner_id)?.pledged == count }

  // The keepers never take more shares than the sellers have.
  claim @stakes.values().sum(it => it.pledged)
    <= @stakes.values().sum(it => if it.vote == :sell { it.shares } else { 0 })

  // So too large a pledge is refused with a reason.
  claim never panics

  stake = @keeper_in_buyout(owner_id, now)
  if count < stake.least_pledge {
    least = stake.least_pledge.with_noun("share", "shares")
    fail calls.invalid("You had pledged for {least} at the default, and can't pledge for fewer.")
  }

  available = @uncovered() + stake.pledged
  if count > available {
    most = available.with_noun("share", "shares")
    fail calls.invalid("Only {most} can still be yours. Pledge that many or fewer.")
  }

  @stakes[owner_id] = Stake { ..stake, pledged: count, has_passed: false }
}

// A keeper who passes will pledge no more, but what they've pledged stands.
pub fn Offer.set_passed(edit self, owner_id: Str, has_passed: Bool, now: Moment) {
  claim succeeds
    == ((old @stakes).get(owner_id) is some(own)
      and own.vote != :sell
      and not own.has_defaulted
      and (old self).stage(now) == :buyout)
  claim if succeeds {
    @stakes.get(owner_id)?.has_passed == has_passed
      and @stakes.get(owner_id)?.pledged == (old @stakes).get(owner_id)?.pledged
  }

  stake = @keeper_in_buyout(owner_id, now)
  @stakes[owner_id] = Stake { ..stake, has_passed }
}

pub fn Offer.stake_of(self, owner_id: Str) -> Stake {
  @stakes.get(owner_id) else fail calls.forbidden("Only an owner of this artwork can do that.")
}

fn Offer.keeper_in_buyout(self, owner_id: Str, now: Moment) -> Stake {
  stake = @stake_of(owner_id)
  if why_no_pledges(@stage(now)) is some(reason) { fail calls.invalid(reason) }
  if stake.is_seller() {
    fail calls.forbidden("You voted to sell, so you can't join the buyout.")
  }

  if stake.has_defaulted {
    fail calls.forbidden("You defaulted on your pledge, so you can't rejoin this buyout.")
  }

  stake
}

table why_no_pledges(stage: Stage) -> Str? {
  :buyout               => none
  :voting               => "Pledging begins when voting has ended."
  :decided(:bought_out) => "Every share has now been covered, so the pledges are final."
  :decided(:sold)       => "The time for pledging is over."
  :decided(_)           => "There's no sale to stop, so there's nothing to pledge for."
}

// ## What the director records

// A receipt is voided or restored by its place in the offer's list.
pub type PaymentStep =
  | call(deadline: Moment)
  | receive(Party, Amount)
  | void(index: Int)
  | restore(index: Int)

pub fn Offer.call_for_payment(edit self, deadline: Moment, now: Moment) {
  claim succeeds
    == (dues.standing(old self, now) == :to_call and now + 24h * 7 <= deadline <= now + 24h * 90)
  claim if succeeds { rules.is_call(old self, @payments, now) }

  if @payments.call is not none { fail calls.invalid("Payment has already been called for.") }
  if @stage(now) is not :decided(:sold | :bought_out) {
    fail calls.invalid("Payment can be called for only once a sale or a buyout has been decided.")
  }

  if deadline < now + shortest_call or deadline > now + longest_call {
    fail calls.invalid("Choose a deadline from 7 to 90 days away.", field: "deadline")
  }

  @payments.call = Call { at: now, deadline }
}

pub fn Offer.receive(edit self, payer: Party, amount: Amount, now: Moment) {
  claim succeeds
    == (old @payments.call is not none and amount.units <= rules.cents_unpaid(old self, payer))
  claim if succeeds { rules.is_receipt(old self, @payments, now) }
  claim if succeeds {
    @payments.receipts.last() == Receipt { payer, amount, at: now }
  }

  if @payments.call is none {
    fail calls.invalid("A receipt can be recorded only while a call for payment stands.")
  }

  left = dues.owed_by(self, payer)
  if left == 0 { fail calls.invalid("They owe nothing on this call.") }
  if amount > left {
    fail calls.invalid("That's more than they still owe.", field: "amount")
  }

  @payments.receipts.push(Receipt { payer, amount, at: now })
}

pub fn Offer.void_receipt(edit self, index: Int, now: Moment) {
  claim if succeeds { rules.is_void(old @payments, @payments, now) }

  receipt = @payments.receipts.get(index) else fail calls.invalid("There's no such receipt.")
  if receipt.voided_at is not none { fail calls.invalid("That receipt is already void.") }
  @payments.receipts[index] = Receipt { ..receipt, voided_at: now }
}

// This needs no call to stand. If it leaves its payer with more paid than they owe, that's
// refunded.
pub fn Offer.restore_receipt(edit self, index: Int, now: Moment) {
  // Whatever else has happened in the offer, a void can be undone if a call has charged that much.
  claim succeeds
    == ((old @payments.receipts).get(index) is some(void)
      and void.voided_at is not none
      and rules.has_been_charged(
        old self,
        void.payer,
        rules.cents_paid(old self, void.payer) + void.amount.units,
      ))
  claim if succeeds { rules.is_restoration(old @payments, @payments, now) }

  var receipt = @payments.receipts.get(index) else fail calls.invalid("There's no such receipt.")
  voided_at = receipt.voided_at.take() else fail calls.invalid("That receipt isn't void.")
  most = dues.most_charged(self, receipt.payer)
  if @payments.paid_by(receipt.payer) + receipt.amount > most {
    figure = @terms.currency.in_words(most)
    fail calls.invalid(
      "That would take their receipts above {figure}, the most that a call in this offer has charged them."
    )
  }

  receipt.undone_voids.push(UndoneVoid { voided_at, restored_at: now })
  @payments.receipts[index] = receipt
}

// Ends a buyout's call. Whoever hasn't paid in full is out, and the others may cover their shares.
pub fn Offer.drop_defaulters(edit self, now: Moment) {
  claim if dues.standing(old self, now) == :overdue and (old self).uncovered() == 0 {
    rules.is_default(old self, self, now)
  }

  claim @payments.step_count() == (old @payments).step_count() + 1
  claim @stakes.keys() == (old @stakes).keys() and @total() == (old self).total()

  call = @payments.call else panic("only a call that stands can be overdue")
  (ids, costs) = (@stakes.keys(), payouts.costs(self).by_owner)
  keeper_ids = ids.filter(id => dues.owed_by(self, :owner(id)) > 0)
  prove if dues.standing(self, now) == :overdue and @uncovered() == 0 {
    call.deadline <= now and not keeper_ids.is_empty()
  }

  for i, id in ids {
    invariant @stakes.keys() == ids and @total() == (old self).total()
    invariant every other, was in old @stakes {
      @stakes.get(other)
        == if ids[..i].has(other) { rules.after_default(was, keeper_ids.has(other)) } else { was }
    }

    stake = @stakes.get(id) else panic("that's one of its keys")
    @stakes[id] = if keeper_ids.has(id) {
      Stake { ..stake, has_passed: false, pledged: 0, least_pledge: 0, has_defaulted: true }
    } else {
      Stake { ..stake, has_passed: false, least_pledge: stake.pledged }
    }
  }

  @payments.call = none
  @payments.defaults.push(Default { call, at: now, keeper_ids, costs })
}
