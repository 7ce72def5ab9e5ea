// An artwork, who owns it, and how offers change that.
import calls
import server/store
import ../../share/limits { max_owners, max_shares }
import ../../share/standing { Standing }
import ./artwork_v1 { ArtworkV1 }
import ./debts
import ./debts { Debt }
import ./dues
import ./offer { Move, Offer, Outcome, PaymentStep, Stake, shares_offered }
import ./payment { Call, Receipt }
import ./rules
import ./shares { Holdings, Shares }
import ./terms { Terms }

// A form shows the message that follows each `where`.
pub type Title = Text
  where not it.is_blank() and it.char_count() <= 120, "Enter a title of up to 120 characters."

pub type Artist = Text
  where not it.is_blank() and it.char_count() <= 120, "Enter a name of up to 120 characters."

pub type Caption = Text where it.char_count() <= 120, "Keep this to 120 characters."

// What a museum would print beside the work. The year is text, since it may be "c. 1910".
pub data Label { title: Title, artist: Artist, year: Caption = "", medium: Caption = "" }

// `label` is the artwork's when the offer was entered, since it can't be edited until that's
// closed. One that was closed before payments were tracked has no `debts`.
pub data ClosedOffer {
  offer: Offer,
  label: Label,
  outcome: Outcome,
  closed_at: Moment,
  debts: List<Debt> = [],
}

pub data Transfer { from_id: Text, to_id: Text, shares: Shares, at: Moment }

// A sold artwork keeps the holdings that it had at the sale.
pub data Artwork {
  label: Label,
  added_at: Moment,
  holdings: Holdings,
  offer: Offer? = none,
  closed_offers: List<ClosedOffer> = [],
  transfers: List<Transfer> = [],
}
  where holdings.size <= max_owners
    and holdings.values().sum() <= max_shares
    and (offer is not some(open) or open.total() == holdings.values().sum())

pub Artwork is store.Row {
  version = 2

  // Its closed offers keep the label that they were last shown with.
  fn upgrade(take was: ArtworkV1) -> Artwork {
    Artwork {
      label: was.label,
      added_at: was.added_at,
      holdings: was.holdings,
      offer: was.offer,
      closed_offers: was.closed_offers.map(it => {
        ClosedOffer {
          offer: it.offer,
          label: was.label,
          outcome: it.outcome,
          closed_at: it.closed_at,
        }
      }),
      transfers: was.transfers,
    }
  }
}

pub fn Artwork.total_shares(self) -> Int { @holdings.values().sum() }

pub fn Artwork.is_sold(self) -> Bool { @closed_offers.last()?.outcome == :sold }

pub fn Artwork.has_had_offer(self) -> Bool { @offer is not none or not @closed_offers.is_empty() }

// Everyone who has shares, or had them when an offer was made.
pub fn Artwork.people(self) -> Set<Text> {
  Set.of(@holdings.keys() + @closed_offers.flat_map(closed => closed.offer.stakes.keys()))
}

// An artwork's offers are numbered from 1, so this is the open one's number, or the next one's.
pub fn Artwork.offer_number(self) -> Int { @closed_offers.size + 1 }

pub fn Artwork.relabel(edit self, take label: Label) {
  claim succeeds == (old @offer is none)
  claim every user_id: Text {
    every now: Moment { rules.all_hold(old self, self, user_id, now) }
  }

  if @offer is not none {
    fail calls.invalid("The label can't be edited until the offer's outcome has been recorded.")
  }

  @label = label
}

pub fn Artwork.transfer(edit self, transfer: Transfer) {
  claim if succeeds {
    every user_id: Text { rules.all_hold(old self, self, user_id, transfer.at) }
  }

  claim if succeeds { @transfers == old @transfers + [transfer] }

  if @is_sold() { fail calls.invalid("This artwork has been sold.") }
  if @offer is not none {
    fail calls.invalid("Shares can't change hands while an offer is open.")
  }

  @holdings = holdings_after_transfer(copy @holdings, transfer)
  @transfers.push(transfer)
}

fn holdings_after_transfer(take holdings: Holdings, transfer: Transfer) -> Holdings {
  Transfer { from_id, to_id, shares, .. } = transfer
  if from_id == to_id {
    fail calls.invalid("Choose two different people.", field: "to_id")
  }

  held = holdings.get(from_id) else 0
  if shares > held {
    fail calls.invalid("They have only {held.with_noun("share", "shares")}.", field: "count")
  }

  // The others stay in their order, which decides who gets an odd cent.
  if shares == held {
    holdings.retain((id, _) => id != from_id)
  } else {
    holdings[from_id] = held - shares
  }

  holdings[to_id] = (holdings.get(to_id) else 0) + shares
  if holdings.size > max_owners {
    fail calls.invalid("An artwork can have up to {max_owners} owners.")
  }

  holdings
}

pub fn Artwork.enter_offer(edit self, terms: Terms, now: Moment) {
  claim if succeeds {
    every user_id: Text { rules.all_hold(old self, self, user_id, now) }
  }

  if @is_sold() { fail calls.invalid("This artwork has been sold.") }
  if @offer is not none {
    fail calls.invalid("Another offer on this artwork is still open.")
  }

  terms.check_deadlines(now)
  @offer = Offer(terms, @holdings, now)
}

// Fails unless that's the offer that is open, since a screen may still show an earlier one.
pub fn Artwork.open_offer(self, number: Int) -> Offer {
  if @offer is some(open) and number == @offer_number() { return open }
  fail calls.invalid("That offer has been closed.")
}

pub fn Artwork.answer(edit self, number: Int, owner_id: Str, move: Move, now: Moment) {
  claim if succeeds { rules.all_hold(old self, self, owner_id, now) }
  claim if succeeds { rules.is_open_to_owners(old self, self) }

  var offer = @open_offer(number)
  match move {
    :vote(vote) => offer.cast_vote(owner_id, vote, now)
    :pledge(count) => offer.pledge(owner_id, count, now)
    :set_passed(has_passed) => offer.set_passed(owner_id, has_passed, now)
  }

  @offer = offer
  prove rules.changes_own_answer(old self, self, owner_id, now)
  prove rules.keeps_order(old self, self)
}

pub fn Artwork.record_payment(edit self, number: Int, step: PaymentStep, now: Moment) {
  claim if succeeds {
    every user_id: Text { rules.all_hold(old self, self, user_id, now) }
  }

  claim if succeeds {
    @offer is some(after) and match step {
      :call(deadline) => after.payments.call == Call { at: now, deadline }
      :receive(payer, amount) => after.payments.receipts.last()
        == Receipt { payer, amount, at: now }
      :void(index) => after.payments.receipts.get(index)?.voided_at == now
      :restore(index) => after.payments.receipts.get(index) is some(receipt)
        and receipt.voided_at is none
        and receipt.undone_voids.last()?.restored_at == now
    }
  }

  // No step leaves an earlier screen looking up to date.
  claim if succeeds {
    old @offer is some(before)
      and @offer is some(after)
      and after.payments.step_count() == before.payments.step_count() + 1
  }

  var offer = @open_offer(number)
  match step {
    :call(deadline) => offer.call_for_payment(deadline, now)
    :receive(payer, amount) => offer.receive(payer, amount, now)
    :void(index) => offer.void_receipt(index, now)
    :restore(index) => offer.restore_receipt(index, now)
  }

  @offer = offer
  prove if rules.stays_within_charges(old self, self) returns holds { holds }
}

// Records the outcome that the owners decided, or withdraws an offer that they're still voting on.
pub fn Artwork.close_offer(edit self, number: Int, outcome: Outcome, now: Moment) {
  claim if succeeds {
    every user_id: Text { rules.all_hold(old self, self, user_id, now) }
  }

  // The director can always record what the owners decided, once it's been paid for.
  claim if old @offer is some(open)
      and open.stage(now) == :decided(outcome)
      and dues.standing(open, now) is :not_due | :paid
      and number == (old self).offer_number() {
    succeeds
  }

  // Owners who have more than half the shares, and stand voted to sell, always get their price.
  claim if succeeds and old @offer is some(open) and 2 * open.selling() > open.total() {
    outcome == :sold or outcome == :bought_out
  }

  // Until they do, a mistake can be undone.
  claim if old @offer is some(open)
      and open.stage(now) == :voting
      and 2 * open.selling() <= open.total()
      and number == (old self).offer_number() {
    succeeds == (outcome == :withdrawn)
  }

  offer = @open_offer(number)
  check_outcome(offer, outcome, now)
  if dues.standing(offer, now).has_more_to_collect() {
    fail calls.invalid("That can't be recorded until it's been called for and paid in full.")
  }

  @add_to_history(offer, outcome, now)

  // The rules are too much to prove all at once.
  prove rules.keeps_total(old self, self)
  prove rules.keeps_history(old self, self, now)
  prove rules.closes_rightly(old self, self, now)
  prove rules.closes_paid(old self, self)
  prove rules.keeps_order(old self, self)
}

// Ends the call that stands. If it's the buyer who hasn't paid, that closes the offer.
pub fn Artwork.declare_default(edit self, number: Int, now: Moment) {
  claim if succeeds {
    every user_id: Text { rules.all_hold(old self, self, user_id, now) }
  }

  // An offer never has to wait for good on someone who doesn't pay.
  claim succeeds
    == (old @offer is some(open)
      and number == (old self).offer_number()
      and dues.standing(open, now) == :overdue)
  claim if succeeds and old @offer is some(before) and @offer is some(after) {
    after.payments.step_count() == before.payments.step_count() + 1
  }

  var offer = @open_offer(number)
  if why_no_default(dues.standing(offer, now)) is some(reason) { fail calls.invalid(reason) }
  if offer.is_buyer_paying() {
    prove rules.cents_unpaid(offer, :buyer) > 0
    @add_to_history(offer, :fell_through, now)
    prove @offer is none
    prove rules.closes_rightly(old self, self, now)
    prove rules.keeps_history(old self, self, now)
    prove rules.keeps_order(old self, self)
  } else {
    spec before = offer
    offer.drop_defaulters(now)
    prove rules.is_default(before, offer, now)
    @offer = offer
    prove if rules.defaults_rightly(old self, self, now) returns holds { holds }
  }
}

table why_no_default(standing: Standing) -> Str? {
  :overdue             => none
  :awaited             => "Nobody can be put in default before the call's deadline."
  :paid                => "The call has been paid in full, so nobody is in default."
  :not_due or :to_call => "No call for payment stands, so nobody is in default."
}

fn Artwork.add_to_history(edit self, offer: Offer, outcome: Outcome, now: Moment) {
  proved require outcome != :bought_out or (offer.selling() > 0 and offer.uncovered() == 0)
  proved require outcome != :sold or offer.uncovered() > 0
  claim rules.balances(old self, self)

  @offer = none
  if outcome == :bought_out { @holdings = holdings_after_buyout(offer) }
  @closed_offers.push(ClosedOffer {
    offer,
    label: @label,
    outcome,
    closed_at: now,
    debts: debts.debts(offer, outcome),
  })
}

fn check_outcome(offer: Offer, outcome: Outcome, now: Moment) {
  reason = match (offer.stage(now), outcome) {
    (:voting, :withdrawn) if offer.selling() < offer.majority() => return
    (:voting, :withdrawn) =>
      "More than half the shares stand voted to sell, so the offer can't be withdrawn."
    (_, :withdrawn) => "Voting has ended, so the offer can't be withdrawn."
    (:voting, _) => "The owners are still voting."
    (:buyout, _) => "The keepers still have time to pledge."
    (:decided(decided), _) if decided == outcome => return
    (:decided(_), _) => "That isn't what the owners decided."
  }

  fail calls.invalid(reason)
}

// Marks a closed offer's debt as paid, whatever has since happened to the artwork.
pub fn Artwork.pay_out(edit self, number: Int, index: Int, now: Moment) {
  claim if succeeds {
    every user_id: Text { rules.all_hold(old self, self, user_id, now) }
  }

  // Whatever is owed can always be paid, and just once.
  claim succeeds
    == ((old @closed_offers).get(number - 1)?.debts.get(index) is some(owed)
      and owed.paid_at is none)

  missing = calls.invalid("The gallery owes no such amount.")
  if number < 1 or number > @closed_offers.size { fail missing }
  debt = @closed_offers[number - 1].debts.get(index) else fail missing
  if debt.paid_at is not none { fail calls.invalid("That has already been marked as paid.") }
  @closed_offers[number - 1].debts[index] = Debt { ..debt, paid_at: now }
}

spec fn shares_after_buyout(stake: Stake) -> Int {
  stake.shares + stake.pledged - shares_offered(stake)
}

fn holdings_after_buyout(offer: Offer) -> Holdings {
  claim result.values().sum() == offer.total() - offer.uncovered()
  claim every id, stake in offer.stakes {
    result.get(id) == if stake.is_seller() { none } else { some(stake.shares + stake.pledged) }
  }

  var holdings = Map<Text, Shares>()
  for id, stake in offer.stakes {
    invariant holdings.values().sum()
        + _rest.entry_list().sum((MapEntry { key: _, value: left }) => shares_after_buyout(left))
      == offer.stakes.values().sum(shares_after_buyout)
    invariant every done, _ in holdings { not _rest.has(done) }

    if not stake.is_seller() { holdings[id] = stake.shares + stake.pledged }
  }

  holdings
}
