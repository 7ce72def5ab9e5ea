// An offer: its terms, how far it has got, and where every owner stands.
import locale
import widgets/relative_time { RelativeTime }
import ../../src/reports { Report, Tally }
import ./bars { CoverBar, VoteBar }
import ./words

pub view OfferHeading(offer: Report) {
  live terms = offer.terms

  <header class="offer-heading">
    <hgroup>
      <h2>"Offer from {@terms.buyer}"</h2>
      <p>"Entered on {locale.moment_date(offer.entered_at)}"</p>
    </hgroup>
    <p class="price">
      <strong>{words.money(@terms.price, @terms.currency)}</strong>
      <span>"{words.share_price(offer.tally.total, @terms)} a share"</span>
    </p>
  </header>
  if not @terms.remarks.is_blank() { <p class="remarks">{@terms.remarks}</p> }
}

pub view Steps(offer: Report) {
  live stage = offer.stage
  live standing = offer.payments.standing
  live is_paying = @standing.has_more_to_collect()

  <ol class="steps">
    <Step name="Vote" is_current={@stage == :voting} ends={offer.terms.voting_ends}>
      if @stage == :voting { "Until {words.deadline(offer.terms.voting_ends)}" } else { "Ended" }
    </Step>
    <Step name="Buyout" is_current={@stage == :buyout} ends={offer.buyout.ends}>
      match @stage {
        :voting | :buyout => "Until {words.deadline(offer.buyout.ends)}"
        :decided(_) if has_buyout(offer) => "Ended"
        :decided(_) => "Not needed"
      }
    </Step>
    <Step name="Payment" is_current={@is_paying}>
      match (@standing, offer.payments.call) {
        (:not_due, _) if @stage is :decided(_) => "Not needed"
        (:not_due, _) => "If there's a sale or a buyout"
        (_, none) => "To be called for"
        (:paid, _) => "Paid in full"
        (:overdue, some(call)) => "Overdue since {words.deadline(call.deadline)}"
        (_, some(call)) => "Until {words.deadline(call.deadline)}"
      }
    </Step>
    <Step name="Outcome" is_current={@stage is :decided(_) and not @is_paying}>
      "To be recorded"
    </Step>
  </ol>
}

view Step(name: Str, is_current: Bool, ends: Moment? = none, children: view()) {
  <li aria-current={if is_current { "step" }}>
    <div>
      <b>{name}</b>
      if is_current and ends is some(deadline) { " ends " <RelativeTime at={deadline}/> }
    </div>
    <span>children()</span>
  </li>
}

pub view VoteCount(offer: Report) {
  <div class="count">
    <p class="headline">{vote_headline(offer.tally, is_voting: offer.stage == :voting)}</p>
    <VoteBar offer={offer}/>
  </div>
}

fn vote_headline(tally: Tally, is_voting: Bool) -> Text {
  counted: Text = "{tally.selling.with_commas()} of {words.shares(tally.total)}"
  needed = tally.majority.with_commas()
  if is_voting {
    "{counted} for selling so far. A sale needs {needed}."
  } else {
    "{counted} voted to sell. A sale needed {needed}."
  }
}

pub view CoverCount(offer: Report) {
  <div class="count">
    <p class="headline">{cover_headline(offer)}</p>
    <CoverBar offer={offer}/>
  </div>
}

fn cover_headline(offer: Report) -> Text {
  (buyout, selling) = (offer.buyout, words.shares(offer.tally.selling))
  if buyout.uncovered == 0 {
    return "The keepers covered {selling}, for {words.money(buyout.owed, offer.terms.currency)}."
  }

  counted: Text = "{buyout.uncovered.with_commas()} of {selling} on sale"
  if offer.stage != :buyout { return "{counted} went uncovered." }
  cost = words.money(buyout.still_to_raise, offer.terms.currency)
  "{counted} still uncovered. Stopping the sale takes {cost} more."
}

// Whether the keepers have, or had, a sale to stop.
pub fn has_buyout(offer: Report) -> Bool {
  offer.stage is :buyout | :decided(:sold | :bought_out | :fell_through)
    and offer.tally.selling < offer.tally.total
}
