// What the owners decided, in words, and what that means for the reader.
import ../../src/model/offer { Outcome }
import ../../src/reports { Line, Report }
import ./receipts { counts }
import ./words

pub view Verdict(offer: Report, outcome: Outcome, children: view()) {
  <div class="card stack move verdict {outcome.name}">
    <h3>{summary(offer, outcome)}</h3>
    if offer.lines.first_where(line => line.is_me) is some(me) {
      <p class="effect">
        {effect_on(me, offer, outcome)}
        if gets_all_back(me, offer, outcome) { " You get back what you paid." }
      </p>
    }
    children()
  </div>
}

fn summary(offer: Report, outcome: Outcome) -> Text {
  match outcome {
    :sold => "The artwork goes to {offer.terms.buyer}"
    :bought_out => "The keepers have stopped the sale"
    :declined => "The owners have declined the offer"
    :withdrawn => "The offer was withdrawn before voting ended"
    :fell_through => "The sale fell through, since {offer.terms.buyer} didn't pay in full"
  }
}

fn effect_on(me: Line, offer: Report, outcome: Outcome) -> Text {
  (currency, held) = (offer.terms.currency, words.shares(me.shares))
  is_paid = outcome == :sold or (outcome == :bought_out and me.vote == :sell)
  if is_paid {
    lapse = if me.pledged > 0 { " Your pledge lapses, and you pay nothing." } else { "" }
    return "You get {words.money(me.proceeds, currency)} for your {held}.{lapse}"
  }

  if outcome != :bought_out or me.pledged == 0 { return "You keep your {held}, and pay nothing." }
  (cost, owned) = (words.money(me.cost, currency), (me.shares + me.pledged).with_commas())
  "You pay {cost} for {words.shares(me.pledged)}, which brings you to {owned}."
}

fn gets_all_back(me: Line, offer: Report, outcome: Outcome) -> Bool {
  (outcome != :bought_out or me.pledged == 0)
    and offer.payments.receipts.any(line => line.is_me and counts(line.receipt))
}
