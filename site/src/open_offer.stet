// An offer that's still open, with whatever this person can do about it.
import ../../src/reports { Line, Report }
import ./ballot { Ballot }
import ./closing { CloseButton }
import ./offer_panel { CoverCount, OfferHeading, Steps, VoteCount, has_buyout }
import ./payments_panel { PaymentsPanel }
import ./pledge_form { PledgeCard }
import ./stakes_table { StakesTable }
import ./verdict { Verdict }
import ./viewer { Viewer }
import ./words

pub view OpenOffer(offer: Report, viewer: Viewer) {
  live me = offer.lines.first_where(line => line.is_me)
  live has_payments = offer.payments.standing != :not_due or not offer.payments.calls.is_empty()

  <section class="offer">
    <OfferHeading offer={offer}/>
    <Steps offer={offer}/>
    if offer.stage is :decided(outcome) {
      <Verdict offer={offer} outcome={outcome}>
        if offer.payments.standing.has_more_to_collect() {
          <p class="muted">
            "That isn't final, and can't be recorded, until it's been paid for in full."
          </p>
        } else if viewer.is_director {
          <CloseButton offer={offer} outcome={outcome}/>
        } else {
          <p class="muted">"The director will now record this."</p>
        }
      </Verdict>
    }
    // What the offer is waiting for comes first. That's usually the payments, if it has any. But
    // once a default has reopened the buyout it's the pledges, and the payments go below those.
    if @has_payments and offer.stage != :buyout {
      <PaymentsPanel offer={offer} viewer={viewer}/>
    }
    if has_buyout(offer) { <CoverCount offer={offer}/> }
    if offer.stage == :buyout {
      if @me is some(me) { <YourPartInBuyout offer={offer} me={me}/> }
      if @has_payments { <PaymentsPanel offer={offer} viewer={viewer}/> }
    }
    <VoteCount offer={offer}/>
    if offer.stage == :voting and @me is some(me) { <Ballot offer={offer} me={me}/> }
    <StakesTable offer={offer}/>
    if viewer.is_director and offer.stage == :voting {
      if offer.tally.selling < offer.tally.majority {
        <CloseButton offer={offer} outcome={:withdrawn}/>
      } else {
        <p class="muted">
          "You can't withdraw the offer while more than half the shares stand voted to sell."
        </p>
      }
    }
    if viewer.is_director and offer.stage == :buyout {
      <p class="muted">
        "You can call for payment once every share is covered, every keeper has passed, or the time is up."
      </p>
    }
  </section>
}

view YourPartInBuyout(offer: Report, me: Line) {
  if me.has_defaulted {
    <div class="card stack move">
      <h3>"You defaulted on your pledge"</h3>
      <p>
        "You can't pledge again in this offer. Anything that you paid is refunded once it has closed."
      </p>
    </div>
  } else if me.vote == :sell {
    <div class="card stack move">
      <h3>
        "You'll get {words.money(me.proceeds, offer.terms.currency)} for your {words.shares(me.shares)}"
      </h3>
      <p>
        "That's the same whether the buyer pays it or the keepers do. There's nothing more to do."
      </p>
    </div>
  } else {
    <PledgeCard offer={offer} me={me}/>
  }
}
