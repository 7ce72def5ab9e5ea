// An offer that's still open, with whatever this person can do about it.
import ../../src/reports { Report }
import ./ballot { Ballot }
import ./offer_panel { OfferHeading, Steps, VoteCount }
import ./stakes_table { StakesTable }

pub view OpenOffer(offer: Report) {
  live me = offer.lines.first_where(line => line.is_me)

  <section class="offer">
    <OfferHeading offer={offer}/>
    <Steps offer={offer}/>
    <VoteCount offer={offer}/>
    if @me is some(me) and offer.stage == :voting { <Ballot offer={offer} me={me}/> }
    <StakesTable offer={offer}/>
  </section>
}
