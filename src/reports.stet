// An offer as the page shows it, with everyone's name and every figure worked out.
import fields
import ./account
import ./model/offer { Offer, Stage, Stake, Vote }
import ./model/payouts
import ./model/terms { Money, Terms }
import ./state { State }

// `proceeds` is the owner's part of the price, and `cost` is what their pledge comes to.
pub data Line {
  key id: Text,
  name: Text,
  is_me: Bool,
  shares: Int,
  vote: Vote?,
  pledged: Int,
  has_passed: Bool,
  proceeds: Money,
  cost: Money,
}

pub Line is fields.Fields

// These count shares. `majority` is the fewest that can sell the artwork.
pub data Tally { total: Int, majority: Int, selling: Int, keeping: Int, unvoted: Int }

pub data Buyout { covered: Int, uncovered: Int, owed: Money, still_to_raise: Money }

pub data Report {
  artwork_id: Text,
  number: Int,
  terms: Terms,
  entered_at: Moment,
  stage: Stage,
  tally: Tally,
  buyout: Buyout,
  lines: List<Line>,
}

pub fn report(
  db: State,
  reader_id: Str,
  artwork_id: Str,
  number: Int,
  offer: Offer,
  stage: Stage,
) -> Report {
  Report {
    artwork_id,
    number,
    terms: offer.terms,
    entered_at: offer.entered_at,
    stage,
    tally: tally(offer),
    buyout: Buyout {
      covered: offer.covered(),
      uncovered: offer.uncovered(),
      owed: payouts.owed_to_sellers(offer),
      still_to_raise: payouts.costs(offer).uncovered,
    },
    lines: lines(db, reader_id, offer),
  }
}

pub fn tally(offer: Offer) -> Tally {
  unvoted = offer.stakes.values().filter(it => it.vote is none).sum(it => it.shares)
  Tally {
    total: offer.total(),
    majority: offer.majority(),
    selling: offer.selling(),
    keeping: offer.total() - offer.selling() - unvoted,
    unvoted,
  }
}

// The largest holding comes first.
pub fn lines(db: State, reader_id: Str, offer: Offer) -> List<Line> {
  (proceeds, costs) = (payouts.proceeds(offer), payouts.costs(offer).by_owner)
  var found = List<Line>()
  for i, id in offer.stakes.keys() {
    Stake { shares, vote, pledged, has_passed } = offer.stake_of(id)
    found.push(Line {
      id,
      name: account.name_of(db, id),
      is_me: id == reader_id,
      shares,
      vote,
      pledged,
      has_passed,
      proceeds: proceeds[i],
      cost: costs[i],
    })
  }

  found.sorted_by(line => -line.shares)
}
