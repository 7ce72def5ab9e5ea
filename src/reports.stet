// An offer as the page shows it, with everyone's name and every figure worked out. This is given
// the names, and not the whole State, so a report can't show anything else that's saved.
import fields
import server/store
import ./model/offer { Offer, Stage, Stake, Vote }
import ./model/payouts
import ./model/payouts { rounding }
import ./model/terms { Money, Terms }
import ./payment_reports
import ./payment_reports { PaymentReport }
import ./state { UserName }

pub type Names = store.Table<Text, UserName>

// `proceeds` is the owner's part of the price, and `cost` is what their pledge comes to.
pub data Line {
  key id: Text,
  name: Text,
  is_me: Bool,
  shares: Int,
  vote: Vote?,
  pledged: Int,
  has_passed: Bool,
  least_pledge: Int,
  has_defaulted: Bool,
  proceeds: Money,
  cost: Money,
}

pub Line is fields.Fields

// These count shares. `majority` is the fewest that can sell the artwork.
pub data Tally { total: Int, majority: Int, selling: Int, keeping: Int, unvoted: Int }

pub data Buyout { ends: Moment, covered: Int, uncovered: Int, owed: Money, still_to_raise: Money }

pub data Report {
  artwork_id: Text,
  number: Int,
  terms: Terms,
  entered_at: Moment,
  stage: Stage,
  tally: Tally,
  buyout: Buyout,
  lines: List<Line>,
  payments: PaymentReport,
}

// ## What a report has to say

// Whether a report is of this offer, with each figure beside its own owner's name. This goes by
// what a reader can see, and not by the order of any list.
pub spec fn Report.shows(self, names: Names, reader_id: Str, offer: Offer) -> Bool {
  opaque

  @terms == offer.terms
    and @entered_at == offer.entered_at
    and @payments.receipts.map(line => line.receipt) == offer.payments.receipts
    and counts_votes(@tally, offer)
    and lists_owners(@lines, names, reader_id, offer)
    and @buyout.ends == offer.pledging_ends()
    and @buyout.covered == offer.stakes.values().sum(it => it.pledged)
    and @buyout.uncovered == @tally.selling - @buyout.covered
    and @buyout.owed.units == @lines.sum(owed_for)
    and (@tally.selling == 0
      or @lines.sum(line => line.cost.units) + @buyout.still_to_raise.units == @buyout.owed.units)
    and (@buyout.uncovered > 0 or @buyout.still_to_raise == 0)
    and every line in @lines { pays_own_part(line, @buyout.owed, offer) }
}

spec fn counts_votes(tally: Tally, offer: Offer) -> Bool {
  stakes = offer.stakes.values()
  tally.total == stakes.sum(it => it.shares)
    and tally.selling == stakes.sum(it => if it.vote == :sell { it.shares } else { 0 })
    and tally.keeping == stakes.sum(it => if it.vote == :keep { it.shares } else { 0 })
    and tally.unvoted == stakes.sum(it => if it.vote is none { it.shares } else { 0 })
    and 2 * (tally.majority - 1) <= tally.total < 2 * tally.majority
}

// Each owner has one line, and nobody else has any.
pub spec fn lists_owners(lines: [Line], names: Names, reader_id: Str, offer: Offer) -> Bool {
  is_permutation(lines.map(line => line.id), offer.stakes.keys())
    and lines.sum(line => line.proceeds.units) == offer.terms.price.units
    and every line in lines { is_own_line(line, names, reader_id, offer) }
}

spec fn is_own_line(line: Line, names: Names, reader_id: Str, offer: Offer) -> Bool {
  line.name == (names.row(line.id) else "")
    and line.is_me == (line.id == reader_id)
    and offer.stakes.get(line.id) is some(own)
    and (line.shares, line.vote) == (own.shares, own.vote)
    and (line.pledged, line.has_passed) == (own.pledged, own.has_passed)
    and (line.least_pledge, line.has_defaulted) == (own.least_pledge, own.has_defaulted)
    and rounding(line.proceeds, offer.terms.price, own.shares, offer.total()) < offer.total()
}

spec fn pays_own_part(line: Line, owed: Money, offer: Offer) -> Bool {
  if line.pledged == 0 { return line.cost == 0 }

  rounding(line.cost, owed, line.pledged, offer.selling()) < offer.selling()
    and 2 * rounding(line.cost, offer.terms.price, line.pledged, offer.total())
      < (2 + offer.stakes.size) * offer.total()
}

spec fn owed_for(line: Line) -> Int {
  if line.vote == :sell { line.proceeds.units } else { 0 }
}

// ## Making one

// For a closed offer, `now` is when it closed.
pub fn report(
  names: Names,
  reader_id: Str,
  artwork_id: Str,
  number: Int,
  offer: Offer,
  stage: Stage,
  now: Moment,
) -> Report {
  claim result.shows(names, reader_id, offer)
  claim result.artwork_id == artwork_id and result.number == number and result.stage == stage

  Report {
    artwork_id,
    number,
    terms: offer.terms,
    entered_at: offer.entered_at,
    stage,
    tally: tally(offer),
    buyout: Buyout {
      ends: offer.pledging_ends(),
      covered: offer.covered(),
      uncovered: offer.uncovered(),
      owed: payouts.owed_to_sellers(offer),
      still_to_raise: payouts.costs(offer).uncovered,
    },
    lines: lines(names, reader_id, offer),
    payments: payment_reports.report(names, reader_id, artwork_id, number, offer, stage, now),
  }
}

pub fn tally(offer: Offer) -> Tally {
  claim counts_votes(result, offer)

  unvoted = offer.stakes.values().filter(it => it.vote is none).sum(it => it.shares)
  Tally {
    total: offer.total(),
    majority: offer.majority(),
    selling: offer.selling(),
    keeping: offer.total() - offer.selling() - unvoted,
    unvoted,
  }
}

// The largest holding comes first.
pub fn lines(names: Names, reader_id: Str, offer: Offer) -> List<Line> {
  claim lists_owners(result, names, reader_id, offer)
  claim if payouts.owed_to_sellers(offer) returns owed { result.sum(owed_for) == owed.units }
  claim result.sum(line => line.cost.units) == payouts.costs(offer).by_owner.sum(it => it.units)
  claim every line in result { pays_own_part(line, payouts.owed_to_sellers(offer), offer) }

  lines_in_order(names, reader_id, offer).sorted_by(line => -line.shares)
}

fn lines_in_order(names: Names, reader_id: Str, offer: Offer) -> List<Line> {
  claim result.map(line => line.id) == offer.stakes.keys()
  claim result.sum(line => line.proceeds.units) == offer.terms.price.units
  claim if payouts.owed_to_sellers(offer) returns owed { result.sum(owed_for) == owed.units }
  claim result.sum(line => line.cost.units) == payouts.costs(offer).by_owner.sum(it => it.units)
  claim every line in result { is_own_line(line, names, reader_id, offer) }
  claim every line in result { pays_own_part(line, payouts.owed_to_sellers(offer), offer) }

  (proceeds, costs) = (payouts.proceeds(offer), payouts.costs(offer).by_owner)
  (ids, stakes) = (offer.stakes.keys(), offer.stakes.values())
  found = List.filled_by(ids.size, i => {
    Stake { shares, vote, pledged, has_passed, least_pledge, has_defaulted } = stakes[i]
    Line {
      id: ids[i],
      name: names.get(ids[i]) else "",
      is_me: ids[i] == reader_id,
      shares,
      vote,
      pledged,
      has_passed,
      least_pledge,
      has_defaulted,
      proceeds: proceeds[i],
      cost: costs[i],
    }
  })

  prove found.map(line => line.proceeds) == proceeds
  prove found.map(line => line.cost) == costs
  prove found.sum(owed_for) == range_list(0, ids.size).sum(i => owed_for(found[i]))
  proof sum_same(
    range_list(0, offer.stakes.size),
    i => owed_for(found[i]),
    i => if offer.stakes.values()[i].vote == :sell { payouts.proceeds(offer)[i].units } else { 0 },
  )
  found
}
