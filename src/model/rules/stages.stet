// Where an artwork and its offer stand. These don't ask the methods of Artwork or Offer, since a
// slip in those would then be in the rules too.
part of rules

pub fn has_no_offers(artwork: Artwork) -> Bool {
  artwork.offer is none and artwork.closed_offers.is_empty()
}

// Whether this person has shares in the artwork, and its offer is in its vote or its buyout.
pub spec fn has_say(artwork: Artwork, user_id: Str, at: Moment) -> Bool {
  artwork.holdings.has(user_id)
    and artwork.offer is some(offer)
    and (is_voting(offer, at)
      or (has_majority(offer) and not is_covered(offer) and not have_had_chance(offer, at)))
}

fn is_sold(artwork: Artwork) -> Bool { artwork.closed_offers.last()?.outcome == :sold }

fn is_voting(offer: Offer, at: Moment) -> Bool {
  at < offer.terms.voting_ends
    and offer.payments.call is none
    and offer.payments.defaults.is_empty()
    and offer.stakes.any((_, stake) => stake.vote is none)
    and offer.stakes.all((_, stake) => stake.pledged == 0 and not stake.has_passed)
}

fn has_majority(offer: Offer) -> Bool {
  2 * on_sale(offer) > offer.stakes.values().sum(stake => stake.shares)
}

fn is_covered(offer: Offer) -> Bool { pledged_for(offer) == on_sale(offer) }

fn have_had_chance(offer: Offer, at: Moment) -> Bool {
  is_reopened = offer.payments.defaults.last() is some(last) and at < last.at + 24h * 7
  (at >= offer.terms.pledging_ends and not is_reopened)
    or offer.payments.call is not none
    or have_all_given_up(offer)
}

fn have_all_given_up(offer: Offer) -> Bool {
  offer.stakes.all((_, stake) => stake.vote == :sell or stake.has_passed or stake.has_defaulted)
}

fn on_sale(offer: Offer) -> Int {
  offer.stakes.values().sum(stake => if stake.vote == :sell { stake.shares } else { 0 })
}

fn pledged_for(offer: Offer) -> Int { offer.stakes.values().sum(stake => stake.pledged) }

fn is_past_deadline(offer: Offer, at: Moment) -> Bool {
  offer.payments.call is some(call) and at >= call.deadline
}
