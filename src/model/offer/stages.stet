// How far an offer has got, which follows from its answers, its payments and the time.
part of offer

// An offer that's decided waits for the director to record its outcome.
pub type Stage = voting | buyout | decided(Outcome)

// The buyout's deadline, which a default may have put off.
pub fn Offer.pledging_ends(self) -> Moment {
  claim result >= @terms.pledging_ends
  claim match @payments.defaults.last() {
    none => result == @terms.pledging_ends
    some(last) => result >= last.at + 24h * 7
      and (result == last.at + 24h * 7 or result == @terms.pledging_ends)
  }

  last = @payments.defaults.last() else return @terms.pledging_ends
  max(@terms.pledging_ends, last.at + shortest_reopening)
}

pub fn Offer.stage(self, now: Moment) -> Stage {
  spec sellers = @stakes.values().sum(it => if it.vote == :sell { it.shares } else { 0 })
  spec others = @stakes.values().sum(it => it.shares) - sellers
  spec pledges = @stakes.values().sum(it => it.pledged)

  // Nobody loses an artwork to half the shares or fewer, or after covering every seller.
  claim if result == :decided(:sold) { sellers > others and pledges < sellers }

  // Once the vote is over, nothing but a full buyout takes a sale from the majority.
  claim if sellers > others and pledges < sellers {
    result == :voting or result == :buyout or result == :decided(:sold)
  }

  // A full buyout always stops the sale, and nobody's shares are taken over by anything less.
  claim (result == :decided(:bought_out)) == (sellers > others and pledges == sellers)

  // The keepers are asked to pledge only if most shares are for selling, and there's still time.
  claim if result == :buyout {
    sellers > others and pledges < sellers and now < @pledging_ends()
  }

  // And they get all of that time, unless they've all passed or defaulted. A sale is only called
  // for after that.
  claim if result == :decided(:sold) and now < @pledging_ends() and @payments.call is none {
    every _, it in @stakes { it.vote == :sell or it.has_passed or it.has_defaulted }
  }

  claim if result == :buyout {
    any _, it in @stakes {
      it.vote != :sell and not it.has_passed and not it.has_defaulted
    }
  }

  // Half the shares or fewer end the offer with the vote.
  claim if result != :voting { (result == :decided(:declined)) == (sellers <= others) }
  claim result is not :decided(:withdrawn | :fell_through)

  // Nobody can change their vote under a keeper who has answered.
  claim if result == :voting {
    every _, it in @stakes { it.pledged == 0 and not it.has_passed }
  }

  // Nobody's vote is cut short, and no offer drags on past its deadlines.
  claim if now < @terms.voting_ends
      and not @payments.have_begun()
      and every _, it in @stakes { it.pledged == 0 and not it.has_passed } {
    (result == :voting) == any _, it in @stakes { it.vote is none }
  }

  claim if now >= @terms.voting_ends { result != :voting }
  claim if now >= @terms.voting_ends and now >= @pledging_ends() { result is :decided(_) }

  // A call holds the decision that it was made for, even if the server's clock is put back.
  claim if @payments.call is not none { result is :decided(_) }

  if @is_voting(now) { return :voting }
  if @selling() < @majority() { return :decided(:declined) }
  if @uncovered() == 0 { return :decided(:bought_out) }
  if @payments.call is not none { return :decided(:sold) }

  is_anyone_left = @stakes.any((_, stake) => stake.may_yet_pledge())
  if now < @pledging_ends() and is_anyone_left { :buyout } else { :decided(:sold) }
}

// Time can't undo a decision, and no owner may move once there is one.
pub proof fn decision_is_final(offer: Offer, now: Moment, later: Moment) {
  claim if offer.stage(now) is :decided(_) and later >= now {
    offer.stage(later) == offer.stage(now)
  }
}

// Whether it's the buyer who has to pay, and not the keepers. Only ask this once a sale or a buyout
// has been decided.
pub fn Offer.is_buyer_paying(self) -> Bool { @uncovered() > 0 }

// Once a keeper has answered or a call has been made, voting is over even if the server's clock is
// put back.
fn Offer.is_voting(self, now: Moment) -> Bool {
  now < @terms.voting_ends
    and not @payments.have_begun()
    and @stakes.any((_, stake) => stake.vote is none)
    and @covered() == 0
    and not @stakes.any((_, stake) => stake.has_passed)
}
