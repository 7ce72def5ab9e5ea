// What an owner may do: vote, and then as a keeper, pledge or pass.
part of offer

pub type Move = vote(Vote) | pledge(Pledge) | set_passed(Bool)

pub fn Offer.cast_vote(edit self, owner_id: Str, vote: Vote, now: Moment) {
  claim succeeds == ((old @stakes).has(owner_id) and (old self).stage(now) == :voting)
  claim if succeeds { @stakes.get(owner_id)?.vote == vote }

  stake = @stake_of(owner_id)
  if @stage(now) != :voting { fail calls.invalid("Voting on this offer has ended.") }
  @stakes[owner_id] = Stake { ..stake, vote }
}

// Replaces the keeper's pledge, so 0 takes it back.
pub fn Offer.pledge(edit self, owner_id: Str, count: Pledge, now: Moment) {
  // The rules would all hold if every pledge were refused, so this says just when one is accepted.
  claim succeeds
    == ((old @stakes).get(owner_id) is some(own)
      and own.vote != :sell
      and not own.has_defaulted
      and count >= own.least_pledge
      and (old self).stage(now) == :buyout
      and (old self).covered() - own.pledged + count <= (old self).selling())
  claim if succeeds { @stakes.get(owner_id)?.pledged == count }

  // A pledge that's too large is refused with a reason, before it can break Offer's own claim.
  claim never panics

  stake = @keeper_in_buyout(owner_id, now)
  if count < stake.least_pledge {
    least = stake.least_pledge.with_noun("share", "shares")
    fail calls.invalid("You had pledged for {least} at the default, and can't pledge for fewer.")
  }

  available = @uncovered() + stake.pledged
  if count > available {
    most = available.with_noun("share", "shares")
    fail calls.invalid("Only {most} can still be yours. Pledge that many or fewer.")
  }

  @stakes[owner_id] = Stake { ..stake, pledged: count, has_passed: false }
}

// A keeper who passes will pledge no more, but what they've pledged stands.
pub fn Offer.set_passed(edit self, owner_id: Str, has_passed: Bool, now: Moment) {
  claim succeeds
    == ((old @stakes).get(owner_id) is some(own)
      and own.vote != :sell
      and not own.has_defaulted
      and (old self).stage(now) == :buyout)
  claim if succeeds {
    @stakes.get(owner_id)?.has_passed == has_passed
      and @stakes.get(owner_id)?.pledged == (old @stakes).get(owner_id)?.pledged
  }

  stake = @keeper_in_buyout(owner_id, now)
  @stakes[owner_id] = Stake { ..stake, has_passed }
}

pub fn Offer.stake_of(self, owner_id: Str) -> Stake {
  @stakes.get(owner_id) else fail calls.forbidden("Only an owner of this artwork can do that.")
}

fn Offer.keeper_in_buyout(self, owner_id: Str, now: Moment) -> Stake {
  stake = @stake_of(owner_id)
  if why_no_pledges(@stage(now)) is some(reason) { fail calls.invalid(reason) }
  if stake.is_seller() {
    fail calls.forbidden("You voted to sell, so you can't join the buyout.")
  }

  if stake.has_defaulted {
    fail calls.forbidden("You defaulted on your pledge, so you can't rejoin this buyout.")
  }

  stake
}

table why_no_pledges(stage: Stage) -> Str? {
  :buyout               => none
  :voting               => "Pledging begins when voting has ended."
  :decided(:bought_out) => "Every share has now been covered, so the pledges are final."
  :decided(:sold)       => "The time for pledging is over."
  :decided(_)           => "There's no sale to stop, so there's nothing to pledge for."
}
