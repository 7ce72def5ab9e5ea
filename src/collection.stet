// What the first screen shows: every artwork that someone may see, and what's waiting for them.
import server/backend { Now, User }
import ../share/standing { Standing }
import ./access
import ./access { PastOffer }
import ./model/artwork { Label }
import ./model/debts { Debt }
import ./model/dues
import ./model/offer { Offer, Stage }
import ./model/payment { Call }
import ./model/payouts
import ./model/terms { Currency, Money, Terms }
import ./reports
import ./state { State }

pub type Task = vote | pledge | call | chase | record

// `task` is what the offer needs from this user, if anything, and `my_due` is what they still owe
// on its call.
pub data OfferSummary {
  terms: Terms,
  stage: Stage,
  pledging_ends: Moment,
  uncovered: Int,
  standing: Standing,
  call: Call?,
  my_due: Money,
  task: Task?,
}

pub data Card {
  key id: Text,
  label: Label,
  picture_version: Text?,
  owner_count: Int,
  total_shares: Int,
  my_shares: Int,
  offer: OfferSummary?,
  is_sold: Bool,
}

// Those with an open offer come first, and sold ones last. Otherwise the newest come first.
export query cards(user: User, db: State, now: Now) -> List<Card> {
  oldest_first = access.artworks(db, user).map((id, artwork) => Card {
    id,
    label: artwork.label,
    picture_version: access.picture(db, user, id)?.version,
    owner_count: artwork.holdings.size,
    total_shares: artwork.total_shares(),
    my_shares: artwork.holdings.get(user.id) else 0,
    offer: artwork.offer.map(open => summary(open, user, now)),
    is_sold: artwork.is_sold(),
  })

  oldest_first.reversed().sorted_by(card => (card.is_sold, card.offer is none))
}

fn summary(offer: Offer, user: User, now: Moment) -> OfferSummary {
  (stage, standing) = (offer.stage(now), dues.standing(offer, now))
  OfferSummary {
    terms: offer.terms,
    stage,
    pledging_ends: offer.pledging_ends(),
    uncovered: offer.uncovered(),
    standing,
    call: offer.payments.call,
    my_due: dues.owed_by(offer, :owner(user.id)),
    task: task(offer, stage, standing, user),
  }
}

fn task(offer: Offer, stage: Stage, standing: Standing, user: User) -> Task? {
  if stage is :decided(_) {
    return if access.is_director(user) { directors_task(standing) } else { none }
  }

  stake = try offer.stakes.get(user.id)
  if stage == :voting {
    return if stake.vote is none { :vote } else { none }
  }

  if stake.may_yet_pledge() { :pledge } else { none }
}

table directors_task(standing: Standing) -> Task? {
  :to_call          => :call
  :awaited          => none
  :overdue          => :chase
  :not_due or :paid => :record
}

// Some of what the gallery still owes from a closed offer.
pub data Unpaid {
  artwork_id: Text,
  number: Int,
  label: Label,
  currency: Currency,
  debts: List<Debt>,
}

// What the user is owed, even by an artwork that they've left.
export query owed_to_me(user: User, db: State) -> List<Unpaid> {
  access.own_past_offers(db, user)
    .filter_map(past => unpaid_in(past, debt => debt.payee == :owner(user.id)))
}

// What the user has yet to pay out, which is nothing unless they're a director.
export query payouts_left(user: User, db: State) -> List<Unpaid> {
  access.past_offers_to_settle(db, user).filter_map(past => unpaid_in(past, _ => true))
}

fn unpaid_in(past: PastOffer, is_wanted: fn(Debt) -> Bool) -> Unpaid? {
  PastOffer { artwork_id, number, closed } = past
  debts = closed.debts.filter(debt => debt.paid_at is none and is_wanted(debt))
  if debts.is_empty() { return none }
  Unpaid { artwork_id, number, label: closed.label, currency: closed.offer.terms.currency, debts }
}

// A time when the keepers took over this user's shares.
pub data Exit {
  artwork_id: Text,
  number: Int,
  label: Label,
  closed_at: Moment,
  shares: Int,
  proceeds: Money,
  currency: Currency,
}

// The newest come first.
export query exits(user: User, db: State) -> List<Exit> {
  found = access.own_past_offers(db, user).filter_map(past => exit_in(db, user.id, past))
  found.sorted_by(exit => exit.closed_at).reversed()
}

fn exit_in(db: State, user_id: Str, past: PastOffer) -> Exit? {
  spec offer = past.closed.offer
  claim (result is not none)
    == (past.closed.outcome == :bought_out and offer.stakes.get(user_id)?.vote == :sell)
  claim if result is some(exit) {
    exit.label == past.closed.label
      and offer.stakes.get(user_id)?.shares == exit.shares
      and payouts.rounding(exit.proceeds, offer.terms.price, exit.shares, offer.total())
        < offer.total()
  }

  if past.closed.outcome != :bought_out { return none }
  lines = reports.lines(db.names, user_id, past.closed.offer)
  me = try lines.first_where(line => line.is_me and line.vote == :sell)
  Exit {
    artwork_id: past.artwork_id,
    number: past.number,
    label: past.closed.label,
    closed_at: past.closed.closed_at,
    shares: me.shares,
    proceeds: me.proceeds,
    currency: past.closed.offer.terms.currency,
  }
}
