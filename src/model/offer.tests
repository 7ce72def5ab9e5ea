import ./terms { Price }

pub const opening = Moment.epoch()
pub const week = 24h * 7

pub fn terms_at(price: Price) -> Terms {
  Terms {
    buyer: "The Marlow Trust",
    price,
    currency: :usd,
    voting_ends: opening + week,
    pledging_ends: opening + week * 2,
  }
}

const letters = "abcdefghijklmnopqrstuvwxyzABCDEFGHIJKLMNOPQRSTUVWX"

// The owners are "a", "b" and so on, for up to 50.
pub fn holdings_of(counts: [Shares]) -> Holdings {
  var holdings = Map<Text, Shares>()
  for i, count in counts { holdings[letters[i..i + 1]] = count }
  holdings
}

// Each letter of `votes` is an owner's: "s" to sell, "k" to keep, or "-" for no vote.
pub fn voted(counts: [Shares], votes: Str, price: Price = 1_000) -> Offer {
  var offer = Offer(terms_at(price), holdings_of(counts), opening)
  for i, id in offer.stakes.keys() {
    if votes[i] == '-' { continue }
    offer.cast_vote(id, if votes[i] == 's' { :sell } else { :keep }, opening)
  }

  offer
}

// This skips every check, for the tests that break a rule on purpose.
pub fn with_stake(take offer: Offer, id: Str, stake: Stake) -> Offer {
  offer.stakes[id] = stake
  offer
}

pub fn in_reverse(offer: Offer) -> Offer {
  Offer { ..offer, stakes: Map.of(offer.stakes.keys().reversed(), id => (id, offer.stake_of(id))) }
}

test "a sale needs more than half the shares, however many owners hold them" {
  expect voted([50, 50], "sk").stage(opening) == :decided(:declined)
  expect voted([51, 50], "sk").stage(opening) == :buyout
  expect voted([50, 51], "sk").stage(opening) == :decided(:declined)
  expect voted([10, 10, 10, 31], "sssk").stage(opening) == :decided(:declined)
  expect voted([1, 1], "ss").stage(opening) == :decided(:sold)
}

test "voting lasts until its deadline, and shares that haven't voted count against a sale" {
  deadline = opening + week
  expect voted([60, 40], "s-").stage(deadline - 1ms) == :voting
  expect voted([60, 40], "s-").stage(deadline) == :buyout
  expect voted([40, 10, 50], "sk-").stage(deadline) == :decided(:declined)
  expect voted([40, 60], "--").stage(deadline) == :decided(:declined)
}

test "a vote can be changed until everyone has voted" {
  var offer = voted([60, 20, 20], "sk-")
  offer.cast_vote("a", :keep, opening)
  expect offer.selling() == 0
  expect offer.cast_vote("z", :sell, opening) fails e and e.kind is :forbidden
  expect offer.cast_vote("c", :sell, opening + week) fails _
  offer.cast_vote("c", :sell, opening)
  expect offer.cast_vote("a", :sell, opening) fails e
    and e.message == "Voting on this offer has ended."
}

test "one uncovered share lets the sale through, and covering it stops the sale" {
  var offer = voted([60, 25, 15], "skk")
  offer.pledge("b", 40, opening)
  offer.pledge("c", 19, opening)
  expect offer.stage(opening + week * 2 - 1ms) == :buyout
  expect offer.stage(opening + week * 2) == :decided(:sold)
  expect offer.pledge("c", 20, opening + week * 2) fails _
  expect offer.pledge("c", 21, opening) fails e and e.message.starts_with("Only 20 shares can")
  offer.pledge("c", 20, opening)
  expect offer.stage(each(opening, opening + week * 500)) == :decided(:bought_out)
  expect offer.pledge("b", 0, opening) fails e and e.message.contains("the pledges are final")
}

test "only a keeper pledges, and only once the owners have voted to sell" {
  var offer = voted([60, 25, 15], "sk-")
  expect offer.pledge("b", 1, opening) fails e and e.message.contains("when voting has ended")
  expect offer.pledge("a", 1, opening + week) fails e and e.kind is :forbidden
  offer.pledge("c", 5, opening + week)
  offer.pledge("c", 2, opening + week)
  expect offer.uncovered() == 58

  var declined = voted([40, 60], "sk")
  expect declined.pledge("b", 1, opening) fails e and e.message.contains("no sale to stop")
}

test "the sale goes ahead early only when every keeper has passed" {
  var offer = voted([60, 25, 15], "skk")
  offer.set_passed("b", true, opening)
  offer.pledge("b", 10, opening)
  offer.set_passed("c", true, opening)
  expect offer.stage(opening) == :buyout
  offer.set_passed("b", true, opening)
  expect offer.stage(opening) == :decided(:sold)
  expect offer.set_passed("b", false, opening) fails _
}

test "putting the clock back doesn't reopen voting under a keeper's answer" {
  var offer = voted([60, 25, 15], "sk-")
  if each(true, false) {
    offer.pledge("b", 10, opening + week)
  } else {
    offer.set_passed("b", true, opening + week)
  }

  expect offer.cast_vote("a", :keep, opening) fails _
}

pub fn with_payments(offer: Offer, payments: Payments) -> Offer { Offer { ..offer, payments } }

test "a call allows 7 to 90 days, however long the offer has been open" {
  now = each(opening, opening + week * 100)
  var offer = voted([60, 40], "ss")
  for allowed in [week - 1ms, 24h * 90 + 1ms] {
    expect offer.call_for_payment(now + allowed, now) fails _
  }

  offer.call_for_payment(now + each(week, 24h * 90), now)
}

test "putting the clock back doesn't reopen voting or pledging under a call" {
  var offer = voted([60, 40], "s-")
  offer.call_for_payment(opening + week * 4, opening + week * 2)
  expect offer.stage(each(opening, opening + week)) == :decided(:sold)
}

// The offer once its sale or buyout has been called for and paid. Any other is left as it is.
pub fn paid_up(take offer: Offer, now: Moment = opening) -> Offer {
  if offer.stage(now) is not :decided(:sold | :bought_out) { return offer }
  offer.call_for_payment(now + week, now)
  for due in dues.dues(offer).filter(it => it.left() > 0) {
    offer.receive(due.payer, Amount(due.left()), now)
  }

  offer
}

// "b" has pledged for every share on sale, and defaults at that time. "c" had passed.
fn reopened(at: Moment) -> Offer {
  var offer = voted([60, 25, 15], "skk")
  offer.set_passed("c", true, opening)
  offer.pledge("b", 60, opening)
  offer.call_for_payment(opening + week, opening)
  offer.drop_defaulters(at)
  offer
}

test "a default reopens a buyout for seven days or until its own deadline, whichever is later" {
  late = opening + week * 60
  var early = Offer {
    ..reopened(opening + week),
    terms: Terms { ..terms_at(1_000), pledging_ends: late },
  }

  for (offer, ends) in [(early, late), (reopened(late), late + week)] {
    expect offer.stage(ends - 1ms) == :buyout and offer.stage(ends) == :decided(:sold)
  }

  early.set_passed("c", true, opening + week)
  expect early.stage(opening + week) == :decided(:sold)
}

test "putting the clock back doesn't reopen voting after a default" {
  var offer = voted([60, 25, 15], "sk-")
  offer.pledge("b", 60, opening + week)
  offer.call_for_payment(opening + week * 2, opening + week)
  offer.drop_defaulters(opening + week * 2)
  expect offer.stage(opening) == :buyout
}
