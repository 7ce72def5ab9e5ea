// These tests break each rule in `State.rules` on purpose. The mutations never do, so nothing else
// would notice if a rule were weakened or removed. The owners are "a", "b" and so on.
import server/attachments
import ./model/artwork { ClosedOffer, Label, Transfer, owned, under_offer }
import ./model/offer {
  Offer, Outcome, Stake, holdings_of, in_reverse, opening, paid_up, terms_at, voted, week,
  with_payments, with_stake,
}
import ./model/payment { Amount, Call, Default, Party, Payments, Receipt, UndoneVoid }
import ./model/debts { Debt }
import ./model/shares { Shares }
import ./model/terms { Money, Terms }

// Returns the name of the rule that stops `user_id` from changing an artwork in this way, if any.
fn broken_rule(user_id: Str, was: Artwork?, now: Artwork?, at: Moment = opening) -> Text? {
  var before = State {}, after = State {}
  if was is some(artwork) { before.save_artwork("1", artwork) }
  if now is some(artwork) { after.save_artwork("1", artwork) }
  judge(user_id, before, after, at)
}

fn judge(user_id: Str, before: State, after: State, at: Moment) -> Text? {
  role = if user_id == "director" { Role.director } else { Role.collector }
  var tx = saved_state.fake_tx(user_id, at, role.rank())
  saved_state.run_rules(before, after, edit tx)
  tx.broken_rule.map(error => "{error.text()}")
}

// The artwork once that outcome has been forced on it, with no checks.
fn closed_as(offer: Offer, outcome: Outcome, at: Moment = opening) -> Artwork {
  closed = ClosedOffer {
    offer,
    label: under_offer(offer).label,
    outcome,
    closed_at: at,
    debts: all_owed(offer),
  }

  Artwork { ..under_offer(offer), offer: none, closed_offers: [closed] }
}

// One debt, for all that's been received.
fn all_owed(offer: Offer) -> List<Debt> {
  amount = Amount.of(Money.units(offer.payments.receipts.sum(it => it.cents()))) else return []
  [Debt { payee: :owner("a"), reason: :proceeds, amount }]
}

test "only a director can set someone else's name" {
  var named = State {}
  named.names.put("a", "Ann")
  expect judge(each("a", "director"), State {}, named, opening) is none
  expect judge("b", State {}, named, opening) == "only a director can set someone else's name"
}

test "only a director changes a picture" {
  rule = "only a director changes a picture"
  (was, now) = each(("", "1"), ("1", "2"), ("1", ""))
  expect judge("director", with_picture(was), with_picture(now), opening) is none
  expect judge(each("a", ""), with_picture(was), with_picture(now), opening) == rule
}

// There's no picture if the version is "".
fn with_picture(version: Str) -> State {
  var state = State {}
  file = SavedFile { file: attachments.fake_file(), name: "a.gif", media_type: "image/gif" }
  if version != "" { state.pictures.put("1", Picture { file, version }) }
  state
}

test "a new artwork has joint owners, and no past" {
  rule = "a new artwork has joint owners, and no past"
  transfers: List<Transfer> = [Transfer { from_id: "b", to_id: "a", shares: 1, at: opening }]
  expect broken_rule("director", none, owned([10])) == rule
  expect broken_rule("director", none, Artwork { ..owned([6, 4]), transfers }) == rule
  expect broken_rule("director", none, owned([6, 4]), at: opening + 1ms) == rule
}

test "only a director keeps the register and records offers" {
  rule = "only a director keeps the register and records offers"
  (held, declined) = (owned([6, 4]), voted([6, 4], "kk"))
  expect broken_rule("director", none, held) is none
  expect broken_rule("a", none, held) == rule
  expect broken_rule("a", held, none) == rule
  expect broken_rule("a", held, owned([7, 3])) == rule
  expect broken_rule("a", held, under_offer(voted([6, 4], "--"))) == rule
  expect broken_rule("a", under_offer(declined), closed_as(declined, :declined)) == rule

  answered = under_offer(voted([6, 4], "s-"))
  relabeled = Artwork { ..answered, label: Label { ..answered.label, year: "1962" } }
  expect broken_rule("a", under_offer(voted([6, 4], "--")), relabeled) == rule
}

test "the total number of shares never changes" {
  expect broken_rule("director", owned([6, 4]), owned([6, each(3, 5)]))
    == "the total number of shares never changes"
}

test "the keepers never pledge for more shares than are on sale" {
  offer = with_stake(voted([6, 2, 2], "skk"), "b", Stake { shares: 2, vote: :keep, pledged: 4 })
  filled = with_stake(offer, "c", Stake { shares: 2, vote: :keep, pledged: 2 })
  expect broken_rule("c", under_offer(offer), under_offer(filled)) is none
  overfilled = with_stake(offer, "c", Stake { shares: 2, vote: :keep, pledged: 3 })
  expect broken_rule("c", under_offer(offer), under_offer(overfilled))
    == "the keepers never pledge for more shares than are on sale"
}

test "an offer is put to all the owners of an unsold artwork" {
  rule = "an offer is put to all the owners of an unsold artwork"
  (held, fresh) = (owned([6, 4]), voted([6, 4], "--"))
  expect broken_rule("director", held, under_offer(fresh)) is none
  for offer in [voted([6, 4], "s-"), voted([10], "-"), voted([5, 5], "--")] {
    expect broken_rule("director", held, Artwork { ..held, offer }) == rule
  }

  sold = closed_as(voted([6, 4], "ss"), :sold)
  expect broken_rule("director", sold, Artwork { ..sold, offer: fresh }) == rule
}

const all_enabled = "no offer is entered, or buyout reopened, while an owner is disabled"

test "no offer is entered while an owner is disabled" {
  var tx = saved_state.fake_tx("director", opening, Role.director.rank())
  id = members.add_account(edit tx, "ann", members.no_password(), database).id
  is_disabled = each(true, false)
  if is_disabled {
    members.disable(edit tx, id, members.allowed_by_app(), database)
  }

  var held = owned([6]), before = State {}, after = State {}
  held.holdings[id] = 4
  before.save_artwork("1", held)
  after.save_artwork("1", Artwork { ..held, offer: Offer(terms_at(1_000), held.holdings, opening) })
  saved_state.run_rules(before, after, edit tx)
  expect tx.broken_rule.map(error => "{error.text()}")
    == if is_disabled { some(all_enabled) } else { none }
}

// The rule that an offer breaks if it's entered at `opening`, with its stages this long.
fn entering(voting: Duration, pledging: Duration) -> Text? {
  voting_ends = opening + voting
  terms = Terms { ..terms_at(1_000), voting_ends, pledging_ends: voting_ends + pledging }
  broken_rule("director", owned([6, 4]), under_offer(Offer(terms, holdings_of([6, 4]), opening)))
}

test "an offer allows a day to vote and another to pledge, and ends within a year" {
  rule = "an offer allows a day to vote and another to pledge, and ends within a year"
  expect entering(24h, each(24h, 24h * 365)) is none
  expect entering(24h - 1ms, 48h) == rule
  expect entering(24h, each(24h - 1ms, 24h * 365 + 1ms)) == rule
}

const own_answer = "an open offer changes only by an owner's own answer, given in time"

test "only an owner casts their vote, and only while voting is open" {
  (was, now) = (under_offer(voted([6, 4], "--")), under_offer(voted([6, 4], "s-")))
  expect broken_rule("a", was, now) is none
  expect broken_rule(each("b", "director"), was, now) == own_answer
  expect broken_rule("a", was, now, at: opening + week) == own_answer
  expect broken_rule("a", under_offer(voted([6, 4], "sk")), under_offer(voted([6, 4], "kk")))
    == own_answer

  // Here the clock has been put back, after a keeper pledged.
  pledged = with_stake(voted([6, 4], "s-"), "b", Stake { shares: 4, pledged: 1 })
  revoted = with_stake(pledged, "b", Stake { shares: 4, vote: :sell })
  expect broken_rule("b", under_offer(pledged), under_offer(revoted)) == own_answer
}

test "only a keeper makes their pledge, and only during the buyout" {
  offer = voted([6, 2, 2], "s--")
  pledged = under_offer(with_stake(offer, "b", Stake { shares: 2, pledged: 3 }))
  expect broken_rule("b", under_offer(offer), pledged, at: opening + week) is none
  expect broken_rule("c", under_offer(offer), pledged, at: opening + week) == own_answer
  expect broken_rule("b", under_offer(offer), pledged, at: each(opening, opening + week * 2))
    == own_answer
}

// Whether the rules let an owner pass, which is the least answer that a buyout allows.
fn may_pass(id: Str, offer: Offer, at: Moment) -> Bool {
  passed = with_stake(offer, id, Stake { ..offer.stake_of(id), has_passed: true })
  broken_rule(id, under_offer(offer), under_offer(passed), at: at) != own_answer
}

test "there's a buyout only while more than half the shares are on sale, and some are uncovered" {
  expect may_pass("b", voted([6, 5], "sk"), each(opening, opening + week * 2 - 1ms))
  expect not may_pass("a", voted([6, 5], "sk"), opening)
  expect not may_pass("b", voted([each(4, 5), 5], "sk"), opening)
  expect not may_pass("b", voted([5, 5], "s-"), opening + week)

  offer = voted([6, 5], "sk")
  covered = with_stake(offer, "b", Stake { shares: 5, vote: :keep, pledged: 6 })
  expect not may_pass("b", covered, opening)
  given_up = with_stake(offer, "b", Stake { shares: 5, vote: :keep, has_passed: true })
  expect broken_rule("b", under_offer(given_up), under_offer(offer)) == own_answer
}

test "an answer changes nothing else about its owner's stake" {
  (voting, buyout) = (voted([6, 2, 2], "s--"), voted([6, 2, 2], "skk"))
  for (offer, stake) in [
    (voting, Stake { shares: 2, has_passed: true }),
    (buyout, Stake { shares: 2, vote: :sell }),
  ] {
    expect broken_rule("b", under_offer(offer), under_offer(with_stake(offer, "b", stake)))
      == own_answer
  }
}

test "an open offer's terms and shares are fixed" {
  was = under_offer(voted([6, 4], "--"))
  expect broken_rule("director", was, under_offer(voted([6, 4], "--", price: 5))) == own_answer
  expect broken_rule("director", was, Artwork { ..was, holdings: holdings_of([5, 5]) })
    == own_answer
}

const right_outcome = "an outcome follows from the votes and pledges"

fn allowed_outcomes(unpaid: Offer, at: Moment) -> List<Outcome> {
  offer = paid_up(unpaid, now: at)
  Outcome.all.filter(outcome => {
    var closed = closed_as(offer, outcome, at: at)
    if outcome == :bought_out and offer.uncovered() == 0 {
      closed.holdings.clear()
      closed.holdings["b"] = offer.total()
    }

    broken = broken_rule("director", under_offer(offer), closed, at: at)
    expect broken is none or broken == right_outcome
    broken is none
  })
}

test "a sale needs more than half the shares, and is stopped only if all are covered" {
  late = opening + week * 2
  expect allowed_outcomes(voted([5, 5], "sk"), late) == [:declined]

  var offer = voted([6, 5], "sk")
  offer.pledge("b", 5, opening)
  expect allowed_outcomes(offer, late - 1ms) == []
  expect allowed_outcomes(offer, late) == [:sold]
  offer.pledge("b", 6, opening)
  expect allowed_outcomes(offer, late) == [:bought_out]
  expect broken_rule("director", under_offer(offer), closed_as(offer, :bought_out)) == right_outcome
}

test "an offer is withdrawn only while half the shares or fewer stand voted to sell" {
  expect allowed_outcomes(voted([5, 5], each("--", "s-", "k-")), opening) == [:withdrawn]
  expect allowed_outcomes(voted([6, 5], "s-"), opening) == []
}

test "a sale comes early only if every keeper has passed" {
  var offer = voted([6, 3, 2], "skk")
  offer.set_passed("b", true, opening)
  expect allowed_outcomes(offer, opening) == []
  offer.set_passed("c", true, opening)
  expect allowed_outcomes(offer, opening) == [:sold]
}

test "no outcome but a buyout moves any shares" {
  (votes, outcome) = each(("ss", Outcome.sold), ("kk", Outcome.declined), ("--", Outcome.withdrawn))
  offer = voted([6, 4], votes)
  moved = Artwork { ..closed_as(offer, outcome), holdings: holdings_of([7, 3]) }
  expect broken_rule("director", under_offer(offer), moved) == right_outcome
}

test "the history of offers is never rewritten" {
  rule = "the history of offers is never rewritten"
  offer = voted([6, 4], "kk")
  (open, closed) = (under_offer(offer), closed_as(offer, :declined))
  expect broken_rule("director", open, closed) is none
  expect broken_rule("director", open, closed_as(voted([6, 4], "ks"), :declined)) == rule
  expect broken_rule("director", each(open, closed), owned([6, 4])) == rule
  expect broken_rule("director", closed, closed_as(offer, :sold)) == rule

  rewritten = closed_as(offer, :withdrawn).closed_offers + closed.closed_offers
  expect broken_rule(
    "director",
    Artwork { ..closed, offer },
    Artwork { ..closed, closed_offers: rewritten },
  ) == rule

  only_unused = "an artwork is added or removed only with no offers"
  expect broken_rule("director", owned([6, 4]), none) is none
  expect broken_rule("director", each(open, closed), none) == only_unused
  expect broken_rule("director", none, each(open, closed)) == only_unused
}

test "between offers, shares move only by a recorded transfer" {
  rule = "between offers, shares move only by a recorded transfer"
  transfers: List<Transfer> = [Transfer { from_id: "b", to_id: "a", shares: 1, at: opening }]
  (was, now) = (owned([6, 4]), Artwork { ..owned([7, 3]), transfers })
  expect broken_rule("director", was, now) is none
  expect broken_rule("director", was, owned([7, 3])) == rule
  expect broken_rule("director", was, Artwork { ..owned([8, 2]), transfers }) == rule
  expect broken_rule("director", now, owned([7, 3])) == rule

  sold = closed_as(voted([6, 4], "ss"), :sold)
  expect broken_rule("director", sold, Artwork { ..now, closed_offers: sold.closed_offers }) == rule

  // A transfer doesn't excuse a change to an earlier one, or to anyone else's shares.
  rewritten = [Transfer { ..transfers[0], shares: 2 }] + transfers
  expect broken_rule("director", now, Artwork { ..owned([8, 2]), transfers: rewritten }) == rule
  expect broken_rule("director", owned([6, 4, 2, 2]), Artwork { ..owned([7, 3, 1, 3]), transfers })
    == rule
}

test "a buyout isn't recorded as a transfer too" {
  var offer = voted([6, 4], "sk")
  offer.pledge("b", 6, opening)
  offer = paid_up(offer)
  var closed = under_offer(offer)
  closed.close_offer(1, :bought_out, opening)
  expect broken_rule("director", under_offer(offer), closed) is none
  closed.transfers.push(Transfer { from_id: "a", to_id: "b", shares: 6, at: opening })
  expect broken_rule("director", under_offer(offer), closed)
    == "between offers, shares move only by a recorded transfer"
}

test "an artwork's history has the true times" {
  rule = "an artwork's history has the true times"
  (held, fresh, declined) = (owned([6, 4]), voted([6, 4], "--"), voted([6, 4], "kk"))
  wrong = opening + each(-1ms, 1ms)
  expect broken_rule("director", held, Artwork { ..held, added_at: wrong }) == rule

  misdated = under_offer(Offer(fresh.terms, held.holdings, wrong))
  expect broken_rule("director", held, misdated) == rule
  expect broken_rule(each("a", "director"), under_offer(fresh), misdated) == rule
  expect broken_rule("director", under_offer(declined), closed_as(declined, :declined, at: wrong))
    == rule

  transfers: List<Transfer> = [Transfer { from_id: "b", to_id: "a", shares: 1, at: wrong }]
  expect broken_rule("director", held, Artwork { ..owned([7, 3]), transfers }) == rule

  closed = closed_as(declined, :declined)
  expect broken_rule("director", closed, closed_as(declined, :declined, at: wrong))
    == "the history of offers is never rewritten"
}

test "an offer's owners stay in their order" {
  rule = "an offer's owners stay in their order"
  (fresh, declined) = (voted([6, 4], "--"), voted([6, 4], "kk"))
  reordered = Artwork { ..owned([6, 4]), offer: in_reverse(voted([6, 4], each("--", "s-"))) }
  expect broken_rule("a", under_offer(fresh), reordered) == rule

  closed = closed_as(declined, :declined)
  shuffled = Artwork {
    ..closed,
    closed_offers: closed_as(in_reverse(declined), :declined).closed_offers,
  }

  expect broken_rule("director", each(under_offer(declined), closed), shuffled) == rule
}

test "an offer keeps the label that it was entered with" {
  rule = "an offer keeps the label that it was entered with"
  offer = voted([6, 4], "kk")
  (open, closed) = (under_offer(offer), closed_as(offer, :declined))
  label = Label { ..open.label, medium: "Print" }
  expect broken_rule("director", closed, Artwork { ..closed, label }) is none
  expect broken_rule("director", open, Artwork { ..each(open, closed), label }) == rule

  var mislabeled = copy closed
  mislabeled.closed_offers[0].label = label
  expect broken_rule("director", open, mislabeled) == rule
  expect broken_rule("director", closed, mislabeled) == "the history of offers is never rewritten"
}

// ## Payments

const in_order =
  "payments change only by a call, a receipt, a void or a restoration that's in order"

const call = Call { at: opening, deadline: opening + week }

// The price is 1,000. "b" owes 400 of that, and "c" 200.
fn covered() -> Offer {
  var offer = voted([6, 2, 2], "skk")
  offer.pledge("b", 4, opening)
  offer.pledge("c", 2, opening)
  offer
}

fn paying(was: Offer, now: Payments, at: Moment = opening) -> Text? {
  broken_rule("director", under_offer(was), under_offer(with_payments(was, now)), at: at)
}

test "only a director records a payment, and a new offer has none" {
  called = under_offer(with_payments(covered(), Payments { call }))
  expect broken_rule("b", under_offer(covered()), called)
    == "only a director keeps the register and records offers"
  born_called = under_offer(with_payments(voted([6, 4], "--"), Payments { call }))
  expect broken_rule("director", owned([6, 4]), born_called)
    == "an offer is put to all the owners of an unsold artwork"
}

test "a call is for a sale or a buyout that's decided, allows 7 to 90 days, and is fixed" {
  for offer in [covered(), voted([6, 4], "ss")] { expect paying(offer, Payments { call }) is none }
  for votes in ["s-", "sk", "ks"] {
    expect paying(voted([6, 4], votes), Payments { call }) == in_order
  }

  longest = Call { ..call, deadline: opening + 24h * 90 }
  expect paying(covered(), Payments { call: longest }) is none
  for wrong in [
    Call { ..call, deadline: call.deadline - 1ms },
    Call { ..call, deadline: longest.deadline + 1ms },
    Call { ..call, at: opening - 1ms },
  ] {
    expect paying(covered(), Payments { call: wrong }) == in_order
  }

  called = with_payments(covered(), Payments { call })
  expect paying(called, each(Payments {}, Payments { call: longest })) == in_order
}

test "a receipt is dated, comes on a call, and is for no more than its payer still owes" {
  first = Receipt { payer: :owner("c"), amount: 150, at: opening }
  was = with_payments(covered(), Payments { call, receipts: [first] })
  rest = Receipt { ..first, amount: 50 }
  expect paying(was, Payments { call, receipts: [first, rest] }) is none
  expect paying(was, Payments { call, receipts: [rest, rest] }) == in_order
  expect paying(covered(), Payments { receipts: [first] }) == in_order
  for wrong in [
    Receipt { ..rest, amount: 50.01 },
    Receipt { ..rest, at: opening - 1ms },
    Receipt { ..rest, voided_at: opening },
    Receipt { ..rest, undone_voids: [UndoneVoid { voided_at: opening, restored_at: opening }] },
    Receipt { ..rest, payer: :buyer },
    Receipt { ..rest, payer: :owner("a") },
  ] {
    expect paying(was, Payments { call, receipts: [first, wrong] }) == in_order
  }
}

test "a receipt is voided at the true time, and is never edited or removed" {
  receipt = Receipt { payer: :owner("c"), amount: 150, at: opening }
  (kept, voided) = (
    Payments { call, receipts: [receipt] },
    Payments { call, receipts: [Receipt { ..receipt, voided_at: opening }] },
  )
  expect paying(with_payments(covered(), kept), voided) is none
  expect paying(with_payments(covered(), kept), voided, at: opening + 1ms) == in_order
  expect paying(with_payments(covered(), voided), kept) == in_order
  for receipts in [List<Receipt>(), [Receipt { ..receipt, amount: 1 }]] {
    expect paying(with_payments(covered(), kept), Payments { call, receipts }) == in_order
  }
}

// Of "c"'s receipt, with these voids. Each time is in hours from the opening.
fn with_voids(undone: [(Int, Int)], voided_at: Int? = none) -> Payments {
  receipt = Receipt {
    payer: :owner("c"),
    amount: 150,
    at: opening,
    voided_at: voided_at.map(hours => opening + 1h * hours),
    undone_voids: undone.map(it => {
      UndoneVoid { voided_at: opening + 1h * it.0, restored_at: opening + 1h * it.1 }
    }),
  }

  Payments { call, receipts: [receipt] }
}

test "every void and every restoration is kept, with its true time" {
  (void, restored) = (with_voids([(1, 2)], voided_at: 3), with_voids([(1, 2), (3, 4)]))
  (was, at) = (with_payments(covered(), void), opening + 4h)
  expect paying(was, restored, at: at) is none
  for wrong in [
    with_voids([(1, 2)]),
    with_voids([(3, 4)]),
    with_voids([(1, 2), (2, 4)]),
    with_voids([(1, 2), (3, 5)]),
    with_voids([(1, 3), (3, 4)]),
    with_voids([(1, 2), (3, 4), (3, 4)]),
    with_voids([(1, 2), (3, 4)], voided_at: 4),
    with_voids([(1, 2)], voided_at: 4),
  ] {
    expect paying(was, wrong, at: at) == in_order
  }

  counting = with_payments(covered(), with_voids([(1, 2)]))
  expect paying(counting, with_voids([(1, 2)], voided_at: 4), at: at) is none
  for wrong in [with_voids([]), with_voids([], voided_at: 4), with_voids([(1, 2), (4, 4)])] {
    expect paying(counting, wrong, at: at) == in_order
  }
}

test "only a director restores a receipt, and that changes nothing else" {
  (was, restored) = (with_payments(covered(), with_voids([], voided_at: 0)), with_voids([(0, 0)]))
  now = with_payments(was, restored)
  expect broken_rule("director", under_offer(was), under_offer(now)) is none
  expect broken_rule("c", under_offer(was), under_offer(now))
    == "only a director keeps the register and records offers"

  receipt = restored.receipts[0]
  for wrong in [
    Payments { ..restored, call: none },
    Payments { call, receipts: [Receipt { ..receipt, amount: 1 }] },
    Payments { call, receipts: [Receipt { ..receipt, payer: :owner("b") }] },
    Payments { call, receipts: [Receipt { ..receipt, at: opening + 1ms }] },
  ] {
    expect paying(was, wrong) == in_order
  }

  repledged = with_stake(now, "c", Stake { ..now.stake_of("c"), pledged: 1 })
  moved = Artwork { ..under_offer(now), holdings: holdings_of([5, 2, 3]) }
  expect broken_rule("director", under_offer(was), each(under_offer(repledged), moved))
    == own_answer
}

test "a sale or a buyout is recorded only once it's paid in full" {
  (decided, outcome) = each((voted([6, 4], "ss"), Outcome.sold), (covered(), Outcome.bought_out))
  paid = paid_up(decided)
  var short = copy paid.payments, voided = copy paid.payments
  short.receipts[0].amount -= 0.01
  voided.receipts[voided.receipts.size - 1].voided_at = opening
  for payments in [paid.payments, short, voided, Payments { ..paid.payments, call: none }] {
    offer = with_payments(paid, payments)
    var closed = closed_as(offer, outcome)
    if outcome == :bought_out {
      closed.holdings = Map.of([("b", 6), ("c", 4)], it => (Text(it.0), Shares(it.1)))
    }

    expect broken_rule("director", under_offer(offer), closed)
      == if payments == paid.payments {
        none
      } else {
        some("a sale or a buyout is recorded only once it's paid in full")
      }
  }
}

test "an offer closes owing just what it has received" {
  offer = paid_up(voted([6, 4], "ss"))
  var closed = closed_as(offer, :sold)
  debt = all_owed(offer)[0]
  closed.closed_offers[0].debts = [
    each(
      Debt { ..debt, amount: 1_000.01 },
      Debt { ..debt, amount: 999.99 },
      Debt { ..debt, paid_at: opening },
    ),
  ]
  expect broken_rule("director", under_offer(offer), closed)
    == "an offer closes owing just what it has received"
}

test "a director marks a debt as paid, whole, once and for good" {
  owing = closed_as(paid_up(voted([6, 4], "ss")), :sold)
  var paid = copy owing
  paid.closed_offers[0].debts[0].paid_at = opening
  expect broken_rule("director", owing, paid) is none
  expect broken_rule("a", owing, paid) == "only a director keeps the register and records offers"

  rule = "the history of offers is never rewritten"
  expect broken_rule("director", owing, paid, at: opening + 1ms) == rule
  expect broken_rule("director", paid, owing) == rule

  debt = paid.closed_offers[0].debts[0]
  for debts in [List<Debt>(), [Debt { ..debt, amount: 1 }], [Debt { ..debt, payee: :buyer }]] {
    var changed = copy owing
    changed.closed_offers[0].debts = debts
    expect broken_rule("director", owing, changed) == rule
  }

  var paid_again = copy owing
  paid_again.closed_offers[0].debts[0].paid_at = opening + 1ms
  expect broken_rule("director", paid, paid_again, at: opening + 1ms) == rule
}

fn falling_through(offer: Offer, at: Moment) -> Text? {
  broken_rule("director", under_offer(offer), closed_as(offer, :fell_through, at: at), at: at)
}

test "a sale falls through only from its call's deadline, and if the buyer isn't paid up" {
  sale = voted([6, 4], "ss")
  receipts: List<Receipt> = [Receipt { payer: :buyer, amount: 999.99, at: opening }]
  short = with_payments(sale, Payments { call, receipts })
  expect falling_through(short, call.deadline) is none
  expect falling_through(short, call.deadline - 1ms) == right_outcome
  for offer in [sale, paid_up(sale), with_payments(covered(), Payments { call })] {
    expect falling_through(offer, call.deadline) == right_outcome
  }
}

const right_default = "a default is of just those keepers who haven't paid by their deadline"

// "b" has paid and passed, and "c" is a cent short.
fn overdue() -> Offer {
  var offer =
    with_stake(covered(), "b", Stake { shares: 2, vote: :keep, pledged: 4, has_passed: true })
  offer.call_for_payment(call.deadline, opening)
  offer.receive(:owner("b"), 400, opening)
  offer.receive(:owner("c"), 199.99, opening)
  offer
}

fn after_default(take offer: Offer, at: Moment = call.deadline) -> Offer {
  offer.drop_defaulters(at)
  offer
}

fn defaulting(was: Offer, now: Offer, at: Moment = call.deadline) -> Text? {
  broken_rule("director", under_offer(was), under_offer(now), at: at)
}

test "no keeper is put in default before their deadline, or when paid up" {
  (was, now, early) = (overdue(), after_default(overdue()), call.deadline - 1ms)
  expect defaulting(was, now) is none
  expect defaulting(was, after_default(was, at: early), at: early) == right_default
  expect defaulting(was, now, at: call.deadline + 1ms) == right_default

  var paid = copy was
  paid.receive(:owner("c"), 0.01, opening)
  expect defaulting(paid, after_default(paid)) == right_default
  expect defaulting(paid, with_payments(now, Payments {
    ..now.payments,
    receipts: paid.payments.receipts,
  })) == right_default
}

test "a default takes the whole of each unpaid pledge, holds the others, and changes nothing else" {
  (was, now) = (overdue(), after_default(overdue()))
  (b, c) = (now.stake_of("b"), now.stake_of("c"))
  last = now.payments.defaults[0]
  for wrong in [
    with_stake(now, "b", Stake { ..b, least_pledge: 3 }),
    with_stake(now, "b", Stake { ..b, pledged: 5 }),
    with_stake(now, "b", Stake { ..b, has_passed: true }),
    with_stake(now, "b", Stake { ..b, has_defaulted: true }),
    with_stake(now, "c", Stake { ..c, pledged: 1 }),
    with_stake(now, "c", Stake { ..c, has_defaulted: false }),
    with_payments(now, Payments { ..now.payments, call }),
    with_payments(now, Payments { ..now.payments, receipts: [] }),
    with_payments(now, Payments { ..now.payments, defaults: [last, last] }),
    with_payments(now, Payments {
      ..now.payments,
      defaults: [Default { ..last, keeper_ids: ["b", "c"] }],
    }),
    with_payments(now, Payments { ..now.payments, defaults: [Default { ..last, costs: none }] }),
  ] {
    expect defaulting(was, wrong) == right_default
  }

  expect defaulting(now, with_payments(now, Payments { ..now.payments, defaults: [] }))
    == right_default
}

// `payer` has receipts for `counted` in all, and a void one for a cent, which is then restored.
fn restoring_a_cent(offer: Offer, payer: Party, counted: Amount) -> Text? {
  cent = Receipt { payer, amount: 0.01, at: opening }
  var was = copy offer.payments, now = copy offer.payments
  was.receipts = [Receipt { ..cent, amount: counted }, Receipt { ..cent, voided_at: opening }]
  now.receipts = [
    was.receipts[0],
    Receipt { ..cent, undone_voids: [UndoneVoid { voided_at: opening, restored_at: opening }] },
  ]
  paying(with_payments(offer, was), now)
}

test "nobody's receipts go above the most that a call has charged them" {
  reopened = after_default(overdue())
  var repledged = copy reopened, unsaved = copy reopened.payments
  repledged.pledge("b", 6, call.deadline)
  unsaved.defaults[0].costs = none
  (b, c) = (Party.owner("b"), Party.owner("c"))
  for (offer, payer, most) in [
    (with_payments(voted([6, 4], "ss"), Payments { call }), Party.buyer, Amount(1_000)),
    (overdue(), c, Amount(200)),
    (reopened, c, Amount(200)),
    (repledged, b, Amount(400)),
    (with_payments(repledged, Payments { ..repledged.payments, call }), b, Amount(600)),
    (with_payments(repledged, Payments { ..repledged.payments, call }), c, Amount(200)),
    (with_payments(reopened, unsaved), c, Amount(600)),
  ] {
    expect restoring_a_cent(offer, payer, Amount(most - 0.01)) is none
    expect restoring_a_cent(offer, payer, most)
      == "nobody's receipts go above the most that a call has charged them"
  }
}

test "a payer who is already above that can come down, and holds up nobody else" {
  receipt = Receipt { payer: :owner("c"), amount: 200, at: opening }
  was = with_payments(covered(), Payments { call, receipts: [receipt, receipt, receipt] })
  var now = copy was
  if each(true, false) {
    now.void_receipt(0, opening)
  } else {
    now.receive(:owner("b"), 1, opening)
  }

  expect paying(was, now.payments) is none
}

test "a restoration undoes no default" {
  var was = after_default(overdue())
  was.void_receipt(1, call.deadline)
  var now = copy was
  now.restore_receipt(1, call.deadline)
  expect defaulting(was, now) is none
  pardoned = with_stake(now, "c", Stake { ..now.stake_of("c"), has_defaulted: false })
  expect defaulting(was, pardoned) == own_answer
  expect defaulting(was, with_payments(now, Payments { ..now.payments, defaults: [] }))
    == right_default
}

test "after a default, the other keepers have seven more days to pledge no less" {
  at = opening + week * 3
  offer = after_default(overdue(), at: at)
  (b, c) = (offer.stake_of("b"), offer.stake_of("c"))
  expect may_pass("b", offer, at + week - 1ms) and not may_pass("b", offer, at + week)
  expect allowed_outcomes(offer, at + week - 1ms) == []
  expect allowed_outcomes(offer, at + week) == [:sold]
  for (id, stake) in [
    ("b", Stake { ..b, pledged: 3 }),
    ("b", Stake { ..b, least_pledge: 0 }),
    ("c", Stake { ..c, pledged: 1 }),
    ("c", Stake { ..c, has_defaulted: false }),
  ] {
    expect broken_rule(id, under_offer(offer), under_offer(with_stake(offer, id, stake)), at: at)
      == own_answer
  }
}

test "no buyout is reopened while an owner is disabled" {
  var tx = saved_state.fake_tx("director", call.deadline, Role.director.rank())
  id = members.add_account(edit tx, "ann", members.no_password(), database).id
  members.disable(edit tx, id, members.allowed_by_app(), database)

  // The disabled owner is the seller. If "b" hasn't paid either, the default makes it a sale.
  var holdings = holdings_of([2, 2])
  holdings[id] = 6
  var offer = Offer(terms_at(1_000), holdings, opening)
  for owner in holdings.keys() {
    offer.cast_vote(owner, if owner == id { :sell } else { :keep }, opening)
  }

  for keeper in ["a", "b"] { offer.pledge(keeper, 3, opening) }
  offer.call_for_payment(call.deadline, opening)
  reopens = each(true, false)
  if reopens { offer.receive(:owner("b"), 300, opening) }

  var before = State {}, after = State {}
  before.save_artwork("1", Artwork { ..owned([]), holdings, offer })
  after.save_artwork("1", Artwork { ..owned([]), holdings, offer: after_default(offer) })
  saved_state.run_rules(before, after, edit tx)
  expect tx.broken_rule.map(error => "{error.text()}")
    == if reopens { some(all_enabled) } else { none }
}
