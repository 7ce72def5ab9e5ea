// The server against a plain ledger, which is written from SPEC.md, README.md and NOTES.md and
// shares no code with it. Four people and the director make moves at random, many of which have to
// be refused.
import calls { Seen }
import random
import server/scenarios
import server/scenarios { kill, move_clock, start }
import ./account { signed_in }
import ./answers { Answer }
import ./artworks
import ./helpers/gallery { Collector, Gallery, blue_harbor, collector, terms_for }
import ./main { play }
import ./model/artwork { Caption, Label }
import ./model/debts { Debt }
import ./model/offer { Outcome, Stage, Vote }
import ./model/payment { Amount, Party, Receipt }
import ./model/shares { Pledge, Shares }
import ./model/terms { Money, Terms }
import ./offers
import ./payment_reports { Revision }
import ./payments
import ./register
import ./statements

// People are numbered, and the buyer comes after them. Voting lasts for two nights, and pledging
// for two more. A call allows half a day more than its `days`. Money is in cents, at 1,250 a share.
type Step =
  | enter
  | vote(who: Int, vote: Vote)
  | pledge(who: Int, count: Int)
  | pass(who: Int, has_passed: Bool)
  | call(days: Int)
  | receive(who: Int, cents: Int)
  | void(index: Int)
  | restore(index: Int)
  | declare_default
  | close(Outcome)
  | pay_out(number: Int, index: Int)
  | transfer(giver: Int, receiver: Int, count: Int)
  | set_disabled(who: Int, is_disabled: Bool)
  | relabel(year: Int)
  | sleep(nights: Int)
  | restart

data Entry {
  shares: Int,
  vote: Vote? = none,
  pledged: Int = 0,
  has_passed: Bool = false,
  least_pledge: Int = 0,
  has_defaulted: Bool = false,
}

const buyer = 4

// `corrections` has the night of each void and each restoration.
data Received { who: Int, cents: Int, is_void: Bool = false, corrections: List<Int?> = [] }

data Owed { who: Int, reason: Text, cents: Int, is_paid: Bool = false }

// `nights` counts from when the open offer was entered, and is none between offers. `year` stands
// for the label, and `offer_years` has what it was as each offer was entered. `debts` has a list
// for each closed offer. `charged` has whom each of the open offer's calls charged, and how much.
data Ledger {
  entries: List<Entry>,
  nights: Int? = none,
  is_sold: Bool = false,
  disabled: Set<Int> = Set(),
  year: Int = 1962,
  offer_years: List<Int> = [],
  pledging_nights: Int = 4,
  overdue_from: Int? = none,
  charged: List<(Int, Int)> = [],
  receipts: List<Received> = [],
  debts: List<List<Owed>> = [],
}

fn Ledger.uncovered(self) -> Int {
  @entries.sum(it => if it.vote == :sell { it.shares } else { -it.pledged })
}

fn Ledger.stage(self) -> Stage? {
  nights = try @nights
  owners = @entries.filter(it => it.shares > 0)
  if nights < 2 and owners.any(it => it.vote is none) { return :voting }

  (sellers, keepers) =
    (owners.filter(it => it.vote == :sell), owners.filter(it => it.vote != :sell))
  if sellers.sum(it => it.shares) <= keepers.sum(it => it.shares) { return :decided(:declined) }
  if @uncovered() == 0 { return :decided(:bought_out) }
  if nights >= @pledging_nights or keepers.all(it => it.has_passed or it.has_defaulted) {
    :decided(:sold)
  } else {
    :buyout
  }
}

fn Ledger.paid(self, who: Int) -> Int {
  @receipts.sum(it => if it.who == who and not it.is_void { it.cents } else { 0 })
}

fn Ledger.charge(self, who: Int, outcome: Outcome) -> Int {
  match outcome {
    :sold if who == buyer => 10_000
    :bought_out if who != buyer => @entries[who].pledged * 1_250
    else => 0
  }
}

fn Ledger.owes(self, who: Int) -> Int {
  (some(:decided(outcome)), some(_)) = (@stage(), @overdue_from) else return 0
  max(0, @charge(who, outcome) - @paid(who))
}

fn Ledger.is_paid_up(self) -> Bool {
  every who in 0..=buyer { @owes(who) == 0 }
}

fn Ledger.allows_default(self) -> Bool {
  (some(nights), some(overdue_from)) = (@nights, @overdue_from) else return false
  if nights < overdue_from or @is_paid_up() { return false }

  var after = copy self
  after.apply(:declare_default)
  after.stage() != :buyout or @disabled.all(who => @entries[who].shares == 0)
}

fn Ledger.allows(self, step: Step) -> Bool {
  is_at_rest = @nights is none and not @is_sold
  match step {
    :enter => is_at_rest and @disabled.all(who => @entries[who].shares == 0)
    :vote(who, _) => @stage() == :voting and @entries[who].shares > 0
    :pledge(who, count) => @may_pledge(who)
      and @entries[who].least_pledge <= count <= @uncovered() + @entries[who].pledged
    :pass(who, _) => @may_pledge(who)
    :call(days) =>
      @stage() is some(:decided(:sold | :bought_out)) and @overdue_from is none and 7 <= days < 90
    :receive(who, cents) => cents <= @owes(who)
    :void(index) => @receipts.get(index)?.is_void == false
    :restore(index) => @receipts.get(index) is some(receipt)
      and receipt.is_void
      and @charged.any(it => it.0 == receipt.who and @paid(receipt.who) + receipt.cents <= it.1)
    :declare_default => @allows_default()
    :pay_out(number, index) => @debts.get(number - 1)?.get(index)?.is_paid == false
    :close(:withdrawn) =>
      @stage() == :voting and @entries.sum(it => if it.vote == :sell { it.shares } else { 0 }) <= 4
    :close(outcome) => @stage() == :decided(outcome)
      and (outcome == :declined or (@overdue_from is not none and @is_paid_up()))
    :transfer(giver, receiver, count) =>
      is_at_rest and giver != receiver and count <= @entries[giver].shares
    :set_disabled(who, true) => @entries[who].shares == 0 or @stage() is none | some(:decided(_))
    :relabel(_) => @nights is none
    :set_disabled(_, false) | :sleep(_) | :restart => true
  }
}

fn Ledger.may_pledge(self, who: Int) -> Bool {
  entry = @entries[who]
  @stage() == :buyout and entry.shares > 0 and entry.vote != :sell and not entry.has_defaulted
}

fn Ledger.apply(edit self, step: Step) {
  match step {
    :enter => {
      (@nights, @pledging_nights) = (0, 4)
      @offer_years.push(@year)
    }
    :vote(who, vote) => @entries[who].vote = vote
    :pledge(who, count) => (@entries[who].pledged, @entries[who].has_passed) = (count, false)
    :pass(who, has_passed) => @entries[who].has_passed = has_passed
    :call(days) => {
      @overdue_from = @nights.map(it => it + days + 1)
      some(:decided(outcome)) = @stage() else panic("a call is for a decision")
      for who in 0..=buyer { @charged.push((who, @charge(who, outcome))) }
    }
    :receive(who, cents) => @receipts.push(Received { who, cents })
    :void(index) | :restore(index) => {
      @receipts[index].is_void = step is :void(_)
      @receipts[index].corrections.push(@nights)
    }
    :declare_default => if @owes(buyer) > 0 { @close(:fell_through) } else { @reopen() }
    :close(outcome) => @close(outcome)
    :pay_out(number, index) => @debts[number - 1][index].is_paid = true
    :transfer(giver, receiver, count) => {
      @entries[giver].shares -= count
      @entries[receiver].shares += count
    }
    :set_disabled(who, true) => @disabled.add(who)
    :set_disabled(who, false) => @disabled.swap_remove(who)
    :relabel(year) => @year = year
    :sleep(nights) => @nights = @nights.map(it => it + nights)
    :restart => {}
  }
}

fn Ledger.reopen(edit self) {
  is_out = List.filled_by(4, who => @owes(who) > 0)
  for who, edit entry in @entries {
    if is_out[who] { (entry.pledged, entry.has_defaulted) = (0, true) }
    (entry.least_pledge, entry.has_passed) = (entry.pledged, false)
  }

  @overdue_from = none
  @pledging_nights = max(@pledging_nights, (@nights else 0) + 7)
}

fn Ledger.close(edit self, outcome: Outcome) {
  var owed = List<Owed>()
  for who, entry in @entries {
    if outcome == :sold or (outcome == :bought_out and entry.vote == :sell) {
      owed.push(Owed { who, reason: "proceeds", cents: entry.shares * 1_250 })
    }
  }

  for who in 0..=buyer {
    owed.push(Owed { who, reason: "refund", cents: @paid(who) - @charge(who, outcome) })
  }

  @debts.push(owed.filter(it => it.cents != 0))
  for edit entry in @entries {
    bought = if entry.vote == :sell { -entry.shares } else { entry.pledged }
    entry = Entry { shares: entry.shares + if outcome == :bought_out { bought } else { 0 } }
  }

  (@nights, @overdue_from, @receipts, @is_sold) = (none, none, [], outcome == :sold)
  @charged.clear()
}

// Most steps drawn blindly would be refused, and the offer would never get anywhere. So this
// usually draws again, and it's slow to sell the artwork, after which only payouts can happen. A
// void receipt's restoration is always tried, since it's seldom that one is over the limit.
fn next_step(edit rng: random.Rng, ledger: Ledger) -> Step {
  loop {
    who = rng.below(4)
    step: Step = match rng.below(35) {
      0 => :enter
      1..=6 => :vote(who, if rng.below(6) < ledger.entries[who].shares + 1 { :sell } else { :keep })
      7..=9 => :pledge(who, rng.below(ledger.uncovered() + ledger.entries[who].pledged + 3))
      10..=13 =>
        :pledge(who, ledger.entries[who].pledged + min(ledger.uncovered(), 1 + rng.below(4)))
      14 => :pass(who, rng.below(3) > 0)
      15 | 16 => :close(Outcome.all[rng.below(5)])
      17 => :transfer(who, rng.below(4), 1 + rng.below(3))
      18 => if ledger.disabled.keys() is [first, ..] {
        :set_disabled(first, false)
      } else {
        :set_disabled(who, true)
      }
      19 => :relabel(1900 + rng.below(100))
      20..=22 => :call([6, 7, 7, 7, 13, 90][rng.below(6)])
      23..=26 => {
        payer = rng.below(5)
        :receive(payer, max(1, ledger.owes(payer) + [0, 0, 0, 1, -1, -600][rng.below(6)]))
      }
      27 => :void(rng.below(ledger.receipts.size + 3))
      28 | 29 => :declare_default
      30 => :pay_out(1 + rng.below(ledger.debts.size + 1), rng.below(4))
      31 if ledger.overdue_from is not none => :sleep(7)
      32 => :restore(rng.below(ledger.receipts.size + 1))
      else => if rng.below(4) == 0 { :restart } else { :sleep(1) }
    }

    is_void = step is :restore(index) and ledger.receipts.get(index)?.is_void == true
    if ledger.allows(step) or is_void or rng.below(8) == 0 { return step }
  }
}

// Returns whether the server accepted the step. `ledger` is as it was before.
fn try_step(gallery: Gallery, people: [Collector], ledger: Ledger, step: Step) -> Bool {
  (director, id) = (gallery.director, gallery.artwork_id)
  shown = director.send(Server.artworks.one(id)).offer?.payments.revision
  revision =
    Seen.of(shown else Revision { artwork_id: id, offer_number: ledger.offer_years.size, steps: 0 })
  {
    match step {
      :enter => {
        now = Clock.now()
        terms = Terms { ..terms_for(100), voting_ends: now + 36h, pledging_ends: now + 84h }
        director.send(Server.offers.enter(id, terms))
      }
      :vote(who, vote) => people[who].client.send(Server.answers.vote(seen(id, ledger, who), vote))
      :pledge(who, count) =>
        people[who].client.send(Server.answers.pledge(seen(id, ledger, who), Pledge(count)))
      :pass(who, has_passed) =>
        people[who].client.send(Server.answers.set_passed(seen(id, ledger, who), has_passed))
      :call(days) => director.send(Server.payments.call(revision, Clock.now() + 24h * days + 12h))
      :receive(who, cents) => director.send(
        Server.payments.receive(revision, party(people, who), Amount(Money.units(cents)))
      )
      :void(index) => director.send(Server.payments.void(revision, index))
      :restore(index) => director.send(Server.payments.restore(revision, index))
      :declare_default => director.send(Server.payments.declare_default(revision))
      :close(outcome) => director.send(Server.offers.close(id, ledger.offer_years.size, outcome))
      :pay_out(number, index) =>
        gallery.pay_out(place_of(gallery, people, ledger, number, index), number: number)
      :transfer(giver, receiver, count) =>
        gallery.transfer(people[giver].id, people[receiver].id, Shares(count))
      :set_disabled(who, is_disabled) => gallery.set_disabled(people[who], is_disabled)
      :relabel(year) => gallery.relabel(Label { ..blue_harbor, year: Caption("{year}") })
      :sleep(nights) => move_clock(24h * nights)
      :restart => {
        kill()
        start([])
      }
    }
  } catch refusal {
    is_locked_out =
      step is :vote(who, _) | :pledge(who, _) | :pass(who, _) and ledger.disabled.has(who)
    expect if is_locked_out {
      refusal.kind is :signed_out
    } else {
      refusal.kind is :invalid | :forbidden | :not_found
    }

    return false
  }

  true
}

fn party(people: [Collector], who: Int) -> Party {
  if who == buyer { :buyer } else { people[who].party() }
}

fn is_same_debt(people: [Collector], owed: Owed, debt: Debt) -> Bool {
  (debt.payee, debt.reason.name, debt.amount.units)
    == (party(people, owed.who), owed.reason[..], owed.cents)
}

// Where the statement has one of the ledger's debts, since only the server keeps the register's
// order.
fn place_of(gallery: Gallery, people: [Collector], ledger: Ledger, number: Int, index: Int) -> Int {
  owed = ledger.debts.get(number - 1)?.get(index) else return index
  lines = gallery.director.send(Server.statements.one(gallery.artwork_id, number)).debts
  lines.find_where(it => is_same_debt(people, owed, it.debt)) else panic("they were compared")
}

fn seen(artwork_id: Str, ledger: Ledger, who: Int) -> Seen<Answer> {
  Entry { vote, pledged, has_passed, .. } = ledger.entries[who]
  Seen.of(Answer { artwork_id, offer_number: ledger.offer_years.size, vote, pledged, has_passed })
}

fn as_received(people: [Collector], receipt: Receipt, entered_at: Moment) -> Received {
  var times = receipt.undone_voids.flat_map(it => [it.voided_at, it.restored_at])
  if receipt.voided_at is some(at) { times.push(at) }
  Received {
    who: people.find_where(it => it.party() == receipt.payer) else buyer,
    cents: receipt.amount.units,
    is_void: receipt.voided_at is not none,
    corrections: times.map(at => some((at - entered_at).ms() / 24h.ms())),
  }
}

fn expect_same(gallery: Gallery, people: [Collector], ledger: Ledger) {
  page = gallery.director.send(Server.artworks.one(gallery.artwork_id))
  expect (page.offer?.stage, page.is_sold) == (ledger.stage(), ledger.is_sold)
  expect page.total_shares == 8 and (page.offer?.buyout.uncovered else 0) == ledger.uncovered()
  expect page.label.year == "{ledger.year}"
  for i in 0..ledger.offer_years.size - (if ledger.nights is none { 0 } else { 1 }) {
    statement = gallery.director.send(Server.statements.one(gallery.artwork_id, i + 1))
    expect statement.label.year == "{ledger.offer_years[i]}"
    expect statement.debts.size == ledger.debts[i].size
    for owed in ledger.debts[i] {
      line = statement.debts.first_where(it => is_same_debt(people, owed, it.debt))
      expect line.map(it => it.debt.paid_at is not none) == owed.is_paid
    }
  }

  if page.offer is some(offer) {
    expect offer.payments.receipts.map(it => as_received(people, it.receipt, offer.entered_at))
      == ledger.receipts
  }

  for who in 0..=buyer {
    due = page.offer?.payments.dues.first_where(it => it.payer == party(people, who))
    expect (due?.left.units else 0) == ledger.owes(who)
  }

  for who, person in people {
    shares = page.owners.first_where(it => it.id == person.id)?.shares else 0
    shown = match page.offer?.lines.first_where(it => it.id == person.id) {
      some(it) => Entry {
        shares,
        vote: it.vote,
        pledged: it.pledged,
        has_passed: it.has_passed,
        least_pledge: it.least_pledge,
        has_defaulted: it.has_defaulted,
      }
      none => Entry { shares }
    }

    expect shown == ledger.entries[who]
  }
}

test "the server agrees with a plain ledger, and refuses just what that does" (seed: u32)
    with scenarios {
  set_time_limit(5m)
  play(() => {
    // With 3, 1 and 4 shares, exactly half is a likely vote. With 5, 1, 1 and 1, a buyout is likely
    // to outlast a default.
    holdings = each([3, 1, 4, 0], [5, 1, 1, 1])
    (director, names) = (signed_in("director"), ["Ann", "Bo", "Cy", "Di"])
    var people = names.map(it => collector(it))
    owners = List.filled_by(
      holdings.count(it => it > 0),
      who => people[who].with_shares(Shares(holdings[who])),
    )
    artwork_id = director.send(Server.register.add(blue_harbor, owners))
    var gallery = Gallery {
      director,
      ann: people[0],
      bo: people[1],
      cy: people[2],
      di: people[3],
      artwork_id,
    }

    var rng = random.new(seed), signed_in_at = Clock.now()
    var ledger = Ledger { entries: holdings.map(shares => Entry { shares }) }
    for _ in 0..120 {
      step = next_step(edit rng, ledger)
      expect (step, try_step(gallery, people, ledger, step)) == (step, ledger.allows(step))
      if ledger.allows(step) { ledger.apply(step) }
      if step is :set_disabled(who, false) { people[who].client = signed_in(names[who]) }
      if step is :sleep(_) and Clock.now() > signed_in_at + 24h * 20 {
        signed_in_at = Clock.now()  // A session lasts for 30 days.
        gallery.director = signed_in("director")
        for who, name in names {
          if not ledger.disabled.has(who) { people[who].client = signed_in(name) }
        }
      }

      expect_same(gallery, people, ledger)
    }
  })
}
