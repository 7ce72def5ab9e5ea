// The server against a plain ledger, which is written from SPEC.md and NOTES.md and shares no code
// with it. Four people and the director make moves at random, many of which have to be refused.
import calls { Seen }
import random
import server/scenarios
import server/scenarios { kill, move_clock, start }
import ./account { signed_in }
import ./answers { Answer }
import ./artworks
import ./gallery { Collector, Gallery, blue_harbor, collector, terms_for }
import ./main { play }
import ./model/artwork { Caption, Label }
import ./model/offer { Outcome, Stage, Vote }
import ./model/shares { Pledge, Shares }
import ./model/terms { Terms }
import ./offers
import ./register
import ./statements

// People are numbered. Voting lasts for two nights, and pledging for two more.
type Step =
  | enter
  | vote(who: Int, vote: Vote)
  | pledge(who: Int, count: Int)
  | pass(who: Int, has_passed: Bool)
  | close(Outcome)
  | transfer(giver: Int, receiver: Int, count: Int)
  | set_disabled(who: Int, is_disabled: Bool)
  | relabel(year: Int)
  | night
  | restart

data Entry { shares: Int, vote: Vote? = none, pledged: Int = 0, has_passed: Bool = false }

// `nights` counts from when the open offer was entered, and is none between offers. `year` stands
// for the label, and `offer_years` has what it was as each offer was entered.
data Ledger {
  entries: List<Entry>,
  nights: Int? = none,
  is_sold: Bool = false,
  disabled: Set<Int> = Set(),
  year: Int = 1962,
  offer_years: List<Int> = [],
}

fn Ledger.uncovered(self) -> Int {
  @entries.sum(it => if it.vote == :sell { it.shares } else { -it.pledged })
}

fn Ledger.stage(self) -> Stage? {
  nights = try @nights
  owners = @entries.filter(it => it.shares > 0)
  if nights < 2 and owners.any(it => it.vote is none) { return :voting }

  (sellers, keepers) =
    (owners.filter(it => it.vote == :sell), owners.filter(it => it.vote != :sell))
  if sellers.sum(it => it.shares) <= keepers.sum(it => it.shares) { return :decided(:declined) }
  if @uncovered() == 0 { return :decided(:bought_out) }
  if nights >= 4 or keepers.all(it => it.has_passed) { :decided(:sold) } else { :buyout }
}

fn Ledger.allows(self, step: Step) -> Bool {
  is_at_rest = @nights is none and not @is_sold
  match step {
    :enter => is_at_rest and @disabled.all(who => @entries[who].shares == 0)
    :vote(who, _) => @stage() == :voting and @entries[who].shares > 0
    :pledge(who, count) => @may_pledge(who) and count <= @uncovered() + @entries[who].pledged
    :pass(who, _) => @may_pledge(who)
    :close(:withdrawn) =>
      @stage() == :voting and @entries.sum(it => if it.vote == :sell { it.shares } else { 0 }) <= 4
    :close(outcome) => @stage() == :decided(outcome)
    :transfer(giver, receiver, count) =>
      is_at_rest and giver != receiver and count <= @entries[giver].shares
    :set_disabled(who, true) => @entries[who].shares == 0 or @stage() is none | some(:decided(_))
    :relabel(_) => @nights is none
    :set_disabled(_, false) | :night | :restart => true
  }
}

fn Ledger.may_pledge(self, who: Int) -> Bool {
  @stage() == :buyout and @entries[who].shares > 0 and @entries[who].vote != :sell
}

fn Ledger.apply(edit self, step: Step) {
  match step {
    :enter => {
      @nights = 0
      @offer_years.push(@year)
    }
    :vote(who, vote) => @entries[who].vote = vote
    :pledge(who, count) => (@entries[who].pledged, @entries[who].has_passed) = (count, false)
    :pass(who, has_passed) => @entries[who].has_passed = has_passed
    :close(outcome) => {
      for edit entry in @entries {
        bought = if entry.vote == :sell { -entry.shares } else { entry.pledged }
        entry = Entry { shares: entry.shares + if outcome == :bought_out { bought } else { 0 } }
      }

      (@nights, @is_sold) = (none, outcome == :sold)
    }
    :transfer(giver, receiver, count) => {
      @entries[giver].shares -= count
      @entries[receiver].shares += count
    }
    :set_disabled(who, true) => @disabled.add(who)
    :set_disabled(who, false) => @disabled.swap_remove(who)
    :relabel(year) => @year = year
    :night => @nights = @nights.map(it => it + 1)
    :restart => {}
  }
}

// Most steps drawn blindly would be refused, and the offer would never get anywhere. So this
// usually draws again, and it's slow to sell the artwork, after which nothing can happen.
fn next_step(edit rng: random.Rng, ledger: Ledger) -> Step {
  loop {
    who = rng.below(4)
    step: Step = match rng.below(22) {
      0 => :enter
      1..=6 => :vote(who, if rng.below(3) == 0 { :keep } else { :sell })
      7..=12 => :pledge(who, rng.below(ledger.uncovered() + 3))
      13 | 14 => :pass(who, rng.below(3) > 0)
      15 | 16 => :close(Outcome.all[rng.below(4)])
      17 => :transfer(who, rng.below(4), 1 + rng.below(3))
      18 => if ledger.disabled.keys() is [first, ..] {
        :set_disabled(first, false)
      } else {
        :set_disabled(who, true)
      }
      19 => :relabel(1900 + rng.below(100))
      else => if rng.below(4) == 0 { :restart } else { :night }
    }

    if ledger.allows(step) or rng.below(8) == 0 { return step }
  }
}

// Returns whether the server accepted the step. `ledger` is as it was before.
fn try_step(gallery: Gallery, people: [Collector], ledger: Ledger, step: Step) -> Bool {
  (director, id) = (gallery.director, gallery.artwork_id)
  {
    match step {
      :enter => {
        now = Clock.now()
        terms = Terms { ..terms_for(100), voting_ends: now + 36h, pledging_ends: now + 84h }
        director.send(Server.offers.enter(id, terms))
      }
      :vote(who, vote) => people[who].client.send(Server.answers.vote(seen(id, ledger, who), vote))
      :pledge(who, count) =>
        people[who].client.send(Server.answers.pledge(seen(id, ledger, who), Pledge(count)))
      :pass(who, has_passed) =>
        people[who].client.send(Server.answers.set_passed(seen(id, ledger, who), has_passed))
      :close(outcome) => {
        if outcome is :sold | :bought_out and ledger.allows(step) { gallery.collect() }
        director.send(Server.offers.close(id, ledger.offer_years.size, outcome))
      }
      :transfer(giver, receiver, count) =>
        gallery.transfer(people[giver].id, people[receiver].id, Shares(count))
      :set_disabled(who, is_disabled) => gallery.set_disabled(people[who], is_disabled)
      :relabel(year) => gallery.relabel(Label { ..blue_harbor, year: Caption("{year}") })
      :night => move_clock(24h)
      :restart => {
        kill()
        start([])
      }
    }
  } catch refusal {
    is_locked_out =
      step is :vote(who, _) | :pledge(who, _) | :pass(who, _) and ledger.disabled.has(who)
    expect if is_locked_out {
      refusal.kind is :signed_out
    } else {
      refusal.kind is :invalid | :forbidden | :not_found
    }

    return false
  }

  true
}

fn seen(artwork_id: Str, ledger: Ledger, who: Int) -> Seen<Answer> {
  Entry { vote, pledged, has_passed, .. } = ledger.entries[who]
  Seen.of(Answer { artwork_id, offer_number: ledger.offer_years.size, vote, pledged, has_passed })
}

fn expect_same(gallery: Gallery, people: [Collector], ledger: Ledger) {
  page = gallery.director.send(Server.artworks.one(gallery.artwork_id))
  expect (page.offer?.stage, page.is_sold) == (ledger.stage(), ledger.is_sold)
  expect page.total_shares == 8 and (page.offer?.buyout.uncovered else 0) == ledger.uncovered()
  expect page.label.year == "{ledger.year}"
  for i in 0..ledger.offer_years.size - (if ledger.nights is none { 0 } else { 1 }) {
    statement = gallery.director.send(Server.statements.one(gallery.artwork_id, i + 1))
    expect statement.label.year == "{ledger.offer_years[i]}"
  }

  for who, person in people {
    shares = page.owners.first_where(it => it.id == person.id)?.shares else 0
    shown = match page.offer?.lines.first_where(it => it.id == person.id) {
      some(it) => Entry { shares, vote: it.vote, pledged: it.pledged, has_passed: it.has_passed }
      none => Entry { shares }
    }

    expect shown == ledger.entries[who]
  }
}

test "the server agrees with a plain ledger, and refuses just what that does" (seed: u32)
    with scenarios {
  set_time_limit(5m)
  play(() => {
    // With 3, 1 and 4 shares, exactly half is a likely vote. Di starts with none.
    (director, names) = (signed_in("director"), ["Ann", "Bo", "Cy", "Di"])
    var people = names.map(it => collector(it))
    owners = [people[0].with_shares(3), people[1].with_shares(1), people[2].with_shares(4)]
    artwork_id = director.send(Server.register.add(blue_harbor, owners))
    gallery = Gallery {
      director,
      ann: people[0],
      bo: people[1],
      cy: people[2],
      di: people[3],
      artwork_id,
    }

    var rng = random.new(seed)
    var ledger = Ledger { entries: [3, 1, 4, 0].map(shares => Entry { shares }) }
    for _ in 0..80 {
      step = next_step(edit rng, ledger)
      expect (step, try_step(gallery, people, ledger, step)) == (step, ledger.allows(step))
      if ledger.allows(step) { ledger.apply(step) }
      if step is :set_disabled(who, false) { people[who].client = signed_in(names[who]) }
      expect_same(gallery, people, ledger)
    }
  })
}
