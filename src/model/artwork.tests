import ./offer { holdings_of, opening, paid_up, terms_at, voted, week }
import ./payouts

pub fn owned(counts: [Shares]) -> Artwork {
  label = Label { title: "Blue Harbor", artist: "Ines Varga" }
  Artwork { label, added_at: opening, holdings: holdings_of(counts) }
}

pub fn under_offer(offer: Offer) -> Artwork {
  Artwork { ..owned(offer.stakes.values().map(it => it.shares)), offer }
}

test "a buyout moves the sellers' shares to those who pledged" {
  var offer = voted([40, 25, 20, 10, 5], "sksk-")
  offer.pledge("b", 45, opening + week)
  offer.pledge("e", 15, opening + week)
  var artwork = under_offer(paid_up(offer, now: opening + week))
  artwork.close_offer(1, :bought_out, opening + week)
  expect artwork.holdings.map((id, count) => "{id} {count}") == ["b 70", "d 10", "e 20"]
  expect artwork.offer is none and not artwork.is_sold()

  artwork.enter_offer(terms_at(2_000), opening)
  expect artwork.open_offer(2).stakes.keys() == ["b", "d", "e"]
  expect artwork.open_offer(1) fails e and e.message == "That offer has been closed."
}

test "pledges that fall short lapse, and a sold artwork gets no more offers" {
  var offer = voted([60, 40], "sk")
  offer.pledge("b", 59, opening)
  var artwork = under_offer(paid_up(offer, now: opening + week * 2))
  artwork.close_offer(1, :sold, opening + week * 2)
  expect artwork.is_sold() and artwork.holdings == holdings_of([60, 40])
  expect artwork.enter_offer(terms_at(2_000), opening) fails e
    and e.message == "This artwork has been sold."
}

test "an artwork has one offer at a time" {
  var artwork = under_offer(voted([60, 40], "--"))
  expect artwork.enter_offer(terms_at(2_000), opening) fails e and e.message.contains("still open")
}

fn possible_outcomes(offer: Offer, now: Moment) -> List<Outcome> {
  Outcome.all.filter(outcome => {
    var artwork = under_offer(paid_up(offer, now: now))
    not (artwork.close_offer(1, outcome, now) fails _)
  })
}

test "the director never has a choice of outcomes" {
  expect possible_outcomes(voted([60, 40], "-s"), opening) == [:withdrawn]
  expect possible_outcomes(voted([60, 40], "s-"), opening) == []
  expect possible_outcomes(voted([60, 40], "sk"), opening) == []
  expect possible_outcomes(voted([60, 40], "sk"), opening + week * 2) == [:sold]
  expect possible_outcomes(voted([60, 40], "ks"), opening) == [:declined]

  var covered = voted([60, 40], "sk")
  covered.pledge("b", 60, opening)
  expect possible_outcomes(covered, each(opening, opening + week * 2)) == [:bought_out]
}

test "a transfer can't make a 51st owner, but can replace one of 50" {
  holdings = Map.of(List.filled_by(50, i => i), i => ("{i}", Shares(2)))
  var artwork = Artwork { ..owned([]), holdings }
  expect artwork.transfer(Transfer { from_id: "0", to_id: "new", shares: 1, at: opening }) fails e
    and e.message == "An artwork can have up to 50 owners."
  artwork.transfer(Transfer { from_id: "0", to_id: "new", shares: 2, at: opening })
  expect artwork.holdings.size == 50 and artwork.holdings.get("new") == 2
}

test "an odd cent goes to the earlier owner, after someone has left by a transfer" {
  var artwork = owned([1, 1, 1, 1])
  artwork.transfer(Transfer { from_id: "a", to_id: "c", shares: 1, at: opening })
  artwork.enter_offer(terms_at(100.02), opening)
  offer = artwork.open_offer(1)
  (ids, parts) = (offer.stakes.keys(), payouts.proceeds(offer))
  expect List.filled_by(3, i => "{ids[i]} {parts[i]}").sorted() == ["b 25.01", "c 50.01", "d 25.00"]
}

type Person = a | b | c | d | e | f

type Dealing = transfer(giver: Person, receiver: Person, is_all: Bool) | offer(keepers: [Person; 3])

fn give(edit artwork: Artwork, from_id: Str, to_id: Str, is_all: Bool) {
  held = artwork.holdings.get(from_id) else return
  if from_id == to_id { return }
  artwork.transfer(Transfer { from_id, to_id, shares: if is_all { held } else { 1 }, at: opening })
}

// Everyone else votes to sell. If that's a majority, one of the keepers buys them out.
fn keep_from_sale(edit artwork: Artwork, keeper_ids: [Text]) {
  buyer_id = keeper_ids.first_where(id => artwork.holdings.has(id)) else return
  (number, ids) = (artwork.offer_number(), artwork.holdings.keys())
  artwork.enter_offer(terms_at(1_000), opening)
  for id in ids {
    artwork.answer(number, id, :vote(if keeper_ids.has(id) { :keep } else { :sell }), opening)
  }

  offer = artwork.open_offer(number)
  expect offer.stakes.keys() == ids
  if offer.stage(opening) != :buyout { return artwork.close_offer(number, :declined, opening) }
  artwork.answer(number, buyer_id, :pledge(offer.uncovered()), opening)
  artwork.offer = paid_up(artwork.open_offer(number))
  artwork.close_offer(number, :bought_out, opening)
}

test "the register, and each offer, has the owners in the order that they came" (
  dealings: List<Dealing>,
) {
  var artwork = owned([2, 2, 2, 9, 2])
  var by_arrival = artwork.holdings.keys()
  for dealing in dealings {
    match dealing {
      :transfer(giver, receiver, is_all) => give(edit artwork, giver.name, receiver.name, is_all)
      :offer(keepers) => keep_from_sale(edit artwork, keepers.map(it => Text(it.name)))
    }

    ids = artwork.holdings.keys()
    by_arrival = by_arrival.filter(id => ids.has(id)) + ids.filter(id => not by_arrival.has(id))
    expect ids == by_arrival
  }
}
