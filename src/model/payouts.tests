import random
import ./offer { opening, voted }
import ./shares { Shares }
import ./terms { Price }

test "the odd cents of a price go to those who lost most by rounding" {
  expect proceeds(voted([1, 1, 1], "---", price: 100)) == [33.34, 33.33, 33.33]
  expect proceeds(voted([1, 2, 4], "---", price: 100)) == [14.29, 28.57, 57.14]
  expect proceeds(voted([999_999, 1], "--", price: 10_000_000_000)) == [9_999_990_000, 10_000]
}

test "the keepers pay for their pledges at the offered price" {
  var offer = voted([40, 25, 20, 15], "sksk", price: 250_000)
  expect owed_to_sellers(offer) == 150_000
  offer.pledge("b", 45, opening)
  expect costs(offer) == Costs { by_owner: [0, 112_500, 0, 0], uncovered: 37_500 }
  offer.pledge("d", 15, opening)
  expect costs(offer) == Costs { by_owner: [0, 112_500, 0, 37_500], uncovered: 0 }
}

test "nothing is owed while nobody is selling" {
  expect costs(voted([3, 2], "k-")) == Costs { by_owner: [0, 0], uncovered: 0 }
}

type Few = Int where 1 <= it <= 997

test "a buyout balances to the cent, and each keeper pays within three cents of the exact price" (
  price: Price,
  first: Few,
  second: Few,
  third: Few,
  pledged: Few,
) {
  var offer = voted([first + 2, second, third, 1, 1], "ssskk", price: price)
  (selling, total) = (first + 2 + second + third, first + second + third + 4)
  pledges = [min(pledged, selling - 1), selling - min(pledged, selling - 1)]
  offer.pledge("d", pledges[0], opening)
  offer.pledge("e", pledges[1], opening)

  (gets, pays) = (proceeds(offer).map(it => it.units), costs(offer).by_owner.map(it => it.units))
  expect gets.sum() == price.units
  expect pays[..3] == [0, 0, 0] and pays[3] + pays[4] == gets[..3].sum()
  for i, count in pledges {
    expect (pays[3 + i] * total - price.units * count).abs() <= 3 * total
  }
}

test "with 50 owners, the sellers' odd cents can add twelve and a half to a keeper's cost" {
  // These 26 shares are worth exactly $52.13.
  var even = voted(List.filled(50, Shares(1)), "s".repeat(26) + "k".repeat(24), price: 100.25)
  even.pledge("X", 26, opening)
  expect costs(even).by_owner[49] == 52.25

  // These 75 are worth $75.375. Every seller is rounded up by half a cent, which is the worst case.
  counts = List.filled(25, Shares(3)) + List.filled(25, Shares(1))
  var worst = voted(counts, "s".repeat(25) + "k".repeat(25), price: 100.50)
  worst.pledge("X", 75, opening)
  expect costs(worst).by_owner[49] == 75.50
}

pub type OwnerCount = Int where 2 <= it <= 50

// An offer in which most shares are for selling, and the keepers have pledged for some or all.
// Roundings pile up when holdings are alike and the sellers come first, so that's often so.
pub fn drawn_buyout(price: Price, owners: OwnerCount, seed: u32) -> Offer {
  var rng = random.new(seed)
  largest = [1, 3, 20_000][rng.below(3)]
  counts = List.filled_by(owners, _ => Shares(1 + rng.below(largest)))
  var turns = List.filled_by(owners, i => i)
  if rng.below(2) == 0 { rng.shuffle(edit turns) }

  var votes = List.filled(owners, "k"), selling = 0
  for i in turns {
    if 2 * selling > counts.sum() and rng.below(2) == 0 { break }
    votes[i] = "s"
    selling += counts[i]
  }

  var offer = voted(counts, votes.join(""), price: price)
  for i, id in offer.stakes.keys() {
    if votes[i] == "s" or offer.uncovered() == 0 { continue }
    offer.pledge(id, rng.below(offer.uncovered() + 1), opening)
  }

  offer
}

// The rounding that NOTES.md describes, a cent at a time. A statement is worked out each time that
// it's read, so any other rounding would change those of the offers that are already closed.
fn plain_split(cents: Int, weights: [Int]) -> List<Int> {
  whole = weights.sum()
  var parts = weights.map(weight => cents * weight / whole)
  while parts.sum() < cents {
    losses = List.filled_by(parts.size, i => cents * weights[i] - parts[i] * whole)
    parts[losses.find(losses.max() else panic("there are parts")) else panic("it's there")] += 1
  }

  parts
}

test "any group's figures are rounded as the notes say, and no cost is 13.5 cents from exact" (
  price: Price,
  owners: OwnerCount,
  seed: u32,
) {
  offer = drawn_buyout(price, owners, seed)
  (stakes, total) = (offer.stakes.values(), offer.total())
  gets = plain_split(price.units, stakes.map(it => Int(it.shares)))
  expect proceeds(offer).map(it => it.units) == gets

  owed = List.filled_by(owners, i => if stakes[i].vote == :sell { gets[i] } else { 0 }).sum()
  pays = plain_split(owed, stakes.map(it => Int(it.pledged)) + [offer.uncovered()])
  Costs { by_owner, uncovered } = costs(offer)
  expect by_owner.map(it => it.units) + [uncovered.units] == pays
  for i, stake in stakes {
    expect 4 * (pays[i] * total - price.units * stake.pledged).abs() < (4 + owners) * total
  }
}
