import ./offer { opening, voted }
import ./terms { Price }

test "the odd cents of a price go to those who lost most by rounding" {
  expect proceeds(voted([1, 1, 1], "---", price: 100)) == [33.34, 33.33, 33.33]
  expect proceeds(voted([1, 2, 4], "---", price: 100)) == [14.29, 28.57, 57.14]
  expect proceeds(voted([999_999, 1], "--", price: 10_000_000_000)) == [9_999_990_000, 10_000]
}

test "the keepers pay for their pledges at the offered price" {
  var offer = voted([40, 25, 20, 15], "sksk", price: 250_000)
  expect owed_to_sellers(offer) == 150_000
  offer.pledge("b", 45, opening)
  expect costs(offer) == Costs { by_owner: [0, 112_500, 0, 0], uncovered: 37_500 }
  offer.pledge("d", 15, opening)
  expect costs(offer) == Costs { by_owner: [0, 112_500, 0, 37_500], uncovered: 0 }
}

test "nothing is owed while nobody is selling" {
  expect costs(voted([3, 2], "k-")) == Costs { by_owner: [0, 0], uncovered: 0 }
}

type Few = Int where 1 <= it <= 997

test "a buyout balances to the cent, and each keeper pays within three cents of the exact price" (
  price: Price,
  first: Few,
  second: Few,
  third: Few,
  pledged: Few,
) {
  var offer = voted([first + 2, second, third, 1, 1], "ssskk", price: price)
  (selling, total) = (first + 2 + second + third, first + second + third + 4)
  pledges = [min(pledged, selling - 1), selling - min(pledged, selling - 1)]
  offer.pledge("d", pledges[0], opening)
  offer.pledge("e", pledges[1], opening)

  (gets, pays) = (proceeds(offer).map(it => it.units), costs(offer).by_owner.map(it => it.units))
  expect gets.sum() == price.units
  expect pays[..3] == [0, 0, 0] and pays[3] + pays[4] == gets[..3].sum()
  for i, count in pledges {
    expect (pays[3 + i] * total - price.units * count).abs() <= 3 * total
  }
}
