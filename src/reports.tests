import ./model/payouts { OwnerCount, drawn_buyout }
import ./model/terms { Price }

// The claims leave room for two owners' odd cents to be swapped.
test "each odd cent stays with the owner that it was given to" (
  price: Price,
  owners: OwnerCount,
  seed: u32,
) {
  offer = drawn_buyout(price, owners, seed)
  (proceeds, costs) = (payouts.proceeds(offer), payouts.costs(offer).by_owner)
  shown = report(Names(), "a", "1", 1, offer, :buyout, offer.entered_at).lines
  for i, id in offer.stakes.keys() {
    line = shown.first_where(it => it.id == id) else panic("every owner has a line")
    expect (line.proceeds, line.cost) == (proceeds[i], costs[i])
  }
}
