import messages
import ../../src/model/shares { Shares }
import ../../src/model/terms { Price }

with Intl = messages.English {}

fn priced(price: Price) -> Terms {
  ends = Moment.epoch()
  Terms { buyer: "A museum", price, currency: :usd, voting_ends: ends, pledging_ends: ends }
}

test "a share's price is exact, or says about and is within half a percent" (
  price: Price,
  total: Shares,
) {
  shown = share_price(total, priced(price))
  (dollars, fraction) = (shown.cut('$').1 else "").replace(",", "").cut('.')

  // These are in millionths of a cent.
  share = "{dollars}{(fraction else "").pad_end(8, fill: '0')}".to_int() else panic("it's a number")
  whole = price.units * 1_000_000
  error = (share * total - whole).abs()
  expect error * 200 <= whole
  expect shown.starts_with("about ") == (error > 0)
}

test "a cheap share gets just the decimals that it needs" {
  expect [1, 2, 3, 1_000_000].map(total => share_price(total, priced(1)))
    == ["$1", "$0.50", "about $0.333", "$0.000001"]
}
