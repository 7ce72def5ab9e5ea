// How figures are written, so that every screen writes them the same way.
import locale
import ../../src/model/artwork { Label }
import ../../src/model/offer { Outcome }
import ../../src/model/terms { Currency, Money, Terms }

pub fn shares(count: Int) -> Text {
  "{count.with_commas()} {if count == 1 { "share" } else { "shares" }}"
}

pub fn percent(part: Int, whole: Int) -> Text {
  locale.percent(F64(part) / F64(max(whole, 1)), max_decimals: 2)
}

// The line under a title, as in "Ines Varga, 1962".
pub fn byline(label: Label) -> Text {
  if label.year.is_blank() { label.artist } else { "{label.artist}, {label.year}" }
}

// Whole amounts have no cents.
pub fn money(amount: Money, currency: Currency) -> Text {
  locale.money(amount, currency.code, decimals: if amount.units % 100 == 0 { 0 } else { 2 })
}

// In a column, every amount has its cents, so that the digits line up.
pub fn exact_money(amount: Money, currency: Currency) -> Text {
  locale.money(amount, currency.code)
}

// What one share comes to at the offered price, which may not be a whole number of cents.
pub fn share_price(total: Int, terms: Terms) -> Text {
  price = Money(terms.price)
  value = price.mul_div(1, total, :half_up) else panic("it's no more than the price")
  is_exact = price.units % total == 0
  "{if is_exact { "" } else { "about " }}{money(value, terms.currency)}"
}

pub fn deadline(at: Moment) -> Text {
  "{locale.moment_date(at, :month_and_day)}, {locale.moment_time(at)}"
}

pub table outcome(result: Outcome) -> Str {
  :sold       => "Sold"
  :bought_out => "Bought out"
  :declined   => "Declined"
  :withdrawn  => "Withdrawn"
}
