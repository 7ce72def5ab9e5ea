// How figures and names are written, so that every screen writes them the same way.
import locale
import ../../src/model/artwork { Label }
import ../../src/model/offer { Outcome }
import ../../src/model/terms { Currency, Money, Terms }

pub fn shares(count: Int) -> Text {
  "{count.with_commas()} {if count == 1 { "share" } else { "shares" }}"
}

pub fn percent(part: Int, whole: Int) -> Text {
  locale.percent(F64(part) / F64(max(whole, 1)), max_decimals: 2)
}

// The line under a title, as in "Ines Varga, 1962".
pub fn byline(label: Label) -> Text {
  if label.year.is_blank() { label.artist } else { "{label.artist}, {label.year}" }
}

// The address comes first, so that no name can imitate it or push it out of sight.
pub fn address_and_name(email: Str, name: Str) -> Text { "{email} ({name})" }

// Whole amounts have no cents.
pub fn money(amount: Money, currency: Currency) -> Text {
  locale.money(amount, currency.code, decimals: if amount.units % 100 == 0 { 0 } else { 2 })
}

pub fn total(amounts: [Money]) -> Money { Money.units(amounts.sum(amount => amount.units)) }

// In a column, every amount has its cents, so that the digits line up.
pub fn exact_money(amount: Money, currency: Currency) -> Text {
  locale.money(amount, currency.code)
}

// What one share comes to at the offered price. A cheap one gets more decimals than cents have,
// until it's exact or has three digits.
pub fn share_price(total: Int, terms: Terms) -> Text {
  var units = terms.price.units, decimals = 2
  while units % total != 0 and units / total < 100 {
    units *= 10
    decimals += 1
  }

  rounded = (units + total / 2) / total
  amount = if decimals == 2 {
    money(Money.units(rounded), terms.currency)
  } else {
    locale.money(F64(rounded) / F64(10.pow(decimals)), terms.currency.code, decimals: decimals)
  }

  if units % total == 0 { amount } else { "about {amount}" }
}

// Only the long style names the reader's time zone, and that has seconds. So this puts the short
// time in place of the one that it has.
pub fn deadline(at: Moment) -> Text {
  locale.date_time(at, time_style: :long)
    .replace(locale.moment_time(at, style: :medium), locale.moment_time(at, style: :short))
}

pub table outcome(result: Outcome) -> Str {
  :sold         => "Sold"
  :bought_out   => "Bought out"
  :declined     => "Declined"
  :withdrawn    => "Withdrawn"
  :fell_through => "Fell through"
}
