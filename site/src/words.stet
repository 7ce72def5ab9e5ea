// How figures are written, so that every screen writes them the same way.
import locale
import ../../share/limits { max_shares }
import ../../src/model/artwork { Label }

pub fn shares(count: Int) -> Text {
  "{count.with_commas()} {if count == 1 { "share" } else { "shares" }}"
}

pub fn percent(part: Int, whole: Int) -> Text {
  locale.percent(F64(part) / F64(max(whole, 1)), max_decimals: 2)
}

// The line under a title, as in "Ines Varga, 1962".
pub fn byline(label: Label) -> Text {
  if label.year.is_blank() { label.artist } else { "{label.artist}, {label.year}" }
}

// Reads a number of shares while it's being typed.
pub fn read_count(typed: Str) -> Int? {
  count = try typed.trim().replace(",", "").to_int()
  if 0 <= count <= max_shares { count } else { none }
}
