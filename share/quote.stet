// What a keeper is told that a pledge will cost, before they make it. src/model/payouts.stet proves
// that they're never charged more.

// The cost is `most_cents`, or if that isn't exact, perhaps a cent less. Which it is depends on
// what the other keepers pledge.
pub data Quote { most_cents: Int, is_exact: Bool }

// `owed_cents` is what the sellers get for all of the shares that they're `selling`.
pub fn quote(owed_cents: Int, selling: Int, count: Int) -> Quote {
  require 0 < count <= selling
  claim 0 <= result.most_cents * selling - owed_cents * count < selling
  claim result.is_exact == (result.most_cents * selling == owed_cents * count)

  least = owed_cents.mul_div(count, selling, :floor) else panic("it's no more than what's owed")
  most = owed_cents.mul_div(count, selling, :ceiling) else panic("it's no more than what's owed")
  Quote { most_cents: most, is_exact: least == most }
}
