import ./offer { opening, terms_at }

fn problem(voting: Duration, pledging: Duration) -> Text? {
  terms = Terms {
    ..terms_at(1_000),
    voting_ends: opening + voting,
    pledging_ends: opening + pledging,
  }

  terms.check_deadlines(opening) catch refusal { return refusal.message }
  none
}

test "an offer allows a day to vote and another to pledge, and ends within a year" {
  expect problem(24h, each(48h, 24h * 366)) is none
  expect problem(each(-1h, 24h - 1ms), 72h) == "Give the owners at least a day to vote."
  expect problem(24h, each(1h, 48h - 1ms)) == "Give the keepers at least a day after the vote."
  expect problem(24h, 24h * 367) == "An offer has to end within a year."
}

test "an amount is written with its currency, and with cents only if it has any" {
  expect Currency.usd.in_words(50_000) == "$50,000"
  expect Currency.eur.in_words(33_333.04) == "€33,333.04"
  expect Currency.gbp.in_words(0.50) == "£0.50"
  expect Currency.chf.in_words(10_000_000_000) == "CHF 10,000,000,000"
}
