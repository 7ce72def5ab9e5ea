// What an outside buyer offers, and how long the owners have to answer.
import calls
import ../../share/limits { longest_offer, shortest_stage }

pub type Money = Decimal(2)

pub type Price = Money where 1 <= it <= 10_000_000_000, "Enter a price from 1 to 10,000,000,000."

pub table Currency | code: Str {
  usd              | "USD"
  eur              | "EUR"
  gbp              | "GBP"
  chf              | "CHF"
}

table Currency.sign(self) -> Str {
  :usd => "$"
  :eur => "€"
  :gbp => "£"
  :chf => "CHF "
}

// For a refusal, since the server doesn't know the reader's locale. Whole amounts have no cents.
pub fn Currency.in_words(self, amount: Money) -> Text {
  whole: Text = "{@sign()}{(amount.units / 100).with_commas()}"
  if amount.units % 100 == 0 { whole } else { "{whole}.{(amount.units % 100).zero_pad(2)}" }
}

pub type Buyer = Text
  where not it.is_blank() and it.char_count() <= 120, "Enter a name of up to 120 characters."

pub type Remarks = Text where it.char_count() <= 1_000, "Keep this to 1,000 characters."

// The price is for the whole artwork.
pub data Terms {
  buyer: Buyer,
  price: Price,
  currency: Currency,
  voting_ends: Moment,
  pledging_ends: Moment,
  remarks: Remarks = "",
}

// Deadlines that are too close would let a sale through before the keepers had heard of it, and one
// that's too far would tie up the artwork for years.
pub fn Terms.check_deadlines(self, now: Moment) {
  if @voting_ends < now + shortest_stage {
    fail calls.invalid("Give the owners at least a day to vote.", field: "voting_ends")
  }

  if @pledging_ends < @voting_ends + shortest_stage {
    fail calls.invalid("Give the keepers at least a day after the vote.", field: "pledging_ends")
  }

  if @pledging_ends > now + longest_offer {
    fail calls.invalid("An offer has to end within a year.", field: "pledging_ends")
  }
}
