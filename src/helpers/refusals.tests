// How a step of a payment is refused.
import test_tabs { BrowserTab }
import server/scenarios { wait }

// For a restoration that would take its payer above the `most` that they've been charged.
pub fn above(most: Str) -> Text {
  "That would take their receipts above {most}, the most that a call in this offer has charged them."
}

// For a question whose button someone else's change has taken away. Once the page has heard of
// that, it withdraws the question. Until then, the server refuses the answer.
pub fn expect_too_late(tab: BrowserTab, accept: Str) {
  has_heard = each(false, true)
  if has_heard {
    wait(10s)
    expect tab.screen().contains("This page changed before you could answer")
    expect not tab.is_visible(accept)
  } else {
    tab.click(accept)
    expect tab.screen().contains("The payments have changed since you saw them.")
  }
}
