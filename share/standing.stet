// How far an offer has been paid for. src/model/dues.stet works that out.

// A sale or a buyout is `to_call` until payment is called for. Anything else is `not_due`.
pub type Standing = not_due | to_call | awaited | overdue | paid

// An outcome can't be recorded while this is so.
pub table Standing.has_more_to_collect(self) -> Bool {
  :to_call or :awaited or :overdue => true
  :not_due or :paid                => false
}
