// How a saved artwork may change, from what it `was` to what it is `now`. `State.rules` asks these
// of every change. They're written apart from the code that makes the changes, so that they can
// catch its slips. Each subject's rules are in a part, in rules/. The last two parts have no rules,
// but work out what the others ask about.
import ./artwork { Artwork, ClosedOffer, Transfer }
import ./debts { Debt }
import ./offer { Offer, Stake }
import ./payment { Default, Party, Payments, Receipt, UndoneVoid }
import ./payouts
import ./terms { Money, Terms }

part rules/holdings, rules/answers, rules/payments, rules/history, rules/outcomes
part rules/stages, rules/cents

// What each method that changes an artwork claims, so that a mutation's proof can rest on it.
// `guard_edits` in state.stet asks the same rules at each save, in the same order.
//
// Those in an `if … returns` work out the keepers' costs, and no proof knows that that returns. If
// it didn't, their guards wouldn't either, and nothing would be saved.
pub spec fn all_hold(was: Artwork, now: Artwork, user_id: Str, at: Moment) -> Bool {
  opaque

  // Holdings
  keeps_total(was, now)
    and records_transfer(was, now)
    // Answers
    and opens_fairly(was, now)
    and allows_time(was, now, at)
    and pledges_fit(now)
    and changes_own_answer(was, now, user_id, at)
    // Payments
    and (if records_payment(was, now, at) returns holds { holds })
    and (if stays_within_charges(was, now) returns holds { holds })
    and (if defaults_rightly(was, now, at) returns holds { holds })
    // History
    and keeps_history(was, now, at)
    and has_true_times(was, now, at)
    and keeps_order(was, now)
    and keeps_label(was, now)
    // Outcomes
    and closes_rightly(was, now, at)
    and (if closes_paid(was, now) returns holds { holds })
    and balances(was, now)
}

// What a method claims as well, if someone other than a director may call it.
pub spec fn is_open_to_owners(was: Artwork, now: Artwork) -> Bool {
  opaque

  changes_only_stakes(was, now)
}
