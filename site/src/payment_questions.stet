// What a director is asked before a void, a restoration, a default or a payout. Each of these
// returns whether they confirmed it.
import locale
import widgets/dialog
import ../../src/model/payment { Receipt }
import ../../src/payment_reports { DebtLine, ReceiptLine }
import ../../src/reports { Report }
import ./receipts { amount_from_payer, counts }
import ./viewer { Viewer }
import ./words

pub fn confirm_void(offer: Report, viewer: Viewer, line: ReceiptLine) -> Bool {
  await dialog.confirm(
    "Void the receipt of {amount_from_payer(offer, viewer, line)}?",
    detail: "It stays listed, but no longer counts. It can be restored until the offer closes.",
    accept: "Void it",
  )
}

pub fn confirm_restoration(offer: Report, viewer: Viewer, line: ReceiptLine) -> Bool {
  await dialog.confirm(
    "Restore the receipt of {amount_from_payer(offer, viewer, line)}?",
    detail: restoration_in_words(offer, line.receipt),
    accept: "Restore it",
  )
}

// A part payment can be entered twice within its payer's limit, so this names any that look alike.
fn restoration_in_words(offer: Report, receipt: Receipt) -> Text {
  Receipt { payer, amount, .. } = receipt
  alike = offer.payments.receipts
    .map(line => line.receipt)
    .filter(it => counts(it) and it.payer == payer and it.amount == amount)
    .map(it => "{words.money(amount, offer.terms.currency)} on {locale.moment_date(it.at)}")
  if alike.is_empty() {
    return "It will count again. If the same money has been entered since, that would count it twice."
  }

  "It will count again, beside their {locale.list(alike)}. If that's the same money, it would count twice."
}

pub fn confirm_default(offer: Report, viewer: Viewer) -> Bool {
  unpaid = offer.payments.dues.filter(due => due.left > 0)
  names = locale.list(unpaid.map(due => viewer.full_name(due.payer, due.name)))
  consequence = if offer.stage == :decided(:sold) {
    "The sale falls through, and everyone keeps their shares."
  } else {
    "They lose their whole pledge. The buyout reopens for any other keepers, or else it's a sale."
  }

  await dialog.confirm(
    "Put {names} in default?",
    detail: "{consequence} This can't be undone.",
    accept: "Confirm",
    is_destructive: true,
  )
}

pub fn confirm_payout(offer: Report, viewer: Viewer, line: DebtLine) -> Bool {
  amount = words.money(line.debt.amount, offer.terms.currency)
  await dialog.confirm(
    "Mark {amount} as paid to {viewer.full_name(line.debt.payee, line.name)}?",
    detail: "That's the whole of their {line.debt.reason.name}. This can't be undone.",
    accept: "Confirm",
  )
}
