// What the page says of a receipt, wherever it's shown.
import ../../src/model/payment { Receipt }
import ../../src/payment_reports { ReceiptLine }
import ../../src/reports { Report }
import ./viewer { Viewer }
import ./words

// It does unless it's void. One that's been restored counts again.
pub fn counts(receipt: Receipt) -> Bool { receipt.voided_at is none }

// As in "$10,000 from Di".
pub fn amount_from_payer(offer: Report, viewer: Viewer, line: ReceiptLine) -> Text {
  payer = viewer.full_name(line.receipt.payer, line.name)
  "{words.money(line.receipt.amount, offer.terms.currency)} from {payer}"
}
