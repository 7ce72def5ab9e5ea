// Every call, receipt and default in an offer, oldest first.
import locale
import ../../src/model/payment { Call, Receipt }
import ../../src/payment_reports { ReceiptLine }
import ../../src/reports { Report }
import ./receipts { amount_from_payer, counts }
import ./viewer { Viewer }
import ./words

type Step = called(Call) | received(index: Int, line: ReceiptLine) | defaulted(names: List<Text>)

data Entry { key id: Text, at: Moment, step: Step }

fn entries(offer: Report) -> List<Entry> {
  var found = List<Entry>()
  for i, call in offer.payments.calls {
    found.push(Entry { id: "call {i}", at: call.at, step: :called(call) })
  }

  for i, line in offer.payments.receipts {
    found.push(Entry { id: "receipt {i}", at: line.receipt.at, step: :received(i, line) })
  }

  for i, line in offer.payments.defaults {
    found.push(Entry { id: "default {i}", at: line.at, step: :defaulted(line.names) })
  }

  found.sorted_by(entry => entry.at)
}

// A director can void or restore a receipt only while the offer `is_open`.
pub view PaymentHistory(
  offer: Report,
  viewer: Viewer,
  is_open: Bool,
  on.void: Int,
  on.restore: Int,
) {
  <ol class="list timeline payment-history">
    for entry in entries(offer) {
      <li>
        <time class="muted">{locale.moment_date(entry.at)}</time>
        match entry.step {
          :called(call) => <div>"Payment called for, by {words.deadline(call.deadline)}"</div>
          :defaulted(names) => <div>"{locale.list(names)} defaulted"</div>
          :received(index, line) => {
            received = amount_from_payer(offer, viewer, line)
            <ReceiptStory receipt={line.receipt} received={received}/>
            if is_open and viewer.is_director {
              if counts(line.receipt) {
                <button class="small" aria-label="Void {received}" on.click={await on.void(index)}>
                  "Void…"
                </button>
              } else {
                <button
                  class="small"
                  aria-label="Restore {received}"
                  on.click={await on.restore(index)}
                >
                  "Restore…"
                </button>
              }
            }
          }
        }
      </li>
    }
  </ol>
}

// What was received, and below that each of its voids and restorations.
view ReceiptStory(receipt: Receipt, received: Str) {
  <div>
    if counts(receipt) {
      <span>"Received {received}"</span>
    } else {
      <del>"Received {received}"</del>
    }
    for i, undone in receipt.undone_voids key i {
      <small>"Voided on {locale.moment_date(undone.voided_at)}"</small>
      <small>"Restored on {locale.moment_date(undone.restored_at)}"</small>
    }
    if receipt.voided_at is some(at) { <small>"Void since {locale.moment_date(at)}"</small> }
  </div>
}
