// Every call, receipt and default in an offer, oldest first.
import locale
import ../../src/model/payment { Call }
import ../../src/payment_reports { ReceiptLine }
import ../../src/reports { Report }
import ./words

type Step = called(Call) | received(index: Int, line: ReceiptLine) | defaulted(names: List<Text>)

data Entry { key id: Text, at: Moment, step: Step }

fn entries(offer: Report) -> List<Entry> {
  var found = List<Entry>()
  for i, call in offer.payments.calls {
    found.push(Entry { id: "call {i}", at: call.at, step: :called(call) })
  }

  for i, line in offer.payments.receipts {
    found.push(Entry { id: "receipt {i}", at: line.receipt.at, step: :received(i, line) })
  }

  for i, line in offer.payments.defaults {
    found.push(Entry { id: "default {i}", at: line.at, step: :defaulted(line.names) })
  }

  found.sorted_by(entry => entry.at)
}

pub view PaymentHistory(offer: Report, may_void: Bool = false, on.void: Int) {
  <ol class="list timeline payment-history">
    for entry in entries(offer) {
      <li>
        <time class="muted">{locale.moment_date(entry.at)}</time>
        match entry.step {
          :called(call) => <div>"Payment called for, by {words.deadline(call.deadline)}"</div>
          :defaulted(names) => <div>"{locale.list(names)} defaulted"</div>
          :received(index, line) => {
            received: Text =
              "{words.money(line.receipt.amount, offer.terms.currency)} from {line.name}"
            if line.receipt.voided_at is some(at) {
              <div>
                <del>"Received {received}"</del><small>"Void since {locale.moment_date(at)}"</small>
              </div>
            } else {
              <div>"Received {received}"</div>
              if may_void {
                <button class="small" aria-label="Void {received}" on.click={await on.void(index)}>
                  "Void…"
                </button>
              }
            }
          }
        }
      </li>
    }
  </ol>
}
