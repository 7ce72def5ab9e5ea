// A closed offer's money: what came in, and what the gallery owes or has paid out.
import locale
import extra/data_table
import extra/data_table { Column }
import ../../src/model/debts { Reason }
import ../../src/payment_reports { DebtLine }
import ../../src/payments
import ../../src/reports { Report }
import ./owners { OwnerName }
import ./payment_history { PaymentHistory }
import ./payment_questions { confirm_payout }
import ./receipts { counts }
import ./viewer { Viewer }
import ./words

pub view Settlement(offer: Report, debts: List<DebtLine>, viewer: Viewer) {
  live currency = offer.terms.currency
  live counted = offer.payments.receipts.filter(line => counts(line.receipt))
  live received = words.total(@counted.map(line => line.receipt.amount))
  live paid_out =
    words.total(debts.filter(it => it.debt.paid_at is not none).map(it => it.debt.amount))
  live still_owed =
    words.total(debts.filter(it => it.debt.paid_at is none).map(it => it.debt.amount))

  <div class="stack payments">
    <h3>"Payments"</h3>
    <PaymentHistory offer={offer} viewer={viewer} is_open={false}/>
    <dl class="stats">
      <div><dt>"Received"</dt><dd>{words.money(@received, @currency)}</dd></div>
      <div><dt>"Paid out"</dt><dd>{words.money(@paid_out, @currency)}</dd></div>
      <div><dt>"The gallery still owes"</dt><dd>{words.money(@still_owed, @currency)}</dd></div>
    </dl>
    if not debts.is_empty() {
      <DebtsTable offer={offer} debts={debts} viewer={viewer}/>
    }
  </div>
}

const columns: List<Column> = [
  data_table.column("name", "Owed to"),
  data_table.column("reason", "For", sortable: false, has_data: false),
  data_table.column("amount", "Amount", sortable: false, numeric: true, has_data: false),
  data_table.column("paid", "Paid out", sortable: false, has_data: false),
]

view DebtsTable(offer: Report, debts: List<DebtLine>, viewer: Viewer) {
  live table = data_table.table(debts, line => "{line.index}", columns, is_paged: false)

  fn pay_out(line: DebtLine) {
    if not await confirm_payout(offer, viewer, line) { return }
    await Server.payments.pay_out(offer.artwork_id, offer.number, line.index)
  }

  <data_table.Table table={@table} label="What the gallery owes" class="amounts debts">
    view cell(line, field) {
      match field {
        "name" => <OwnerName
          name={line.name}
          is_me={line.is_me}
          address={viewer.address_of(line.debt.payee)}
        />
        "reason" => "{reason_in_words(line.debt.reason)}"
        "amount" => "{words.exact_money(line.debt.amount, offer.terms.currency)}"
        else => match line.debt.paid_at {
          some(at) => "{locale.moment_date(at)}"
          none if viewer.is_director => <button
            class="small"
            aria-label="Mark {viewer.full_name(line.debt.payee, line.name)}'s {line.debt.reason.name} as paid"
            on.click={await pay_out(line)}
          >
            "Mark as paid"
          </button>
          none => <span class="muted">"Not yet"</span>
        }
      }
    }
  </data_table.Table>
}

table reason_in_words(reason: Reason) -> Str {
  :proceeds => "Proceeds"
  :refund   => "Refund"
}
