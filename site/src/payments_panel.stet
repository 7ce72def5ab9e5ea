// An open offer's call for payment, and where a director records what comes of it.
import calls
import calls { Seen }
import locale
import router
import extra/data_table
import extra/data_table { Column }
import widgets/dialog
import ../../src/model/payment { Amount, Party, Receipt }
import ../../src/payment_reports { Revision }
import ../../src/payments
import ../../src/reports { Report }
import ./layout { Field }
import ./offer_dialog { Deadline }
import ./owners { OwnerName }
import ./payment_history { PaymentHistory }
import ./receipts { amount_from_payer, counts }
import ./viewer { Viewer }
import ./words

pub view PaymentsPanel(offer: Report, viewer: Viewer) {
  var is_calling = false
  var payer: Party? = none
  live decision = calls.deciding_on(offer.payments.revision)

  fn void(index: Int) {
    detail = "It stays listed, but no longer counts. It can be restored until the offer closes."
    if await dialog.confirm(
      "Void the receipt of {amount_from_payer(offer, viewer, offer.payments.receipts[index])}?",
      detail: detail,
      accept: "Void it",
    ) {
      await Server.payments.void(@decision.seen, index)
    }
  }

  fn restore(index: Int) {
    if await dialog.confirm(
      "Restore the receipt of {amount_from_payer(offer, viewer, offer.payments.receipts[index])}?",
      detail: restoration_in_words(offer, index),
      accept: "Restore it",
    ) {
      await Server.payments.restore(@decision.seen, index)
    }
  }

  <section class="stack payments">
    <header class="row">
      <h3>"Payments"</h3>
      if viewer.is_director and offer.payments.standing == :to_call {
        <button class="primary end" on.click={@is_calling = true}>"Call for payment"</button>
      }
      if viewer.is_director and offer.payments.standing == :overdue {
        <button class="danger end" on.click={declare_default(offer, viewer, @decision.seen)}>
          "Declare a default"
        </button>
      }
    </header>
    <p class="standing">{standing_in_words(offer)}</p>
    if offer.payments.call is not none {
      <DuesTable offer={offer} viewer={viewer} on.choose={@payer = value}/>
    }
    <PaymentHistory
      offer={offer}
      viewer={viewer}
      is_open={true}
      on.void={await void(value)}
      on.restore={await restore(value)}
    />
    if @is_calling {
      <CallDialog
        offer={offer}
        on.call={await Server.payments.call(@decision.seen, value)}
        on.close={@is_calling = false}
      />
    }
    if offer.payments.dues.first_where(it => it.payer == @payer) is some(due) {
      <ReceiptDialog
        payer={viewer.full_name(due.payer, due.name)}
        left={words.money(due.left, offer.terms.currency)}
        on.receive={await Server.payments.receive(@decision.seen, due.payer, value)}
        on.close={@payer = none}
      />
    }
  </section>
}

// This isn't in the panel, since that goes as soon as a buyer's default closes the offer.
action declare_default(offer: Report, viewer: Viewer, seen: Seen<Revision>) {
  skip if running

  unpaid = offer.payments.dues.filter(due => due.left > 0)
  names = locale.list(unpaid.map(due => viewer.full_name(due.payer, due.name)))
  is_sale = offer.stage == :decided(:sold)
  consequence = if is_sale {
    "The sale falls through, and everyone keeps their shares."
  } else {
    "They lose their whole pledge. The buyout reopens for any other keepers, or else it's a sale."
  }

  detail: Text = "{consequence} This can't be undone."
  if not await dialog.confirm(
    "Put {names} in default?",
    detail: detail,
    accept: "Confirm",
    is_destructive: true,
  ) {
    return
  }

  await Server.payments.declare_default(seen)
  if is_sale {
    router.push("/artworks/{offer.artwork_id}/offers/{offer.number}")
  }
}

// A part payment can be entered twice within its payer's limit, so this names any that look alike.
fn restoration_in_words(offer: Report, index: Int) -> Text {
  receipts = offer.payments.receipts.map(line => line.receipt)
  Receipt { payer, amount, .. } = receipts[index]
  alike = receipts
    .filter(it => counts(it) and it.payer == payer and it.amount == amount)
    .map(it => "{words.money(amount, offer.terms.currency)} on {locale.moment_date(it.at)}")
  if alike.is_empty() {
    return "It will count again. If the same money has been entered since, that would count it twice."
  }

  "It will count again, beside their {locale.list(alike)}. If that's the same money, it would count twice."
}

fn standing_in_words(offer: Report) -> Text {
  if offer.stage == :buyout { return "There'll be a new call once the buyout has ended." }
  call = offer.payments.call else return "The director hasn't called for payment yet."
  left = words.money(words.total(offer.payments.dues.map(due => due.left)), offer.terms.currency)
  match offer.payments.standing {
    :paid => "The call has been paid in full."
    :overdue => "{left} is overdue. It was due by {words.deadline(call.deadline)}."
    else => "{left} is still to be paid, by {words.deadline(call.deadline)}."
  }
}

view DuesTable(offer: Report, viewer: Viewer, on.choose: Party) {
  live currency = offer.terms.currency
  live columns = dues_columns(viewer)
  live table =
    data_table.table(offer.payments.dues, due => row_id(due.payer), @columns, is_paged: false)

  <data_table.Table table={@table} label="Payers" class="amounts dues">
    view cell(due, field) {
      match field {
        "name" => <OwnerName
          name={due.name}
          is_me={due.is_me}
          address={viewer.address_of(due.payer)}
        />
        "charge" => "{words.exact_money(due.charge, @currency)}"
        "paid" => "{words.exact_money(due.paid, @currency)}"
        "left" => "{words.exact_money(due.left, @currency)}"
        else => if due.left > 0 {
          <button
            class="small"
            aria-label="Add a receipt from {viewer.full_name(due.payer, due.name)}"
            on.click={on.choose(due.payer)}
          >
            "Add a receipt"
          </button>
        }
      }
    }
  </data_table.Table>
}

fn dues_columns(viewer: Viewer) -> List<Column> {
  var columns: List<Column> = [
    data_table.column("name", "Payer"),
    data_table.column("charge", "Cost", numeric: true),
    data_table.column("paid", "Received", numeric: true),
    data_table.column("left", "Still owed", numeric: true),
  ]

  if viewer.is_director {
    columns.push(data_table.actions_column("Receipts", width: 130))
  }

  columns
}

table row_id(payer: Party) -> Text {
  :buyer     => "buyer"
  :owner(id) => id
}

view CallDialog(offer: Report, on.call: Moment, on.close) {
  fn send(deadline: Moment) {
    await on.call(deadline)
    await on.close()
  }

  <dialog.AlertDialog aria-label="Call for payment" class="form-dialog" on.close={on.close()}>
    <h2>"Call for payment"</h2>
    <p>
      if offer.stage == :decided(:sold) {
        "{offer.terms.buyer} will owe {words.money(offer.terms.price, offer.terms.currency)}. The app doesn't mail them, so tell them yourself."
      } else {
        "Each keeper will owe their cost, less anything that they've paid, and will be mailed."
      }
    </p>
    <form
      // allow(unchecked-edit): The deadline is only a suggestion, and replaces nothing.
      on.submit={await send(form)}
    >
      <Deadline label="Payment is due by" name="deadline" days_away={14}/>
      <p class="muted">"Allow 7 to 90 days. The deadline can't be changed afterward."</p>
      <footer>
        <button class="primary">"Make the call"</button>
        <button type="button" on.click={on.close()}>"Cancel"</button>
      </footer>
    </form>
  </dialog.AlertDialog>
}

view ReceiptDialog(payer: Str, left: Str, on.receive: Amount, on.close) {
  fn send(amount: Amount) {
    await on.receive(amount)
    await on.close()
  }

  <dialog.AlertDialog aria-label="Add a receipt" class="form-dialog" on.close={on.close()}>
    <h2>"Receipt from {payer}"</h2>
    <p>"They still owe {left}."</p>
    // An amount that came back later, for another payer, could be recorded by mistake.
    <form data-never-store="" on.submit={await send(form)}>
      <Field
        label="Amount received"
        name="amount"
        inputmode="decimal"
        required
        autocomplete="off"
        autofocus
      />
      <footer>
        <button class="primary">"Record the receipt"</button>
        <button type="button" on.click={on.close()}>"Cancel"</button>
      </footer>
    </form>
  </dialog.AlertDialog>
}
