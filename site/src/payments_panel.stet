// An open offer's call for payment, and where a director records what comes of it.
import calls
import calls { Seen }
import router
import ../../src/model/payment { Party }
import ../../src/payment_reports { Revision }
import ../../src/payments
import ../../src/reports { Report }
import ./call_dialog { CallDialog }
import ./dues_table { DuesTable }
import ./payment_history { PaymentHistory }
import ./payment_questions { confirm_default, confirm_restoration, confirm_void }
import ./receipt_dialog { ReceiptDialog }
import ./viewer { Viewer }
import ./words

pub view PaymentsPanel(offer: Report, viewer: Viewer) {
  var is_calling = false
  var payer: Party? = none
  live decision = calls.deciding_on(offer.payments.revision)

  fn void(index: Int) {
    if not await confirm_void(offer, viewer, offer.payments.receipts[index]) { return }
    await Server.payments.void(@decision.seen, index)
  }

  fn restore(index: Int) {
    if not await confirm_restoration(offer, viewer, offer.payments.receipts[index]) { return }
    await Server.payments.restore(@decision.seen, index)
  }

  <section class="stack payments">
    <header class="row">
      <h3>"Payments"</h3>
      if viewer.is_director and offer.payments.standing == :to_call {
        <button class="primary end" on.click={@is_calling = true}>"Call for payment"</button>
      }
      if viewer.is_director and offer.payments.standing == :overdue {
        <button class="danger end" on.click={declare_default(offer, viewer, @decision.seen)}>
          "Declare a default"
        </button>
      }
    </header>
    <p class="standing">{standing_in_words(offer)}</p>
    if offer.payments.call is not none {
      <DuesTable offer={offer} viewer={viewer} on.choose={@payer = value}/>
    }
    <PaymentHistory
      offer={offer}
      viewer={viewer}
      is_open={true}
      on.void={await void(value)}
      on.restore={await restore(value)}
    />
    if @is_calling {
      <CallDialog
        offer={offer}
        on.call={await Server.payments.call(@decision.seen, value)}
        on.close={@is_calling = false}
      />
    }
    if offer.payments.dues.first_where(it => it.payer == @payer) is some(due) {
      <ReceiptDialog
        payer={viewer.full_name(due.payer, due.name)}
        left={words.money(due.left, offer.terms.currency)}
        on.receive={await Server.payments.receive(@decision.seen, due.payer, value)}
        on.close={@payer = none}
      />
    }
  </section>
}

// This isn't in the panel, since that goes as soon as a buyer's default closes the offer.
action declare_default(offer: Report, viewer: Viewer, seen: Seen<Revision>) {
  skip if running

  if not await confirm_default(offer, viewer) { return }
  await Server.payments.declare_default(seen)
  if offer.stage == :decided(:sold) {
    router.push("/artworks/{offer.artwork_id}/offers/{offer.number}")
  }
}

fn standing_in_words(offer: Report) -> Text {
  if offer.stage == :buyout { return "There'll be a new call once the buyout has ended." }
  call = offer.payments.call else return "The director hasn't called for payment yet."
  left = words.money(words.total(offer.payments.dues.map(due => due.left)), offer.terms.currency)
  match offer.payments.standing {
    :paid => "The call has been paid in full."
    :overdue => "{left} is overdue. It was due by {words.deadline(call.deadline)}."
    else => "{left} is still to be paid, by {words.deadline(call.deadline)}."
  }
}
