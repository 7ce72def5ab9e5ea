// Where a director calls for payment.
import widgets/dialog
import ../../src/reports { Report }
import ./offer_dialog { Deadline }
import ./words

pub view CallDialog(offer: Report, on.call: Moment, on.close) {
  fn send(deadline: Moment) {
    await on.call(deadline)
    await on.close()
  }

  <dialog.AlertDialog aria-label="Call for payment" class="form-dialog" on.close={on.close()}>
    <h2>"Call for payment"</h2>
    <p>
      if offer.stage == :decided(:sold) {
        "{offer.terms.buyer} will owe {words.money(offer.terms.price, offer.terms.currency)}. The app doesn't mail them, so tell them yourself."
      } else {
        "Each keeper will owe their cost, less anything that they've paid, and will be mailed."
      }
    </p>
    <form
      // allow(unchecked-edit): The deadline is only a suggestion, and replaces nothing.
      on.submit={await send(form)}
    >
      <Deadline label="Payment is due by" name="deadline" days_away={14}/>
      <p class="muted">"Allow 7 to 90 days. The deadline can't be changed afterward."</p>
      <footer>
        <button class="primary">"Make the call"</button>
        <button type="button" on.click={on.close()}>"Cancel"</button>
      </footer>
    </form>
  </dialog.AlertDialog>
}
