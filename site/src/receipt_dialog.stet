// Where a director records money that has come in.
import widgets/dialog
import ../../src/model/payment { Amount }
import ./layout { Field }

pub view ReceiptDialog(payer: Str, left: Str, on.receive: Amount, on.close) {
  fn send(amount: Amount) {
    await on.receive(amount)
    await on.close()
  }

  <dialog.AlertDialog aria-label="Add a receipt" class="form-dialog" on.close={on.close()}>
    <h2>"Receipt from {payer}"</h2>
    <p>"They still owe {left}."</p>
    // An amount that came back later, for another payer, could be recorded by mistake.
    <form data-never-store="" on.submit={await send(form)}>
      <Field
        label="Amount received"
        name="amount"
        inputmode="decimal"
        required
        autocomplete="off"
        autofocus
      />
      <footer>
        <button class="primary">"Record the receipt"</button>
        <button type="button" on.click={on.close()}>"Cancel"</button>
      </footer>
    </form>
  </dialog.AlertDialog>
}
