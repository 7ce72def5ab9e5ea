// Where a director enters an outside offer.
import locale
import time
import widgets/dialog
import widgets/toasts
import ../../src/model/terms { Currency }
import ../../src/offers
import ./layout { Field }

pub view OfferDialog(artwork_id: Text, title: Str, on.close) {
  <dialog.AlertDialog aria-label="Enter an offer" class="form-dialog" on.close={on.close()}>
    <h2>"Enter an offer for " <i>{title}</i></h2>
    <form
      on.submit={
        // allow(unchecked-edit): The deadlines are only suggestions, and replace nothing.
        await Server.offers.enter(artwork_id, form)
        toasts.show("The offer is open for voting.", kind: :success)
        await on.close()
      }
    >
      <Field label="Buyer" name="buyer" required autocomplete="off" autofocus/>
      <div class="pair">
        <Field label="Price for the whole work" name="price" inputmode="decimal" required/>
        <div>
          <label>
            "Currency"
            <select name="currency" value="usd">
              for currency in Currency.all {
                <option value={currency.name}>{currency.code}</option>
              }
            </select>
          </label>
        </div>
        <Deadline label="Voting ends" name="voting_ends" days_away={7}/>
        <Deadline label="Pledging ends" name="pledging_ends" days_away={14}/>
      </div>
      <label>"Remarks for the owners" <textarea name="remarks" rows="2"></textarea></label>
      <p class="muted">
        "The terms can't be edited. You can withdraw the offer until voting ends, but not while more than half the shares stand voted to sell."
      </p>
      <footer>
        <button class="primary">"Put it to the owners"</button>
        <button type="button" on.click={on.close()}>"Cancel"</button>
      </footer>
    </form>
  </dialog.AlertDialog>
}

// It suggests the end of that working day.
pub view Deadline(label: Str, name: HtmlName, days_away: Int) {
  var today = locale.local_date(Clock.now()) else time.date(Clock.now())

  <div>
    <label>
      {label}
      <input
        name={name}
        type="datetime-local"
        value={if @today.plus_days(days_away) is some(date) { "{date}T18:00" } else { "" }}
        required
      />
    </label>
    <small class="muted">"Time zone: {locale.zone_name() else "this device's"}"</small>
  </div>
}
