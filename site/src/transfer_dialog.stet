// Where a director records that shares have changed hands outside an offer.
import calls
import editing { Draft }
import widgets/dialog
import widgets/toasts
import ../../src/artworks { Owner }
import ../../src/people
import ../../src/register
import ./layout { Field }
import ./person_picker { PersonPicker }
import ./words

pub view TransferDialog(artwork_id: Text, owners: List<Owner>, on.close) {
  var receiver = Draft<Text>.blank()
  live people = Server.people.list()
  live decision = calls.deciding_on(owners)

  <dialog.AlertDialog aria-label="Transfer shares" class="form-dialog" on.close={on.close()}>
    <h2>"Transfer shares"</h2>
    <p class="muted">"For a gift, an inheritance, a private sale or a correction."</p>
    <form
      edits={edit @receiver}
      key={artwork_id}
      on.submit={
        await Server.register.transfer(artwork_id, @decision.seen, form)
        toasts.show("The transfer has been recorded.", kind: :success)
        await on.close()
      }
    >
      <div>
        <label>
          "From"
          <select name="from_id" required autofocus>
            <option value="">"Choose an owner"</option>
            for owner in owners {
              person = (@people else []).first_where(it => it.id == owner.id) else continue
              <option value={owner.id}>
                "{words.address_and_name(person.email, person.name)}, with {words.shares(owner.shares)}"
              </option>
            }
          </select>
        </label>
      </div>
      <div class="captioned">
        <span aria-hidden="true">"To"</span>
        <PersonPicker label="To" chosen={edit @receiver} people={@people else []}/>
      </div>
      <Field label="Number of shares" name="count" inputmode="numeric" required autocomplete="off"/>
      <footer>
        <button class="primary">"Record the transfer"</button>
        <button type="button" on.click={on.close()}>"Cancel"</button>
      </footer>
    </form>
  </dialog.AlertDialog>
}
