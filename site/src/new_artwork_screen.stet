// Where a director adds an artwork, with its owners and their shares.
import icons
import icons { Icon }
import router
import ../../share/limits { max_owners }
import ../../src/people { Person }
import ../../src/register
import ./layout { Field, Shell }
import ./person_picker { PersonPicker }
import ./words

view NewArtworkScreen() at "/new-artwork" in Shell {
  live people = await Server.people.list()

  <title>"Add an artwork"</title>
  <h1>"Add an artwork"</h1>
  <form
    class="long-form"
    on.submit={
      // allow(unchecked-edit): The only saved values here are the people to choose from.
      id = await Server.register.add(form)
      router.push("/artworks/{id}")
    }
  >
    <div class="pair">
      <Field label="Title" name="title" required autocomplete="off" autofocus/>
      <Field label="Artist" name="artist" required autocomplete="off"/>
      <Field label="Year" name="year" placeholder="1962" autocomplete="off"/>
      <Field label="Medium and size" name="medium" placeholder="Oil on canvas, 90 × 120 cm"/>
    </div>
    <OwnerFields people={@people}/>
    <footer>
      <button class="primary">"Add artwork"</button>
      <button type="button" on.click={router.push("/")}>"Cancel"</button>
    </footer>
  </form>
}

// `shares` is a copy of what's typed, for the running total.
data OwnerRow { key id: Int, shares: Int = 0 }

view OwnerFields(people: [Person]) {
  var rows: List<OwnerRow> = [OwnerRow { id: 0 }, OwnerRow { id: 1 }]
  var next_id = 2
  live total = @rows.sum(row => row.shares)

  fn add_row() {
    @rows.push(OwnerRow { id: @next_id })
    @next_id += 1
  }

  <h2>"Owners"</h2>
  <p class="muted">
    "Shares can change hands later, but their total can't, so choose one that divides finely enough."
  </p>
  for i, row in @rows {
    <div class="owner-row">
      <PersonPicker label="Owner {i + 1}" name="owners[{row.id}].owner_id" people={people}/>
      <div>
        <input
          name="owners[{row.id}].shares"
          aria-label="Shares of owner {i + 1}"
          placeholder="Shares"
          inputmode="numeric"
          required
          on.input={@rows[i].shares = words.read_count(value) else 0}
        />
      </div>
      <span class="muted number">
        if row.shares > 0 { {words.percent(row.shares, @total)} }
      </span>
      <button
        type="button"
        class="ghost icon"
        aria-label="Remove owner {i + 1}"
        disabled={@rows.size <= 2}
        on.click={@rows.retain(other => other.id != row.id)}
      >
        <Icon name={icons.x}/>
      </button>
    </div>
  }
  <div class="row">
    <button type="button" disabled={@rows.size >= max_owners} on.click={add_row()}>
      <Icon name={icons.plus}/>"Add an owner"
    </button>
    <output class="end">"{words.shares(@total)} in all"</output>
  </div>
}
