// Where a director adds an artwork, with its owners and their shares.
import drafts
import editing { Draft }
import icons
import icons { Icon }
import router
import ../../share/limits { max_owners }
import ../../src/model/artwork { Label }
import ../../src/model/shares { Shares }
import ../../src/people { Person }
import ../../src/register { Allotment }
import ./layout { Field, Shell }
import ./person_picker { PersonPicker }
import ./words

data OwnerRow { key id: Int, owner_id: Text, shares: Shares }
data NewArtwork { label: Label, owners: List<OwnerRow> }

fn add_row(edit rows: Draft<List<OwnerRow>>, id: Int) { rows.add().id.set(id) }

view NewArtworkScreen() at "/new-artwork" in Shell {
  live people = await Server.people.list()
  var draft = Draft<NewArtwork>.blank().preset((edit new) => {
    for id in 0..2 { add_row(edit new.owners, id) }
  })

  fn add(new: NewArtwork) -> Text {
    owners = new.owners.map(row => Allotment { owner_id: row.owner_id, shares: row.shares })
    await Server.register.add(new.label, owners)
  }

  <title>"Add an artwork"</title>
  <h1>"Add an artwork"</h1>
  <form
    class="long-form"
    edits={edit @draft}
    key={1}
    on.submit={
      id = await add(form)
      form.reset()
      router.push("/artworks/{id}")
    }
  >
    // The director may have to go and invite an owner partway through.
    <drafts.Autosave name="new artwork"/>
    <div class="pair">
      <Field label="Title" value={edit @draft.label.title} required autocomplete="off" autofocus/>
      <Field label="Artist" value={edit @draft.label.artist} required autocomplete="off"/>
      <Field label="Year" value={edit @draft.label.year} placeholder="1962" autocomplete="off"/>
      <Field
        label="Medium and size"
        value={edit @draft.label.medium}
        placeholder="Oil on canvas, 90 × 120 cm"
      />
    </div>
    <OwnerFields rows={edit @draft.owners} people={@people}/>
    <footer>
      <button class="primary">"Add artwork"</button>
      <button
        type="button"
        on.click={
          form.reset()
          router.push("/")
        }
      >
        "Cancel"
      </button>
    </footer>
  </form>
}

view OwnerFields(edit rows: Draft<List<OwnerRow>>, people: [Person]) {
  live total = @rows.sum(row => row.shares.value() else 0)

  <h2>"Owners"</h2>
  <p class="muted">
    "Shares can change hands later, but their total can't, so choose one that divides finely enough."
  </p>
  for i, row in @rows {
    <div class="owner-row">
      <PersonPicker label="Owner {i + 1}" chosen={edit @rows[i].owner_id} people={people}/>
      <div>
        <input
          value={edit @rows[i].shares}
          aria-label="Shares of owner {i + 1}"
          placeholder="Shares"
          inputmode="numeric"
          required
        />
      </div>
      <span class="muted number">
        if row.shares.value() is some(shares) { {words.percent(shares, @total)} }
      </span>
      <button
        type="button"
        class="ghost icon"
        aria-label="Remove owner {i + 1}"
        disabled={@rows.size <= 2}
        on.click={_ = @rows.remove(i)}
      >
        <Icon name={icons.x}/>
      </button>
    </div>
  }
  <div class="row">
    <button
      type="button"
      disabled={@rows.size >= max_owners}
      on.click={add_row(edit @rows, Random.below(1 << 50))}
    >
      <Icon name={icons.plus}/>"Add an owner"
    </button>
    <output class="end">"{words.shares(@total)} in all"</output>
  </div>
}
