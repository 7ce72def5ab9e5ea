// Where a director corrects an artwork's label, or removes one that was added by mistake.
import calls
import editing { Draft }
import router
import widgets/dialog
import ../../src/artworks { ArtworkPage }
import ../../src/register
import ./layout { Field }

pub view LabelDialog(artwork: ArtworkPage, on.close) {
  var draft = Draft.of(artwork.label)
  live decision = calls.deciding_on(artwork.owners)

  fn remove() {
    question: Text = "Remove {artwork.label.title}?"
    detail = "Its record of owners goes with it. This can't be undone."
    if await dialog.confirm(question, detail: detail, accept: "Remove", is_destructive: true) {
      await Server.register.remove(artwork.id, @decision.seen)
      router.push("/")
    }
  }

  <dialog.AlertDialog aria-label="Edit the label" class="form-dialog" on.close={on.close()}>
    <h2>"Edit the label"</h2>
    <form
      edits={edit @draft}
      key={artwork.id}
      on.submit={
        await Server.register.relabel(artwork.id, form)
        await on.close()
      }
    >
      <div class="pair">
        <Field label="Title" value={edit @draft.title} required autofocus/>
        <Field label="Artist" value={edit @draft.artist} required/>
        <Field label="Year" value={edit @draft.year}/>
        <Field label="Medium and size" value={edit @draft.medium}/>
      </div>
      <footer>
        <button class="primary">"Save"</button>
        <button type="button" on.click={on.close()}>"Cancel"</button>
        if not artwork.has_had_offer {
          <button type="button" class="ghost danger end" on.click={await remove()}>
            "Remove this artwork"
          </button>
        }
      </footer>
    </form>
  </dialog.AlertDialog>
}
