// One artwork: what it is, who owns it, and any offer that's open.
import uploads
import ../../src/account
import ../../src/artworks { ArtworkPage }
import ./label_dialog { LabelDialog }
import ./layout { Shell }
import ./offer_dialog { OfferDialog }
import ./open_offer { OpenOffer }
import ./owners { OwnersTable }
import ./picture { Enlargeable, PictureButton }
import ./timeline { Timeline }
import ./transfer_dialog { TransferDialog }
import ./viewer { Viewer }
import ./words

view ArtworkScreen(id: Text) at "/artworks/{id}" in Shell {
  live artwork = await Server.artworks.one(id)
  live is_director = await Server.account.is_director()
  live addresses = await Server.artworks.addresses(id)
  live viewer = Viewer { is_director: @is_director, addresses: @addresses }

  <title>{@artwork.label.title}</title>
  <div class="artwork">
    <aside class="stack">
      <Enlargeable artwork_id={id} version={@artwork.picture_version} title={@artwork.label.title}/>
      <WallLabel artwork={@artwork}/>
      if @is_director { <LabelTools artwork={@artwork}/> }
    </aside>
    <div class="sections">
      if @artwork.offer is some(offer) {
        <OpenOffer offer={offer} viewer={@viewer}/>
      } else {
        <Ownership artwork={@artwork} may_change={@is_director and not @artwork.is_sold}/>
      }
      <Timeline artwork_id={id} events={@artwork.history}/>
    </div>
  </div>
}

view WallLabel(artwork: ArtworkPage) {
  owners = artwork.owners.size.with_noun("owner", "owners")

  <hgroup class="wall-label">
    <h1>{artwork.label.title}</h1>
    <p class="byline">{words.byline(artwork.label)}</p>
    if not artwork.label.medium.is_blank() { <p>{artwork.label.medium}</p> }
    <p>"{words.shares(artwork.total_shares)}, {owners}"</p>
  </hgroup>
}

view LabelTools(artwork: ArtworkPage) {
  var is_editing = false

  <div class="row">
    if artwork.offer is none {
      <button class="small" on.click={@is_editing = true}>"Edit label"</button>
    }
    <PictureButton artwork_id={artwork.id} has_picture={artwork.picture_version is not none}/>
  </div>
  if artwork.offer is not none {
    <p class="muted">"The label can't be edited until the offer's outcome has been recorded."</p>
  }
  <uploads.UploadList group={artwork.id}/>
  if @is_editing {
    <LabelDialog artwork={artwork} on.close={@is_editing = false}/>
  }
}

view Ownership(artwork: ArtworkPage, may_change: Bool) {
  var is_entering_offer = false
  var is_transferring = false

  <section class="stack">
    <header class="row">
      <h2>
        if artwork.is_sold { "Owners at the sale" } else { "Owners" }
      </h2>
      if may_change {
        <button class="end" on.click={@is_transferring = true}>"Transfer shares"</button>
        <button class="primary" on.click={@is_entering_offer = true}>"Enter an offer"</button>
      }
    </header>
    <OwnersTable owners={artwork.owners}/>
    if @is_transferring {
      <TransferDialog
        artwork_id={artwork.id}
        owners={artwork.owners}
        on.close={@is_transferring = false}
      />
    }
    if @is_entering_offer {
      <OfferDialog
        artwork_id={artwork.id}
        title={artwork.label.title}
        on.close={@is_entering_offer = false}
      />
    }
  </section>
}
