// One artwork: what it is, who owns it, and any offer that's open.
import ../../src/artworks { ArtworkPage }
import ./layout { Shell }
import ./owners { OwnersTable }
import ./words

view ArtworkScreen(id: Text) at "/artworks/{id}" in Shell {
  live artwork = await Server.artworks.one(id)

  <title>{@artwork.label.title}</title>
  <div class="artwork">
    <aside class="stack"><WallLabel artwork={@artwork}/></aside>
    <div class="sections">
      <section class="stack">
        <h2>"Owners"</h2>
        <OwnersTable owners={@artwork.owners}/>
      </section>
    </div>
  </div>
}

view WallLabel(artwork: ArtworkPage) {
  owners = artwork.owners.size.with_noun("owner", "owners")

  <hgroup class="wall-label">
    <h1>{artwork.label.title}</h1>
    <p class="byline">{words.byline(artwork.label)}</p>
    if not artwork.label.medium.is_blank() { <p>{artwork.label.medium}</p> }
    <p>"{words.shares(artwork.total_shares)}, {owners}"</p>
  </hgroup>
}
