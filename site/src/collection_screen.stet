// The first screen: the artworks that someone has shares in, or for a director, all of them.
import ../../src/account
import ../../src/collection { Card }
import ./layout { Shell }

view CollectionScreen() at "/" in Shell {
  live cards = await Server.collection.cards()
  live is_director = await Server.account.is_director()

  <header>
    <h1>
      if @is_director { "The collection" } else { "Your collection" }
    </h1>
  </header>
  if @cards.is_empty() {
    <p class="empty">
      if @is_director {
        "There are no artworks yet. Invite the collectors under People, and then add a work that they own."
      } else {
        "You have no shares yet. Your artworks will appear here once the director has recorded them."
      }
    </p>
  }
  <ul class="wall">
    for card in @cards { <ArtworkCard card={card}/> }
  </ul>
}

view ArtworkCard(card: Card) {
  total = card.total_shares.with_commas()

  <li>
    <h3>{card.label.title}</h3>
    <p>{card.label.artist}</p>
    <p class="muted holding">
      if card.my_shares > 0 {
        "You own {card.my_shares.with_commas()} of {total} shares"
      } else {
        "{card.owner_count.with_noun("owner", "owners")}, {total} shares"
      }
    </p>
  </li>
}
