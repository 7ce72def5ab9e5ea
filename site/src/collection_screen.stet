// The first screen: the artworks that someone has shares in, or for a director, all of them.
import icons
import icons { Icon }
import ../../src/account
import ../../src/collection { Card }
import ./layout { Shell }
import ./words

view CollectionScreen() at "/" in Shell {
  live cards = await Server.collection.cards()
  live is_director = await Server.account.is_director()

  <header>
    <h1>
      if @is_director { "The collection" } else { "Your collection" }
    </h1>
    if @is_director {
      <a class="button primary" href="/new-artwork"><Icon name={icons.plus}/>"Add an artwork"</a>
    }
  </header>
  if @cards.is_empty() {
    <p class="empty">
      if @is_director {
        "There are no artworks yet. Invite the collectors under People, and then add a work that they own."
      } else {
        "You have no shares yet. Your artworks will appear here once the director has recorded them."
      }
    </p>
  }
  <ul class="wall">
    for card in @cards { <ArtworkCard card={card}/> }
  </ul>
}

view ArtworkCard(card: Card) {
  total = card.total_shares.with_commas()

  <li>
    <h3><a href="/artworks/{card.id}">{card.label.title}</a></h3>
    <p>{words.byline(card.label)}</p>
    <p class="muted holding">
      if card.my_shares > 0 {
        "You own {card.my_shares.with_commas()} of {total} shares"
      } else {
        "{card.owner_count.with_noun("owner", "owners")}, {total} shares"
      }
    </p>
  </li>
}
