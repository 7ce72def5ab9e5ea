// What the first screen shows: every artwork that someone may see.
import server/backend { User }
import ./access
import ./model/artwork { Label }
import ./state { State }

pub data Card { key id: Text, label: Label, owner_count: Int, total_shares: Int, my_shares: Int }

// The newest come first.
export query cards(user: User, db: State) -> List<Card> {
  access.artworks(db, user)
    .map((id, artwork) => Card {
      id,
      label: artwork.label,
      owner_count: artwork.holdings.size,
      total_shares: artwork.total_shares(),
      my_shares: artwork.holdings.get(user.id) else 0,
    })
    .reversed()
}
