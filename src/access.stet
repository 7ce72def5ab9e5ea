// Who may see and do what. Queries and mutations get their rows from these functions, and don't
// test the user themselves. What only a director may do is in exports that take `Staff`.
import calls
import server/backend { User }
import server/private_rows
import server/private_rows { Private }
import ./model/artwork { Artwork }
import ./roles { Role }
import ./state { State }

pub fn is_director(user: User) -> Bool { user.role >= Role.director.rank() }

// Returns none if the user may not see this artwork.
pub fn open_artwork(user: User, stored: Private<Artwork>) -> Artwork? {
  claim if result is some(seen) {
    user.role >= Role.director.rank() or seen.holdings.has(user.id)
  }

  saved = try stored.read(private_rows.read_as(stored.owner))
  if is_director(user) or saved.holdings.has(user.id) { saved } else { none }
}

// A stranger gets the same answer as for an artwork that doesn't exist.
pub fn artwork(db: State, user: User, id: Str) -> Artwork {
  if db.artworks.get(id) is some(stored) and open_artwork(user, stored) is some(seen) {
    return seen
  }

  fail calls.not_found("That artwork isn't in your collection.")
}

// Every artwork that the user may see, by id, oldest first.
pub fn artworks(db: State, user: User) -> Map<Text, Artwork> {
  ids = if is_director(user) {
    db.artworks.all().keys()
  } else {
    db.artworks.all_with_key(it => it.people, user.id).keys()
  }

  var found = Map<Text, Artwork>()
  for (id, stored) in db.artworks.get_all(ids) {
    if open_artwork(user, stored) is some(seen) { found[id] = seen }
  }

  found
}
