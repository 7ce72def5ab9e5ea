// Who may see and do what. Queries and mutations get their rows from these functions, and don't
// test the user themselves. What only a director may do is in exports that take `Staff`.
import calls
import server/backend { User }
import server/members { Members }
import server/private_rows
import server/private_rows { Private }
import ./model/artwork { Artwork, ClosedOffer }
import ./roles { Role }
import ./state { Picture, State }

pub fn is_director(user: User) -> Bool { user.role >= Role.director.rank() }

// Returns none if the user may not see this artwork.
pub fn open_artwork(user: User, stored: Private<Artwork>) -> Artwork? {
  claim if result is some(seen) {
    user.role >= Role.director.rank() or seen.holdings.has(user.id)
  }

  saved = try stored.read(private_rows.read_as(stored.owner))
  if is_director(user) or saved.holdings.has(user.id) { saved } else { none }
}

// A stranger gets the same answer as for an artwork that doesn't exist.
pub fn artwork(db: State, user: User, id: Str) -> Artwork {
  claim if succeeds {
    db.saved_artwork(id) is some(saved) and identical(saved, result)
  }

  missing = calls.not_found("That artwork isn't in your collection.")
  stored = db.artworks.get(id) else fail missing
  if open_artwork(user, stored) is some(seen) { return seen }
  if open_past_offers(user, stored).is_empty() { fail missing }
  fail calls.not_found("You no longer have shares in that artwork.")
}

pub fn may_see_artwork(db: State, user: User, id: Str) -> Bool {
  db.artworks.get(id) is some(stored) and open_artwork(user, stored) is not none
}

pub fn picture(db: State, user: User, artwork_id: Str) -> Picture? {
  if may_see_artwork(db, user, artwork_id) { db.pictures.get(artwork_id) } else { none }
}

// Every artwork that the user may see, by id, oldest first.
pub fn artworks(db: State, user: User) -> Map<Text, Artwork> {
  ids = if is_director(user) {
    db.artworks.all().keys()
  } else {
    db.artworks.all_with_key(it => it.people, user.id).keys()
  }

  var found = Map<Text, Artwork>()
  for (id, stored) in db.artworks.get_all(ids) {
    if open_artwork(user, stored) is some(seen) { found[id] = seen }
  }

  found
}

// The artworks that someone has shares in, of those that the user may see.
pub fn artworks_held_by(db: State, user: User, owner_id: Str) -> List<Artwork> {
  claim if user.role >= Role.director.rank() {
    every id: Text {
      if db.saved_artwork(id) is some(saved) and saved.holdings.has(owner_id) {
        any found in result { identical(found, saved) }
      }
    }
  }

  rows = db.artworks.all_with_key(it => it.people, owner_id).values()
  rows.filter_map(stored => open_artwork(user, stored)).filter(seen => seen.holdings.has(owner_id))
}

// The email addresses of the artwork's owners, past and present, by id. Only a director gets any.
pub fn addresses(db: State, accounts: Members, user: User, artwork_id: Str) -> Map<Text, Text> {
  if not is_director(user) { return Map() }
  stored = db.artworks.get(artwork_id) else return Map()
  seen = open_artwork(user, stored) else return Map()
  Map.of(seen.people().keys().filter_map(id => accounts.get(id)), it => (it.id, it.name))
}

// ## Closed offers

// This is all that a former owner may see of an artwork.
pub data PastOffer { artwork_id: Text, number: Int, closed: ClosedOffer }

// The artwork's closed offers that the user took part in.
pub fn open_past_offers(user: User, stored: Private<Artwork>) -> List<PastOffer> {
  claim every past in result { past.closed.offer.stakes.has(user.id) }

  saved = stored.read(private_rows.read_as(stored.owner)) else return []
  past_offers_of(stored.owner, saved).filter(past => past.closed.offer.stakes.has(user.id))
}

pub fn own_past_offers(db: State, user: User) -> List<PastOffer> {
  rows = db.artworks.all_with_key(it => it.people, user.id).values()
  rows.flat_map(stored => open_past_offers(user, stored))
}

// Only a director settles what a closed offer owes.
pub fn past_offers_to_settle(db: State, user: User) -> List<PastOffer> {
  if not is_director(user) { return [] }
  artworks(db, user).map((id, seen) => past_offers_of(id, seen)).flat_map(it => it)
}

// Whoever may see an artwork may see all of its history.
pub fn past_offer(db: State, user: User, artwork_id: Str, number: Int) -> PastOffer {
  missing = calls.not_found("There's no such statement in your collection.")
  stored = db.artworks.get(artwork_id) else fail missing
  visible = match open_artwork(user, stored) {
    some(seen) => past_offers_of(artwork_id, seen)
    none => open_past_offers(user, stored)
  }

  visible.first_where(past => past.number == number) else fail missing
}

fn past_offers_of(artwork_id: Str, saved: Artwork) -> List<PastOffer> {
  List.filled_by(saved.closed_offers.size, i => {
    PastOffer { artwork_id, number: i + 1, closed: saved.closed_offers[i] }
  })
}
