// What has happened to an artwork, as its owners see it.
import ./account
import ./model/artwork { Artwork }
import ./model/offer { Outcome }
import ./model/terms { Terms }
import ./state { State }

pub type Happening =
  | added
  | transferred(giver: Text, receiver: Text, shares: Int)
  | offer_closed(number: Int, terms: Terms, outcome: Outcome)

pub data Event { at: Moment, what: Happening }

// The newest come first.
pub fn events(db: State, artwork: Artwork) -> List<Event> {
  var found: List<Event> = [Event { at: artwork.added_at, what: :added }]
  for i, closed in artwork.closed_offers {
    what = Happening.offer_closed(i + 1, closed.offer.terms, closed.outcome)
    found.push(Event { at: closed.closed_at, what })
  }

  for transfer in artwork.transfers {
    (giver, receiver) = (account.name_of(db, transfer.from_id), account.name_of(db, transfer.to_id))
    found.push(Event { at: transfer.at, what: :transferred(giver, receiver, transfer.shares) })
  }

  found.sorted_by(event => event.at).reversed()
}
