// What has happened to an artwork, as its owners see it.
import ./model/artwork { Artwork }
import ./model/offer { Outcome }
import ./model/terms { Terms }

pub type Happening = added | offer_closed(number: Int, terms: Terms, outcome: Outcome)

pub data Event { at: Moment, what: Happening }

// The newest come first.
pub fn events(artwork: Artwork) -> List<Event> {
  var found: List<Event> = [Event { at: artwork.added_at, what: :added }]
  for i, closed in artwork.closed_offers {
    what = Happening.offer_closed(i + 1, closed.offer.terms, closed.outcome)
    found.push(Event { at: closed.closed_at, what })
  }

  found.sorted_by(event => event.at).reversed()
}
