// One artwork's screen.
import fields
import server/backend { Now, User }
import ./access
import ./account
import ./history
import ./history { Event }
import ./model/artwork { Artwork, Label }
import ./reports
import ./reports { Report }
import ./state { State }

pub data Owner { key id: Text, name: Text, is_me: Bool, shares: Int }

pub Owner is fields.Fields

pub data ArtworkPage {
  id: Text,
  label: Label,
  picture_version: Text?,
  total_shares: Int,
  owners: List<Owner>,
  offer: Report?,
  is_sold: Bool,
  has_had_offer: Bool,
  history: List<Event>,
}

export query one(user: User, db: State, now: Now, id: Text) -> ArtworkPage {
  artwork = access.artwork(db, user, id)
  ArtworkPage {
    id,
    label: artwork.label,
    picture_version: access.picture(db, user, id)?.version,
    total_shares: artwork.total_shares(),
    owners: owners(db, user, artwork),
    offer: artwork.offer.map(open => {
      reports.report(db, user.id, id, artwork.offer_number(), open, open.stage(now))
    }),
    is_sold: artwork.is_sold(),
    has_had_offer: artwork.has_had_offer(),
    history: history.events(db, artwork),
  }
}

// The largest holding comes first.
pub fn owners(db: State, user: User, artwork: Artwork) -> List<Owner> {
  artwork.holdings
    .map((id, shares) => Owner { id, name: account.name_of(db, id), is_me: id == user.id, shares })
    .sorted_by(owner => -owner.shares)
}
