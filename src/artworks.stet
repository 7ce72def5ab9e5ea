// One artwork's screen.
import fields
import server/backend { Now, User }
import ./access
import ./account
import ./history
import ./history { Event }
import ./model/artwork { Artwork, Label }
import ./reports
import ./reports { Report }
import ./roles { Role }
import ./state { State, database }

pub data Owner { key id: Text, name: Text, is_me: Bool, shares: Int }

pub Owner is fields.Fields

pub data ArtworkPage {
  id: Text,
  label: Label,
  picture_version: Text?,
  total_shares: Int,
  owners: List<Owner>,
  offer: Report?,
  is_sold: Bool,
  has_had_offer: Bool,
  history: List<Event>,
}

export query one(user: User, db: State, now: Now, id: Text) -> ArtworkPage {
  claim if succeeds {
    db.saved_artwork(id) is some(saved)
      and (user.role >= Role.director.rank() or saved.holdings.has(user.id))
      and match (saved.offer, result.offer) {
        (some(open), some(shown)) => shown.shows(db.names, user.id, open)
          and shown.stage == open.stage(now)
          and (shown.artwork_id, shown.number) == (id, saved.closed_offers.size + 1)
        (none, none) => true
        else => false
      }
  }

  artwork = access.artwork(db, user, id)
  ArtworkPage {
    id,
    label: artwork.label,
    picture_version: access.picture(db, user, id)?.version,
    total_shares: artwork.total_shares(),
    owners: owners(db, user, artwork),
    offer: artwork.offer.map(open => {
      reports.report(db.names, user.id, id, artwork.offer_number(), open, open.stage(now), now)
    }),
    is_sold: artwork.is_sold(),
    has_had_offer: artwork.has_had_offer(),
    history: history.events(db, artwork),
  }
}

// These aren't in a report or a statement, so that nothing that an owner is sent has room for one.
export query addresses(user: User, id: Text) -> Map<Text, Text> {
  claim user.role >= Role.director.rank() or (succeeds and result.is_empty())

  access.addresses(database.state(), database.members(), user, id)
}

// The largest holding comes first.
pub fn owners(db: State, user: User, artwork: Artwork) -> List<Owner> {
  claim is_permutation(result.map(owner => owner.id), artwork.holdings.keys())
  claim every owner in result {
    artwork.holdings.get(owner.id) == owner.shares
      and owner.name == (db.names.row(owner.id) else "")
      and owner.is_me == (owner.id == user.id)
  }

  artwork.holdings
    .map((id, shares) => Owner { id, name: account.name_of(db, id), is_me: id == user.id, shares })
    .sorted_by(owner => -owner.shares)
}
