// The director's register of artworks and their owners.
import calls
import calls { Edit, Seen }
import server/backend { Staff, Tx, User }
import server/private_rows { Private }
import ../share/limits { max_owners, max_shares }
import ./access
import ./artworks
import ./artworks { Owner }
import ./model/artwork { Artwork, Label, Transfer }
import ./model/shares { Holdings, Shares }
import ./notices
import ./state { State }

pub data Allotment { owner_id: Text, shares: Shares }

// Returns the new artwork's id.
export mutation add(
  _: Staff,
  edit db: State,
  edit tx: Tx,
  label: Label,
  owners: List<Allotment>,
) -> Text {
  claim if succeeds {
    db.saved_artwork(result) is some(saved)
      and saved.holdings.size == owners.size
      and every owner in owners { saved.holdings.get(owner.owner_id) == owner.shares }
  }

  holdings = holdings_from(tx, owners)
  id = tx.new_id()
  db.artworks.insert(id, Private(id, Artwork { label, added_at: tx.now, holdings }))
  id
}

fn holdings_from(tx: Tx, owners: [Allotment]) -> Holdings {
  claim if succeeds {
    result.size == owners.size
      and every owner in owners { result.get(owner.owner_id) == owner.shares }
  }

  claim fails or result.size >= 2

  if owners.size < 2 or owners.size > max_owners {
    fail calls.invalid("List from 2 to {max_owners} owners.")
  }

  var holdings = Map<Text, Shares>()
  for i, owner in owners {
    field: Text = "owners[{i}].owner_id"
    check_has_account(tx, owner.owner_id, field)
    if holdings.has(owner.owner_id) { fail calls.invalid("They're already listed.", field: field) }
    holdings[owner.owner_id] = owner.shares
  }

  if holdings.values().sum() > max_shares {
    fail calls.invalid("An artwork can have up to {max_shares.with_commas()} shares in all.")
  }

  holdings
}

fn check_has_account(tx: Tx, id: Str, field: Str) {
  if tx.members.get(id) is none {
    fail calls.invalid("Choose someone who has an account.", field: field)
  }
}

// `seen` keeps two directors from both recording the same transfer.
export mutation transfer(
  staff: Staff,
  edit db: State,
  edit tx: Tx,
  id: Text,
  seen: Seen<List<Owner>>,
  from_id: Text,
  to_id: Text,
  count: Shares,
) {
  claim if succeeds {
    db.saved_artwork(id)?.transfers.last() == Transfer { from_id, to_id, shares: count, at: tx.now }
  }

  var artwork = access.artwork(db, User.of_staff(staff), id)
  check_same_owners(db, staff, artwork, seen)
  check_has_account(tx, to_id, "to_id")
  recorded = Transfer { from_id, to_id, shares: count, at: tx.now }
  artwork.transfer(recorded)
  notices.transfer_recorded(db, edit tx, id, artwork, recorded)
  db.save_artwork(id, artwork)
}

export mutation relabel(staff: Staff, edit db: State, id: Text, change: Edit<Label>) -> Label {
  claim if succeeds { db.saved_artwork(id)?.label == result }

  var artwork = access.artwork(db, User.of_staff(staff), id)
  label = change.over(artwork.label)
  artwork.relabel(label)
  db.save_artwork(id, artwork)
  label
}

// This is for an artwork that was added by mistake, such as with the wrong total.
export mutation remove(staff: Staff, edit db: State, id: Text, seen: Seen<List<Owner>>) {
  artwork = access.artwork(db, User.of_staff(staff), id)
  check_same_owners(db, staff, artwork, seen)
  if artwork.has_had_offer() {
    fail calls.invalid("This artwork has had an offer, so its record has to stay.")
  }

  db.artworks.remove(id)
  db.pictures.remove(id)
}

fn check_same_owners(db: State, staff: Staff, artwork: Artwork, seen: Seen<List<Owner>>) {
  seen.check_unchanged(
    artworks.owners(db, User.of_staff(staff), artwork),
    message: "The shares have changed since you saw them. Check them, and try again.",
  )
}
