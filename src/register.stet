// The director's register of artworks and their owners.
import calls
import server/backend { Staff, Tx }
import server/private_rows { Private }
import ../share/limits { max_owners, max_shares }
import ./model/artwork { Artwork, Label }
import ./model/shares { Holdings, Shares }
import ./state { State }

pub data Allotment { owner_id: Text, shares: Shares }

// Returns the new artwork's id.
export mutation add(
  _: Staff,
  edit db: State,
  edit tx: Tx,
  label: Label,
  owners: List<Allotment>,
) -> Text {
  holdings = holdings_from(tx, owners)
  id = tx.new_id()
  db.artworks.insert(id, Private(id, Artwork { label, added_at: tx.now, holdings }))
  id
}

fn holdings_from(tx: Tx, owners: [Allotment]) -> Holdings {
  if owners.size < 2 or owners.size > max_owners {
    fail calls.invalid("List from 2 to {max_owners} owners.")
  }

  var holdings = Map<Text, Shares>()
  for i, owner in owners {
    field: Text = "owners[{i}].owner_id"
    if tx.members.get(owner.owner_id) is none {
      fail calls.invalid("Choose someone who has an account.", field: field)
    }

    if holdings.has(owner.owner_id) { fail calls.invalid("They're already listed.", field: field) }
    holdings[owner.owner_id] = owner.shares
  }

  if holdings.values().sum() > max_shares {
    fail calls.invalid("An artwork can have up to {max_shares.with_commas()} shares in all.")
  }

  holdings
}
