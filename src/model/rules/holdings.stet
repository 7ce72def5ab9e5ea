// How shares may move between offers. outcomes.stet has how a buyout moves them.
part of rules

pub fn keeps_total(was: Artwork, now: Artwork) -> Bool {
  now.holdings.values().sum() == was.holdings.values().sum()
}

// Between offers, shares move only as a transfer that's added to the history says.
pub fn records_transfer(was: Artwork, now: Artwork) -> Bool {
  if now.transfers == was.transfers { return was.offer is not none or now.holdings == was.holdings }

  was.offer is none
    and not is_sold(was)
    and now.transfers.last() is some(transfer)
    and now.transfers[..now.transfers.size - 1] == was.transfers
    and moves_as_recorded(was, now, transfer)
}

fn moves_as_recorded(was: Artwork, now: Artwork, transfer: Transfer) -> Bool {
  Transfer { from_id, to_id, shares, .. } = transfer
  held_by(now, from_id) == held_by(was, from_id) - shares
    and held_by(now, to_id) == held_by(was, to_id) + shares
    and was.holdings.all((id, held) => id == from_id or id == to_id or held_by(now, id) == held)
}

fn held_by(artwork: Artwork, owner_id: Str) -> Int { artwork.holdings.get(owner_id) else 0 }
