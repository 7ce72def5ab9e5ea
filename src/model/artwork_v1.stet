// An artwork as it was saved before closed offers had their own labels. Rows on disk and in backups
// may still be like this, and artwork.stet upgrades each as it's read.
import server/store
import ../../share/limits { max_owners, max_shares }
import ./artwork { Label, Transfer }
import ./offer { Offer, Outcome }
import ./shares { Holdings }

pub data ClosedOfferV1 { offer: Offer, outcome: Outcome, closed_at: Moment }

pub data ArtworkV1 {
  label: Label,
  added_at: Moment,
  holdings: Holdings,
  offer: Offer? = none,
  closed_offers: List<ClosedOfferV1> = [],
  transfers: List<Transfer> = [],
}
  where holdings.size <= max_owners
    and holdings.values().sum() <= max_shares
    and (offer is not some(open) or open.total() == holdings.values().sum())

pub ArtworkV1 is store.Row
