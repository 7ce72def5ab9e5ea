// The record of a closed offer. Its owners can still read it after they've been bought out.
import server/backend { User }
import ./access
import ./model/artwork { Label }
import ./payment_reports
import ./payment_reports { DebtLine }
import ./reports
import ./reports { Report }
import ./roles { Role }
import ./state { State }

pub data Statement {
  label: Label,
  offer: Report,
  closed_at: Moment,
  debts: List<DebtLine>,
  may_see_artwork: Bool,
}

export query one(user: User, db: State, artwork_id: Text, number: Int) -> Statement {
  claim if succeeds {
    db.saved_artwork(artwork_id) is some(saved)
      and saved.closed_offers.get(number - 1) is some(recorded)
      and (user.role >= Role.director.rank()
        or saved.holdings.has(user.id)
        or recorded.offer.stakes.has(user.id))
      and result.offer.shows(db.names, user.id, recorded.offer)
      and result.offer.stage == :decided(recorded.outcome)
      and result.label == recorded.label
      and result.closed_at == recorded.closed_at
      and result.debts.map(line => line.debt) == recorded.debts
  }

  // Whoever took part in an offer can always read its statement.
  claim if db.saved_artwork(artwork_id)?.closed_offers.get(number - 1) is some(recorded)
      and recorded.offer.stakes.has(user.id) {
    succeeds
  }

  past = access.past_offer(db, user, artwork_id, number)
  closed = past.closed
  Statement {
    label: closed.label,
    offer: reports.report(
      db.names,
      user.id,
      artwork_id,
      number,
      closed.offer,
      :decided(closed.outcome),
      closed.closed_at,
    ),
    closed_at: closed.closed_at,
    debts: payment_reports.debt_lines(db.names, user.id, closed.offer, closed.debts),
    may_see_artwork: access.may_see_artwork(db, user, artwork_id),
  }
}
