// Proves that asking about an artwork tells an outsider nothing. Nothing calls this code. The lists
// on the first screen walk an index, which a proof can't compare, so access.tests covers those.
// `artworks.addresses` claims for itself that it gives anyone but a director nothing.
import calls { CallError }
import error
import server/backend { Now, User }
import ./access
import ./artworks
import ./artworks { ArtworkPage }
import ./model/artwork { Artwork }
import ./roles { Role }
import ./state { State }
import ./statements
import ./statements { Statement }

// Every query that's asked about one artwork. Add a case for each new one.
pub type Question = screen | statement(number: Int)

type Reply = screen(ArtworkPage) | statement(Statement) | refused(CallError) | failed(error.Error)

fn ask(db: State, user: User, now: Now, id: Text, question: Question) -> Reply {
  {
    match question {
      :screen => Reply.screen(artworks.one(user, db, now, id))
      :statement(number) => Reply.statement(statements.one(user, db, id, number))
    }
  } catch failure {
    match failure {
      CallError(refusal) => :refused(refusal)
      error.Error(cause) => :failed(cause)
    }
  }
}

// This doesn't ask access.stet, or a slip there would change the rule along with the code.
fn is_stranger(user: User, artwork: Artwork) -> Bool {
  user.role < Role.director.rank()
    and not artwork.holdings.has(user.id)
    and artwork.closed_offers.all(closed => not closed.offer.stakes.has(user.id))
}

// A stranger gets the same reply as if the artwork had never been added.
pub fn hides_artwork(
  edit db: State,
  user: User,
  now: Now,
  id: Text,
  question: Question,
  artwork: Artwork,
) -> ProofOnly<Bool> fails nothing {
  claim result

  if not is_stranger(user, artwork) { return proof_only(true) }
  db.artworks.remove(id)
  without = ask(db, user, now, id, question)
  db.save_artwork(id, artwork)
  prove db.artworks.row(id) is some(stored) and access.open_artwork(user, stored) is none
  prove db.artworks.row(id) is some(stored) and access.open_past_offers(user, stored).is_empty()
  with_it = ask(db, user, now, id, question)
  proof_only(identical(with_it, without))
}

// Someone who has left learns nothing of the artwork's label or owners now, or of an open offer.
pub fn hides_present(
  edit db: State,
  user: User,
  now: Now,
  id: Text,
  question: Question,
  one: Artwork,
  other: Artwork,
) -> ProofOnly<Bool> fails nothing {
  claim result

  if user.role >= Role.director.rank() or one.holdings.has(user.id) or other.holdings.has(user.id) {
    return proof_only(true)
  }

  db.save_artwork(id, one)
  spec was = db.artworks.row(id) else never
  prove access.open_artwork(user, was) is none
  first = ask(db, user, now, id, question)
  db.save_artwork(id, Artwork { ..other, closed_offers: one.closed_offers })
  spec is_now = db.artworks.row(id) else never
  prove access.open_artwork(user, is_now) is none
  prove identical(access.open_past_offers(user, is_now), access.open_past_offers(user, was))
  second = ask(db, user, now, id, question)
  proof_only(identical(second, first))
}
