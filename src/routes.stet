// The server's routes.
import server/backend
import server/http
import server/jobs
import server/verbs { Verbs }
import ./account
import ./account_mail
import ./answers
import ./artworks
import ./collection
import ./notice_mail
import ./notices
import ./offers
import ./payments
import ./people
import ./pictures
import ./register
import ./reset
import ./statements
import ./state { database }

pub fn config() -> http.Config {
  http.Config {
    logged_params: ["id"],  // The log shows each mutation's id, so it mustn't be a secret.
  }
}

// A file's add_routes serves its queries and mutations.
pub fn add(edit router: backend.Router) {
  account.add_routes(edit router)
  answers.add_routes(edit router)
  artworks.add_routes(edit router)
  collection.add_routes(edit router)
  offers.add_routes(edit router)
  payments.add_routes(edit router)
  people.add_routes(edit router)
  pictures.add_routes(edit router)
  register.add_routes(edit router)
  reset.add_routes(edit router)
  statements.add_routes(edit router)
  router.stream("GET /pictures/:id", pictures.send)
  backend.add_sign_out(edit router, database)
  router.background(() => account_mail.send_codes(database))
  router.background(() => account_mail.send_links(database))
  router.background(() => notice_mail.send_notices())
  router.background(() => notice_mail.send_transfer_notices())
  router.background(() => {
    jobs.when_due(database, db => db.announcements.times(it => it.due), notices.announce_buyout)
  })
}

// Says who sent each request.
pub fn identify(request: backend.Credentials) -> backend.Identity {
  backend.identify(request, database.members())
}
