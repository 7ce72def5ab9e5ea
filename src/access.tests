import server/access_test { Customer }
import server/scenarios { anonymous }
import server/two_worlds
import ./account { joined, signed_in }
import ./gallery { Gallery, collector, terms_for }
import ./main { play }
import ./model/artwork { Label, Title }
import ./people { invited }
import ./pictures { dot, upload_of }
import ./register
import ./offers
import ./answers

// This fails if a collector can see or change what's another group's, or use what's only for a
// director. It finds each export by itself.
test "each route keeps groups of owners apart" with scenarios {
  set_time_limit(5m)
  access_test.run(play, set_up_group, [
    :shared("/_calls/account/join"),
    :shared("/_calls/reset/*"),
  ])
}

// This plays a scene twice, changing only a secret, and fails if any route then sends an outsider
// something different.
test "only a director can tell what a collector's email address is" with scenarios {
  set_time_limit(5m)
  two_worlds.run(play, worlds => {
    (director, (bo, _)) = (signed_in("director"), invited("bo"))
    _ = worlds.secretly_either(
      owner: director,
      outsiders: [bo, anonymous()],
      () => director.post_call(Server.people.invite("Ann", "ann@example.com", :collector)),
      () => director.post_call(Server.people.invite("Ann", "amy@example.com", :collector)),
    )
  })
}

// This is called for each of two groups, on one server.
fn set_up_group(name: Str) -> Customer {
  (director, signed_out) = (signed_in("director"), joined("old-{name}"))
  expect signed_out.post("/_calls/sign_out", "").status() == 204
  (ann, bo, cy, di) = (
    collector("ann-{name}"),
    collector("bo-{name}"),
    collector("cy-{name}"),
    collector("di-{name}"),
  )
  (leaver, leaver_id) = invited("left-{name}", :director)

  title = Title.of("Portrait of {name}") else panic("that's short enough")
  label = Label { title, artist: "Ines Varga" }
  artwork_id = director.send(Server.register.add(label, [ann.with_shares(4), bo.with_shares(6)]))
  gallery = Gallery { director, ann, bo, cy, di, artwork_id }
  director.send(Server.pictures.set(artwork_id, upload_of(dot)))
  gallery.transfer(bo.id, cy.id, 1)
  gallery.transfer(cy.id, bo.id, 1)
  director.send(Server.offers.enter(artwork_id, terms_for(500)))
  gallery.close(:withdrawn)
  director.send(Server.offers.enter(artwork_id, terms_for(1_000)))
  gallery.vote(bo, :sell)
  gallery.vote(ann, :keep)
  gallery.pledge(ann, 2)
  ann.client.send(Server.answers.set_passed(gallery.seen_by(ann), false))

  Customer {
    people: [ann.client, bo.client],
    staff: [copy director],
    staff_only: [
      "/_calls/people/*", "/_calls/register/*", "/_calls/offers/*", "/_calls/pictures/*",
    ],
    refused: [(signed_out, "/_calls/account/my_name")],
    leavers: [(leaver, director.new_call(Server.people.set_disabled(leaver_id, true)))],
  }
}
