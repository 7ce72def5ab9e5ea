import calls { Edit, Seen }
import server/access_test { Customer }
import server/request_search
import server/scenarios { TestClient, anonymous, day, move_clock }
import server/two_worlds
import ./account { joined, signed_in }
import ./answers
import ./artworks
import ./helpers/gallery {
  Collector, Gallery, blue_harbor, collector, gallery_in_buyout, terms_for,
}
import ./main { play }
import ./model/artwork { Label, Title }
import ./model/offer { Vote }
import ./offers
import ./payment_reports { Revision }
import ./payments
import ./people { invited }
import ./pictures { dot, upload_of }
import ./register

// This fails if a collector can see or change what's another group's, or use what's only for a
// director. It finds each export by itself.
test "each route keeps groups of owners apart" with scenarios {
  set_time_limit(5m)
  access_test.run(play, set_up_group, [
    :shared("/_calls/account/join"),
    :shared("/_calls/reset/*"),
  ])
}

// That test's set-up can end with just one outcome, which is a buyout. So these get one each.
// They leave the other routes to that test.
test "a collector can't record a sale, or an offer as declined" with scenarios {
  set_time_limit(5m)
  vote = each(Vote.sell, Vote.keep)
  access_test.run(play, name => set_up_outcome(name, vote), [
    :untested("/* except /_calls/offers/close /_calls/statements/one"),
  ])
}

// This plays a scene twice, changing only a secret, and fails if any route then sends an outsider
// something different.
test "only a director can tell what a collector's email address is" with scenarios {
  set_time_limit(5m)
  two_worlds.run(play, worlds => {
    (director, bo) = (signed_in("director"), collector("bo"))
    _ = worlds.secretly_either(
      owner: director,
      outsiders: [bo.client, anonymous()],
      () => director.post_call(Server.people.invite("Ann", "ann@example.com", :collector)),
      () => director.post_call(Server.people.invite("Ann", "amy@example.com", :collector)),
    )

    // Bo's majority sells a work that they own together, so the gallery owes them both.
    ann = director.send(Server.people.list()).first_where(it => it.name == "Ann")
      else panic("she's listed")
    gallery = add_artwork(director, "Study", Collector { client: anonymous(), id: ann.id }, bo)
    director.send(Server.offers.enter(gallery.artwork_id, terms_for(1_000)))
    gallery.vote(bo, :sell)
    move_clock(day * 15)
    gallery.complete(:sold)
    try_directing(bo)
  })
}

test "a stranger can't tell that an artwork exists" with scenarios {
  set_time_limit(5m)
  two_worlds.run(play, worlds => {
    (director, ann, bo, eve) =
      (signed_in("director"), collector("Ann"), collector("Bo"), collector("Eve"))
    owners = [ann.with_shares(6), bo.with_shares(4)]
    _ = worlds.secretly(
      owner: director,
      outsiders: [eve.client, anonymous()],
      () => director.post_call(Server.register.add(blue_harbor, owners)),
    )
    try_directing(eve)
  })
}

test "someone who has been bought out can't tell that there's a new offer" with scenarios {
  set_time_limit(5m)
  two_worlds.run(play, worlds => {
    gallery = gallery_in_buyout()
    gallery.pledge(gallery.bo, 60)
    gallery.complete(:bought_out)
    _ = worlds.secretly(
      owner: gallery.director,
      outsiders: [gallery.ann.client, anonymous()],
      () => gallery.director.post_call(Server.offers.enter(gallery.artwork_id, terms_for(900_000))),
    )
    try_directing(gallery.ann)
  })
}

test "someone who has been bought out can't tell how a later offer ended" with scenarios {
  set_time_limit(5m)
  two_worlds.run(play, worlds => {
    gallery = gallery_in_buyout()
    gallery.pledge(gallery.bo, 60)
    gallery.complete(:bought_out)
    gallery.director.send(Server.offers.enter(gallery.artwork_id, terms_for(900_000)))
    for owner in [gallery.bo, gallery.di] { gallery.vote(owner, :sell) }
    gallery.collect()
    _ = worlds.secretly(
      owner: gallery.director,
      outsiders: [gallery.ann.client, anonymous()],
      () => gallery.director.post_call(Server.offers.close(gallery.artwork_id, 2, :sold)),
    )
    try_directing(gallery.ann)
  })
}

// two_worlds can't make up these calls by itself.
fn try_directing(outsider: Collector) {
  _ = outsider.client.post_call(Server.register.add(blue_harbor, [outsider.with_shares(1)]))
  _ = outsider.client.post_call(Server.offers.close("", 1, :withdrawn))
  seen = Seen.of(Revision { artwork_id: "", offer_number: 1, steps: 0 })
  for call in [
    Server.payments.call(seen, Clock.now()),
    Server.payments.receive(seen, :buyer, 1),
    Server.payments.void(seen, 0),
    Server.payments.restore(seen, 0),
    Server.payments.declare_default(seen),
    Server.payments.pay_out("", 1, 0),
  ] {
    _ = outsider.client.post_call(call)
  }

  _ = outsider.client.post_call(Server.pictures.set("", upload_of(dot)))
}

// This sends generated calls, moves the clock and restarts the server.
test "no call breaks a rule or panics" (seed: request_search.Seed) with scenarios {
  set_time_limit(5m)
  about_accounts: [Str] = [
    "POST /_calls/people/set_role",
    "POST /_calls/people/withdraw",
    "POST /_calls/reset/set_password",
  ]
  request_search.run(play, seed, set_up_small_group, except: about_accounts, requests: 400)
}

// This is called for each of two groups, on one server. It passes through every stage of an offer,
// so that each export has a call that works.
fn set_up_group(name: Str) -> Customer {
  (director, signed_out) = (signed_in("director"), joined("old-{name}"))
  expect signed_out.post("/_calls/sign_out", "").status() == 204
  (leaver, leaver_id) = invited("left-{name}", :director)
  (ann, bo) = (collector("ann-{name}"), collector("bo-{name}"))

  portrait = add_artwork(director, "Portrait of {name}", ann, bo)
  director.send(Server.pictures.set(portrait.artwork_id, upload_of(dot)))

  study = add_artwork(director, "Study of {name}", ann, bo)
  put_to_vote(study, bo_votes: :sell)
  study.pledge(ann, 2)
  ann.client.send(Server.answers.set_passed(study.seen_by(ann), false))

  // Cy buys out both of them, so that one outcome makes each of them a former owner.
  cy = collector("cy-{name}")
  owners = [ann.with_shares(2), bo.with_shares(2), cy.with_shares(1)]
  artwork_id = director.send(Server.register.add(titled("Bust of {name}"), owners))
  bust = Gallery { director, ann, bo, cy, di: cy, artwork_id }
  director.send(Server.offers.enter(bust.artwork_id, terms_for(1_000)))
  for seller in [ann, bo] { bust.vote(seller, :sell) }
  bust.vote(cy, :keep)
  bust.pledge(cy, 4)
  bust.collect()

  mistake = add_artwork(director, "Copy of {name}", ann, bo)
  director.send(Server.register.remove(mistake.artwork_id, mistake.seen_owners()))
  sketch = add_artwork(director, "Sketch of {name}", ann, bo)
  label = director.send(Server.artworks.one(sketch.artwork_id)).label
  change = Edit.of(label, Label { ..label, year: "1962" })
  _ = director.send(Server.register.relabel(sketch.artwork_id, change))

  print = add_artwork(director, "Print of {name}", ann, bo)
  director.send(Server.offers.enter(print.artwork_id, terms_for(1_000)))

  // The second transfer puts the shares back, so that the first can be sent again.
  print.close(:withdrawn)
  sketch.transfer(bo.id, ann.id, 1)
  sketch.transfer(ann.id, bo.id, 1)

  // A call that only works once is tried by everyone only if it's the very last, so add nothing
  // after this. A call for payment and a receipt can't come last, so payments.tests checks who may
  // send those.
  bust.close(:bought_out)

  Customer {
    people: [ann.client, bo.client],
    staff: [copy director],
    staff_only: [
      "/_calls/people/*", "/_calls/register/*", "/_calls/offers/*", "/_calls/payments/*",
      "/_calls/pictures/*",
    ],
    refused: [(signed_out, "/_calls/account/my_name")],
    leavers: [(leaver, director.new_call(Server.people.set_disabled(leaver_id, true)))],
  }
}

// Both owners vote the same way, and the director records what they've decided.
fn set_up_outcome(name: Str, vote: Vote) -> Customer {
  (director, ann, bo) = (signed_in("director"), collector("ann-{name}"), collector("bo-{name}"))
  mural = add_artwork(director, "Mural of {name}", ann, bo)
  director.send(Server.offers.enter(mural.artwork_id, terms_for(1_000)))
  for owner in [ann, bo] { mural.vote(owner, vote) }
  if vote == :sell { mural.complete(:sold) } else { mural.close(:declined) }
  Customer {
    people: [ann.client, bo.client],
    staff: [copy director],
    staff_only: ["/_calls/offers/*"],
  }
}

// The search makes a new server for each of its runs, so it gets a shorter set-up. This still
// passes through each kind of change.
fn set_up_small_group(name: Str) -> Customer {
  (director, ann, bo) = (signed_in("director"), collector("ann-{name}"), collector("bo-{name}"))
  study = add_artwork(director, "Study of {name}", ann, bo)
  director.send(Server.pictures.set(study.artwork_id, upload_of(dot)))
  put_to_vote(study, bo_votes: :sell)
  ann.client.send(Server.answers.set_passed(study.seen_by(ann), false))
  study.pledge(ann, 3)
  study.collect()
  study.void(0)
  study.restore(0)
  study.void(0)
  study.receive(ann.party(), 600)
  study.close(:bought_out)
  study.pay_out(0)
  study.transfer(ann.id, bo.id, 3)
  study.set_disabled(collector("left-{name}"), true)

  mistake = add_artwork(director, "Copy of {name}", ann, bo)
  director.send(Server.register.remove(mistake.artwork_id, mistake.seen_owners()))
  Customer { people: [ann.client, bo.client], staff: [copy director] }
}

// Ann has 2 shares and Bo has 3. They stand in for the gallery's other two owners as well.
fn add_artwork(director: TestClient, title: Str, ann: Collector, bo: Collector) -> Gallery {
  owners = [ann.with_shares(2), bo.with_shares(3)]
  artwork_id = director.send(Server.register.add(titled(title), owners))
  Gallery { director, ann, bo, cy: ann, di: bo, artwork_id }
}

fn titled(title: Str) -> Label {
  Label { title: Title.of(title) else panic("that's short enough"), artist: "Ines Varga" }
}

fn put_to_vote(gallery: Gallery, bo_votes: Vote) {
  gallery.director.send(Server.offers.enter(gallery.artwork_id, terms_for(1_000)))
  gallery.vote(gallery.bo, bo_votes)
  gallery.vote(gallery.ann, :keep)
}
