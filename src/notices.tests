import server/scenarios
import server/scenarios { checkpoint, day, kill, move_clock, set_peer, start, wait }
import ./artworks
import ./helpers/gallery { Gallery, gallery_with_offer, new_gallery, terms_for }
import ./helpers/inbox { from_now, mail_to, mailed }
import ./main { play }
import ./model/terms { Terms }
import ./offers
import ./register

test "the owners are mailed an offer's deadline and its outcome" with scenarios {
  play(() => {
    gallery = new_gallery()
    (id, since) = (gallery.artwork_id, checkpoint())
    gallery.director.send(Server.offers.enter(id, terms_for(250_000)))
    expect mailed(since)
      == ["ann", "bo", "cy", "di"].map(it => "{it}: There's an offer for Blue Harbor")
    expect mail_to("ann", since)[0].lines() == [
      "Please vote to sell or keep by 2027-03-08 at 12:00 UTC.",
      "",
      "https://app.example/artworks/{id}",
    ]

    closing = checkpoint()
    set_peer("smtp", :down)
    gallery.close(:withdrawn)
    gallery.set_disabled(gallery.di, true)
    set_peer("smtp", :ok)
    expect mailed(closing)
      == ["ann", "bo", "cy"].map(it => "{it}: The offer for Blue Harbor has been withdrawn")
    expect mail_to("bo", closing)[0].body.contains("/artworks/{id}/offers/1")
  })
}

test "the keepers are told when the last vote or the deadline starts a buyout" with scenarios {
  play(() => {
    gallery = gallery_with_offer()
    since = from_now()
    gallery.vote(gallery.ann, :sell)
    gallery.vote(gallery.cy, :sell)
    gallery.vote(gallery.bo, :keep)
    expect mailed(since) == []

    if each(true, false) {
      gallery.vote(gallery.di, :keep)
    } else {
      kill()
      move_clock(day * 8)
      start([])
    }

    expect mailed(since)
      == ["bo: Your chance to keep Blue Harbor", "di: Your chance to keep Blue Harbor"]
  })
}

test "nobody is told of a buyout that a changed vote or a withdrawal has averted" with scenarios {
  play(() => {
    gallery = gallery_with_offer()
    gallery.vote(gallery.ann, :sell)
    gallery.vote(gallery.cy, :sell)
    gallery.vote(gallery.cy, :keep)
    if each(true, false) { gallery.close(:withdrawn) }
    since = from_now()
    move_clock(day * 8)
    expect mailed(since) == []
  })
}

test "a title with a line break in it doesn't stop the mail" with scenarios {
  play(() => {
    gallery = new_gallery()
    owners = [gallery.ann.with_shares(1), gallery.bo.with_shares(1)]
    id = gallery.director.send(
      Server.register.add(artwork.Label { title: "Été\r\nBcc: x", artist: "A" }, owners)
    )
    since = checkpoint()
    gallery.director.send(Server.offers.enter(id, terms_for(5)))
    expect mailed(since)[0] == "ann: There's an offer for Été  Bcc: x"
  })
}

test "mail that was held up doesn't give the deadline of an offer that's been withdrawn"
    with scenarios {
  play(() => {
    gallery = new_gallery()
    set_peer("smtp", :down)
    gallery.director.send(Server.offers.enter(gallery.artwork_id, terms_for(250_000)))
    gallery.close(:withdrawn)
    sooner = Terms { ..terms_for(250_000), voting_ends: terms_for(1).voting_ends - day * 5 }
    gallery.director.send(Server.offers.enter(gallery.artwork_id, sooner))

    since = checkpoint()
    set_peer("smtp", :ok)
    wait(20m)
    expect mail_to("di", since).map(it => it.lines()[0]).sorted() == [
      "Please vote to sell or keep by 2027-03-03 at 12:00 UTC.",
      "Your statement says what that means for you.",
    ]
  })
}

test "a server that was down for the whole buyout doesn't announce it" with scenarios {
  play(() => {
    gallery = gallery_with_offer()
    for seller in [gallery.ann, gallery.cy] { gallery.vote(seller, :sell) }
    since = from_now()
    kill()
    move_clock(day * 15)
    start([])
    expect mailed(since) == []
  })
}

fn close_somehow(gallery: Gallery) {
  if gallery.offer().stage == :voting { gallery.vote(gallery.bo, :keep) }
  if gallery.offer().stage == :buyout { gallery.pledge(gallery.cy, gallery.offer().tally.selling) }
  if gallery.offer().payments.standing == :to_call { gallery.collect() }
  gallery.close(if gallery.offer().stage is :decided(outcome) { outcome } else { :withdrawn })
}

test "after an outage, an owner is mailed about just the stage that the offer has reached"
    with scenarios {
  set_time_limit(2m)
  play(() => {
    (gallery, now) = (new_gallery(), Clock.now())
    set_peer("smtp", :down)
    terms = Terms { ..terms_for(100), voting_ends: now + 25h, pledging_ends: now + 50h }
    gallery.director.send(Server.offers.enter(gallery.artwork_id, terms))
    gallery.vote(gallery.ann, :sell)
    gallery.vote(gallery.bo, each(:sell, :keep))
    for _ in 0..each(0, 1, 2) {
      move_clock(26h)  // This passes one deadline.
      wait(10s)
    }

    if each(false, true) { close_somehow(gallery) }
    since = checkpoint()
    set_peer("smtp", :ok)
    wait(20m)
    sent = mail_to("di", since).map(it => it.body)
    match gallery.director.send(Server.artworks.one(gallery.artwork_id)).offer?.stage {
      some(:voting) => expect sent is [only] and only.starts_with("Please vote")
      some(:buyout) => expect sent is [only] and only.starts_with("Most of the shares voted")
      some(:decided(_)) => expect sent == []
      none => expect sent is [only] and only.starts_with("Your statement")
    }
  })
}
