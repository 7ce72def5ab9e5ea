// A director can't keep an owner from an offer by disabling their account.
import tasks
import test_tabs
import server/scenarios
import server/scenarios { anonymous, checkpoint, day, move_clock, wait }
import ./account { mailed_code, signed_in }
import ./answers
import ./artworks
import ./helpers/gallery {
  blue_harbor, collector, gallery_in_buyout, gallery_with_offer, new_gallery, terms_for,
}
import ./helpers/inbox { all_mail }
import ./main { play }
import ./model/artwork { Label }
import ./model/offer { Vote }
import ./offers
import ./people
import ./register
import ./reset

fn refusal_over(titles: Str) -> Text {
  "They can't be disabled until the owners have decided on the offer for {titles}."
}

test "no owner is disabled during a buyout, and any can be once it's decided" with scenarios {
  play(() => {
    gallery = gallery_in_buyout()
    for owner in [gallery.bo, gallery.ann] {
      expect gallery.set_disabled(owner, true) fails e and e.message == refusal_over("Blue Harbor")
    }

    gallery.set_disabled(collector("Eve"), true)
    gallery.director.send(Server.people.set_role(gallery.bo.id, each(:director, :collector)))
    gallery.pledge(gallery.bo, 60)
    gallery.set_disabled(gallery.bo, true)
    gallery.complete(:bought_out)
    expect gallery.holdings() == ["Bo 85", "Di 15"]
  })
}

test "no owner is disabled during a vote, until the deadlines have decided it" with scenarios {
  play(() => {
    gallery = gallery_with_offer()
    gallery.vote(gallery.ann, :sell)
    vote = each(Vote.sell, Vote.keep)
    gallery.vote(gallery.bo, vote)
    expect gallery.set_disabled(gallery.bo, true) fails e
      and e.message == refusal_over("Blue Harbor")
    move_clock(day * 8)
    expect (gallery.set_disabled(gallery.di, true) fails _) == (vote == :sell)
    move_clock(day * 7)
    gallery.set_disabled(gallery.di, true)
  })
}

test "the director is told each artwork that's in the way, and none that they've left"
    with scenarios, test_tabs {
  play(() => {
    gallery = new_gallery()
    gallery.director.send(Server.offers.enter(gallery.artwork_id, terms_for(100)))
    gallery.close(:withdrawn)
    gallery.transfer(gallery.di.id, gallery.ann.id, 15)
    gallery.director.send(Server.offers.enter(gallery.artwork_id, terms_for(100)))
    owners = [gallery.ann.with_shares(1), gallery.bo.with_shares(1)]
    label = Label { ..blue_harbor, title: "Two Pears" }
    id = gallery.director.send(Server.register.add(label, owners))
    gallery.director.send(Server.offers.enter(id, terms_for(100)))

    gallery.set_disabled(gallery.di, true)
    tab = gallery.director.open_tab("/people")
    tab.click("Change bo@example.com")
    tab.click("Disable their account")
    expect tab.is_visible(refusal_over("Blue Harbor and the offer for Two Pears"))
  })
}

test "no offer is entered while an owner is disabled" with scenarios {
  play(() => {
    gallery = new_gallery()
    (entering, since) = (Server.offers.enter(gallery.artwork_id, terms_for(250_000)), checkpoint())
    for owner in [gallery.bo, gallery.di] { gallery.set_disabled(owner, true) }
    expect gallery.director.send(entering) fails e
      and e.message
        == "Every owner has to be able to vote. First enable bo@example.com (Bo) and di@example.com (Di)."
    gallery.set_disabled(gallery.bo, false)
    expect gallery.director.send(entering) fails e
      and e.message == "Every owner has to be able to vote. First enable di@example.com (Di)."
    wait(10s)
    expect all_mail(since) == []

    gallery.set_disabled(gallery.di, false)
    gallery.director.send(entering)
    wait(10s)
    expect all_mail(since).size == 4
  })
}

test "if an offer is entered as an owner is disabled, just one of those happens" with scenarios {
  play(() => {
    gallery = new_gallery()
    entering = gallery.director.new_call(Server.offers.enter(gallery.artwork_id, terms_for(100)))
    disabling = gallery.director.new_call(Server.people.set_disabled(gallery.di.id, true))
    _ = simulate(only: [], () => tasks.all(() => entering.send(), () => disabling.send()))
    is_open = gallery.director.send(Server.artworks.one(gallery.artwork_id)).offer is not none
    is_disabled = gallery.director.send(Server.people.list()).any(it => it.is_disabled)
    expect is_open != is_disabled
  })
}

test "a password reset puts a thief out during a buyout" with scenarios {
  play(() => {
    gallery = gallery_in_buyout()
    wait(10s)
    (thief, since) = (signed_in("bo"), checkpoint())
    anonymous().send(Server.reset.send_link("bo@example.com"))
    anonymous().send(Server.reset.set_password(mailed_code("bo", since), "another-password"))
    expect thief.send(Server.answers.pledge(gallery.seen_by(gallery.bo), 60)) fails e
      and e.kind is :signed_out
  })
}
