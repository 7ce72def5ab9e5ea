// What happens to those who don't pay. These call the server as the page would.
import tasks
import server/scenarios
import server/scenarios { day, minute, move_clock }
import ./account { signed_in }
import ./artworks
import ./helpers/gallery {
  Gallery, blue_harbor, gallery_in_sale, new_gallery, overdue_gallery, covered_gallery, terms_for,
}
import ./main { play }
import ./model/terms { Terms }
import ./offers
import ./payments
import ./people
import ./register
import ./statements

test "a sale falls through if the buyer defaults, and they're refunded" with scenarios {
  play(() => {
    gallery = gallery_in_sale()
    expect gallery.declare_default() fails e and e.message.starts_with("No call for payment")
    gallery.call()
    gallery.receive(:buyer, 50_000)
    gallery.reach_deadline(early: minute)
    expect gallery.declare_default() fails e and e.message.contains("before the call's deadline")
    gallery.reach_deadline()
    expect gallery.close(:fell_through) fails e and e.kind is :invalid
    gallery.declare_default()

    statement = gallery.ann.client.send(Server.statements.one(gallery.artwork_id, 1))
    expect statement.offer.stage == :decided(:fell_through)
    expect gallery.holdings() == ["Ann 40", "Bo 25", "Cy 20", "Di 15"]
    expect gallery.debts() == ["The Marlow Trust refund 50000.00"]

    now = Clock.now()
    terms = Terms { ..terms_for(9), voting_ends: now + day * 2, pledging_ends: now + day * 4 }
    gallery.director.send(Server.offers.enter(gallery.artwork_id, terms))
    gallery.pay_out(0)
    expect gallery.debts() == [] and gallery.offer().stage == :voting
  })
}

test "a default that races the last payment never hits a buyer who's paid up" with scenarios {
  play(() => {
    gallery = gallery_in_sale()
    gallery.call()
    gallery.reach_deadline()
    seen = gallery.seen_payments()
    paying = gallery.director.new_call(Server.payments.receive(seen, :buyer, 250_000))
    ending = gallery.director.new_call(Server.payments.declare_default(seen))
    (paid, ended) = simulate(only: [], () => tasks.all(() => paying.send(), () => ending.send()))
    is_open = gallery.director.send(Server.artworks.one(gallery.artwork_id)).offer is not none
    expect ended.contains("The payments have changed") == is_open
    expect paid.contains("That offer has been closed.") == not is_open
    if is_open {
      expect gallery.declare_default() fails e and e.message.contains("paid in full")
    }
  })
}

test "a keeper who pays late, but before a default, isn't put in one" with scenarios {
  play(() => {
    gallery = overdue_gallery()
    move_clock(day)
    gallery.receive(gallery.di.party(), 40_000)
    expect gallery.declare_default() fails e and e.message.contains("paid in full")
    gallery.close(:bought_out)
  })
}

test "another keeper covers a defaulter's shares, and their earlier receipts count" with scenarios {
  play(() => {
    gallery = overdue_gallery()
    gallery.declare_default()
    offer = gallery.offer()
    expect (offer.stage, offer.buyout.uncovered) == (:buyout, 20)
    expect day * 7 - minute < offer.buyout.ends - Clock.now() <= day * 7
    expect gallery.pledge(gallery.di, 1) fails e and e.message.starts_with("You defaulted")
    expect gallery.pass(gallery.di) fails e and e.message.starts_with("You defaulted")
    expect gallery.receive(gallery.di.party(), 1) fails e and e.message.contains("while a call")
    gallery.pledge(gallery.bo, 41)
    expect gallery.pledge(gallery.bo, 39) fails e and e.message.contains("40 shares at the default")
    gallery.pledge(gallery.bo, 40)

    gallery.pledge(gallery.bo, 60)
    expect gallery.close(:bought_out) fails e and e.message.contains("called for and paid")
    gallery.call()
    expect gallery.dues() == ["Bo 50000.00"]
    expect gallery.receive(gallery.di.party(), 1) fails e and e.message.contains("owe nothing")
    gallery.receive(gallery.bo.party(), 50_000)
    gallery.close(:bought_out)
    expect gallery.holdings() == ["Bo 85", "Di 15"]
    expect gallery.debts()
      == ["Ann proceeds 100000.00", "Cy proceeds 50000.00", "Di refund 10000.00"]
  })
}

test "a reopened buyout that falls short is a sale, and the keepers are refunded however that ends"
    with scenarios {
  play(() => {
    var gallery = overdue_gallery()
    gallery.declare_default()
    if each(true, false) { gallery.pass(gallery.bo) } else { move_clock(day * 7) }
    gallery.director = signed_in("director")  // A session lasts for 30 days.
    expect gallery.close(:sold) fails e and e.message.contains("called for and paid")
    gallery.call()
    expect gallery.dues() == ["The Marlow Trust 250000.00"]

    refunds: List<Text> = ["Bo refund 100000.00", "Di refund 10000.00"]
    if each(true, false) {
      gallery.receive(:buyer, 250_000)
      gallery.close(:sold)
      expect gallery.debts()[..4] == [
        "Ann proceeds 100000.00",
        "Bo proceeds 62500.00",
        "Cy proceeds 50000.00",
        "Di proceeds 37500.00",
      ]
      expect gallery.debts()[4..] == refunds
    } else {
      gallery.reach_deadline()
      gallery.declare_default()
      expect gallery.debts() == refunds
    }
  })
}

test "a buyout isn't reopened while an owner is disabled, and nobody is disabled once it is"
    with scenarios {
  play(() => {
    gallery = overdue_gallery()
    gallery.set_disabled(gallery.cy, true)
    expect gallery.declare_default() fails e
      and e.message.ends_with("First enable cy@example.com (Cy).")
    gallery.set_disabled(gallery.cy, false)
    gallery.declare_default()
    for owner in [gallery.bo, gallery.cy, gallery.di] {
      expect gallery.set_disabled(owner, true) fails e and e.message.contains("Blue Harbor")
    }

    move_clock(day * 7)
    gallery.set_disabled(gallery.bo, true)
  })
}

test "if every keeper defaults it's a sale at once, even with an owner disabled" with scenarios {
  play(() => {
    gallery = covered_gallery()
    gallery.call()
    gallery.receive(gallery.bo.party(), 99_999.99)
    gallery.reach_deadline()
    gallery.set_disabled(gallery.cy, true)
    gallery.declare_default()
    expect gallery.offer().stage == :decided(:sold)
  })
}

test "if a buyout is reopened as an owner is disabled, just one of those happens" with scenarios {
  play(() => {
    gallery = overdue_gallery()
    ending = gallery.director.new_call(Server.payments.declare_default(gallery.seen_payments()))
    disabling = gallery.director.new_call(Server.people.set_disabled(gallery.bo.id, true))
    _ = simulate(only: [], () => tasks.all(() => ending.send(), () => disabling.send()))
    is_disabled = gallery.director.send(Server.people.list()).any(it => it.is_disabled)
    expect (gallery.offer().stage == :buyout) != is_disabled
  })
}

test "a keeper is refunded the odd cent that fresh costs no longer charge them" with scenarios {
  play(() => {
    Gallery { director, ann, bo, cy, di, .. } = new_gallery()
    owners = [ann.with_shares(6), bo.with_shares(1), cy.with_shares(1), di.with_shares(1)]
    artwork_id = director.send(Server.register.add(blue_harbor, owners))
    gallery = Gallery { director, ann, bo, cy, di, artwork_id }
    director.send(Server.offers.enter(artwork_id, terms_for(150_000)))
    gallery.vote(ann, :sell)
    for keeper in [bo, cy, di] { gallery.vote(keeper, :keep) }
    for keeper in [bo, cy, di] { gallery.pledge(keeper, 2) }
    gallery.call()
    expect gallery.dues() == ["Bo 33333.34", "Cy 33333.33", "Di 33333.33"]
    gallery.receive(bo.party(), 33_333.34)
    gallery.receive(cy.party(), 33_333.33)
    gallery.reach_deadline()
    gallery.declare_default()

    gallery.pledge(cy, 4)
    gallery.call()
    expect gallery.dues() == ["Bo 0.00", "Cy 33333.34"]
    gallery.receive(cy.party(), 33_333.34)
    gallery.close(:bought_out)
    expect gallery.holdings() == ["Cy 5", "Bo 3", "Di 1"]
    expect gallery.debts() == ["Ann proceeds 100000.00", "Bo refund 0.01"]
  })
}
