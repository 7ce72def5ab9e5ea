import test_tabs { css }
import server/scenarios
import server/scenarios { TestClient }
import ./helpers/gallery {
  blue_harbor, collector, covered_gallery, overdue_gallery, gallery_in_buyout, gallery_with_offer,
  new_gallery,
}
import ./main { play }
import ./register

test "each person's collection has just the artworks that they may see" with scenarios, test_tabs {
  play(() => {
    gallery = new_gallery()
    eve = collector("Eve")
    expect eve.client.open_tab("/").has_text(css(".empty"), "You have no shares just now.")

    label = Label { title: "Two Pears", artist: "Tomas Reyl" }
    owners = [gallery.bo.with_shares(1_500), eve.with_shares(500)]
    _ = gallery.director.send(Server.register.add(label, owners))
    expect eve.client.open_tab("/").texts(css(".wall h3")) == ["Two Pears"]
    expect gallery.bo.client.open_tab("/").texts(css(".holding"))
      == ["You own 1,500 of 2,000 shares", "You own 25 of 100 shares"]
    expect gallery.director.open_tab("/").texts(css(".holding"))
      == ["2 owners, 2,000 shares", "4 owners, 100 shares"]
  })
}

fn tasks_of(client: TestClient) -> List<Text> { client.open_tab("/").texts(css(".tasks small")) }

test "a vote waits for just those who haven't cast theirs" with scenarios, test_tabs {
  play(() => {
    gallery = gallery_with_offer()
    gallery.vote(gallery.ann, :sell)
    expect tasks_of(gallery.bo.client)
      == ["The Marlow Trust offers $250,000. Vote by Mar 8, 2027, 12:00 PM UTC."]
    expect tasks_of(gallery.ann.client) == [] and tasks_of(gallery.director) == []
    expect gallery.director.open_tab("/").texts(css(".wall .badge")) == ["Voting on $250,000"]
  })
}

test "a buyout waits for the keepers and then the director, and a seller keeps a record of it"
    with scenarios, test_tabs {
  play(() => {
    gallery = gallery_in_buyout()
    gallery.pledge(gallery.di, 7)
    gallery.pass(gallery.di)
    expect tasks_of(gallery.bo.client)
      == ["53 shares still uncovered. Pledge by Mar 15, 2027, 12:00 PM UTC."]
    expect tasks_of(gallery.di.client) == [] and tasks_of(gallery.cy.client) == []
    expect gallery.director.open_tab("/").texts(css(".wall .badge")) == ["Buyout: 53 uncovered"]

    gallery.pledge(gallery.bo, 53)
    expect tasks_of(gallery.bo.client) == []
    gallery.collect()
    expect tasks_of(gallery.director)
      == ["The owners have decided on the offer of $250,000 from The Marlow Trust."]

    gallery.close(:bought_out)
    seller = gallery.cy.client.open_tab("/")
    expect seller.count(css(".wall li")) == 0
    expect seller.texts(css(".exits :is(a, small, b)"))
      == ["Blue Harbor", "20 shares, Mar 1, 2027", "$50,000"]
    expect gallery.bo.client.send(Server.collection.exits()) == []
  })
}

fn balances_of(client: TestClient) -> List<Text> {
  client.open_tab("/").texts(css(".balances :is(i, small, b)"))
}

test "the director is shown a call to make, one that's overdue, and the payouts left"
    with scenarios, test_tabs {
  play(() => {
    gallery = covered_gallery()
    expect tasks_of(gallery.director) == [
      "The offer of $250,000 from The Marlow Trust is decided, and payment has to be called for.",
    ]
    expect gallery.director.open_tab("/").texts(css(".wall .badge")) == ["Buyout, to be paid for"]
    gallery.call()
    expect tasks_of(gallery.director) == []
    gallery.reach_deadline()
    expect tasks_of(gallery.director) is [only]
      and only.starts_with("Payment is overdue since Mar 15, 2027, 1:00 PM UTC")

    gallery.receive(gallery.bo.party(), 100_000)
    gallery.receive(gallery.di.party(), 50_000)
    gallery.close(:bought_out)
    expect tasks_of(gallery.director) == ["2 payouts left, for $150,000 in all."]
    expect tasks_of(gallery.bo.client) == [] and balances_of(gallery.director) == []
    gallery.pay_out(0)
    expect tasks_of(gallery.director) == ["1 payout left, for $50,000 in all."]
    gallery.pay_out(1)
    expect tasks_of(gallery.director) == []
  })
}

test "a keeper is shown what they owe, and a former owner what they're owed until it's paid"
    with scenarios, test_tabs {
  play(() => {
    gallery = covered_gallery()
    expect balances_of(gallery.di.client) == []
    gallery.call()
    gallery.receive(gallery.bo.party(), 100_000)
    gallery.receive(gallery.di.party(), 10_000)
    expect balances_of(gallery.di.client) is ["Blue Harbor", detail, "You owe $40,000"]
      and detail.starts_with("For your pledge, due by Mar 15, 2027, 1:00 PM UTC")
    expect balances_of(gallery.bo.client) == [] and balances_of(gallery.ann.client) == []

    gallery.receive(gallery.di.party(), 40_000)
    gallery.close(:bought_out)
    gallery.relabel(Label { ..blue_harbor, title: "Gray Harbor" })
    expect balances_of(gallery.ann.client)
      == ["Blue Harbor", "Your proceeds", "You're owed $100,000"]
    gallery.pay_out(0)
    expect balances_of(gallery.ann.client) == [] and balances_of(gallery.cy.client).size == 3
  })
}

test "a refund is shown apart from the proceeds" with scenarios, test_tabs {
  play(() => {
    gallery = overdue_gallery()
    gallery.declare_default()
    gallery.pass(gallery.bo)
    gallery.complete(:sold)
    expect gallery.di.client.open_tab("/").texts(css(".balances :is(small, b)"))
      == ["Your proceeds", "You're owed $37,500", "Your refund", "You're owed $10,000"]
  })
}
