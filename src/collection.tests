import test_tabs { css }
import server/scenarios
import server/scenarios { TestClient }
import ./gallery { collector, gallery_in_buyout, gallery_with_offer, new_gallery }
import ./main { play }
import ./register

test "each person's collection has just the artworks that they may see" with scenarios, test_tabs {
  play(() => {
    gallery = new_gallery()
    eve = collector("Eve")
    expect eve.client.open_tab("/").has_text(css(".empty"), "You have no shares just now.")

    label = Label { title: "Two Pears", artist: "Tomas Reyl" }
    owners = [gallery.bo.with_shares(1_500), eve.with_shares(500)]
    _ = gallery.director.send(Server.register.add(label, owners))
    expect eve.client.open_tab("/").texts(css(".wall h3")) == ["Two Pears"]
    expect gallery.bo.client.open_tab("/").texts(css(".holding"))
      == ["You own 1,500 of 2,000 shares", "You own 25 of 100 shares"]
    expect gallery.director.open_tab("/").texts(css(".holding"))
      == ["2 owners, 2,000 shares", "4 owners, 100 shares"]
  })
}

fn tasks_of(client: TestClient) -> List<Text> { client.open_tab("/").texts(css(".tasks small")) }

test "a vote waits for just those who haven't cast theirs" with scenarios, test_tabs {
  play(() => {
    gallery = gallery_with_offer()
    gallery.vote(gallery.ann, :sell)
    expect tasks_of(gallery.bo.client)
      == ["The Marlow Trust offers $250,000. Vote by Mar 8, 2027, 12:00:00 PM UTC."]
    expect tasks_of(gallery.ann.client) == [] and tasks_of(gallery.director) == []
    expect gallery.director.open_tab("/").texts(css(".wall .badge")) == ["Voting on $250,000"]
  })
}

test "a buyout waits for the keepers and then the director, and a seller keeps a record of it"
    with scenarios, test_tabs {
  play(() => {
    gallery = gallery_in_buyout()
    gallery.pledge(gallery.di, 7)
    gallery.pass(gallery.di)
    expect tasks_of(gallery.bo.client)
      == ["53 shares still uncovered. Pledge by Mar 15, 2027, 12:00:00 PM UTC."]
    expect tasks_of(gallery.di.client) == [] and tasks_of(gallery.cy.client) == []
    expect gallery.director.open_tab("/").texts(css(".wall .badge")) == ["Buyout: 53 uncovered"]

    gallery.pledge(gallery.bo, 53)
    expect tasks_of(gallery.bo.client) == []
    expect tasks_of(gallery.director)
      == ["The owners have decided on the offer of $250,000 from The Marlow Trust."]

    gallery.complete(:bought_out)
    seller = gallery.cy.client.open_tab("/")
    expect seller.count(css(".wall li")) == 0
    expect seller.texts(css(".exits :is(a, small, b)"))
      == ["Blue Harbor", "20 shares, Mar 1, 2027", "$50,000"]
    expect gallery.bo.client.send(Server.collection.exits()) == []
  })
}
