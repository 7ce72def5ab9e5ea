// Shares that change hands outside an offer.
import test_tabs { css }
import server/scenarios
import ./helpers/gallery { collector, gallery_with_offer, new_gallery }
import ./helpers/screens { rows }
import ./main { play }
import ./people { id_of }
import ./register

test "the director records a transfer, and who may see the artwork follows it"
    with scenarios, test_tabs {
  play(() => {
    (gallery, eve) = (new_gallery(), collector("Eve"))
    expect not gallery.screen_of(gallery.di.client).is_visible("Transfer shares")
    tab = gallery.screen_of(gallery.director)
    tab.click("Transfer shares")
    tab.type("From", "di@example.com (Di), with 15 shares")
    tab.type(css(".person-picker input"), "eve@example.com")
    tab.press("enter")
    tab.type("Number of shares", "16")
    tab.click("Record the transfer")
    expect tab.is_visible("They have only 15 shares.")
    tab.type("Number of shares", "15")
    tab.click("Record the transfer")

    expect rows(tab, ".owners")[3] == "Eve | 15% | 15"
    expect tab.texts(css(".timeline div"))[0] == "15 shares passed from Di to Eve"
    expect gallery.screen_of(eve.client).is_visible("Blue Harbor")
    expect gallery.screen_of(gallery.di.client).is_visible("That artwork isn't in your collection.")
  })
}

test "a transfer isn't recorded twice from one view of the shares" with scenarios {
  play(() => {
    gallery = new_gallery()
    (id, seen) = (gallery.artwork_id, gallery.seen_owners())
    giving = Server.register.transfer(id, seen, gallery.ann.id, gallery.bo.id, 5)
    expect gallery.ann.client.send(giving) fails e and e.kind is :forbidden
    gallery.director.send(giving)
    expect gallery.director.send(giving) fails e and e.message.contains("changed since you saw")
    expect gallery.holdings() == ["Ann 35", "Bo 30", "Cy 20", "Di 15"]
  })
}

test "shares stay put during an offer, after a sale, and if the people are wrong" with scenarios {
  play(() => {
    gallery = gallery_with_offer()
    (ann, bo) = (gallery.ann.id, gallery.bo.id)
    expect gallery.transfer(ann, bo, 1) fails e and e.message.contains("while an offer is open")
    if each(true, false) {
      for owner in [gallery.ann, gallery.bo, gallery.cy, gallery.di] { gallery.vote(owner, :sell) }
      gallery.complete(:sold)
      expect gallery.transfer(ann, bo, 1) fails e and e.message == "This artwork has been sold."
    } else {
      gallery.close(:withdrawn)
      expect gallery.transfer(ann, ann, 1) fails e and e.message == "Choose two different people."
      expect gallery.transfer(ann, "nobody", 1) fails e and e.message.contains("has an account")
      expect gallery.transfer("nobody", ann, 1) fails e and e.message == "They have only 0 shares."
    }
  })
}

test "an invitation isn't withdrawn from someone who holds shares" with scenarios {
  play(() => {
    gallery = new_gallery()
    gallery.director.send(Server.people.invite("Eve", "eve@example.com", :collector))
    eve_id = id_of(gallery.director, "eve")
    gallery.transfer(gallery.ann.id, eve_id, 5)
    expect gallery.director.send(Server.people.withdraw(eve_id)) fails e
      and e.message.starts_with("They own shares")
    gallery.transfer(eve_id, gallery.ann.id, 5)
    gallery.director.send(Server.people.withdraw(eve_id))
  })
}
