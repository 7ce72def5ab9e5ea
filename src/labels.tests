// An offer keeps the label that its artwork had when it was entered.
import test_tabs { BrowserTab, css }
import server/scenarios
import server/scenarios { TestClient, wait }
import ./helpers/gallery { Gallery, blue_harbor, gallery_with_offer, new_gallery, terms_for }
import ./main { play }
import ./model/artwork { Label }
import ./offers

const gray_harbor = Label { ..blue_harbor, title: "Gray Harbor" }
const refusal = "The label can't be edited until the offer's outcome has been recorded."

fn statement(gallery: Gallery, reader: TestClient, number: Int) -> BrowserTab {
  reader.open_tab("/artworks/{gallery.artwork_id}/offers/{number}")
}

test "a label is fixed during an offer, and a later correction is only in later offers"
    with scenarios, test_tabs {
  set_time_limit(2m)
  play(() => {
    gallery = gallery_with_offer()
    expect gallery.relabel(gray_harbor) fails e and e.message == refusal
    for seller in [gallery.ann, gallery.cy] { gallery.vote(seller, :sell) }
    for keeper in [gallery.bo, gallery.di] { gallery.vote(keeper, :keep) }
    expect gallery.relabel(gray_harbor) fails e and e.message == refusal
    gallery.pledge(gallery.bo, 60)
    expect gallery.relabel(gray_harbor) fails e and e.message == refusal
    gallery.complete(:bought_out)
    gallery.relabel(gray_harbor)

    for reader in [gallery.ann.client, gallery.bo.client, gallery.director] {
      expect statement(gallery, reader, 1).texts(css("h1")) == ["Blue Harbor"]
    }

    expect gallery.ann.client.open_tab("/").texts(css(".exits a")) == ["Blue Harbor"]
    expect gallery.screen_of(gallery.bo.client).texts(css("h1")) == ["Gray Harbor"]
    gallery.director.send(Server.offers.enter(gallery.artwork_id, terms_for(250_000)))
    gallery.close(:withdrawn)
    expect statement(gallery, gallery.bo.client, 2).texts(css("h1")) == ["Gray Harbor"]
  })
}

test "a sale's statement has the whole label, as it was before a correction"
    with scenarios, test_tabs {
  play(() => {
    gallery = new_gallery()
    gallery.relabel(Label { ..blue_harbor, medium: "Oil on canvas" })
    gallery.director.send(Server.offers.enter(gallery.artwork_id, terms_for(250_000)))
    for owner in [gallery.ann, gallery.bo, gallery.cy, gallery.di] { gallery.vote(owner, :sell) }
    gallery.complete(:sold)
    gallery.relabel(Label {
      title: "Harbor",
      artist: "Circle of Ines Varga",
      year: "1970",
      medium: "Print",
    })

    expect statement(gallery, gallery.ann.client, 1).texts(css(".wall-label > *"))[1..]
      == ["Blue Harbor", "Ines Varga, 1962", "Oil on canvas"]
    expect gallery.screen_of(gallery.ann.client).texts(css(".wall-label > *"))[..3]
      == ["Harbor", "Circle of Ines Varga, 1970", "Print"]
  })
}

test "the director is told why a label can't be edited, even in a form that was already open"
    with scenarios, test_tabs {
  play(() => {
    gallery = new_gallery()
    tab = gallery.screen_of(gallery.director)
    tab.click("Edit label")
    tab.type("Title", "Gray Harbor")
    gallery.director.send(Server.offers.enter(gallery.artwork_id, terms_for(250_000)))
    wait(10s)
    tab.click("Save")
    expect tab.has_text(css("dialog"), refusal)
    tab.click("Cancel")
    expect tab.is_visible(refusal) and not tab.is_visible("Edit label")

    gallery.close(:withdrawn)
    wait(10s)
    expect tab.is_visible("Edit label") and not tab.is_visible(refusal)
  })
}
