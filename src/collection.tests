import test_tabs { css }
import server/scenarios
import ./gallery { collector, new_gallery }
import ./main { play }
import ./register

test "each person's collection has just the artworks that they may see" with scenarios, test_tabs {
  play(() => {
    gallery = new_gallery()
    eve = collector("Eve")
    expect eve.client.open_tab("/").has_text(css(".empty"), "You have no shares yet.")

    label = Label { title: "Two Pears", artist: "Tomas Reyl" }
    owners = [gallery.bo.with_shares(1_500), eve.with_shares(500)]
    _ = gallery.director.send(Server.register.add(label, owners))
    expect eve.client.open_tab("/").texts(css(".wall h3")) == ["Two Pears"]
    expect gallery.bo.client.open_tab("/").texts(css(".holding"))
      == ["You own 1,500 of 2,000 shares", "You own 25 of 100 shares"]
    expect gallery.director.open_tab("/").texts(css(".holding"))
      == ["2 owners, 2,000 shares", "4 owners, 100 shares"]
  })
}
