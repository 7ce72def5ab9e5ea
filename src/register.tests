import test_tabs { BrowserTab, css }
import server/scenarios { kill, start }
import ./collection
import ./helpers/gallery { blue_harbor, collector, gallery_with_offer, new_gallery }
import ./helpers/screens { rows }
import ./main { play }

test "an artwork is added once, even if it's sent again after the server is killed" with scenarios {
  play(() => {
    gallery = new_gallery()
    adding =
      Server.register.add(blue_harbor, [gallery.ann.with_shares(1), gallery.bo.with_shares(2)])
    same_call = gallery.director.with_header("idempotency-key", "k1")
    id = same_call.send(adding)
    kill()
    start([])
    expect same_call.send(adding) == id
    expect gallery.director.send(Server.collection.cards()).map(it => it.total_shares) == [3, 100]
  })
}

test "an artwork needs two different owners who have accounts, and not too many shares"
    with scenarios {
  play(() => {
    gallery = new_gallery()
    (ann, bo) = (gallery.ann.with_shares(1), gallery.bo.with_shares(1_000_000))
    mistakes: List<(List<Allotment>, Text)> = [
      ([ann], "List from 2 to 50 owners."),
      (List.filled(51, ann), "List from 2 to 50 owners."),
      ([ann, ann], "They're already listed."),
      ([ann, Allotment { owner_id: "nobody", shares: 1 }], "Choose someone who has an account."),
      ([ann, bo], "An artwork can have up to 1,000,000 shares in all."),
    ]

    for (owners, message) in mistakes {
      expect gallery.director.send(Server.register.add(blue_harbor, owners)) fails e
        and e.message == message
    }
  })
}

test "a collector can't add an artwork" with scenarios {
  play(() => {
    (ann, bo) = (collector("Ann"), collector("Bo"))
    adding = Server.register.add(blue_harbor, [ann.with_shares(9), bo.with_shares(1)])
    expect ann.client.send(adding) fails e and e.kind is :forbidden
  })
}

test "only a director edits or removes an artwork, and not one that has had an offer"
    with scenarios {
  play(() => {
    gallery = gallery_with_offer()
    relabeling = Server.register.relabel(gallery.artwork_id, Edit.of(blue_harbor, Label {
      ..blue_harbor,
      year: "1963",
    }))

    removing = Server.register.remove(gallery.artwork_id, gallery.seen_owners())
    is_closed = each(true, false)
    if is_closed { gallery.close(:withdrawn) }
    expect gallery.ann.client.send(relabeling) fails e and e.kind is :forbidden
    if is_closed { expect gallery.director.send(relabeling).year == "1963" }

    expect gallery.ann.client.send(removing) fails e and e.kind is :forbidden
    expect gallery.director.send(removing) fails e and e.message.contains("has had an offer")
  })
}

// ## Through the page

test "the director adds an artwork, and is told of an owner who's listed twice"
    with scenarios, test_tabs {
  set_time_limit(2m)
  play(() => {
    tab = new_gallery().director.open_tab("/")
    tab.click("Add an artwork")
    tab.type("Title", "Two Pears")
    tab.type("Artist", "Tomas Reyl")
    tab.type("Year", "c. 1910")
    tab.click("Add an owner")
    tab.click("Add an owner")
    for i, (name, shares) in [("Bo", "500"), ("Cy", "7"), ("Ann", "1,500"), ("Bo", "400")] {
      tab.type("Owner {i + 1}", name)
      tab.press("down")
      tab.press("enter")
      tab.type("Shares of owner {i + 1}", shares)
    }

    tab.click("Remove owner 2")
    expect tab.texts(css("output")) == ["2,400 shares in all"]
    expect tab.texts(css(".owner-row .number")) == ["20.83%", "62.5%", "16.67%"]
    tab.click("Add artwork")
    expect tab.is_visible("They're already listed.")

    tab.type("Owner 3", "di@example.com")
    tab.press("enter")
    tab.click("Add artwork")
    expect tab.texts(css(".wall-label p")) == ["Tomas Reyl, c. 1910", "2,400 shares, 3 owners"]
    expect rows(tab, ".owners") == ["Ann | 62.5% | 1,500", "Bo | 20.83% | 500", "Di | 16.67% | 400"]
  })
}

fn fill_in_two_pears(tab: BrowserTab) {
  tab.type("Title", "Two Pears")
  tab.type("Artist", "Tomas Reyl")
  tab.click("Add an owner")
  for i, (name, shares) in [("bo", "500"), ("cy", "7"), ("ann", "1,493")] {
    tab.type("Owner {i + 1}", "{name}@example.com")
    tab.press("enter")
    tab.type("Shares of owner {i + 1}", shares)
  }
}

test "a new artwork's owners are still there after the director has left to invite another"
    with scenarios, test_tabs {
  set_time_limit(2m)
  play(() => {
    tab = new_gallery().director.open_tab("/new-artwork")
    fill_in_two_pears(tab)
    match each("back", "link", "reload") {
      "back" => {
        tab.click("People")
        tab.back()
      }
      "link" => for link in ["People", "Collection", "Add an artwork"] { tab.click(link) }
      else => tab.reload()
    }

    expect tab.texts(css("output")) == ["2,000 shares in all"]
    expect tab.value("Owner 3") == "ann@example.com (Ann)"
    tab.click("Add artwork")
    expect tab.texts(css("h1")) == ["Two Pears"]
    expect rows(tab, ".owners") == ["Ann | 74.65% | 1,493", "Bo | 25% | 500", "Cy | 0.35% | 7"]
  })
}

test "a new artwork's form starts empty after it's been added or canceled"
    with scenarios, test_tabs {
  set_time_limit(2m)
  play(() => {
    tab = new_gallery().director.open_tab("/new-artwork")
    fill_in_two_pears(tab)
    tab.click(each("Add artwork", "Cancel"))
    tab.visit("/new-artwork")
    expect tab.value("Title") == "" and tab.count(css(".owner-row")) == 2
  })
}

test "the director corrects a label, and then removes the artwork" with scenarios, test_tabs {
  play(() => {
    gallery = new_gallery()
    expect not gallery.screen_of(gallery.ann.client).is_visible("Edit label")
    tab = gallery.screen_of(gallery.director)
    tab.click("Edit label")
    tab.type("Title", "Gray Harbor")
    tab.click("Save")
    expect tab.texts(css("h1")) == ["Gray Harbor"]

    tab.click("Edit label")
    tab.click("Remove this artwork")
    tab.click("Remove")
    expect tab.has_text(css(".empty"), "There are no artworks yet.")
  })
}
