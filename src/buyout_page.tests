// The buyout, through the page. Ann and Cy are selling 60 shares at $2,500 each.
import test_tabs { BrowserTab, css }
import server/scenarios
import server/scenarios { kill, start, wait }
import ./account { signed_in }
import ./helpers/gallery { Gallery, blue_harbor, collector, gallery_in_buyout, terms_for }
import ./helpers/screens { rows, segments }
import ./main { play }
import ./offers
import ./register

fn pledge_by_form(tab: BrowserTab, count: Str) {
  tab.type("Shares to take over, in all", count)
  tab.click("Pledge")
  tab.click("Confirm pledge")
}

test "a keeper pledges, and everyone sees the cost and what's still uncovered"
    with scenarios, test_tabs {
  play(() => {
    gallery = gallery_in_buyout()
    gallery.pledge(gallery.di, 10)
    tab = gallery.screen_of(gallery.bo.client)
    expect tab.is_visible("All I can: 50")
    tab.click("My proportion: 38")
    expect tab.texts(css("output"))
      == ["That costs $95,000, and you'd own 63 shares. It leaves 12 uncovered."]
    tab.click("Pledge")
    expect tab.is_visible("Pledge $95,000 for 38 shares?")
    tab.click("Confirm pledge")
    expect tab.is_visible("You've pledged $95,000 for 38 shares")
      and tab.is_visible("All I can: 50")

    seller = gallery.screen_of(gallery.cy.client)
    expect seller.is_visible("You'll get $50,000 for your 20 shares")
    expect seller.count(css(".move button")) == 0
    expect seller.texts(css(".headline")) == [
      "12 of 60 shares on sale still uncovered. Stopping the sale takes $30,000 more.",
      "60 of 100 shares voted to sell. A sale needed 51.",
    ]
    expect seller.texts(css(".cover-bar .key > span")) == ["Pledged 48", "Uncovered 12"]
    expect segments(seller, ".cover-bar") == ["keep 38 Bo", "keep 10 Di", "open 12 Uncovered"]
    expect rows(seller, ".stakes") == [
      "Ann | Sell | 40 | – | $100,000.00 | Gets $100,000.00",
      "Bo | Keep | 25 | 38 | $62,500.00 | Pays $95,000.00",
      "Cy (you) | Sell | 20 | – | $50,000.00 | Gets $50,000.00",
      "Di | Keep | 15 | 10 | $37,500.00 | Pays $25,000.00",
    ]

    tab.click("Take back my pledge")
    expect gallery.offer().buyout.uncovered == 50
  })
}

test "a keeper whose screen is behind is told how many shares are left" with scenarios, test_tabs {
  play(() => {
    gallery = gallery_in_buyout()
    tab = gallery.screen_of(gallery.bo.client)
    tab.type("Shares to take over, in all", "40")
    tab.click("Pledge")
    gallery.pledge(gallery.di, 45)
    tab.click("Confirm pledge")
    expect tab.has_text(css(".move"), "Only 15 shares can still be yours.")

    tab.set_network(:lost_reply(1))
    pledge_by_form(tab, "15")
    wait(10s)
    expect tab.is_visible("The keepers covered 60 shares, for $150,000.")
    expect gallery.offer().lines.map(it => it.pledged) == [0, 15, 0, 45]
  })
}

test "a keeper passes and rejoins, and the sale goes ahead once both have passed"
    with scenarios, test_tabs {
  play(() => {
    gallery = gallery_in_buyout()
    tab = gallery.screen_of(gallery.di.client)
    tab.click("Pledge")
    expect tab.is_visible("Enter a whole number of shares.")
    tab.type("Shares to take over, in all", "61")
    tab.click("Pledge")
    expect tab.is_visible("That's more than are left.")
    expect tab.texts(css("output")) == ["You can pledge for up to 60 shares."]
    pledge_by_form(tab, "5")
    tab.click("Pass")
    tab.click("Yes, pass")
    expect rows(tab, ".stakes")[3].contains("| 5, passed |")
    tab.click("Rejoin the buyout")

    gallery.pass(gallery.bo)
    expect gallery.offer().stage == :buyout
    wait(5s)
    tab.click("Pass")
    tab.click("Yes, pass")
    expect tab.is_visible("55 of 60 shares on sale went uncovered.")
  })
}

test "a keeper is told if the last share went while they were confirming"
    with scenarios, test_tabs {
  play(() => {
    gallery = gallery_in_buyout()
    tab = gallery.screen_of(gallery.bo.client)
    tab.click("All I can: 60")
    tab.click("Pledge")
    gallery.pledge(gallery.di, 60)
    if each(true, false) {
      tab.click("Confirm pledge")
      expect tab.screen().contains("Every share has now been covered, so the pledges are final.")
    } else {
      wait(5s)  // The screen catches up, and takes the question away.
      expect not tab.is_visible("Confirm pledge")
    }

    expect tab.is_visible("The keepers covered 60 shares, for $150,000.")
  })
}

// Six owners have a share each, and the first four are selling. Those get $16,666.67 each, which is
// rounded up. Bo and Di are the keepers.
fn uneven_buyout() -> Gallery {
  director = signed_in("director")
  owners = ["Ann", "Cy", "Eve", "Flo", "Bo", "Di"].map(name => collector(name))
  artwork_id = director.send(Server.register.add(blue_harbor, owners.map(it => it.with_shares(1))))
  director.send(Server.offers.enter(artwork_id, terms_for(100_000)))
  gallery = Gallery {
    director,
    ann: owners[0],
    cy: owners[1],
    bo: owners[4],
    di: owners[5],
    artwork_id,
  }

  for i, owner in owners {
    gallery.vote(owner, if i < 4 { :sell } else { :keep })
  }

  gallery
}

test "a keeper is charged what they confirmed, when the price doesn't divide evenly"
    with scenarios, test_tabs {
  play(() => {
    gallery = uneven_buyout()
    tab = gallery.screen_of(gallery.bo.client)
    tab.type("Shares to take over, in all", "3")
    expect tab.texts(css("output"))
      == ["That costs $50,000.01, and you'd own 4 shares. It leaves 1 uncovered."]
    tab.click("Pledge")
    expect tab.is_visible("Pledge $50,000.01 for 3 shares?")
    tab.click("Confirm pledge")
    expect tab.is_visible("You've pledged $50,000.01 for 3 shares")

    gallery.pledge(gallery.di, 1)
    gallery.complete(:bought_out)
    kill()  // The odd cents go by the order of the owners, which has to outlast a restart.
    start([])
    tab.visit("/artworks/{gallery.artwork_id}/offers/1")
    expect tab.texts(css(".effect")) == ["You pay $50,000.01 for 3 shares, which brings you to 4."]
  })
}

test "a cost that the other pledges can move by a cent is confirmed at its highest"
    with scenarios, test_tabs {
  play(() => {
    // The sellers are owed $60.01 for 60 shares, so one cent goes to the largest part of those.
    gallery = gallery_in_buyout(price: 100.01)
    tab = gallery.screen_of(gallery.bo.client)
    tab.type("Shares to take over, in all", "25")
    expect tab.texts(css("output"))
      == ["That costs up to $25.01, and you'd own 50 shares. It leaves 35 uncovered."]
    tab.click("Pledge")
    expect tab.is_visible("Pledge up to $25.01 for 25 shares?")
    tab.click("Confirm pledge")
    expect tab.is_visible("You've pledged $25 for 25 shares")

    gallery.pledge(gallery.di, 20)
    wait(5s)
    expect tab.is_visible("You've pledged $25.01 for 25 shares")
  })
}
