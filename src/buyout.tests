// The buyout, through the page. Ann and Cy are selling 60 shares at $2,500 each.
import test_tabs { BrowserTab, css }
import server/scenarios
import server/scenarios { wait }
import ./gallery { gallery_in_buyout, rows, segments }
import ./main { play }

fn pledge_by_form(tab: BrowserTab, count: Str) {
  tab.type("Shares to take over, in all", count)
  tab.click("Pledge")
  tab.click("Confirm pledge")
}

test "a keeper pledges, and everyone sees the cost and what's still uncovered"
    with scenarios, test_tabs {
  play(() => {
    gallery = gallery_in_buyout()
    gallery.pledge(gallery.di, 10)
    tab = gallery.screen_of(gallery.bo.client)
    expect tab.is_visible("All I can: 50")
    tab.click("My proportion: 38")
    expect tab.texts(css("output"))
      == ["That costs $95,000, and you'd own 63 shares. It leaves 12 uncovered."]
    tab.click("Pledge")
    expect tab.is_visible("Pledge $95,000 for 38 shares?")
    tab.click("Confirm pledge")
    expect tab.is_visible("You've pledged $95,000 for 38 shares")
      and tab.is_visible("All I can: 50")

    seller = gallery.screen_of(gallery.cy.client)
    expect seller.is_visible("You'll get $50,000 for your 20 shares")
    expect seller.count(css(".move button")) == 0
    expect seller.texts(css(".headline")) == [
      "12 of 60 shares on sale still uncovered. Stopping the sale takes $30,000 more.",
      "60 of 100 shares voted to sell. A sale needed 51.",
    ]
    expect seller.texts(css(".cover-bar .key > span")) == ["Pledged 48", "Uncovered 12"]
    expect segments(seller, ".cover-bar") == ["keep 38 Bo", "keep 10 Di", "open 12 Uncovered"]
    expect rows(seller, ".stakes") == [
      "Ann | Sell | 40 | – | $100,000.00 | Gets $100,000.00",
      "Bo | Keep | 25 | 38 | $62,500.00 | Pays $95,000.00",
      "Cy (you) | Sell | 20 | – | $50,000.00 | Gets $50,000.00",
      "Di | Keep | 15 | 10 | $37,500.00 | Pays $25,000.00",
    ]

    tab.click("Take back my pledge")
    expect gallery.offer().buyout.uncovered == 50
  })
}

test "a keeper whose screen is behind is told how many shares are left" with scenarios, test_tabs {
  play(() => {
    gallery = gallery_in_buyout()
    tab = gallery.screen_of(gallery.bo.client)
    tab.type("Shares to take over, in all", "40")
    tab.click("Pledge")
    gallery.pledge(gallery.di, 45)
    tab.click("Confirm pledge")
    expect tab.has_text(css(".move"), "Only 15 shares can still be yours.")

    tab.set_network(:lost_reply(1))
    pledge_by_form(tab, "15")
    wait(10s)
    expect tab.is_visible("The keepers covered 60 shares, for $150,000.")
    expect gallery.offer().lines.map(it => it.pledged) == [0, 15, 0, 45]
  })
}

test "a keeper passes and rejoins, and the sale goes ahead once both have passed"
    with scenarios, test_tabs {
  play(() => {
    gallery = gallery_in_buyout()
    tab = gallery.screen_of(gallery.di.client)
    tab.click("Pledge")
    expect tab.is_visible("Enter a whole number of shares.")
    tab.type("Shares to take over, in all", "61")
    tab.click("Pledge")
    expect tab.is_visible("That's more than are left.")
    expect tab.texts(css("output")) == ["You can pledge for up to 60 shares."]
    pledge_by_form(tab, "5")
    tab.click("Pass")
    tab.click("Yes, pass")
    expect rows(tab, ".stakes")[3].contains("| 5, passed |")
    tab.click("Rejoin the buyout")

    gallery.pass(gallery.bo)
    expect gallery.offer().stage == :buyout
    wait(5s)
    tab.click("Pass")
    tab.click("Yes, pass")
    expect tab.is_visible("55 of 60 shares on sale went uncovered.")
  })
}

test "a keeper is told if the last share went while they were confirming"
    with scenarios, test_tabs {
  play(() => {
    gallery = gallery_in_buyout()
    tab = gallery.screen_of(gallery.bo.client)
    tab.click("All I can: 60")
    tab.click("Pledge")
    gallery.pledge(gallery.di, 60)
    if each(true, false) {
      tab.click("Confirm pledge")
      expect tab.screen().contains("Every share has now been covered, so the pledges are final.")
    } else {
      wait(5s)  // The screen catches up, and takes the question away.
      expect not tab.is_visible("Confirm pledge")
    }

    expect tab.is_visible("The keepers covered 60 shares, for $150,000.")
  })
}
