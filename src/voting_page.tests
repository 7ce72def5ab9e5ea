// Entering an offer and voting on it, through the page.
import test_tabs { css }
import server/scenarios
import server/scenarios { day, move_clock, wait }
import ./helpers/gallery { blue_harbor, gallery_with_offer, new_gallery, terms_for }
import ./helpers/screens { rows, segments }
import ./main { play }
import ./offers
import ./people { id_of }
import ./register

test "the director enters an offer, after a deadline that has passed is refused"
    with scenarios, test_tabs {
  play(() => {
    gallery = new_gallery()
    expect not gallery.screen_of(gallery.ann.client).is_visible("Enter an offer")
    tab = gallery.screen_of(gallery.director)
    tab.click("Enter an offer")
    expect tab.texts(css("form small")) == ["Time zone: UTC", "Time zone: UTC"]
    tab.type("Buyer", "The Marlow Trust")
    tab.type("Price for the whole work", "100,000.10")
    tab.type("Currency", "EUR")
    tab.type("Voting ends", "2027-02-20T12:00")
    tab.click("Put it to the owners")
    expect tab.is_visible("Give the owners at least a day to vote.")

    tab.type("Voting ends", "2027-03-05T12:00")
    tab.click("Put it to the owners")
    expect tab.texts(css(".price > *")) == ["€100,000.10", "about €1,000 a share"]
    expect tab.texts(css(".steps span"))[..2]
      == ["Until Mar 5, 2027, 12:00 PM UTC", "Until Mar 15, 2027, 6:00 PM UTC"]
    expect rows(tab, ".stakes") == [
      "Ann | Not voted | 40 | €40,000.04",
      "Bo | Not voted | 25 | €25,000.03",
      "Cy | Not voted | 20 | €20,000.02",
      "Di | Not voted | 15 | €15,000.01",
    ]
    expect tab.count(css(".choice")) == 0
  })
}

test "an owner votes, changes their mind, and sees the others' votes arrive"
    with scenarios, test_tabs {
  play(() => {
    gallery = gallery_with_offer()
    tab = gallery.screen_of(gallery.bo.client)
    expect tab.texts(css(".steps [aria-current] > div")) == ["Vote ends in 1 week"]
    expect tab.texts(css(".choice b")) == ["$62,500", "$2,500"]
    tab.click(css(".choice.sell"))
    expect tab.is_visible("You've voted to sell your 25 shares")
    tab.set_network(:lost_reply(1))
    tab.click(css(".choice.keep"))
    gallery.vote(gallery.ann, :keep)
    gallery.vote(gallery.di, :sell)
    wait(10s)

    expect tab.is_visible("You've voted to keep your 25 shares")
    expect tab.is_visible("15 of 100 shares for selling so far. A sale needs 51.")
    expect tab.texts(css(".vote-bar .key > span")) == ["Sell 15", "Not voted 20", "Keep 65"]
    expect segments(tab, ".vote-bar") == ["sell 15 Di", "open 20 Cy", "keep 40 Ann", "keep 25 Bo"]
  })
}

test "the last to vote is warned that it's final" with scenarios, test_tabs {
  play(() => {
    gallery = gallery_with_offer()
    for owner in [gallery.ann, gallery.bo, gallery.cy] { gallery.vote(owner, :keep) }
    tab = gallery.screen_of(gallery.di.client)
    tab.click(css(".choice.sell"))
    expect gallery.offer().stage == :voting
    tab.click(css("dialog button", text: "Vote"))
    expect tab.is_visible("15 of 100 shares voted to sell. A sale needed 51.")
    expect tab.count(css(".choice")) == 0
  })
}

test "the ballot goes from an open screen when the time is up" with scenarios, test_tabs {
  play(() => {
    gallery = gallery_with_offer()
    tab = gallery.screen_of(gallery.di.client)
    move_clock(day * 8)
    wait(5s)
    expect tab.texts(css(".steps span")) == ["Ended", "Not needed", "Not needed", "To be recorded"]
    expect tab.count(css(".choice")) == 0
  })
}

test "a director who owns shares votes just those" with scenarios, test_tabs {
  play(() => {
    gallery = new_gallery()
    gallery.transfer(gallery.ann.id, id_of(gallery.director, "director"), 8)
    gallery.director.send(Server.offers.enter(gallery.artwork_id, terms_for(250_000)))
    tab = gallery.screen_of(gallery.director)
    tab.click(css(".choice.sell"))
    expect tab.is_visible("8 of 100 shares for selling so far. A sale needs 51.")
    expect tab.is_visible("Withdraw the offer")
  })
}

test "the ballot gives the price of a share that's worth about a cent" with scenarios, test_tabs {
  play(() => {
    gallery = new_gallery()
    owners = [gallery.ann.with_shares(600_000), gallery.bo.with_shares(400_000)]
    id = gallery.director.send(Server.register.add(blue_harbor, owners))
    gallery.director.send(Server.offers.enter(id, terms_for(14_900)))
    tab = gallery.bo.client.open_tab("/artworks/{id}")
    expect tab.texts(css(".choice b")) == ["$5,960", "$0.0149"]
  })
}
