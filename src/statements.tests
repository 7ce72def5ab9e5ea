// Recording an outcome, and the statement that it leaves.
import test_tabs { BrowserTab, css }
import server/scenarios
import server/scenarios { day, move_clock }
import ./artworks
import ./helpers/gallery {
  Collector, Gallery, overdue_gallery, gallery_in_buyout, gallery_with_offer, new_gallery,
  terms_for,
}
import ./helpers/screens { history, rows }
import ./main { play }
import ./offers

fn record(gallery: Gallery, command: Str) -> BrowserTab {
  tab = gallery.screen_of(gallery.director)
  tab.click(command)
  tab.click("Confirm")
  tab
}

fn effect_on(gallery: Gallery, owner: Collector) -> List<Text> {
  owner.client.open_tab("/artworks/{gallery.artwork_id}/offers/1").texts(css(".effect"))
}

test "recording a buyout moves the shares, and tells each owner their part"
    with scenarios, test_tabs {
  play(() => {
    gallery = gallery_in_buyout()
    expect gallery.screen_of(gallery.director).count(css(".offer button:not(th *)")) == 0
    gallery.pledge(gallery.bo, 48)
    gallery.pledge(gallery.di, 12)
    gallery.collect()
    expect not gallery.screen_of(gallery.bo.client).is_visible("Record the buyout")

    tab = record(gallery, "Record the buyout")
    expect tab.is_visible("The keepers have stopped the sale")
    expect rows(tab, ".stakes") == [
      "Ann | Sell | 40 | – | 0 | Gets $100,000.00",
      "Bo | Keep | 25 | 48 | 73 | Pays $120,000.00",
      "Cy | Sell | 20 | – | 0 | Gets $50,000.00",
      "Di | Keep | 15 | 12 | 27 | Pays $30,000.00",
    ]
    expect effect_on(gallery, gallery.ann) == ["You get $100,000 for your 40 shares."]
    expect effect_on(gallery, gallery.di)
      == ["You pay $30,000 for 12 shares, which brings you to 27."]

    tab.click("See the artwork")
    expect rows(tab, ".owners") == ["Bo | 73% | 73", "Di | 27% | 27"]
    expect (tab.attribute(css(".owners tr:has(+ tr .track) .track span"), "style")
      else "").contains("width: 73%")
    expect tab.texts(css(".timeline li > :not(time)"))
      == ["$250,000 from The Marlow Trust", "Bought out", "Added to the collection"]
  })
}

test "each owner is shown their own figures, when the table isn't in the order of the register"
    with scenarios, test_tabs {
  play(() => {
    gallery = new_gallery()
    gallery.transfer(gallery.ann.id, gallery.di.id, 33)
    gallery.director.send(Server.offers.enter(gallery.artwork_id, terms_for(1_000.37)))
    for owner in [gallery.cy, gallery.di] { gallery.vote(owner, :sell) }
    for owner in [gallery.ann, gallery.bo] { gallery.vote(owner, :keep) }
    gallery.pledge(gallery.ann, 57)
    gallery.pledge(gallery.bo, 11)
    gallery.collect()

    expect rows(record(gallery, "Record the buyout"), ".stakes") == [
      "Di | Sell | 48 | – | 0 | Gets $480.18",
      "Bo | Keep | 25 | 11 | 36 | Pays $110.04",
      "Cy | Sell | 20 | – | 0 | Gets $200.07",
      "Ann | Keep | 7 | 57 | 64 | Pays $570.21",
    ]
    expect effect_on(gallery, gallery.ann)
      == ["You pay $570.21 for 57 shares, which brings you to 64."]
    expect effect_on(gallery, gallery.cy) == ["You get $200.07 for your 20 shares."]
    expect gallery.cy.client.open_tab("/").texts(css(".exits b")) == ["$200.07"]
  })
}

test "a buyout that falls short ends in a sale of everyone's shares" with scenarios, test_tabs {
  play(() => {
    gallery = gallery_in_buyout()
    gallery.pledge(gallery.bo, 59)
    move_clock(day * 15)
    gallery.collect()
    tab = record(gallery, "Record the sale")
    expect tab.is_visible("Statement of offer 1, closed on Mar 16, 2027")
    expect tab.is_visible("The artwork goes to The Marlow Trust")
    expect rows(tab, ".stakes")[1] == "Bo | Keep | 25 | $62,500.00"
    expect effect_on(gallery, gallery.bo)
      == ["You get $62,500 for your 25 shares. Your pledge lapses, and you pay nothing."]
    tab.click("See the artwork")
    expect tab.is_visible("Owners at the sale") and not tab.is_visible("Enter an offer")
  })
}

test "an offer that's declined or withdrawn leaves the way open for another"
    with scenarios, test_tabs {
  play(() => {
    gallery = gallery_with_offer()
    gallery.vote(gallery.ann, :sell)
    is_late = each(true, false)
    if is_late { move_clock(day * 8) }
    tab = record(
      gallery,
      if is_late { "Record the offer as declined" } else { "Withdraw the offer" },
    )
    expect effect_on(gallery, gallery.ann) == ["You keep your 40 shares, and pay nothing."]
    tab.click("See the artwork")
    expect tab.is_visible(if is_late { "Declined" } else { "Withdrawn" })
    expect tab.is_visible("Enter an offer")
  })
}

test "a seller keeps their statement, and doesn't get later ones" with scenarios {
  play(() => {
    gallery = gallery_in_buyout()
    (id, ann) = (gallery.artwork_id, gallery.ann.client)
    gallery.pledge(gallery.bo, 60)
    gallery.complete(:bought_out)
    gallery.director.send(Server.offers.enter(id, terms_for(900_000)))
    gallery.close(:withdrawn)

    expect ann.send(Server.artworks.one(id)) fails e and e.message.starts_with("You no longer have")
    expect not ann.send(Server.statements.one(id, 1)).may_see_artwork
    expect gallery.di.client.send(Server.statements.one(id, 2)).offer.terms.price == 900_000
    for number in [0, 2, 3] {
      expect ann.send(Server.statements.one(id, number)) fails e and e.kind is :not_found
    }
  })
}

test "a statement lists the payments and what's owed, and the director confirms each payout"
    with scenarios, test_tabs {
  set_time_limit(2m)
  play(() => {
    gallery = overdue_gallery()
    gallery.receive(gallery.di.party(), 7)
    gallery.void(2)
    gallery.declare_default()
    gallery.pledge(gallery.bo, 60)
    gallery.collect()
    office = record(gallery, "Record the buyout")
    expect office.texts(css(".stats dd")) == ["$160,000", "$0", "$160,000"]
    office.click("Mark cy@example.com (Cy)'s proceeds as paid")
    expect office.is_visible("Mark $50,000 as paid to cy@example.com (Cy)?")
      and gallery.debts().size == 3
    office.click("Confirm")
    expect not office.is_visible("Mark cy@example.com (Cy)'s proceeds as paid")

    tab = gallery.ann.client.open_tab("/artworks/{gallery.artwork_id}/offers/1")
    expect tab.texts(css(".stats dd")) == ["$160,000", "$50,000", "$110,000"]
    expect rows(tab, ".debts") == [
      "Ann (you) | Proceeds | $100,000.00 | Not yet",
      "Cy | Proceeds | $50,000.00 | Mar 15, 2027",
      "Di | Refund | $10,000.00 | Not yet",
    ]
    expect history(tab).map(it => Text(it.cut_text(", by ").0)) == [
      "Payment called for",
      "Received $100,000 from Bo",
      "Received $10,000 from Di",
      "Received $7 from Di",
      "Void since Mar 15, 2027",
      "Di defaulted",
      "Payment called for",
      "Received $50,000 from Bo",
    ]
    expect tab.count(css(".payments button:not(th *)")) == 0
    expect effect_on(gallery, gallery.di)
      == ["You keep your 15 shares, and pay nothing. You get back what you paid."]
  })
}

test "the statement of a sale that fell through has both defaults, and only the refunds"
    with scenarios, test_tabs {
  set_time_limit(2m)
  play(() => {
    gallery = overdue_gallery()
    gallery.declare_default()
    gallery.pass(gallery.bo)
    gallery.call(allowing: day * 8)
    gallery.reach_deadline()
    tab = record(gallery, "Declare a default")
    expect tab.is_visible("The sale fell through, since The Marlow Trust didn't pay in full")
    expect history(tab).filter(it => it.ends_with("defaulted"))
      == ["Di defaulted", "The Marlow Trust defaulted"]
    expect tab.texts(css(".payment-history time")).last() == "Mar 23, 2027"
    expect rows(tab, ".debts") == [
      "Bo bo@example.com | Refund | $100,000.00 | Mark as paid",
      "Di di@example.com | Refund | $10,000.00 | Mark as paid",
    ]
    tab.click("See the artwork")
    expect tab.is_visible("Fell through") and tab.is_visible("Enter an offer")
  })
}

test "a statement lists three calls, each with its receipts and its default, in order"
    with scenarios, test_tabs {
  set_time_limit(2m)
  play(() => {
    (gallery, allowing) = (gallery_with_offer(), day * 7 + 1h)
    for seller in [gallery.ann, gallery.di] { gallery.vote(seller, :sell) }
    for keeper in [gallery.bo, gallery.cy] { gallery.vote(keeper, :keep) }
    gallery.pledge(gallery.bo, 30)
    gallery.pledge(gallery.cy, 25)
    gallery.call(allowing: allowing)
    gallery.receive(gallery.bo.party(), 75_000)
    gallery.reach_deadline()
    gallery.declare_default()

    gallery.pledge(gallery.bo, 55)
    gallery.call(allowing: allowing)
    expect gallery.dues() == ["Bo 62500.00"]
    gallery.reach_deadline()
    gallery.declare_default()

    gallery.call(allowing: allowing)
    gallery.receive(:buyer, 1_000)
    gallery.reach_deadline()
    office = record(gallery, "Declare a default")
    expect history(office).map(it => Text(it.cut_text(", by ").0)) == [
      "Payment called for",
      "Received $75,000 from bo@example.com (Bo)",
      "Cy defaulted",
      "Payment called for",
      "Bo defaulted",
      "Payment called for",
      "Received $1,000 from The Marlow Trust",
      "The Marlow Trust defaulted",
    ]
    expect gallery.debts() == ["Bo refund 75000.00", "The Marlow Trust refund 1000.00"]
  })
}
