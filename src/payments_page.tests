// Calls, receipts and defaults, through the page.
import test_tabs { BrowserTab, css, open_blank_tab }
import server/scenarios
import server/scenarios { kill, start, wait }
import ./helpers/gallery { covered_gallery, gallery_in_sale, gallery_with_offer, overdue_gallery }
import ./helpers/screens { history, rows }
import ./main { play }
import ./people { invited }

fn begin_receipt(tab: BrowserTab, payer: Str, amount: Str) {
  tab.click("Add a receipt from {payer}")
  tab.type("Amount received", amount)
}

fn add_receipt(tab: BrowserTab, payer: Str, amount: Str) {
  begin_receipt(tab, payer, amount)
  tab.click("Record the receipt")
}

fn current_step(tab: BrowserTab) -> List<Text> {
  tab.texts(css(".steps [aria-current] :is(b, span)"))
}

test "the director calls on the buyer, records their payments, and then the sale"
    with scenarios, test_tabs {
  set_time_limit(2m)
  play(() => {
    gallery = gallery_in_sale()
    expect not gallery.screen_of(gallery.ann.client).is_visible("Call for payment")
    tab = gallery.screen_of(gallery.director)
    expect current_step(tab) == ["Payment", "To be called for"]
    tab.click("Call for payment")
    tab.type("Payment is due by", "2027-03-07T18:00")
    tab.click("Make the call")
    expect tab.is_visible("Choose a deadline from 7 to 90 days away.")
    tab.type("Payment is due by", "2027-03-15T18:00")
    tab.click("Make the call")
    expect current_step(tab) == ["Payment", "Until Mar 15, 2027, 6:00 PM UTC"]

    tab.set_network(:lost_reply(1))
    add_receipt(tab, "The Marlow Trust", "50,000")
    wait(10s)
    expect tab.texts(css(".standing"))
      == ["$200,000 is still to be paid, by Mar 15, 2027, 6:00 PM UTC."]
    expect not tab.is_visible("Record the sale")
    add_receipt(tab, "The Marlow Trust", "200,000.01")
    expect tab.is_visible("That's more than they still owe.")
    tab.type("Amount received", "0")
    tab.click("Record the receipt")
    expect tab.is_visible("Enter an amount of at least 0.01.")
    tab.type("Amount received", "200,000")
    tab.click("Record the receipt")
    expect current_step(tab) == ["Outcome", "To be recorded"] and tab.is_visible("Record the sale")
  })
}

test "every owner sees what each keeper has paid, and a receipt that's been voided"
    with scenarios, test_tabs {
  play(() => {
    gallery = covered_gallery()
    gallery.call()
    gallery.receive(gallery.di.party(), 50_000)
    gallery.receive(gallery.bo.party(), 60_000.50)
    gallery.reach_deadline()
    office = gallery.screen_of(gallery.director)
    office.click("Void $50,000 from di@example.com (Di)")
    office.click("Void it")

    tab = gallery.screen_of(gallery.di.client)
    expect rows(tab, ".dues") == [
      "Bo | $100,000.00 | $60,000.50 | $39,999.50",
      "Di (you) | $50,000.00 | $0.00 | $50,000.00",
    ]
    expect tab.has_text(
      css(".standing"),
      "$89,999.50 is overdue. It was due by Mar 15, 2027, 1:00 PM UTC",
    )
    expect history(tab)[1..]
      == ["Received $50,000 from Di", "Void since Mar 15, 2027", "Received $60,000.50 from Bo"]
    expect tab.texts(css(".payment-history time")) == ["Mar 1, 2027", "Mar 1, 2027", "Mar 1, 2027"]
    expect tab.count(css(".payments button:not(th *)")) == 0
  })
}

test "of two directors who enter the same receipt, the second is stopped"
    with scenarios, test_tabs {
  play(() => {
    gallery = covered_gallery()
    gallery.call()
    tabs = [gallery.director, invited("Eve", :director).0].map(it => gallery.screen_of(it))
    is_open_first = each(true, false)
    if is_open_first { begin_receipt(tabs[1], "di@example.com (Di)", "10,000") }
    add_receipt(tabs[0], "di@example.com (Di)", "10,000")
    wait(each(0s, 10s))
    if not is_open_first { begin_receipt(tabs[1], "di@example.com (Di)", "10,000") }
    tabs[1].click("Record the receipt")
    expect tabs[1].has_text(css("dialog"), "changed")
    kill()
    start([])
    expect gallery.dues() == ["Bo 100000.00", "Di 40000.00"]
  })
}

test "no step of an offer reads as done before it is" with scenarios, test_tabs {
  play(() => {
    gallery = gallery_with_offer()
    tab = gallery.screen_of(gallery.ann.client)
    expect tab.texts(css(".steps b")) == ["Vote", "Buyout", "Payment", "Outcome"]
    expect tab.texts(css(".steps span"))[2..] == ["If there's a sale or a buyout", "To be recorded"]
    expect tab.count(css(".payments")) == 0
  })
}

test "the director confirms a keeper's default, and the other keeper covers their shares"
    with scenarios, test_tabs {
  set_time_limit(2m)
  play(() => {
    gallery = overdue_gallery()
    office = gallery.screen_of(gallery.director)
    office.click("Declare a default")
    expect office.is_visible("Put di@example.com (Di) in default?")
      and gallery.offer().stage != :buyout
    office.click("Confirm")
    expect history(office)[3..] == ["Di defaulted"]
    expect rows(office, ".stakes")[3] == "Di | Keep | 15 | Defaulted | $37,500.00 | –"
    expect current_step(office)[1].starts_with("Until Mar 22, 2027, 1:00 PM UTC")

    defaulter = gallery.di.client.open_tab("/")
    expect defaulter.count(css(".tasks")) == 0
    defaulter.click("Blue Harbor")
    expect defaulter.is_visible("You defaulted on your pledge")
      and not defaulter.is_visible("Pledge")

    tab = gallery.bo.client.open_tab("/")
    expect tab.has_text(
      css(".tasks"),
      "20 shares still uncovered. Pledge by Mar 22, 2027, 1:00 PM UTC",
    )
    tab.click("Pledge or pass")
    expect not tab.is_visible("Take back my pledge")
    tab.type("Shares to take over, in all", "39")
    expect tab.texts(css("output")) == ["You can't pledge for fewer than 40 shares."]
    tab.click("My proportion: 60")
    tab.click("Pledge")
    tab.click("Confirm pledge")
    expect tab.texts(css(".standing")) == ["The director hasn't called for payment yet."]
  })
}

// The parts of an open offer whose order depends on its stage.
fn parts(tab: BrowserTab) -> List<Text> {
  List.filled_by(tab.count(css(".offer > *")), i => i + 1).filter_map(place => {
    [".payments", ":has(.cover-bar)", ":has(.vote-bar)", ".move:not(.verdict)"]
      .find_where(kind => tab.count(css(".offer > {kind}:nth-child({place})")) > 0)
      .map(kind => Text(["payments", "pledges", "votes", "your move"][kind]))
  })
}

test "the payments come first, except in a buyout that has reopened" with scenarios, test_tabs {
  set_time_limit(2m)
  play(() => {
    gallery = gallery_with_offer()
    bo = gallery.bo.client
    expect parts(gallery.screen_of(bo)) == ["votes", "your move"]
    for seller in [gallery.ann, gallery.cy] { gallery.vote(seller, :sell) }
    for keeper in [gallery.bo, gallery.di] { gallery.vote(keeper, :keep) }
    expect parts(gallery.screen_of(bo)) == ["pledges", "your move", "votes"]
    gallery.pledge(gallery.di, 60)
    expect parts(gallery.screen_of(bo)) == ["payments", "pledges", "votes"]
    gallery.call()
    gallery.reach_deadline()
    gallery.declare_default()
    expect parts(gallery.screen_of(bo)) == ["pledges", "your move", "payments", "votes"]
  })
}

test "a default isn't offered early, and is stopped if money came while it was being confirmed"
    with scenarios, test_tabs {
  play(() => {
    gallery = covered_gallery()
    gallery.call()
    expect not gallery.screen_of(gallery.director).is_visible("Declare a default")
    gallery.reach_deadline()
    tab = gallery.screen_of(gallery.director)
    tab.click("Declare a default")
    expect tab.is_visible("Put bo@example.com (Bo) and di@example.com (Di) in default?")
    gallery.receive(gallery.bo.party(), 100_000)
    wait(each(0s, 10s))
    tab.click("Confirm")
    expect tab.screen().contains("changed") and gallery.offer().payments.standing == :overdue
  })
}

test "a deadline has its year and the reader's time zone, and no seconds"
    with scenarios, test_tabs {
  play(() => {
    gallery = covered_gallery()
    gallery.call()
    gallery.di.client.open_tab("/", browser: "Di's").close()
    for (language, zone, shown) in [
      ("en-US", "UTC", "Mar 15, 2027, 1:00 PM UTC"),
      ("en-US", "America/New_York", "Mar 15, 2027, 9:00 AM EDT"),
      ("en-GB", "Europe/London", "15 Mar 2027, 13:00 GMT"),
    ] {
      tab = open_blank_tab(browser: "Di's")
      tab.set_language(language)
      tab.set_time_zone(zone)
      tab.visit("/artworks/{gallery.artwork_id}")
      expect history(tab) == ["Payment called for, by {shown}"]
    }
  })
}
