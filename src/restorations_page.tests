// Undoing a void, through the page.
import test_tabs { css }
import server/scenarios
import server/scenarios { day, move_clock, wait }
import ./helpers/gallery { covered_gallery, gallery_in_sale, overdue_gallery }
import ./helpers/inbox { from_now, mailed }
import ./helpers/refusals { above, expect_too_late }
import ./helpers/screens { history, rows }
import ./main { play }
import ./payments
import ./people { invited }

test "the director confirms a restoration, and the statement has each date"
    with scenarios, test_tabs {
  set_time_limit(2m)
  play(() => {
    gallery = covered_gallery()
    gallery.collect()
    move_clock(day)
    gallery.void(1)
    expect gallery.close(:bought_out) fails e and e.message.contains("paid in full")

    move_clock(day)
    office = gallery.screen_of(gallery.director)
    expect not office.is_visible("Restore $100,000 from bo@example.com (Bo)")
    office.click("Restore $50,000 from di@example.com (Di)")
    expect office.is_visible("Restore the receipt of $50,000 from di@example.com (Di)?")
    office.click("Cancel")
    expect gallery.dues() == ["Bo 0.00", "Di 50000.00"]
    office.click("Restore $50,000 from di@example.com (Di)")
    office.set_network(each(:ok, :lost_reply(1)))
    office.click("Restore it")
    wait(10s)
    expect rows(gallery.screen_of(gallery.di.client), ".dues")[1]
      == "Di (you) | $50,000.00 | $50,000.00 | $0.00"
    office.click("Record the buyout")
    office.click("Confirm")
    expect gallery.holdings() == ["Bo 65", "Di 35"]

    tab = gallery.ann.client.open_tab("/artworks/{gallery.artwork_id}/offers/1")
    expect history(tab)[2..]
      == ["Received $50,000 from Di", "Voided on Mar 2, 2027", "Restored on Mar 3, 2027"]
    expect tab.texts(css(".payment-history time"))[2] == "Mar 1, 2027"
    expect tab.count(css(".payment-history del")) == 0
    expect tab.texts(css(".stats dd")) == ["$150,000", "$0", "$150,000"]
  })
}

test "the question before a restoration names the payer's other receipts of that amount that count"
    with scenarios, test_tabs {
  set_time_limit(2m)
  play(() => {
    gallery = covered_gallery()
    gallery.call()
    for keeper in [gallery.di, gallery.bo] { gallery.receive(keeper.party(), 10_000) }
    gallery.void(0)
    move_clock(day)
    is_alike = each(true, false)
    gallery.receive(gallery.di.party(), if is_alike { 10_000 } else { 20_000 })

    office = gallery.screen_of(gallery.director)
    office.click("Restore $10,000 from di@example.com (Di)")
    expect office.is_visible(
      if is_alike {
        "It will count again, beside their $10,000 on Mar 2, 2027. If that's the same money, it would count twice."
      } else {
        "It will count again. If the same money has been entered since, that would count it twice."
      }
    )
    office.click("Restore it")
    expect gallery.dues() == ["Bo 90000.00", if is_alike { "Di 30000.00" } else { "Di 20000.00" }]
  })
}

test "that question names each of them, if there are several" with scenarios, test_tabs {
  play(() => {
    gallery = covered_gallery()
    gallery.call()
    gallery.receive(gallery.di.party(), 10_000)
    gallery.void(0)
    for _ in 0..2 {
      move_clock(day)
      gallery.receive(gallery.di.party(), 10_000)
    }

    gallery.receive(gallery.bo.party(), 10_000)
    office = gallery.screen_of(gallery.director)
    office.click("Restore $10,000 from di@example.com (Di)")
    expect office.is_visible(
      "It will count again, beside their $10,000 on Mar 2, 2027 and $10,000 on Mar 3, 2027. If that's the same money, it would count twice."
    )
    office.click("Restore it")
    expect gallery.dues() == ["Bo 90000.00", "Di 20000.00"]
  })
}

test "a restoration that's over the limit is refused on the page, with the figure"
    with scenarios, test_tabs {
  play(() => {
    gallery = covered_gallery()
    gallery.collect()
    gallery.void(1)
    gallery.pay_up()
    office = gallery.screen_of(gallery.director)
    office.click("Restore $50,000 from di@example.com (Di)")
    office.click("Restore it")
    expect office.is_visible(above("$50,000"))
  })
}

test "a buyer's receipt is voided, restored and voided again, with each listed and none mailed"
    with scenarios, test_tabs {
  set_time_limit(2m)
  play(() => {
    gallery = gallery_in_sale()
    gallery.call()
    gallery.receive(:buyer, 50_000)
    since = from_now()
    office = gallery.screen_of(gallery.director)
    for (command, left) in [("Void", "$250,000"), ("Restore", "$200,000"), ("Void", "$250,000")] {
      move_clock(day)
      office.click("{command} $50,000 from The Marlow Trust")
      expect not office.has_text(css("dialog"), "can't be undone")
      office.click("{command} it")
      expect office.has_text(css(".standing"), "{left} is still to be paid")
    }

    expect history(gallery.screen_of(gallery.cy.client))[1..] == [
      "Received $50,000 from The Marlow Trust",
      "Voided on Mar 2, 2027",
      "Restored on Mar 3, 2027",
      "Void since Mar 4, 2027",
    ]
    expect mailed(since) == []
  })
}

test "a defaulter's receipt is restored while the buyout is reopened, but not from a statement"
    with scenarios, test_tabs {
  play(() => {
    gallery = overdue_gallery()
    gallery.declare_default()
    for index in 0..2 { gallery.void(index) }
    office = gallery.screen_of(gallery.director)
    office.click("Restore $10,000 from di@example.com (Di)")
    office.click("Restore it")
    expect office.texts(css(".payment-history del"))
      == ["Received $100,000 from bo@example.com (Bo)"]

    gallery.pass(gallery.bo)
    gallery.complete(:sold)
    office.visit("/artworks/{gallery.artwork_id}/offers/1")
    expect office.texts(css(".stats dd"))[0] == "$260,000"
    expect office.count(css(".payment-history button")) == 0
  })
}

test "a keeper can't restore their receipt, and a director who does stops their default"
    with scenarios, test_tabs {
  set_time_limit(2m)
  play(() => {
    gallery = covered_gallery()
    gallery.collect()
    gallery.void(1)
    gallery.reach_deadline()
    expect gallery.screen_of(gallery.di.client).count(css(".payment-history button")) == 0
    restoring = Server.payments.restore(gallery.seen_payments(), 1)
    expect gallery.di.client.send(restoring) fails e and e.kind is :forbidden

    tab = gallery.screen_of(gallery.director)
    tab.click("Declare a default")
    expect tab.is_visible("Put di@example.com (Di) in default?")
    invited("Eve", :director).0.send(restoring)
    expect_too_late(tab, "Confirm")
    expect gallery.offer().payments.standing == :paid
    expect not gallery.screen_of(gallery.director).is_visible("Declare a default")
    expect gallery.declare_default() fails e and e.message.contains("paid in full")
  })
}

test "a void or a restoration is stopped if it was done and undone while it was being confirmed"
    with scenarios, test_tabs {
  set_time_limit(2m)
  play(() => {
    gallery = overdue_gallery()
    gallery.void(1)
    tab = gallery.screen_of(gallery.director)
    (command, what) = each(
      ("Void", "$100,000 from bo@example.com (Bo)"),
      ("Restore", "$10,000 from di@example.com (Di)"),
    )
    tab.click("{command} {what}")
    if command == "Void" { gallery.void(0) } else { gallery.restore(1) }
    if command == "Void" { gallery.restore(0) } else { gallery.void(1) }
    wait(each(0s, 10s))
    tab.click("{command} it")
    expect tab.screen().contains("changed")
    expect gallery.dues() == ["Bo 0.00", "Di 50000.00"]
  })
}
