// A director can tell apart owners who have the same name, and nobody else gets their addresses.
import test_tabs { BrowserTab, css, in_row }
import server/scenarios
import ./account { signed_in }
import ./artworks
import ./helpers/gallery { Collector, Gallery, blue_harbor, collector, covered_gallery, terms_for }
import ./helpers/screens { rows }
import ./main { play }
import ./offers
import ./people { invited_as }
import ./register
import ./statements

fn bo_lind(mailbox: Str) -> Collector {
  (client, id) = invited_as("Bo Lind", mailbox)
  Collector { client, id }
}

// Bo and Di are both named "Bo Lind", and each has been called on for $75,000. Di is the earlier in
// the register.
fn gallery_of_namesakes(bo_mailbox: Str = "bo") -> Gallery {
  director = signed_in("director")
  (ann, bo, cy, di) = (collector("Ann"), bo_lind(bo_mailbox), collector("Cy"), bo_lind("di"))
  owners = [ann.with_shares(40), di.with_shares(15), cy.with_shares(20), bo.with_shares(25)]
  artwork_id = director.send(Server.register.add(blue_harbor, owners))
  gallery = Gallery { director, ann, bo, cy, di, artwork_id }
  director.send(Server.offers.enter(artwork_id, terms_for(250_000)))
  for seller in [ann, cy] { gallery.vote(seller, :sell) }
  for keeper in [bo, di] { gallery.vote(keeper, :keep) }
  for keeper in [bo, di] { gallery.pledge(keeper, 30) }
  gallery.call()
  gallery
}

test "a receipt goes to the namesake who paid, and the other is put in default"
    with scenarios, test_tabs {
  set_time_limit(2m)
  play(() => {
    gallery = gallery_of_namesakes()
    office = gallery.screen_of(gallery.director)
    office.resize(each(1280, 390), 800)
    expect office.texts(css(".dues .address")) == ["di@example.com", "bo@example.com"]
    office.click(in_row("bo@example.com", css(".dues button")))
    expect office.is_visible("Receipt from bo@example.com (Bo Lind)")
    office.type("Amount received", "75,000")
    office.click("Record the receipt")
    expect gallery.offer().payments.receipts.map(it => it.receipt.payer) == [gallery.bo.party()]

    gallery.reach_deadline()
    office.reload()
    office.click("Declare a default")
    expect office.is_visible("Put di@example.com (Bo Lind) in default?")
    expect not office.has_text(css("dialog"), "bo@example.com")
  })
}

// The address that goes with each "Bo Lind" in this text. It fails if one has none.
fn addresses_in(text: Str) -> List<Text> {
  found = text.split_text("@example.com").list()
  expect found.size == text.split_text("Bo Lind").list().size
  found[..found.size - 1].map(before => Text(before[before.size - 2..]))
}

// Presses each button that's about the payments. Returns whom each row with a button names, once it
// has checked that the button's label and its question name the same person.
fn press_everything(office: BrowserTab) -> List<Text> {
  var named = List<Text>()
  for list in [".dues tbody", ".debts tbody", ".payment-history"] {
    for i in 1..=office.count(css("{list} > *")) {
      row: Text = "{list} > :nth-child({i})"
      shown = office.texts(css(row))[0]
      if office.count(css("{row} button")) == 0 or not shown.contains("Bo Lind") { continue }

      [who] = addresses_in(shown) else panic("a row is about one person")
      expect addresses_in(office.name_of(css("{row} button"))) == [who]
      office.click(css("{row} button"))
      expect addresses_in(office.texts(css("dialog[open]"))[0]) == [who]
      office.click("Cancel")
      named.push(who)
    }
  }

  named
}

test "every row, button and question that acts on a namesake's money says which of them it is"
    with scenarios, test_tabs {
  set_time_limit(2m)
  play(() => {
    gallery = gallery_of_namesakes()
    for keeper in [gallery.bo, gallery.di, gallery.di] { gallery.receive(keeper.party(), 10) }
    gallery.void(2)
    expect press_everything(gallery.screen_of(gallery.director)) == ["di", "bo", "bo", "di", "di"]

    gallery.reach_deadline()
    office = gallery.screen_of(gallery.director)
    office.click("Declare a default")
    expect addresses_in(office.texts(css("dialog[open]"))[0]) == ["di", "bo"]
    office.click("Confirm")
    gallery.complete(:sold)
    office.visit("/artworks/{gallery.artwork_id}/offers/1")
    expect press_everything(office) == ["di", "bo", "di", "bo"]
    expect addresses_in(office.texts(css(".payment-history span, .payment-history del")).join(" "))
      == ["bo", "di", "di"]
  })
}

test "nothing that's sent for an owner's screen or statement has an address"
    with scenarios, test_tabs {
  play(() => {
    gallery = gallery_of_namesakes()
    (id, ann) = (gallery.artwork_id, gallery.ann.client)
    gallery.pay_up()
    expect not ann.post_call(Server.artworks.one(id)).contains("@")
    expect ann.send(Server.artworks.addresses(id)).is_empty()
    expect not gallery.screen_of(ann).screen().contains("@")

    gallery.close(:bought_out)
    expect not ann.post_call(Server.statements.one(id, 1)).contains("@")
    expect ann.send(Server.artworks.addresses(id)).is_empty()
    expect not ann.open_tab("/artworks/{id}/offers/1").screen().contains("@")
  })
}

test "an owner has the addresses and the buttons for just as long as they're a director"
    with scenarios, test_tabs {
  set_time_limit(2m)
  play(() => {
    gallery = covered_gallery()
    gallery.director.send(Server.people.set_role(gallery.bo.id, :director))
    gallery.call()
    tab = gallery.screen_of(gallery.bo.client)
    expect tab.texts(css(".dues .owner-name > span:last-child"))
      == ["Bo (you) bo@example.com", "Di di@example.com"]

    gallery.pay_up()
    gallery.close(:bought_out)
    tab.visit("/artworks/{gallery.artwork_id}/offers/1")
    expect rows(tab, ".debts") == [
      "Ann ann@example.com | Proceeds | $100,000.00 | Mark as paid",
      "Cy cy@example.com | Proceeds | $50,000.00 | Mark as paid",
    ]

    gallery.director.send(Server.people.set_role(gallery.bo.id, :collector))
    tab.reload()
    expect rows(tab, ".debts")
      == ["Ann | Proceeds | $100,000.00 | Not yet", "Cy | Proceeds | $50,000.00 | Not yet"]
    expect not tab.screen().contains("@")
  })
}

fn expect_in_view(phone: BrowserTab, selector: Str) {
  boxes = phone.bounding_boxes(css(selector))
  expect not phone.overflows_horizontally(css(selector))
  expect not boxes.is_empty() and boxes.all(it => it.x >= 0.0 and it.x + it.width <= 390.0)
}

test "a long address can be read in full on a phone" with scenarios, test_tabs {
  set_time_limit(2m)
  play(() => {
    mailbox = "bo.lind.of.the.lind.family.collection.and.charitable.foundation"
    gallery = gallery_of_namesakes(bo_mailbox: mailbox)
    gallery.receive(gallery.bo.party(), 10)
    office = gallery.screen_of(gallery.director)
    office.resize(390, 800)
    expect_in_view(office, ".dues .address, .payment-history span")
    for command in ["Add a receipt from", "Void $10 from"] {
      office.click("{command} {mailbox}@example.com (Bo Lind)")
      expect_in_view(office, "dialog[open], dialog[open] h2")
      office.click("Cancel")
    }

    gallery.reach_deadline()
    gallery.declare_default()
    gallery.complete(:sold)
    office.visit("/artworks/{gallery.artwork_id}/offers/1")
    expect_in_view(office, ".debts .address, .payment-history span")
  })
}
