// A director can tell apart owners who have the same name, and nobody else gets their addresses.
import test_tabs { css }
import server/scenarios
import ./account { signed_in }
import ./gallery { Collector, Gallery, blue_harbor, collector, terms_for }
import ./main { play }
import ./offers
import ./people { invited_as }
import ./register

fn bo_lind(mailbox: Str) -> Collector {
  (client, id) = invited_as("Bo Lind", mailbox)
  Collector { client, id }
}

// Bo and Di are both named "Bo Lind", and each has been called on for $75,000. Di is the earlier in
// the register.
fn gallery_of_namesakes() -> Gallery {
  director = signed_in("director")
  (ann, bo, cy, di) = (collector("Ann"), bo_lind("bo"), collector("Cy"), bo_lind("di"))
  owners = [ann.with_shares(40), di.with_shares(15), cy.with_shares(20), bo.with_shares(25)]
  artwork_id = director.send(Server.register.add(blue_harbor, owners))
  gallery = Gallery { director, ann, bo, cy, di, artwork_id }
  director.send(Server.offers.enter(artwork_id, terms_for(250_000)))
  for seller in [ann, cy] { gallery.vote(seller, :sell) }
  for keeper in [bo, di] { gallery.vote(keeper, :keep) }
  for keeper in [bo, di] { gallery.pledge(keeper, 30) }
  gallery.call()
  gallery
}

test "a receipt goes to the namesake who paid, and the other is put in default"
    with scenarios, test_tabs {
  set_time_limit(2m)
  play(() => {
    gallery = gallery_of_namesakes()
    office = gallery.screen_of(gallery.director)
    office.resize(each(1280, 390), 800)
    expect office.texts(css(".dues .address")) == ["di@example.com", "bo@example.com"]
    office.click(css(".dues tbody tr:nth-child(2) button"))
    expect office.is_visible("Receipt from bo@example.com (Bo Lind)")
    office.type("Amount received", "75,000")
    office.click("Record the receipt")
    expect gallery.offer().payments.receipts.map(it => it.receipt.payer) == [gallery.bo.party()]

    gallery.reach_deadline()
    office.reload()
    office.click("Declare a default")
    expect office.is_visible("Put di@example.com (Bo Lind) in default?")
    expect not office.has_text(css("dialog"), "bo@example.com")
  })
}
