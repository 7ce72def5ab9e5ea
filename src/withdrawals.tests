// When the director may withdraw an offer.
import test_tabs { css }
import server/scenarios
import server/scenarios { wait }
import ./helpers/gallery { gallery_with_offer, new_gallery, terms_for }
import ./main { play }
import ./offers

const refusal = "More than half the shares stand voted to sell, so the offer can't be withdrawn."

test "an offer isn't withdrawn while most shares stand voted to sell" with scenarios {
  play(() => {
    gallery = gallery_with_offer()
    for seller in [gallery.ann, gallery.di] { gallery.vote(seller, :sell) }
    expect gallery.close(:withdrawn) fails e and e.message == refusal
    expect gallery.offer().stage == :voting

    gallery.vote(gallery.di, :keep)
    gallery.close(:withdrawn)
  })
}

test "exactly half the shares don't stop a withdrawal, and one more does" with scenarios {
  play(() => {
    (gallery, count) = (new_gallery(), each(10, 11))
    gallery.transfer(gallery.bo.id, gallery.ann.id, count)
    gallery.director.send(Server.offers.enter(gallery.artwork_id, terms_for(250_000)))
    gallery.vote(gallery.ann, :sell)
    expect (gallery.close(:withdrawn) fails e and e.message == refusal) == (count == 11)
  })
}

test "a withdrawal that was begun before the deciding vote is refused" with scenarios, test_tabs {
  play(() => {
    gallery = gallery_with_offer()
    gallery.vote(gallery.ann, :sell)
    tab = gallery.screen_of(gallery.director)
    tab.click("Withdraw the offer")
    gallery.vote(gallery.di, :sell)
    tab.click("Confirm")
    expect tab.is_visible(refusal)
    expect gallery.offer().stage == :voting
  })
}

test "the director's screen says why there's no button to withdraw, until the votes change"
    with scenarios, test_tabs {
  play(() => {
    gallery = gallery_with_offer()
    for seller in [gallery.ann, gallery.di] { gallery.vote(seller, :sell) }
    why = "You can't withdraw the offer while more than half the shares stand voted to sell."
    expect not gallery.screen_of(gallery.bo.client).is_visible(why)
    tab = gallery.screen_of(gallery.director)
    expect tab.is_visible(why) and not tab.is_visible("Withdraw the offer")

    gallery.vote(gallery.di, :keep)
    wait(10s)
    expect tab.is_visible("Withdraw the offer") and not tab.is_visible(why)
  })
}

test "the form for an offer says when it can be withdrawn" with scenarios, test_tabs {
  play(() => {
    gallery = new_gallery()
    tab = gallery.screen_of(gallery.director)
    tab.click("Enter an offer")
    expect tab.has_text(css("form"), "but not while more than half the shares stand voted to sell.")
  })
}
