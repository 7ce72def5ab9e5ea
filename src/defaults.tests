// What happens to those who don't pay. These call the server as the page would.
import tasks
import server/scenarios
import server/scenarios { day, minute }
import ./artworks
import ./gallery { gallery_in_sale, terms_for }
import ./main { play }
import ./model/terms { Terms }
import ./offers
import ./payments
import ./statements

test "a sale falls through if the buyer defaults, and they're refunded" with scenarios {
  play(() => {
    gallery = gallery_in_sale()
    expect gallery.declare_default() fails e and e.message.starts_with("No call for payment")
    gallery.call()
    gallery.receive(:buyer, 50_000)
    gallery.reach_deadline(early: minute)
    expect gallery.declare_default() fails e and e.message.contains("before the call's deadline")
    gallery.reach_deadline()
    expect gallery.close(:fell_through) fails e and e.kind is :invalid
    gallery.declare_default()

    statement = gallery.ann.client.send(Server.statements.one(gallery.artwork_id, 1))
    expect statement.offer.stage == :decided(:fell_through)
    expect gallery.holdings() == ["Ann 40", "Bo 25", "Cy 20", "Di 15"]
    expect gallery.debts() == ["The Marlow Trust refund 50000.00"]

    now = Clock.now()
    terms = Terms { ..terms_for(9), voting_ends: now + day * 2, pledging_ends: now + day * 4 }
    gallery.director.send(Server.offers.enter(gallery.artwork_id, terms))
    gallery.pay_out(0)
    expect gallery.debts() == [] and gallery.offer().stage == :voting
  })
}

test "a default that races the last payment never hits a buyer who's paid up" with scenarios {
  play(() => {
    gallery = gallery_in_sale()
    gallery.call()
    gallery.reach_deadline()
    seen = gallery.seen_payments()
    paying = gallery.director.new_call(Server.payments.receive(seen, :buyer, 250_000))
    ending = gallery.director.new_call(Server.payments.declare_default(seen))
    (paid, ended) = simulate(only: [], () => tasks.all(() => paying.send(), () => ending.send()))
    is_open = gallery.director.send(Server.artworks.one(gallery.artwork_id)).offer is not none
    expect ended.contains("The payments have changed") == is_open
    expect paid.contains("That offer has been closed.") == not is_open
    if is_open {
      expect gallery.declare_default() fails e and e.message.contains("paid in full")
    }
  })
}
