// Undoing a void. These call the server as the page would.
import tasks
import server/scenarios
import server/scenarios { power_loss, start }
import ./helpers/gallery { covered_gallery, gallery_in_sale, overdue_gallery }
import ./helpers/inbox { from_now, mailed }
import ./helpers/refusals { above }
import ./main { play }
import ./model/payment { Amount }
import ./offers
import ./payments
import ./people { invited }

const stale = "The payments have changed since you saw them. Check them, and try again."

test "a defaulter's receipt is restored and refunded, and their default stands" with scenarios {
  play(() => {
    gallery = overdue_gallery()
    gallery.declare_default()
    before = gallery.offer()
    gallery.void(1)
    gallery.restore(1)
    after = gallery.offer()
    expect (after.stage, after.buyout.uncovered) == (:buyout, 20)
    expect (after.lines, after.buyout) == (before.lines, before.buyout)
    expect gallery.pledge(gallery.di, 1) fails e and e.message.starts_with("You defaulted")

    gallery.pledge(gallery.bo, 60)
    gallery.call()
    gallery.receive(gallery.bo.party(), 50_000)
    gallery.close(:bought_out)
    expect gallery.debts()
      == ["Ann proceeds 100000.00", "Cy proceeds 50000.00", "Di refund 10000.00"]
  })
}

test "a keeper's receipt that's restored during a sale is refunded, and isn't the buyer's"
    with scenarios {
  play(() => {
    gallery = overdue_gallery()
    gallery.declare_default()
    gallery.void(0)
    gallery.pass(gallery.bo)
    gallery.call()
    gallery.restore(0)
    expect gallery.dues() == ["The Marlow Trust 250000.00"]
    gallery.receive(:buyer, 250_000)
    gallery.close(:sold)
    expect gallery.debts() == [
      "Ann proceeds 100000.00",
      "Bo proceeds 62500.00",
      "Cy proceeds 50000.00",
      "Di proceeds 37500.00",
      "Bo refund 100000.00",
      "Di refund 10000.00",
    ]
  })
}

test "only a void receipt is restored, and only while its offer is open" with scenarios {
  play(() => {
    gallery = gallery_in_sale()
    gallery.call()
    gallery.receive(:buyer, 50_000)
    expect gallery.restore(0) fails e and e.message == "That receipt isn't void."
    gallery.void(0)
    for index in [-1, 1] {
      expect gallery.restore(index) fails e and e.message == "There's no such receipt."
    }

    gallery.restore(0)
    expect gallery.restore(0) fails e and e.message == "That receipt isn't void."
    gallery.void(0)
    gallery.receive(:buyer, 250_000)
    seen = gallery.seen_payments()
    gallery.close(:sold)
    expect gallery.director.send(Server.payments.restore(seen, 0)) fails e
      and e.message == "That offer has been closed."
  })
}

test "a keeper's payment that was voided and entered again isn't restored as well" with scenarios {
  play(() => {
    gallery = covered_gallery()
    gallery.collect()
    gallery.void(1)
    gallery.receive(gallery.di.party(), 50_000)
    since = from_now()
    expect gallery.restore(1) fails e and e.message == above("$50,000")
    expect mailed(since) == []

    gallery.void(2)
    gallery.restore(1)
    gallery.close(:bought_out)
    expect gallery.debts() == ["Ann proceeds 100000.00", "Cy proceeds 50000.00"]
  })
}

test "no restoration takes the buyer above the price, even by a cent" with scenarios {
  play(() => {
    gallery = gallery_in_sale()
    gallery.call()
    gallery.receive(:buyer, each(Amount(250_000), Amount(0.01)))
    gallery.void(0)
    gallery.receive(:buyer, 250_000)
    expect gallery.restore(0) fails e and e.message == above("$250,000")
  })
}

test "a call that a default ended still sets the limit, until a later one charges more"
    with scenarios {
  play(() => {
    gallery = covered_gallery()
    (bo, di) = (gallery.bo.party(), gallery.di.party())
    gallery.call()
    for (payer, amount) in [(bo, Amount(100_000)), (di, Amount(10_000))] {
      gallery.receive(payer, amount)
    }

    for index in 0..2 { gallery.void(index) }
    gallery.receive(bo, 100_000)
    gallery.receive(di, 40_000)
    gallery.reach_deadline()
    gallery.declare_default()
    gallery.restore(1)
    expect gallery.restore(0) fails e and e.message == above("$100,000")
    gallery.pledge(gallery.bo, 60)
    expect gallery.restore(0) fails e and e.message == above("$100,000")
    gallery.call()
    expect gallery.restore(0) fails e and e.message == above("$150,000")

    gallery.receive(bo, 50_000)
    gallery.close(:bought_out)
    expect gallery.debts()
      == ["Ann proceeds 100000.00", "Cy proceeds 50000.00", "Di refund 50000.00"]
  })
}

test "a screen is behind after a restoration, even if the receipt has been voided again"
    with scenarios {
  play(() => {
    gallery = overdue_gallery()
    gallery.void(1)
    seen = gallery.seen_payments()
    gallery.restore(1)
    if each(false, true) { gallery.void(1) }
    for late in [
      Server.payments.receive(seen, gallery.di.party(), 5),
      Server.payments.void(seen, 0),
      Server.payments.restore(seen, 1),
      Server.payments.declare_default(seen),
    ] {
      expect gallery.director.send(late) fails e and e.message == stale
    }
  })
}

test "two directors who restore the same receipt at once restore it once" with scenarios {
  play(() => {
    gallery = overdue_gallery()
    gallery.void(1)
    directors = [gallery.director, invited("Eve", :director).0]
    restoring = Server.payments.restore(gallery.seen_payments(), 1)
    replies = simulate(only: [], () => tasks.map_index(2, i => directors[i].post_call(restoring)))
    expect replies.count(it => it.contains(stale)) == 1
    power_loss()
    start([])
    expect gallery.dues() == ["Bo 0.00", "Di 40000.00"]
    expect gallery.offer().payments.receipts[1].receipt.undone_voids.size == 1
  })
}

test "a default that races a restoration never hits a keeper who's paid up" with scenarios {
  play(() => {
    gallery = covered_gallery()
    gallery.collect()
    gallery.void(1)
    gallery.reach_deadline()
    seen = gallery.seen_payments()
    restoring = gallery.director.new_call(Server.payments.restore(seen, 1))
    ending = gallery.director.new_call(Server.payments.declare_default(seen))
    (restored, ended) =
      simulate(only: [], () => tasks.all(() => restoring.send(), () => ending.send()))
    offer = gallery.offer()
    is_paid = offer.payments.receipts[1].receipt.voided_at is none
    expect (restored.contains(stale), ended.contains(stale)) == (not is_paid, is_paid)
    expect offer.stage == if is_paid { :decided(:bought_out) } else { :buyout }
  })
}

test "an outcome that races a restoration refunds the receipt just if that was accepted"
    with scenarios {
  play(() => {
    gallery = overdue_gallery()
    gallery.declare_default()
    gallery.void(1)
    gallery.pledge(gallery.bo, 60)
    gallery.collect()
    restoring = gallery.director.new_call(Server.payments.restore(gallery.seen_payments(), 1))
    closing = gallery.director.new_call(Server.offers.close(gallery.artwork_id, 1, :bought_out))
    (restored, _) =
      simulate(only: [], () => tasks.all(() => restoring.send(), () => closing.send()))
    expect gallery.debts().has("Di refund 10000.00")
      == not restored.contains("That offer has been closed.")
  })
}
