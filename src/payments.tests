// Calls, receipts and what they lead to. These call the server as the page would.
import tasks
import server/scenarios
import server/scenarios { anonymous, day, move_clock, power_loss, start }
import ./helpers/gallery {
  covered_gallery, gallery_in_buyout, gallery_in_sale, gallery_with_offer, terms_for,
}
import ./main { play }
import ./offers
import ./people { invited }

const unpaid = "That can't be recorded until it's been called for and paid in full."

test "a sale is recorded once the buyer has paid just the price, which the owners are then owed"
    with scenarios {
  play(() => {
    gallery = gallery_in_sale()
    expect gallery.close(:sold) fails e and e.message == unpaid
    expect gallery.receive(:buyer, 50_000) fails e and e.message.contains("while a call")
    for days in [6, 91] {
      expect gallery.call(allowing: day * days) fails e and e.message.contains("7 to 90 days")
    }

    gallery.call()
    expect gallery.call() fails e and e.message == "Payment has already been called for."
    expect gallery.dues() == ["The Marlow Trust 250000.00"]
    expect gallery.receive(gallery.bo.party(), 1) fails e and e.message.contains("owe nothing")
    gallery.receive(:buyer, 50_000)
    expect gallery.receive(:buyer, 200_000.01) fails e and e.message.contains("more than they")
    expect gallery.close(:sold) fails e and e.message == unpaid
    gallery.receive(:buyer, 200_000)
    gallery.close(:sold)
    expect gallery.debts() == [
      "Ann proceeds 100000.00",
      "Bo proceeds 62500.00",
      "Cy proceeds 50000.00",
      "Di proceeds 37500.00",
    ]

    gallery.pay_out(0)
    expect gallery.debts()
      == ["Bo proceeds 62500.00", "Cy proceeds 50000.00", "Di proceeds 37500.00"]
    expect gallery.pay_out(0) fails e and e.message == "That has already been marked as paid."
    for (index, number) in [(-1, 1), (4, 1), (0, 0), (0, 2), (0, Int.min_value())] {
      expect gallery.pay_out(index, number: number) fails e and e.kind is :invalid
    }
  })
}

test "nothing is called for until a sale or a buyout has been decided" with scenarios {
  play(() => {
    gallery = if each(true, false) { gallery_with_offer() } else { gallery_in_buyout() }
    expect gallery.call() fails e and e.message.contains("only once a sale or a buyout")
    move_clock(day * 15)
    expect (gallery.call() fails _) == (gallery.offer().stage == :decided(:declined))
  })
}

test "a buyout waits until each keeper has paid their cost, and a void receipt doesn't count"
    with scenarios {
  play(() => {
    gallery = covered_gallery()
    gallery.call()
    expect gallery.dues() == ["Bo 100000.00", "Di 50000.00"]
    for payer in [Party.buyer, gallery.ann.party(), :owner("nobody")] {
      expect gallery.receive(payer, 0.01) fails e and e.message == "They owe nothing on this call."
    }

    gallery.receive(gallery.bo.party(), 100_000)
    gallery.receive(gallery.di.party(), 50_000)
    gallery.void(1)
    expect gallery.void(1) fails e and e.message == "That receipt is already void."
    for index in [-1, 2] { expect gallery.void(index) fails e and e.kind is :invalid }
    expect gallery.dues() == ["Bo 0.00", "Di 50000.00"]
    expect gallery.close(:bought_out) fails e and e.message == unpaid
    expect gallery.holdings()[0] == "Ann 40"

    move_clock(day * 15)
    expect gallery.offer().payments.standing == :overdue
    gallery.receive(gallery.di.party(), 50_000)
    expect gallery.offer().payments.receipts.map(it => (it.name, it.receipt.voided_at is none))
      == [("Bo", true), ("Di", false), ("Di", true)]

    seen = gallery.seen_payments()
    gallery.close(:bought_out)
    expect gallery.holdings() == ["Bo 65", "Di 35"]
    expect gallery.debts() == ["Ann proceeds 100000.00", "Cy proceeds 50000.00"]
    expect gallery.director.send(Server.payments.void(seen, 0)) fails e
      and e.message == "That offer has been closed."
  })
}

test "two directors who record the same money at once record it once" with scenarios {
  play(() => {
    gallery = covered_gallery()
    gallery.call()
    directors = [gallery.director, invited("Eve", :director).0]
    receipt = Server.payments.receive(gallery.seen_payments(), gallery.di.party(), 10_000)
    replies = simulate(only: [], () => tasks.map_index(2, i => directors[i].post_call(receipt)))
    expect replies.count(it => it.contains("The payments have changed")) == 1
    power_loss()
    start([])
    expect gallery.dues() == ["Bo 100000.00", "Di 40000.00"]
  })
}

test "a screen is behind once a receipt has come and been voided, though the sums are the same"
    with scenarios {
  play(() => {
    gallery = covered_gallery()
    gallery.call()
    gallery.receive(gallery.bo.party(), 5)
    seen = gallery.seen_payments()
    gallery.receive(gallery.di.party(), 5)
    gallery.void(1)
    for late in [
      Server.payments.receive(seen, gallery.di.party(), 5),
      Server.payments.void(seen, 0),
    ] {
      expect gallery.director.send(late) fails e and e.message.contains("payments have changed")
    }
  })
}

test "only a director records a step of a payment" with scenarios {
  play(() => {
    gallery = covered_gallery()
    gallery.call()
    gallery.receive(gallery.bo.party(), 5)
    seen = gallery.seen_payments()
    for step in [
      Server.payments.call(seen, Clock.now() + day * 14),
      Server.payments.receive(seen, gallery.bo.party(), 5),
      Server.payments.void(seen, 0),
      Server.payments.restore(seen, 0),
      Server.payments.declare_default(seen),
      Server.payments.pay_out(gallery.artwork_id, 1, 0),
    ] {
      expect anonymous().send(step) fails e and e.kind is :signed_out
      expect gallery.bo.client.send(step) fails e and e.kind is :forbidden
    }
  })
}

test "a buyout that's recorded as a receipt is voided is either paid for or still open"
    with scenarios {
  play(() => {
    gallery = covered_gallery()
    gallery.collect()
    voiding = gallery.director.new_call(Server.payments.void(gallery.seen_payments(), 1))
    closing = gallery.director.new_call(Server.offers.close(gallery.artwork_id, 1, :bought_out))
    (voided, closed) =
      simulate(only: [], () => tasks.all(() => voiding.send(), () => closing.send()))
    is_open = closed.contains("paid in full")
    expect voided.contains("That offer has been closed.") == not is_open
    expect gallery.holdings()[0] == if is_open { "Ann 40" } else { "Bo 65" }
  })
}

test "a seller is paid out once, whatever has since happened to the artwork or to them"
    with scenarios {
  play(() => {
    gallery = covered_gallery()
    gallery.complete(:bought_out)
    gallery.set_disabled(gallery.cy, true)
    gallery.transfer(gallery.di.id, gallery.bo.id, 35)
    gallery.director.send(Server.offers.enter(gallery.artwork_id, terms_for(10)))
    gallery.vote(gallery.bo, :sell)
    gallery.complete(:sold)

    directors = [gallery.director, invited("Eve", :director).0]
    paying = Server.payments.pay_out(gallery.artwork_id, 1, 1)
    replies = simulate(only: [], () => tasks.map_index(2, i => directors[i].post_call(paying)))
    expect replies.count(it => it.contains("already been marked as paid")) == 1
    expect gallery.debts() == ["Ann proceeds 100000.00"]
    expect gallery.debts(number: 2) == ["Bo proceeds 10.00"]
  })
}
