// The server on the data in test/old_data/0007/. The release of saved/0007, which had no limit on a
// restoration and no order for its mail, wrote that in a scene, so don't make it again. In each
// artwork, Bo pledged for 40 and Di for 20, and both were called on.
// - In "Blue Harbor", Bo has paid, and Di has two receipts of $50,000, which both count.
// - In "Two Pears", Bo has paid. Di's only receipt, of $10,000, is void, and she has defaulted.
// - In "Red Barn", the call is due by March 29. Di's $10,000 was then recorded, voided and
//   restored. None of that mail has gone, since the relay went down on March 15.
import server/scenarios
import server/scenarios { checkpoint, set_peer, start, wait }
import ../helpers/inbox { mailed }
import ../helpers/refusals { above }
import ../helpers/releases { Release, gallery_of }

const files = embed "../../test/old_data/0007/"

// The relay is still down when each scene begins, on March 17.
const release = Release { files, days_later: 16, is_relay_down: true }

test "an offer in which the same money counts twice keeps its receipts, and closes as before"
    with scenarios {
  release.play(() => {
    gallery = gallery_of("Blue Harbor")
    expect gallery.offer().payments.dues.map(it => "{it.name} {it.paid} of {it.charge}")
      == ["Bo 100000.00 of 100000.00", "Di 100000.00 of 50000.00"]
    gallery.close(:bought_out)
    expect gallery.debts()
      == ["Ann proceeds 100000.00", "Cy proceeds 50000.00", "Di refund 50000.00"]
  })
}

test "one of those two receipts can be voided, and then can't be restored" with scenarios {
  release.play(() => {
    (gallery, index) = (gallery_of("Blue Harbor"), each(1, 2))
    gallery.void(index)
    expect gallery.restore(index) fails e and e.message == above("$50,000")
  })
}

test "the receipt of a keeper whom an earlier release put in default is restored" with scenarios {
  release.play(() => {
    gallery = gallery_of("Two Pears")
    gallery.restore(1)
    gallery.pledge(gallery.bo, 60)
    gallery.complete(:bought_out)
    expect gallery.debts().last() == "Di refund 10000.00"
  })
}

test "the mail that an earlier release had held up still goes, in order and ahead of any that's new"
    with scenarios {
  release.play(() => {
    gallery = gallery_of("Red Barn")
    gallery.void(0)
    if each(false, true) { start([]) }
    since = checkpoint()
    set_peer("smtp", :ok)
    wait(20m)
    expect mailed(since) == [
      "bo: Your payment for Red Barn is due",
      "di: Your payment for Red Barn is due",
      "di: Your payment for Red Barn has been received",
      "di: A receipt of yours for Red Barn has been voided",
      "di: A receipt of yours for Red Barn has been restored",
      "di: A receipt of yours for Red Barn has been voided",
    ]
  })
}

test "a request that an earlier release had held up is dropped when its offer closes"
    with scenarios {
  release.play(() => {
    gallery = gallery_of("Red Barn")
    gallery.pay_up()
    gallery.close(:bought_out)
    since = checkpoint()
    set_peer("smtp", :ok)
    wait(20m)
    expect mailed(since).filter(it => it.starts_with("bo")) == [
      "bo: Your payment for Red Barn has been received",
      "bo: The keepers of Red Barn have bought out the sellers",
    ]
  })
}
