// Who is mailed at each step of a payment.
import server/scenarios
import server/scenarios { checkpoint, set_peer, wait }
import ./helpers/gallery {
  blue_harbor, covered_gallery, gallery_in_sale, new_gallery, overdue_gallery, terms_for,
}
import ./helpers/inbox { from_now, mail_to, mailed, text_to }
import ./main { play }
import ./model/artwork { Label }
import ./offers

fn to_everyone(subject: Str) -> List<Text> {
  ["ann", "bo", "cy", "di"].map(it => "{it}: {subject}")
}

test "a keeper is mailed their call, receipt, void and restoration, even if they're disabled"
    with scenarios {
  play(() => {
    gallery = covered_gallery()
    gallery.set_disabled(gallery.di, each(false, true))
    calling = from_now()
    gallery.call()
    expect mailed(calling) == ["bo", "di"].map(it => "{it}: Your payment for Blue Harbor is due")
    expect text_to("di", calling)
      == "Please pay the gallery for your pledge by 2027-03-15 at 13:00 UTC."

    gallery.receive(gallery.bo.party(), 1)
    receiving = from_now()
    gallery.receive(gallery.di.party(), 10_000)
    expect mailed(receiving) == ["di: Your payment for Blue Harbor has been received"]
    expect text_to("di", receiving)
      == "The gallery has recorded a payment from you. The offer shows anything that's left to pay."

    voiding = checkpoint()
    gallery.void(1)
    expect mailed(voiding) == ["di: A receipt of yours for Blue Harbor has been voided"]
    expect text_to("di", voiding)
      == "That payment no longer counts. The offer shows anything that's left to pay."

    restoring = checkpoint()
    gallery.restore(1)
    expect mailed(restoring) == ["di: A receipt of yours for Blue Harbor has been restored"]
    expect text_to("di", restoring)
      == "That payment counts again. The offer shows anything that's left to pay."
  })
}

test "every owner is mailed a keeper's default, and the next call goes to just those who owe"
    with scenarios {
  play(() => {
    gallery = overdue_gallery()
    since = from_now()
    gallery.declare_default()
    expect mailed(since) == to_everyone("There's been a default in the buyout of Blue Harbor")
    expect text_to("bo", since)
      == "Di didn't pay in full, and lost their pledge. The other keepers can still stop the sale, by pledging for those shares by 2027-03-22 at 13:00 UTC."

    gallery.pledge(gallery.bo, 60)
    calling = checkpoint()
    gallery.call()
    expect mailed(calling) == ["bo: Your payment for Blue Harbor is due"]

    gallery.reach_deadline()
    gallery.set_disabled(gallery.cy, true)
    ending = from_now()
    gallery.declare_default()
    expect mailed(ending) == to_everyone("There's been a default in the buyout of Blue Harbor")
    expect text_to("cy", ending)
      == "Bo didn't pay in full, and lost their pledge. No keeper is left, so the sale goes ahead."
  })
}

test "of a buyer's steps, the owners are mailed only the default" with scenarios {
  play(() => {
    gallery = gallery_in_sale()
    gallery.set_disabled(gallery.cy, true)
    since = from_now()
    gallery.call()
    for _ in 0..2 { gallery.receive(:buyer, 5) }
    for index in 0..2 { gallery.void(index) }
    gallery.restore(1)
    gallery.reach_deadline()
    gallery.declare_default()
    gallery.pay_out(0)
    expect mailed(since)
      == to_everyone("The sale of Blue Harbor has fallen through, since the buyer defaulted")
  })
}

test "a former owner is mailed their payout, with the title that they knew and their statement"
    with scenarios {
  play(() => {
    gallery = covered_gallery()
    gallery.complete(:bought_out)
    gallery.relabel(Label { ..blue_harbor, title: "Gray Harbor" })
    since = from_now()
    gallery.pay_out(1)
    expect mailed(since) == ["cy: The gallery has paid your proceeds for Blue Harbor"]
    expect mail_to("cy", since)[0].lines() == [
      "Your statement has the amount.",
      "",
      "https://app.example/artworks/{gallery.artwork_id}/offers/1",
    ]
  })
}

test "a disabled owner is mailed their payout, but not the sale" with scenarios {
  play(() => {
    gallery = gallery_in_sale()
    since = from_now()
    gallery.set_disabled(gallery.cy, true)
    gallery.complete(:sold)
    gallery.pay_out(2)
    expect mailed(since) == [
      "ann: Blue Harbor has been sold",
      "bo: Blue Harbor has been sold",
      "cy: The gallery has paid your proceeds for Blue Harbor",
      "di: Blue Harbor has been sold",
    ]
  })
}

test "a defaulter is mailed each step to their refund, which links to the statement once there is one"
    with scenarios {
  play(() => {
    gallery = covered_gallery()
    since = from_now()
    gallery.call()
    gallery.receive(gallery.di.party(), 10_000)
    gallery.void(0)
    gallery.restore(0)
    wait(10s)
    gallery.reach_deadline()
    gallery.declare_default()
    gallery.complete(:sold)
    for index in [3, 4] { gallery.pay_out(index) }
    wait(10s)

    mails = mail_to("di", since)
    artwork: Text = "https://app.example/artworks/{gallery.artwork_id}"
    expect mails.map(it => "{it.subject} | {it.lines()[2]}") == [
      "Your payment for Blue Harbor is due | {artwork}",
      "Your payment for Blue Harbor has been received | {artwork}",
      "A receipt of yours for Blue Harbor has been voided | {artwork}",
      "A receipt of yours for Blue Harbor has been restored | {artwork}",
      "There's been a default in the buyout of Blue Harbor | {artwork}",
      "Blue Harbor has been sold | {artwork}/offers/1",
      "The gallery has paid your proceeds for Blue Harbor | {artwork}/offers/1",
      "The gallery has paid your refund for Blue Harbor | {artwork}/offers/1",
    ]
    expect mails[4].lines()[0]
      == "Bo and Di didn't pay in full, and lost their pledge. No keeper is left, so the sale goes ahead."
  })
}

test "a request to vote or pledge that was held up gives way to the call" with scenarios {
  play(() => {
    gallery = new_gallery()
    set_peer("smtp", :down)
    gallery.director.send(Server.offers.enter(gallery.artwork_id, terms_for(100)))
    for seller in [gallery.ann, gallery.cy, gallery.di] { gallery.vote(seller, :sell) }
    gallery.vote(gallery.bo, :keep)
    gallery.pledge(gallery.bo, 75)
    since = from_now()
    gallery.call()
    set_peer("smtp", :ok)
    wait(20m)
    expect mailed(since) == ["bo: Your payment for Blue Harbor is due"]
  })
}
