// What happens between people while an offer is open. These call the server as the page would.
import tasks
import server/scenarios { anonymous, day, kill, move_clock, power_loss, start }
import ./artworks
import ./helpers/gallery { collector, gallery_in_buyout, gallery_with_offer, terms_for }
import ./main { play }
import ./model/offer { Stage }
import ./offers

test "two keepers who pledge at once never take more shares than there are" with scenarios {
  play(() => {
    gallery = gallery_in_buyout()
    keepers = [gallery.bo, gallery.di].map(it => (it.client, gallery.seen_by(it)))
    replies = simulate(only: [], () => {
      tasks.map_index(2, i => keepers[i].0.post_call(Server.answers.pledge(keepers[i].1, 40)))
    })

    expect replies.count(it => it.contains("Only 20 shares can still be yours.")) == 1
    expect gallery.offer().lines.map(it => it.pledged).sorted() == [0, 0, 0, 40]
  })
}

test "the last share is either covered or given up, when two keepers race" with scenarios {
  play(() => {
    gallery = gallery_in_buyout()
    gallery.pledge(gallery.bo, 59)
    taking_back = gallery.bo.client.new_call(Server.answers.pledge(gallery.seen_by(gallery.bo), 0))
    covering = gallery.di.client.new_call(Server.answers.pledge(gallery.seen_by(gallery.di), 1))
    (taken_back, _) =
      simulate(only: [], () => tasks.all(() => taking_back.send(), () => covering.send()))
    expect gallery.offer().buyout.uncovered == if taken_back.contains("are final") { 0 } else { 59 }
  })
}

test "a keeper who pledges as the last one passes is either in time or refused" with scenarios {
  play(() => {
    gallery = gallery_in_buyout()
    gallery.pass(gallery.bo)
    covering = gallery.bo.client.new_call(Server.answers.pledge(gallery.seen_by(gallery.bo), 60))
    passing =
      gallery.di.client.new_call(Server.answers.set_passed(gallery.seen_by(gallery.di), true))
    (covered, passed) =
      simulate(only: [], () => tasks.all(() => covering.send(), () => passing.send()))
    is_late = covered.contains("The time for pledging is over.")
    expect passed.contains("the pledges are final") == not is_late
    expect gallery.offer().stage == :decided(if is_late { :sold } else { :bought_out })
  })
}

test "an offer that's withdrawn as the deciding vote comes is either withdrawn or binding"
    with scenarios {
  play(() => {
    gallery = gallery_with_offer()
    gallery.vote(gallery.ann, :sell)
    is_last = each(true, false)
    if is_last {
      for keeper in [gallery.bo, gallery.cy] { gallery.vote(keeper, :keep) }
    }

    voting = gallery.di.client.new_call(Server.answers.vote(gallery.seen_by(gallery.di), :sell))
    withdrawing = gallery.director.new_call(Server.offers.close(gallery.artwork_id, 1, :withdrawn))
    (voted, withdrawn) =
      simulate(only: [], () => tasks.all(() => voting.send(), () => withdrawing.send()))
    is_binding = withdrawn.contains("can't be withdrawn")
    expect voted.contains("That offer has been closed.") == not is_binding
    stage = gallery.director.send(Server.artworks.one(gallery.artwork_id)).offer?.stage
    expect stage
      == if is_binding {
        some(if is_last { Stage.buyout } else { Stage.voting })
      } else {
        none
      }
  })
}

test "a pledge outlasts a power cut, and a late copy doesn't undo a newer one" with scenarios {
  play(() => {
    gallery = gallery_in_buyout()
    late = Server.answers.pledge(gallery.seen_by(gallery.bo), 50)
    gallery.pledge(gallery.bo, 10)
    before = gallery.offer()
    power_loss()
    start([])
    expect gallery.bo.client.send(late) fails e and e.message.contains("on another screen")
    expect gallery.offer() == before and before.buyout.uncovered == 50
  })
}

test "a vote on one offer never lands on the next" with scenarios {
  play(() => {
    gallery = gallery_with_offer()
    seen = gallery.seen_by(gallery.ann)
    gallery.close(:withdrawn)
    gallery.director.send(Server.offers.enter(gallery.artwork_id, terms_for(10)))
    expect gallery.ann.client.send(Server.answers.vote(seen, :sell)) fails e
      and e.message == "That offer has been closed."
    expect gallery.director.send(Server.offers.close(gallery.artwork_id, 1, :withdrawn)) fails _
  })
}

test "deadlines hold even if the server was down when they passed" with scenarios {
  play(() => {
    gallery = gallery_with_offer()
    gallery.vote(gallery.ann, :sell)
    gallery.vote(gallery.di, :sell)
    kill()
    move_clock(day * 8)
    start([])
    expect gallery.vote(gallery.bo, :keep) fails e
      and e.message == "Voting on this offer has ended."
    gallery.pledge(gallery.bo, 54)
    expect gallery.close(:sold) fails e and e.message == "The keepers still have time to pledge."

    move_clock(day * 7)
    expect gallery.pledge(gallery.cy, 1) fails e and e.message == "The time for pledging is over."
    expect gallery.close(:bought_out) fails e and e.message == "That isn't what the owners decided."
    gallery.complete(:sold)
    expect gallery.holdings() == ["Ann 40", "Bo 25", "Cy 20", "Di 15"]
  })
}

test "nobody answers for an owner, and only a director enters or closes an offer" with scenarios {
  play(() => {
    gallery = gallery_in_buyout()
    (id, seen) = (gallery.artwork_id, gallery.seen_by(gallery.bo))
    for call in [
      Server.answers.vote(seen, :sell),
      Server.answers.pledge(seen, 1),
      Server.answers.set_passed(seen, true),
    ] {
      expect anonymous().send(call) fails e and e.kind is :signed_out
      expect gallery.director.send(call) fails e and e.kind is :forbidden
    }

    expect collector("Eve").client.send(Server.answers.pledge(seen, 1)) fails e
      and e.kind is :not_found
    expect gallery.pledge(gallery.ann, 1) fails e and e.kind is :forbidden
    expect gallery.pass(gallery.ann) fails e and e.kind is :forbidden
    expect gallery.close(:withdrawn) fails e and e.message.contains("can't be withdrawn")

    gallery.pledge(gallery.bo, 60)
    for call in [Server.offers.close(id, 1, :bought_out), Server.offers.enter(id, terms_for(5))] {
      expect gallery.bo.client.send(call) fails e and e.kind is :forbidden
    }

    gallery.complete(:bought_out)
    expect gallery.holdings() == ["Bo 85", "Di 15"]
    expect gallery.ann.client.send(Server.artworks.one(id)) fails e and e.kind is :not_found
  })
}
