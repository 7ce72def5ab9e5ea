// The server on the data in test/old_data/0003/. The release of saved/0003 wrote that in a scene,
// and this one couldn't, so don't make it again. Each artwork began with the usual four owners.
// - "Blue Harbor" has been sold.
// - "Two Pears" had an offer withdrawn with 85 shares for selling, and Bo then gave Cy 5 shares. In
//   its second offer, Ann and Cy are selling 65 and Bo has pledged for 10. Its title was "Two
//   Paers" until that buyout had begun.
// - "Red Barn" is in its vote, where only Ann has voted, to sell. That offer's mail hasn't gone.
// - Di was then disabled.
import server/scenarios
import server/scenarios { Checkpoint, day, kill, move_clock, start }
import ../helpers/gallery { blue_harbor }
import ../helpers/inbox { mail_to }
import ../helpers/releases { Release, gallery_of, returning, statement_for_ann }
import ../model/artwork { Label }
import ../people

const files = embed "../../test/old_data/0003/"
const release = Release { files, days_later: 2 }

test "an offer that was withdrawn against a majority stands, and the next can be finished"
    with scenarios {
  release.play(() => {
    gallery = gallery_of("Two Pears")
    withdrawn = statement_for_ann(gallery, 1)
    expect (withdrawn.offer.stage, withdrawn.offer.tally.selling) == (:decided(:withdrawn), 85)

    gallery.pledge(gallery.bo, 65)
    gallery.complete(:bought_out)
    expect gallery.holdings() == ["Bo 85", "Di 15"]
    expect statement_for_ann(gallery, 1).offer == withdrawn.offer
    expect statement_for_ann(gallery, 2).offer.lines.map(it => "{it.name} {it.proceeds} {it.cost}")
      == ["Ann 120000.00 0.00", "Cy 75000.00 0.00", "Bo 60000.00 195000.00", "Di 45000.00 0.00"]
  })
}

test "a vote that has a disabled owner is mailed, and can be finished with or without them"
    with scenarios {
  release.play(() => {
    expect mail_to("bo", Checkpoint {}).map(it => it.subject) == ["There's an offer for Red Barn"]

    gallery = gallery_of("Red Barn")
    for owner in [gallery.bo, gallery.cy] { gallery.vote(owner, :sell) }
    if each(true, false) {
      gallery.director.send(Server.people.set_disabled(gallery.di.id, false))
      gallery.vote(returning(gallery.director, "di"), :sell)
    } else {
      move_clock(day * 15)
    }

    gallery.complete(:sold)
    expect statement_for_ann(gallery, 1).offer.lines[0].proceeds == 100_000
  })
}

test "a sale's statement keeps its artist after a correction, and after a restart" with scenarios {
  release.play(() => {
    gallery = gallery_of("Blue Harbor")
    sale = statement_for_ann(gallery, 1)
    expect sale.label == blue_harbor
    expect sale.offer.lines[0].is_me and sale.offer.lines[0].proceeds == 100_000

    gallery.relabel(Label { ..blue_harbor, artist: "Circle of Ines Varga" })
    expect statement_for_ann(gallery, 1) == sale
    kill()
    start([])
    expect statement_for_ann(gallery, 1) == sale
    expect gallery.label().artist == "Circle of Ines Varga"
  })
}

test "each saved offer, open or closed, keeps the whole label that it last showed" with scenarios {
  release.play(() => {
    gallery = gallery_of("Two Pears")
    shown = Label {
      title: "Two Pears",
      artist: "Tomas Reyl",
      year: "c. 1910",
      medium: "Oil on board",
    }

    expect gallery.relabel(blue_harbor) fails e and e.kind is :invalid
    gallery.pledge(gallery.bo, 65)
    gallery.complete(:bought_out)
    gallery.relabel(blue_harbor)
    for number in [1, 2] { expect statement_for_ann(gallery, number).label == shown }
  })
}
