// The server on the data in test/old_data/0004/. The release of saved/0004, which tracked no
// payments, wrote that in a scene, so don't make it again. Eve is a second director. Each artwork
// had the usual owners, offer and votes.
// - "Blue Harbor" has been sold.
// - In "Two Pears", Bo has pledged for 40 and Di for 20, and the buyout hasn't been recorded.
// - "Red Barn" had the same pledges, and its buyout has been recorded.
import server/scenarios
import ../collection
import ../helpers/releases { Release, gallery_of, statement_for_ann }

const files = embed "../../test/old_data/0004/"
const release = Release { files, days_later: 2 }

fn figures(title: Str) -> List<Text> {
  statement_for_ann(gallery_of(title), 1).offer.lines.map(it => "{it.name} {it.proceeds} {it.cost}")
}

test "the offers that were closed before payments were tracked keep their amounts, and owe nothing"
    with scenarios {
  release.play(() => {
    expect figures("Blue Harbor")
      == ["Ann 100000.00 0.00", "Bo 62500.00 0.00", "Cy 50000.00 0.00", "Di 37500.00 0.00"]
    expect figures("Red Barn")
      == ["Ann 100000.00 0.00", "Bo 62500.00 100000.00", "Cy 50000.00 0.00", "Di 37500.00 50000.00"]
    for title in ["Blue Harbor", "Red Barn"] {
      statement = statement_for_ann(gallery_of(title), 1)
      expect statement.debts == [] and statement.offer.payments.receipts == []
    }

    gallery = gallery_of("Blue Harbor")
    expect gallery.ann.client.send(Server.collection.owed_to_me()) == []
    expect gallery.director.send(Server.collection.payouts_left()) == []
  })
}

test "a buyout that was covered before then has to be called for and paid" with scenarios {
  release.play(() => {
    gallery = gallery_of("Two Pears")
    expect gallery.close(:bought_out) fails e and e.message.contains("called for and paid")
    gallery.complete(:bought_out)
    expect gallery.holdings() == ["Bo 65", "Di 35"]
    expect gallery.debts() == ["Ann proceeds 100000.00", "Cy proceeds 50000.00"]
  })
}
