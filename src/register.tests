import server/scenarios { kill, start }
import ./gallery { blue_harbor, collector, new_gallery }
import ./main { play }
import ./collection

test "an artwork is added once, even if it's sent again after the server is killed" with scenarios {
  play(() => {
    gallery = new_gallery()
    adding =
      Server.register.add(blue_harbor, [gallery.ann.with_shares(1), gallery.bo.with_shares(2)])
    same_call = gallery.director.with_header("idempotency-key", "k1")
    id = same_call.send(adding)
    kill()
    start([])
    expect same_call.send(adding) == id
    expect gallery.director.send(Server.collection.cards()).map(it => it.total_shares) == [3, 100]
  })
}

test "an artwork needs two different owners who have accounts, and not too many shares"
    with scenarios {
  play(() => {
    gallery = new_gallery()
    (ann, bo) = (gallery.ann.with_shares(1), gallery.bo.with_shares(1_000_000))
    mistakes: List<(List<Allotment>, Text)> = [
      ([ann], "List from 2 to 50 owners."),
      (List.filled(51, ann), "List from 2 to 50 owners."),
      ([ann, ann], "They're already listed."),
      ([ann, Allotment { owner_id: "nobody", shares: 1 }], "Choose someone who has an account."),
      ([ann, bo], "An artwork can have up to 1,000,000 shares in all."),
    ]

    for (owners, message) in mistakes {
      expect gallery.director.send(Server.register.add(blue_harbor, owners)) fails e
        and e.message == message
    }
  })
}

test "a collector can't add an artwork" with scenarios {
  play(() => {
    (ann, bo) = (collector("Ann"), collector("Bo"))
    adding = Server.register.add(blue_harbor, [ann.with_shares(9), bo.with_shares(1)])
    expect ann.client.send(adding) fails e and e.kind is :forbidden
  })
}
