// The mail that tells a transfer's giver and receiver of it.
import random
import server/scenarios
import server/scenarios { checkpoint, day, set_peer, start, wait }
import ./helpers/gallery { Collector, Gallery, collector, new_gallery, terms_for }
import ./helpers/inbox { all_mail, mail_to }
import ./main { play }
import ./model/artwork { Label, Title }
import ./model/shares { Shares }
import ./offers
import ./people { id_of }
import ./register

test "a transfer is mailed to its giver and its receiver, even if they're disabled" with scenarios {
  play(() => {
    gallery = new_gallery()
    gallery.set_disabled(gallery.ann, true)
    gallery.set_disabled(gallery.di, each(false, true))
    since = checkpoint()
    gallery.transfer(gallery.ann.id, gallery.di.id, 40)
    expect gallery.transfer(gallery.bo.id, gallery.di.id, 26) fails _
    wait(10s)

    subject = "Shares in Blue Harbor have been transferred"
    moved = "40 shares in Blue Harbor went from Ann to Di on 2027-03-01 at 09:00 UTC."
    link: Text = "https://app.example/artworks/{gallery.artwork_id}"
    expect mail_to("ann", since).map(it => [it.subject] + it.lines())
      == [[subject, moved, "After that transfer, you hold none."]]
    expect mail_to("di", since).map(it => [it.subject] + it.lines())
      == [[subject, moved, "After that transfer, you hold 55 shares.", "", link]]
    expect all_mail(since).size == 2
    expect since.places_reached("ann@example.com") == [:mail("ann@example.com")]
    expect since.places_reached("di@example.com") == [:mail("di@example.com")]
  })
}

test "a transfer's mail that was held up still goes, after an offer has come and gone"
    with scenarios {
  play(() => {
    gallery = new_gallery()
    set_peer("smtp", :down)
    gallery.transfer(gallery.bo.id, gallery.cy.id, 5)
    gallery.director.send(Server.offers.enter(gallery.artwork_id, terms_for(250_000)))
    gallery.close(:withdrawn)
    since = checkpoint()
    set_peer("smtp", :ok)
    wait(20m)

    for (name, held) in [("bo", 20), ("cy", 25)] {
      [told, closing] =
        mail_to(name, since).sorted_by(it => it.subject) else panic("they get two mails")
      expect told.lines()[0].starts_with("5 shares in Blue Harbor went from Bo to Cy")
      expect told.lines()[1] == "After that transfer, you hold {held} shares."
      expect closing.subject == "The offer for Blue Harbor has been withdrawn"
    }

    expect all_mail(since).all(it => not it.body.contains("Please vote"))
  })
}

test "a transfer's mail outlasts a week's outage, the artwork and a withdrawn invitation"
    with scenarios {
  set_time_limit(2m)
  play(() => {
    gallery = new_gallery()
    gallery.director.send(Server.people.invite("Eve", "eve@example.com", :collector))
    eve_id = id_of(gallery.director, "eve")
    wait(10s)
    set_peer("smtp", :down)
    gallery.transfer(gallery.ann.id, eve_id, 1)
    gallery.transfer(eve_id, gallery.bo.id, 1)
    gallery.director.send(Server.people.withdraw(eve_id))
    gallery.director.send(Server.register.remove(gallery.artwork_id, gallery.seen_owners()))
    wait(day * 7)

    since = checkpoint()
    set_peer("smtp", :ok)
    wait(20m)
    expect mail_to("eve", since).map(it => it.lines()[1]).sorted()
      == ["After that transfer, you hold 1 share.", "After that transfer, you hold none."]
    expect all_mail(since).size == 4
  })
}

// Something that could keep a mail from going, or change what it says.
fn interfere(edit rng: random.Rng, gallery: Gallery, people: [Collector]) {
  match rng.below(5) {
    0 => set_peer("smtp", if rng.below(3) == 0 { :ok } else { :down }, optional: true)
    1 => gallery.set_disabled(people[rng.below(people.size)], true)
    2 => start([])
    3 => {
      title = Title.of("Harbor {rng.below(100)}") else panic("that's short enough")
      gallery.relabel(Label { ..gallery.label(), title })
    }
    else => {
      for person in people { gallery.set_disabled(person, false) }
      gallery.director.send(Server.offers.enter(gallery.artwork_id, terms_for(100)))
      gallery.close(:withdrawn)
    }
  }
}

test "everyone is told of just the transfers that changed their shares, as things stood then" (
  seed: u32,
) with scenarios {
  set_time_limit(5m)
  play(() => {
    (gallery, names) = (new_gallery(), ["Ann", "Bo", "Cy", "Di", "Eve"])
    people = [gallery.ann, gallery.bo, gallery.cy, gallery.di, collector("Eve")]
    var rng = random.new(seed), held = [40, 25, 20, 15, 0]
    var expected = List.filled(5, List<(Text, Text, Bool)>())
    since = checkpoint()
    for _ in 0..12 {
      interfere(edit rng, gallery, people)
      (giver, receiver) = (rng.below(5), rng.below(5))
      count = if rng.below(3) == 0 { max(held[giver], 1) } else { 1 + rng.below(20) }
      is_refused = gallery.transfer(people[giver].id, people[receiver].id, Shares(count)) fails _
      expect is_refused == (giver == receiver or count > held[giver])
      if is_refused { continue }

      held[giver] -= count
      held[receiver] += count
      title = gallery.label().title
      moved: Text = "{count.with_noun("share", "shares")} in {title} went from {names[giver]} to {names[receiver]}"
      for who in [giver, receiver] {
        left = if held[who] == 0 { "none" } else { held[who].with_noun("share", "shares") }
        expected[who].push((moved, "After that transfer, you hold {left}.", held[who] > 0))
      }
    }

    set_peer("smtp", :ok, optional: true)
    wait(20m)
    for who, name in names {
      told =
        mail_to(name, since).filter(it => it.subject.ends_with("transferred")).map(it => it.lines())
      expect told.map(it => (Text(it[0].cut_text(" on 2027").0), it[1], it.size > 2)).sorted()
        == expected[who].sorted()
    }
  })
}
