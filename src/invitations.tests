// An owner who hasn't accepted their invitation always has a way in when they're asked to answer.
import random
import server/scenarios
import server/scenarios {
  Checkpoint, anonymous, checkpoint, day, kill, move_clock, set_peer, start, wait,
}
import ./account { signed_in }
import ./helpers/gallery { Collector, Gallery, new_gallery, terms_for }
import ./helpers/inbox { invitations, let_pass, mail_to }
import ./main { play }
import ./model/terms { Terms }
import ./offers
import ./people { id_of }
import ./reset
import ./roles { Role }

fn only_invitation(since: Checkpoint) -> Text {
  codes = invitations("eve", since)
  expect codes.size == 1 and invitations("ann", since) == []
  codes[0]
}

fn accepts(code: Str) -> Bool {
  not (anonymous().send(Server.reset.set_password(code, "a-password")) fails _)
}

// Eve has been invited and given Di's 15 shares, so she's the gallery's `di`.
fn gallery_with_invitee(role: Role = :collector) -> Gallery {
  gallery = new_gallery()
  gallery.director.send(Server.people.invite("Eve", "eve@example.com", role))
  eve = Collector { client: anonymous(), id: id_of(gallery.director, "eve") }
  gallery.transfer(gallery.di.id, eve.id, 15)
  wait(10s)
  Gallery { ..gallery, di: eve }
}

fn eve_in(gallery: Gallery, code: Str) -> Collector {
  expect accepts(code)
  Collector { client: signed_in("eve"), id: gallery.di.id }
}

// It allows eight days for voting and eight for pledging, so that an invitation doesn't outlast
// either.
fn enter_offer(gallery: Gallery) {
  now = Clock.now()
  terms = Terms { ..terms_for(250_000), voting_ends: now + day * 8, pledging_ends: now + day * 16 }
  gallery.director.send(Server.offers.enter(gallery.artwork_id, terms))
}

test "an invitee who is enabled again gets an invitation whose link works" with scenarios {
  play(() => {
    gallery = gallery_with_invitee()
    move_clock(1h)
    since = checkpoint()
    for is_disabled in [true, false] {
      for owner in [gallery.ann, gallery.di] { gallery.set_disabled(owner, is_disabled) }
    }

    code = only_invitation(since)
    gallery.set_disabled(gallery.di, false)  // as from a screen that's behind
    expect invitations("eve", since) == [code] and accepts(code)
  })
}

test "an owner whose invitation has expired gets another with an offer, and can vote"
    with scenarios {
  play(() => {
    role = each(Role.collector, Role.director)
    gallery = gallery_with_invitee(role: role)
    move_clock(day * 8)
    since = checkpoint()
    enter_offer(gallery)
    gallery.vote(eve_in(gallery, only_invitation(since)), :keep)
    eve = gallery.director.send(Server.people.list()).first_where(it => it.id == gallery.di.id)
    expect eve.map(it => (it.name, it.role)) == ("Eve", role)
  })
}

test "that invitation replaces the earlier link, and lasts for a week" with scenarios {
  play(() => {
    since = checkpoint()
    gallery = gallery_with_invitee()
    move_clock(day * 3)
    enter_offer(gallery)
    [earlier, fresh] = invitations("eve", since) else panic("she gets two")
    expect not accepts(earlier)
    is_in_time = each(true, false)
    move_clock(day * 7 + if is_in_time { -1m } else { 1m })
    expect accepts(fresh) == is_in_time
  })
}

test "she gets another when a buyout begins and when it reopens, and can pledge" with scenarios {
  play(() => {
    gallery = gallery_with_invitee()
    enter_offer(gallery)
    for seller in [gallery.ann, gallery.cy] { gallery.vote(seller, :sell) }
    wait(10s)
    beginning = checkpoint()
    move_clock(day * 8)
    var code = only_invitation(beginning)
    if each(false, true) {
      reopening = checkpoint()
      gallery.pledge(gallery.bo, 60)
      gallery.call()
      gallery.reach_deadline()
      gallery.declare_default()
      code = only_invitation(reopening)
    }

    gallery.pledge(eve_in(gallery, code), 60)
    expect gallery.offer().stage == :decided(:bought_out)
  })
}

test "after an outage of four days, she gets the request to vote and one invitation that works"
    with scenarios {
  play(() => {
    (gallery, since) = (gallery_with_invitee(), checkpoint())
    set_peer("smtp", :down)
    gallery.director.send(Server.offers.enter(gallery.artwork_id, terms_for(250_000)))
    let_pass(day * 4)
    set_peer("smtp", :ok)
    wait(1h, jumps: 10)
    expect mail_to("eve", since).map(it => it.subject)
      == ["There's an offer for Blue Harbor", "You're invited"]
    expect accepts(only_invitation(since))
  })
}

test "she gets none for a buyout that began and ended while the server was down" with scenarios {
  play(() => {
    gallery = gallery_with_invitee()
    enter_offer(gallery)
    for seller in [gallery.ann, gallery.cy] { gallery.vote(seller, :sell) }
    wait(10s)
    since = checkpoint()
    kill()
    move_clock(day * 17)
    start([])
    expect invitations("eve", since) == []
  })
}

// The vote or the buyout in which Eve can answer just now. Each has a different text.
fn chance(gallery: Gallery) -> Text? {
  offer = try gallery.open_offer()
  if offer.stage is :decided(_) { return none }
  "offer {offer.number}, {offer.stage == :voting}, default {offer.payments.defaults.size}"
}

// Takes the artwork a step further. Nobody ever pays, so there's always a next one.
fn advance(edit rng: random.Rng, gallery: Gallery) {
  offer = gallery.open_offer() else return enter_offer(gallery)
  is_bo_out = offer.lines.any(it => it.has_defaulted)
  match (offer.stage, offer.payments.standing) {
    (:voting, _) => {
      gallery.vote(gallery.ann, :sell)
      gallery.vote(gallery.cy, if rng.below(4) > 0 { :sell } else { :keep })
      move_clock(offer.terms.voting_ends - Clock.now())
    }
    (:buyout, _) if is_bo_out or rng.below(4) == 0 => move_clock(offer.buyout.ends - Clock.now())
    (:buyout, _) => gallery.pledge(gallery.bo, 60)
    (_, :to_call) => {
      gallery.call()
      gallery.reach_deadline()
    }
    (_, :overdue) => gallery.declare_default()
    (:decided(outcome), _) => gallery.close(outcome)
  }
}

test "whatever gives her a chance to answer, and nothing else, brings her a link that works" (
  seed: u32,
) with scenarios {
  set_time_limit(5m)
  play(() => {
    var gallery = gallery_with_invitee(), rng = random.new(seed)
    steps = rng.below(10)
    for step in 0..100 {
      Gallery { ann, bo, cy, .. } = copy gallery
      gallery.director = signed_in("director")  // A session lasts for 30 days.
      gallery.ann = Collector { ..ann, client: signed_in("ann") }
      gallery.bo = Collector { ..bo, client: signed_in("bo") }
      gallery.cy = Collector { ..cy, client: signed_in("cy") }

      (since, before, is_outage) = (checkpoint(), chance(gallery), rng.below(3) == 0)
      if is_outage { set_peer("smtp", :down, optional: true) }
      advance(edit rng, gallery)
      if rng.below(4) == 0 { start([]) }
      is_asked = chance(gallery) is some(now) and before != now
      if is_outage {
        let_pass(day * 4)
        set_peer("smtp", :ok, optional: true)
        wait(1h, jumps: 10)
      }

      codes = invitations("eve", since)
      expect codes.size == (if is_asked { 1 } else { 0 }) and invitations("bo", since) == []
      if is_asked and step >= steps {
        expect accepts(codes[0])
        return
      }
    }

    panic("she's asked in every offer")
  })
}
