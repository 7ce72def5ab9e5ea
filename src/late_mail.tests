// The mail about an offer and its payments, when the relay holds it up.
import random
import server/scenarios
import server/scenarios {
  Behavior, checkpoint, day, kill, power_loss, set_peer, set_peer_behavior, start, stored_rows,
  wait,
}
import ./account { signed_in }
import ./helpers/gallery { Gallery, covered_gallery, gallery_with_offer, new_gallery, terms_for }
import ./helpers/inbox { from_now, let_pass, mail_to, mailed }
import ./main { play }
import ./model/payment { Amount, Party }
import ./model/terms { Terms }
import ./offers
import ./reports { Report }

// 450 asks for another try, and 550 is for good. Everyone else's mail goes.
fn refuse(name: Str, status: Int) {
  behavior = Behavior { response: :status(status), path: "{name}@example.com" }
  set_peer_behavior("smtp", behavior, optional: true)
}

test "a request to pay outlasts an outage and a restart, until its deadline" with scenarios {
  play(() => {
    gallery = covered_gallery()
    wait(10s)
    set_peer("smtp", :down)
    gallery.call()
    wait(10s)
    kill()
    start([])
    days = each(5, 15)
    let_pass(day * days)

    since = checkpoint()
    set_peer("smtp", :ok, optional: true)
    wait(1h, jumps: 10)
    asked = ["bo", "di"].map(it => "{it}: Your payment for Blue Harbor is due")
    expect mailed(since) == if days == 5 { asked } else { [] }
  })
}

test "the mail about a recorded buyout outlasts an outage of ten days" with scenarios {
  play(() => {
    gallery = covered_gallery()
    gallery.collect()
    wait(10s)
    set_peer("smtp", :down)
    gallery.close(:bought_out)
    let_pass(day * 10)

    since = checkpoint()
    set_peer("smtp", :ok, optional: true)
    wait(20m)
    subject = "The keepers of Blue Harbor have bought out the sellers"
    expect mailed(since) == ["ann", "bo", "cy", "di"].map(it => "{it}: {subject}")
  })
}

test "mail that the relay refuses for good is dropped, and mail that it puts off isn't"
    with scenarios {
  play(() => {
    gallery = covered_gallery()
    wait(10s)
    status = each(550, 450)
    refuse("bo", status)
    calling = checkpoint()
    gallery.call()
    expect mailed(calling) == ["di: Your payment for Blue Harbor is due"]
    expect calling.was_logged("{status} at recipients")
    let_pass(day * 4)

    since = checkpoint()
    set_peer("smtp", :ok, optional: true)
    wait(20m)
    expect mailed(since)
      == if status == 450 { ["bo: Your payment for Blue Harbor is due"] } else { [] }
  })
}

test "a restoration that was held up is mailed before the void that followed it" with scenarios {
  play(() => {
    gallery = covered_gallery()
    gallery.collect()
    gallery.void(1)
    since = from_now()
    set_peer("smtp", :down)
    gallery.void(0)
    gallery.restore(1)
    wait(20m)
    set_peer("smtp", :ok)
    status = each(none, some(450), some(550))
    if status is some(refusal) { refuse("bo", refusal) }
    gallery.void(1)
    wait(20m)
    expect mail_to("di", since).map(it => Text(it.body.cut('.').0))
      == ["That payment counts again", "That payment no longer counts"]
    expect mail_to("bo", since).size == if status is none { 1 } else { 0 }
  })
}

test "a request to pay that was held up is mailed before the receipt" with scenarios {
  play(() => {
    gallery = covered_gallery()
    since = from_now()
    set_peer("smtp", :down)
    gallery.call()
    wait(20m)
    set_peer("smtp", :ok)
    gallery.receive(gallery.di.party(), 50_000)
    wait(20m)
    expect mailed(since)[1..] == [
      "di: Your payment for Blue Harbor is due",
      "di: Your payment for Blue Harbor has been received",
    ]
  })
}

test "closing an offer drops the held-up requests about that artwork alone" with scenarios {
  play(() => {
    harbor = new_gallery()
    pears = harbor.add_another("Two Pears")
    since = checkpoint()
    set_peer("smtp", :down)
    for gallery in [harbor, pears] {
      gallery.director.send(Server.offers.enter(gallery.artwork_id, terms_for(250_000)))
    }

    harbor.close(:withdrawn)
    set_peer("smtp", :ok)
    wait(20m)
    expect mailed(since).filter(it => it.starts_with("ann")).sorted() == [
      "ann: The offer for Blue Harbor has been withdrawn",
      "ann: There's an offer for Two Pears",
    ]
  })
}

test "steps that are taken while a mail is being sent don't overtake it, and aren't lost"
    with scenarios {
  play(() => {
    gallery = gallery_with_offer()
    since = from_now()
    set_peer("smtp", :slow(5s))
    for seller in [gallery.ann, gallery.cy] { gallery.vote(seller, :sell) }
    for keeper in [gallery.bo, gallery.di] { gallery.vote(keeper, :keep) }
    gallery.pledge(gallery.di, 60)
    wait(1s)
    gallery.collect()  // This drops the request to pledge, which is on its way.
    gallery.void(0)
    wait(each(0s, 7s, 13s))
    gallery.restore(0)
    power_loss()
    start([])
    wait(5m)

    // A mail that the server didn't see arrive is sent again, under the same id.
    mails = Map.of(mail_to("di", since), it => (it.id, it.subject))
    expect mails.values().filter(it => not it.starts_with("Your chance")) == [
      "Your payment for Blue Harbor is due",
      "Your payment for Blue Harbor has been received",
      "A receipt of yours for Blue Harbor has been voided",
      "A receipt of yours for Blue Harbor has been restored",
    ]
    expect not mails.values()[1..].any(it => it.starts_with("Your chance"))
    expect stored_rows("outbox").is_empty()
  })
}

// ## Against a plain post office, which is written from NOTES.md

const names: [Str] = ["ann", "bo", "cy", "di"]

type Relay = working | down | deferring(who: Int) | refusing(who: Int)

// `about` is a part of its subject. Only a request has a deadline.
data Letter { who: Int, about: Text, deadline: Moment? = none }

data PostOffice { relay: Relay = :working, held: List<Letter> = [], sent: List<Letter> = [] }

fn PostOffice.post(edit self, readers: [Int], about: Str, deadline: Moment? = none) {
  for who in readers { @held.push(Letter { who, about, deadline }) }
}

fn PostOffice.drop_requests(edit self) { @held.retain(it => it.deadline is none) }

fn PostOffice.send_what_it_can(edit self) {
  for letter in replace(edit @held, []) {
    is_expired = letter.deadline is some(deadline) and Clock.now() >= deadline
    if is_expired or @relay == :refusing(letter.who) { continue }
    is_held = @relay == :down or @relay == :deferring(letter.who)
    if is_held { @held.push(letter) } else { @sent.push(letter) }
  }
}

fn PostOffice.set_relay(edit self, relay: Relay) {
  @relay = relay
  set_peer("smtp", if relay == :down { :down } else { :ok }, optional: true)
  if relay is :deferring(who) { refuse(names[who], 450) }
  if relay is :refusing(who) { refuse(names[who], 550) }
}

// The buyer is never mailed.
fn readers(gallery: Gallery, parties: [Party]) -> List<Int> {
  owners = [gallery.ann, gallery.bo, gallery.cy, gallery.di].map(it => it.party())
  parties.filter_map(party => owners.find(party))
}

// Takes the offer a step further, or waits for its call's deadline.
fn advance(edit rng: random.Rng, edit office: PostOffice, gallery: Gallery, offer: Report) {
  everyone = [0, 1, 2, 3]
  match (offer.stage, offer.payments.standing) {
    (:voting, _) => {
      for seller in [gallery.ann, gallery.cy] { gallery.vote(seller, :sell) }
      for keeper in [gallery.bo, gallery.di] { gallery.vote(keeper, :keep) }
      office.post([1, 3], "Your chance", deadline: offer.terms.pledging_ends)
    }
    (:buyout, _) if offer.payments.defaults.is_empty() => {
      for keeper in [gallery.bo, gallery.di] { gallery.pledge(keeper, 30) }
    }
    (:buyout, _) => {
      is_bo_out = offer.lines.any(it => it.id == gallery.bo.id and it.has_defaulted)
      gallery.pledge(if is_bo_out { gallery.di } else { gallery.bo }, 60)
    }
    (_, :to_call) => {
      gallery.call()
      payments = gallery.offer().payments
      payers = readers(gallery, payments.dues.filter(it => it.left > 0).map(it => it.payer))
      office.drop_requests()
      office.post(payers, "is due", deadline: payments.call?.deadline)
    }
    (_, :awaited) if rng.below(4) == 0 => gallery.reach_deadline()
    (_, :awaited) => {
      unpaid = offer.payments.dues.filter(it => it.left > 0)
      due = unpaid[rng.below(unpaid.size)]
      gallery.receive(due.payer, Amount(due.left))
      office.post(readers(gallery, [due.payer]), "received")
    }
    (_, :overdue) => {
      gallery.declare_default()
      office.drop_requests()
      office.post(everyone, "default")
    }
    (:decided(outcome), _) => {
      gallery.close(outcome)
      office.drop_requests()
      office.post(everyone, if outcome == :sold { "been sold" } else { "bought out" })
    }
  }
}

// Voids a receipt, and usually restores it.
fn correct(edit rng: random.Rng, edit office: PostOffice, gallery: Gallery) {
  receipts = (gallery.open_offer() else return).payments.receipts.map(it => it.receipt)
  index = receipts.find_last_where(it => it.voided_at is none) else return
  gallery.void(index)
  office.post(readers(gallery, [receipts[index].payer]), "voided")
  if rng.below(4) == 0 { return }
  gallery.restore(index)
  office.post(readers(gallery, [receipts[index].payer]), "restored")
}

test "whatever the relay does, everyone gets what a plain post office sends, in that order" (
  seed: u32,
) with scenarios {
  set_time_limit(5m)
  play(() => {
    var gallery = new_gallery(), rng = random.new(seed), office = PostOffice {}
    wait(10s)
    (since, now) = (checkpoint(), Clock.now())
    office.set_relay(:down)
    terms = Terms { ..terms_for(100), voting_ends: now + day * 6, pledging_ends: now + day * 60 }
    gallery.director.send(Server.offers.enter(gallery.artwork_id, terms))
    office.post([0, 1, 2, 3], "There's an offer", deadline: terms.voting_ends)
    for round in 0..12 {
      wait(10s)
      office.send_what_it_can()
      if rng.below(4) == 0 { start([]) }
      if rng.below(3) == 0 { let_pass(day * 4) }
      gallery.director = signed_in("director")  // A session lasts for 30 days.
      gallery.bo.client = signed_in("bo")
      gallery.di.client = signed_in("di")

      who = rng.below(4)
      relays = [Relay.working, :down, :down, :down, :deferring(who), :refusing(who)]
      office.set_relay(if round == 11 { :working } else { relays[rng.below(relays.size)] })
      if rng.below(2) == 0 { correct(edit rng, edit office, gallery) }
      wait(20m, jumps: 10)
      office.send_what_it_can()
      for reader, name in names {
        subjects = mail_to(name, since).map(it => it.subject)
        expected = office.sent.filter(it => it.who == reader).map(it => it.about)
        got = subjects.map(subject => expected.first_where(it => subject.contains(it)) else subject)
        expect got == expected
      }

      if gallery.open_offer() is some(offer) { advance(edit rng, edit office, gallery, offer) }
    }
  })
}
