// The people and the artwork that most scenes start from.
import calls { Edit, Seen }
import test_tabs { BrowserTab }
import time
import server/scenarios { TestClient, day, move_clock }
import ../account { signed_in }
import ../answers { Answer }
import ../artworks
import ../artworks { Owner }
import ../model/artwork { Label, Title }
import ../model/offer { Outcome, Vote }
import ../model/payment { Amount, Party }
import ../model/shares { Pledge, Shares }
import ../model/terms { Price, Terms }
import ../offers
import ../payment_reports { Revision }
import ../payments
import ../people { invited }
import ../register { Allotment }
import ../reports { Report }
import ../statements

pub data Collector { client: TestClient, id: Text }

pub fn collector(name: Str) -> Collector {
  (client, id) = invited(name)
  Collector { client, id }
}

pub fn Collector.with_shares(self, shares: Shares) -> Allotment {
  Allotment { owner_id: @id, shares }
}

pub fn Collector.party(self) -> Party { :owner(@id) }

// Of the 100 shares in "Blue Harbor", Ann has 40, Bo 25, Cy 20 and Di 15.
pub data Gallery {
  director: TestClient,
  ann: Collector,
  bo: Collector,
  cy: Collector,
  di: Collector,
  artwork_id: Text,
}

pub const blue_harbor = Label { title: "Blue Harbor", artist: "Ines Varga", year: "1962" }

pub fn new_gallery() -> Gallery {
  director = signed_in("director")
  (ann, bo, cy, di) = (collector("Ann"), collector("Bo"), collector("Cy"), collector("Di"))
  owners: List<Allotment> = [
    ann.with_shares(40), bo.with_shares(25), cy.with_shares(20), di.with_shares(15),
  ]
  artwork_id = director.send(Server.register.add(blue_harbor, owners))
  Gallery { director, ann, bo, cy, di, artwork_id }
}

// The same people, with the same shares in a second artwork.
pub fn Gallery.add_another(self, title: Title) -> Gallery {
  owners = [@ann.with_shares(40), @bo.with_shares(25), @cy.with_shares(20), @di.with_shares(15)]
  artwork_id = @director.send(Server.register.add(Label { ..blue_harbor, title }, owners))
  Gallery { ..self, artwork_id }
}

// Scenes start on March 1 at 09:00. Voting ends at noon on March 8, and pledging a week later.
pub fn terms_for(price: Price) -> Terms {
  voting_ends = time.parse("2027-03-08T12:00:00Z") else panic("that's a time")
  Terms {
    buyer: "The Marlow Trust",
    price,
    currency: :usd,
    voting_ends,
    pledging_ends: voting_ends + day * 7,
  }
}

// The usual price is $2,500 a share.
pub fn gallery_with_offer(price: Price = 250_000) -> Gallery {
  gallery = new_gallery()
  gallery.director.send(Server.offers.enter(gallery.artwork_id, terms_for(price)))
  gallery
}

// Ann and Cy are selling their 60 shares, and Bo and Di would keep theirs.
pub fn gallery_in_buyout(price: Price = 250_000) -> Gallery {
  gallery = gallery_with_offer(price: price)
  gallery.vote(gallery.ann, :sell)
  gallery.vote(gallery.bo, :keep)
  gallery.vote(gallery.cy, :sell)
  gallery.vote(gallery.di, :keep)
  gallery
}

// Bo and Di have passed, so the buyer has to pay.
pub fn gallery_in_sale() -> Gallery {
  gallery = gallery_in_buyout()
  for keeper in [gallery.bo, gallery.di] { gallery.pass(keeper) }
  gallery
}

// Bo has pledged $100,000 for 40 shares, and Di $50,000 for the other 20.
pub fn covered_gallery() -> Gallery {
  gallery = gallery_in_buyout()
  gallery.pledge(gallery.bo, 40)
  gallery.pledge(gallery.di, 20)
  gallery
}

// Bo has paid for that in full and Di only $10,000, and the call's deadline has come.
pub fn overdue_gallery() -> Gallery {
  gallery = covered_gallery()
  gallery.call()
  gallery.receive(gallery.bo.party(), 100_000)
  gallery.receive(gallery.di.party(), 10_000)
  gallery.reach_deadline()
  gallery
}

pub fn Gallery.open_offer(self) -> Report? {
  @director.send(Server.artworks.one(@artwork_id)).offer
}

pub fn Gallery.offer(self) -> Report { @open_offer() else panic("no offer is open") }

// What an owner's screen would pass back if it were up to date.
pub fn Gallery.seen_by(self, owner: Collector) -> Seen<Answer> {
  report = @offer()
  line = report.lines.first_where(it => it.id == owner.id) else panic("they aren't an owner")
  Seen.of(Answer {
    artwork_id: @artwork_id,
    offer_number: report.number,
    vote: line.vote,
    pledged: line.pledged,
    has_passed: line.has_passed,
  })
}

pub fn Gallery.vote(self, owner: Collector, vote: Vote) {
  owner.client.send(Server.answers.vote(@seen_by(owner), vote))
}

pub fn Gallery.pledge(self, owner: Collector, count: Pledge) {
  owner.client.send(Server.answers.pledge(@seen_by(owner), count))
}

pub fn Gallery.pass(self, owner: Collector) {
  owner.client.send(Server.answers.set_passed(@seen_by(owner), true))
}

pub fn Gallery.close(self, outcome: Outcome) {
  @director.send(Server.offers.close(@artwork_id, @offer().number, outcome))
}

pub fn Gallery.seen_owners(self) -> Seen<List<Owner>> {
  Seen.of(@director.send(Server.artworks.one(@artwork_id)).owners)
}

pub fn Gallery.transfer(self, from_id: Str, to_id: Str, count: Shares) {
  @director.send(Server.register.transfer(@artwork_id, @seen_owners(), from_id, to_id, count))
}

pub fn Gallery.label(self) -> Label { @director.send(Server.artworks.one(@artwork_id)).label }

pub fn Gallery.relabel(self, label: Label) {
  _ = @director.send(Server.register.relabel(@artwork_id, Edit.of(@label(), label)))
}

pub fn Gallery.set_disabled(self, person: Collector, is_disabled: Bool) {
  @director.send(Server.people.set_disabled(person.id, is_disabled))
}

pub fn Gallery.holdings(self) -> List<Text> {
  @director.send(Server.artworks.one(@artwork_id)).owners.map(it => "{it.name} {it.shares}")
}

pub fn Gallery.screen_of(self, client: TestClient) -> BrowserTab {
  client.open_tab("/artworks/{@artwork_id}")
}

// ## Payments

pub fn Gallery.seen_payments(self) -> Seen<Revision> { Seen.of(@offer().payments.revision) }

// From a scene's start, the usual call ends just after the buyout's deadline of noon on March 15.
pub fn Gallery.call(self, allowing: Duration = day * 14 + 4h) {
  @director.send(Server.payments.call(@seen_payments(), Clock.now() + allowing))
}

pub fn Gallery.receive(self, payer: Party, amount: Amount) {
  @director.send(Server.payments.receive(@seen_payments(), payer, amount))
}

pub fn Gallery.void(self, index: Int) {
  @director.send(Server.payments.void(@seen_payments(), index))
}

pub fn Gallery.restore(self, index: Int) {
  @director.send(Server.payments.restore(@seen_payments(), index))
}

pub fn Gallery.declare_default(self) {
  @director.send(Server.payments.declare_default(@seen_payments()))
}

// Moves the clock to the deadline of the call that stands, or to this long before it.
pub fn Gallery.reach_deadline(self, early: Duration = 0s) {
  call = @offer().payments.call else panic("no call stands")
  move_clock(call.deadline - early - Clock.now())
}

// Calls for payment, and records all of it.
pub fn Gallery.collect(self) {
  @call()
  @pay_up()
}

// Records all that's still owed on the call that stands.
pub fn Gallery.pay_up(self) {
  for due in @offer().payments.dues.filter(it => it.left > 0) {
    @receive(due.payer, Amount(due.left))
  }
}

pub fn Gallery.complete(self, outcome: Outcome) {
  @collect()
  @close(outcome)
}

pub fn Gallery.pay_out(self, index: Int, number: Int = 1) {
  @director.send(Server.payments.pay_out(@artwork_id, number, index))
}

// What the gallery still owes from that offer.
pub fn Gallery.debts(self, number: Int = 1) -> List<Text> {
  lines = @director.send(Server.statements.one(@artwork_id, number)).debts
  lines
    .filter(it => it.debt.paid_at is none)
    .map(it => "{it.name} {it.debt.reason.name} {it.debt.amount}")
}

// What each payer still owes on the call.
pub fn Gallery.dues(self) -> List<Text> { @offer().payments.dues.map(it => "{it.name} {it.left}") }
