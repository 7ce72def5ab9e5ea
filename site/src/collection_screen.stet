// The first screen: the artworks that someone has shares in, or for a director, all of them.
import icons
import icons { Icon }
import locale
import ../../src/account
import ../../src/collection { Card, Exit, OfferSummary, Task, Unpaid }
import ./layout { Shell }
import ./picture { Hung }
import ./words

view CollectionScreen() at "/" in Shell {
  live cards = await Server.collection.cards()
  live exits = await Server.collection.exits()
  live owed_to_me = await Server.collection.owed_to_me()
  live payouts_left = await Server.collection.payouts_left()
  live is_director = await Server.account.is_director()

  <header>
    <h1>
      if @is_director { "The collection" } else { "Your collection" }
    </h1>
    if @is_director {
      <a class="button primary" href="/new-artwork"><Icon name={icons.plus}/>"Add an artwork"</a>
    }
  </header>
  <Tasks cards={@cards} payouts_left={@payouts_left}/>
  <YourMoney cards={@cards} owed_to_me={@owed_to_me}/>
  if @cards.is_empty() {
    <p class="empty">
      if @is_director {
        "There are no artworks yet. Invite the collectors under People, and then add a work that they own."
      } else {
        "You have no shares just now. Your artworks appear here once the director has recorded them."
      }
    </p>
  }
  <ul class="wall">
    for card in @cards { <ArtworkCard card={card}/> }
  </ul>
  if not @exits.is_empty() { <Exits exits={@exits}/> }
}

view Tasks(cards: [Card], payouts_left: [Unpaid]) {
  if cards.any(card => card.offer?.task is not none) or not payouts_left.is_empty() {
    <div class="card tasks">
      <h2>"Waiting for you"</h2>
      <ul class="list">
        for card in cards {
          offer = card.offer else continue
          task = offer.task else continue
          <li>
            <div><i>{card.label.title}</i><small>{task_detail(task, offer)}</small></div>
            <a class="button" href="/artworks/{card.id}">{task_name(task)}</a>
          </li>
        }
        for unpaid in payouts_left key (unpaid.artwork_id, unpaid.number) {
          total = words.money(words.total(unpaid.debts.map(debt => debt.amount)), unpaid.currency)
          <li>
            <div>
              <i>{unpaid.label.title}</i>
              <small>
                "{unpaid.debts.size.with_noun("payout", "payouts")} left, for {total} in all."
              </small>
            </div>
            <a class="button" href="/artworks/{unpaid.artwork_id}/offers/{unpaid.number}">
              "Pay out"
            </a>
          </li>
        }
      </ul>
    </div>
  }
}

table task_name(task: Task) -> Str {
  :vote   => "Vote"
  :pledge => "Pledge or pass"
  :call   => "Call for payment"
  :chase  => "See who owes"
  :record => "Record the outcome"
}

fn task_detail(task: Task, offer: OfferSummary) -> Text {
  terms = offer.terms
  price = words.money(terms.price, terms.currency)
  match task {
    :vote => "{terms.buyer} offers {price}. Vote by {words.deadline(terms.voting_ends)}."
    :pledge => {
      "{words.shares(offer.uncovered)} still uncovered. Pledge by {words.deadline(offer.pledging_ends)}."
    }
    :call => "The offer of {price} from {terms.buyer} is decided, and payment has to be called for."
    :chase => "Payment is {when_due(offer)}."
    :record => "The owners have decided on the offer of {price} from {terms.buyer}."
  }
}

fn when_due(offer: OfferSummary) -> Text {
  call = offer.call else return "not called for"
  "{if offer.standing == :overdue { "overdue since" } else { "due by" }} {words.deadline(call.deadline)}"
}

view YourMoney(cards: [Card], owed_to_me: [Unpaid]) {
  if cards.any(card => card.offer is some(offer) and offer.my_due > 0)
      or not owed_to_me.is_empty() {
    <div class="card balances">
      <h2>"Your payments"</h2>
      <ul class="list">
        for card in cards {
          offer = card.offer else continue
          if offer.my_due == 0 { continue }
          <li>
            <div>
              <a href="/artworks/{card.id}"><i>{card.label.title}</i></a>
              <small>"For your pledge, {when_due(offer)}"</small>
            </div>
            <b>"You owe {words.money(offer.my_due, offer.terms.currency)}"</b>
          </li>
        }
        for unpaid in owed_to_me key (unpaid.artwork_id, unpaid.number) {
          for debt in unpaid.debts key debt.reason {
            <li>
              <div>
                <a href="/artworks/{unpaid.artwork_id}/offers/{unpaid.number}">
                  <i>{unpaid.label.title}</i>
                </a>
                <small>"Your {debt.reason.name}"</small>
              </div>
              <b>"You're owed {words.money(debt.amount, unpaid.currency)}"</b>
            </li>
          }
        }
      </ul>
    </div>
  }
}

view ArtworkCard(card: Card) {
  total = card.total_shares.with_commas()

  <li>
    <Hung artwork_id={card.id} version={card.picture_version} title=""/>
    <h3><a href="/artworks/{card.id}">{card.label.title}</a></h3>
    <p>{words.byline(card.label)}</p>
    <p class="muted holding">
      if card.my_shares > 0 {
        "You {if card.is_sold { "owned" } else { "own" }} {card.my_shares.with_commas()} of {total} shares"
      } else {
        "{card.owner_count.with_noun("owner", "owners")}, {total} shares"
      }
    </p>
    if card.is_sold { <span class="badge sold">"Sold"</span> }
    if card.offer is some(offer) { <span class="badge primary">{progress(offer)}</span> }
  </li>
}

fn progress(offer: OfferSummary) -> Text {
  match offer.stage {
    :voting => "Voting on {words.money(offer.terms.price, offer.terms.currency)}"
    :buyout => "Buyout: {offer.uncovered.with_commas()} uncovered"
    :decided(outcome) if offer.standing.has_more_to_collect() =>
      "{if outcome == :sold { "Sale" } else { "Buyout" }}, to be paid for"
    :decided(outcome) => "{words.outcome(outcome)}, to be recorded"
  }
}

view Exits(exits: [Exit]) {
  <section class="stack">
    <h2>"Shares that you sold to co-owners"</h2>
    <ul class="list exits">
      for exit in exits key (exit.artwork_id, exit.number) {
        <li>
          <div>
            <a href="/artworks/{exit.artwork_id}/offers/{exit.number}"><i>{exit.label.title}</i></a>
            <small>"{words.shares(exit.shares)}, {locale.moment_date(exit.closed_at)}"</small>
          </div>
          <b>{words.money(exit.proceeds, exit.currency)}</b>
        </li>
      }
    </ul>
  </section>
}
