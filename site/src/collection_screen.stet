// The first screen: the artworks that someone has shares in, or for a director, all of them.
import icons
import icons { Icon }
import locale
import ../../src/account
import ../../src/collection { Card, Exit, OfferSummary, Task }
import ./layout { Shell }
import ./picture { Hung }
import ./words

view CollectionScreen() at "/" in Shell {
  live cards = await Server.collection.cards()
  live exits = await Server.collection.exits()
  live is_director = await Server.account.is_director()

  <header>
    <h1>
      if @is_director { "The collection" } else { "Your collection" }
    </h1>
    if @is_director {
      <a class="button primary" href="/new-artwork"><Icon name={icons.plus}/>"Add an artwork"</a>
    }
  </header>
  <Tasks cards={@cards}/>
  if @cards.is_empty() {
    <p class="empty">
      if @is_director {
        "There are no artworks yet. Invite the collectors under People, and then add a work that they own."
      } else {
        "You have no shares just now. Your artworks appear here once the director has recorded them."
      }
    </p>
  }
  <ul class="wall">
    for card in @cards { <ArtworkCard card={card}/> }
  </ul>
  if not @exits.is_empty() { <Exits exits={@exits}/> }
}

view Tasks(cards: [Card]) {
  if cards.any(card => card.offer?.task is not none) {
    <div class="card tasks">
      <h2>"Waiting for you"</h2>
      <ul class="list">
        for card in cards {
          offer = card.offer else continue
          task = offer.task else continue
          <li>
            <div><i>{card.label.title}</i><small>{task_detail(task, offer)}</small></div>
            <a class="button" href="/artworks/{card.id}">{task_name(task)}</a>
          </li>
        }
      </ul>
    </div>
  }
}

table task_name(task: Task) -> Str {
  :vote   => "Vote"
  :pledge => "Pledge or pass"
  :record => "Record the outcome"
}

fn task_detail(task: Task, offer: OfferSummary) -> Text {
  terms = offer.terms
  price = words.money(terms.price, terms.currency)
  match task {
    :vote => "{terms.buyer} offers {price}. Vote by {words.deadline(terms.voting_ends)}."
    :pledge => {
      "{words.shares(offer.uncovered)} still uncovered. Pledge by {words.deadline(offer.pledging_ends)}."
    }
    :record => "The owners have decided on the offer of {price} from {terms.buyer}."
  }
}

view ArtworkCard(card: Card) {
  total = card.total_shares.with_commas()

  <li>
    <Hung artwork_id={card.id} version={card.picture_version} title=""/>
    <h3><a href="/artworks/{card.id}">{card.label.title}</a></h3>
    <p>{words.byline(card.label)}</p>
    <p class="muted holding">
      if card.my_shares > 0 {
        "You {if card.is_sold { "owned" } else { "own" }} {card.my_shares.with_commas()} of {total} shares"
      } else {
        "{card.owner_count.with_noun("owner", "owners")}, {total} shares"
      }
    </p>
    if card.is_sold { <span class="badge sold">"Sold"</span> }
    if card.offer is some(offer) { <span class="badge primary">{progress(offer)}</span> }
  </li>
}

fn progress(offer: OfferSummary) -> Text {
  match offer.stage {
    :voting => "Voting on {words.money(offer.terms.price, offer.terms.currency)}"
    :buyout => "Buyout: {offer.uncovered.with_commas()} uncovered"
    :decided(outcome) => "{words.outcome(outcome)}, to be recorded"
  }
}

view Exits(exits: [Exit]) {
  <section class="stack">
    <h2>"Shares that you sold to co-owners"</h2>
    <ul class="list exits">
      for exit in exits key (exit.artwork_id, exit.number) {
        <li>
          <div>
            <a href="/artworks/{exit.artwork_id}/offers/{exit.number}"><i>{exit.label.title}</i></a>
            <small>"{words.shares(exit.shares)}, {locale.moment_date(exit.closed_at)}"</small>
          </div>
          <b>{words.money(exit.proceeds, exit.currency)}</b>
        </li>
      }
    </ul>
  </section>
}
