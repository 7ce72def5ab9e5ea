// An artwork's history.
import locale
import ../../src/history { Event }
import ./words

pub view Timeline(artwork_id: Str, events: [Event]) {
  <section class="stack">
    <h2>"History"</h2>
    <ol class="list timeline">
      for i, event in events key events.size - i {
        <li>
          <time class="muted">{locale.moment_date(event.at)}</time>
          match event.what {
            :added => <div>"Added to the collection"</div>
            :transferred(giver, receiver, count) => <div>
              "{words.shares(count)} passed from {giver} to {receiver}"
            </div>
            :offer_closed(number, terms, outcome) => {
              <div>
                <a href="/artworks/{artwork_id}/offers/{number}">
                  "{words.money(terms.price, terms.currency)} from {terms.buyer}"
                </a>
              </div>
              <span class="badge {outcome.name}">{words.outcome(outcome)}</span>
            }
          }
        </li>
      }
    </ol>
  </section>
}
