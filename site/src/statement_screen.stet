// The record of a closed offer, to keep or print.
import locale
import ../../src/account
import ../../src/artworks
import ../../src/statements
import ./layout { Shell }
import ./offer_panel { CoverCount, OfferHeading, VoteCount, has_buyout }
import ./settlement { Settlement }
import ./stakes_table { StakesTable }
import ./verdict { Verdict }
import ./viewer { Viewer }
import ./words

view StatementScreen(id: Text, number: Int) at "/artworks/{id}/offers/{number}" in Shell {
  live statement = await Server.statements.one(id, number)
  live is_director = await Server.account.is_director()
  live addresses = await Server.artworks.addresses(id)
  live viewer = Viewer { is_director: @is_director, addresses: @addresses }
  live offer = @statement.offer

  <title>"Statement for {@statement.label.title}"</title>
  <article class="offer statement">
    <header class="row">
      <hgroup class="wall-label">
        <p>"Statement of offer {number}, closed on {locale.moment_date(@statement.closed_at)}"</p>
        <h1>{@statement.label.title}</h1>
        <p class="byline">{words.byline(@statement.label)}</p>
        if not @statement.label.medium.is_blank() { <p>{@statement.label.medium}</p> }
      </hgroup>
      <div class="row end screen-only">
        if @statement.may_see_artwork {
          <a class="button" href="/artworks/{id}">"See the artwork"</a>
        }
        <button on.click={Window.print()}>"Print"</button>
      </div>
    </header>
    if @offer.stage is :decided(outcome) { <Verdict offer={@offer} outcome={outcome}></Verdict> }
    <OfferHeading offer={@offer}/>
    if not @offer.payments.calls.is_empty() {
      <Settlement offer={@offer} debts={@statement.debts} viewer={@viewer}/>
    }
    <VoteCount offer={@offer}/>
    if has_buyout(@offer) { <CoverCount offer={@offer}/> }
    <StakesTable offer={@offer}/>
  </article>
}
