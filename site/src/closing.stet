// How a director closes an offer.
import router
import widgets/dialog
import ../../src/model/offer { Outcome }
import ../../src/offers
import ../../src/reports { Report }
import ./words

// This isn't in the button's view, since that goes as soon as the offer is closed.
action close(artwork_id: Text, number: Int, outcome: Outcome) {
  skip if running

  detail: Text = "{consequence(outcome)} This can't be undone."
  if not await dialog.confirm("{command(outcome)}?", detail: detail, accept: "Confirm") { return }
  await Server.offers.close(artwork_id, number, outcome)
  router.push("/artworks/{artwork_id}/offers/{number}")
}

pub view CloseButton(offer: Report, outcome: Outcome) {
  <div>
    <button
      class.primary={outcome != :withdrawn}
      on.click={close(offer.artwork_id, offer.number, outcome)}
    >
      {command(outcome)}
    </button>
  </div>
}

table command(outcome: Outcome) -> Text {
  :sold       => "Record the sale"
  :bought_out => "Record the buyout"
  :withdrawn  => "Withdraw the offer"
  else        => "Record the offer as {words.outcome(outcome).lower_ascii()}"
}

table consequence(outcome: Outcome) -> Str {
  :sold                      => "The artwork will be marked as sold."
  :bought_out                => "The sellers' shares will pass to the keepers who pledged."
  :declined or :fell_through => "Everyone keeps their shares."
  :withdrawn                 => "The votes so far won't count, and everyone keeps their shares."
}
