// Where an owner votes.
import calls
import widgets/dialog
import ../../src/answers { Answer }
import ../../src/model/offer { Vote }
import ../../src/reports { Line, Report }
import ./words

pub fn answer_in(offer: Report, me: Line) -> Answer {
  Answer {
    artwork_id: offer.artwork_id,
    offer_number: offer.number,
    vote: me.vote,
    pledged: me.pledged,
    has_passed: me.has_passed,
  }
}

pub view Ballot(offer: Report, me: Line) {
  live decision = calls.deciding_on(answer_in(offer, me))
  live is_last = offer.lines.all(line => line.is_me or line.vote is not none)

  action cast(vote: Vote) {
    skip if running

    if vote == me.vote { return }
    detail = "Everyone else has voted, so this ends the voting, and can't be changed."
    if @is_last
        and not await dialog.confirm("Vote to {vote.name}?", detail: detail, accept: "Vote") {
      return
    }

    await Server.answers.vote(@decision.seen, vote)
  }

  <div class="card stack move">
    <h3>
      match me.vote {
        some(vote) => "You've voted to {vote.name} your {words.shares(me.shares)}"
        none => "How do you vote your {words.shares(me.shares)}?"
      }
    </h3>
    <div class="pair">
      <Choice kind="sell" label="Sell" is_chosen={me.vote == :sell} on.choose={cast(:sell)}>
        "If most shares agree, you get "
        <b>{words.money(me.proceeds, offer.terms.currency)}</b>
        ", from the buyer or from the keepers."
      </Choice>
      <Choice kind="keep" label="Keep" is_chosen={me.vote == :keep} on.choose={cast(:keep)}>
        "If you're outvoted, you may pledge for the sellers' shares, at "
        <b>{words.share_price(offer.tally.total, offer.terms)}</b>
        " each."
      </Choice>
    </div>
    <p class="muted">
      "You can change your vote until everyone has voted or the time is up. If you don't vote, you count as a keeper."
    </p>
  </div>
}

view Choice(kind: HtmlName, label: Str, is_chosen: Bool, on.choose, children: view()) {
  <button
    class="plain choice {kind}"
    aria-label={label}
    aria-describedby="about-{kind}"
    aria-pressed={is_chosen}
    on.click={on.choose()}
  >
    <strong>{label}</strong>
    <span id="about-{kind}">children()</span>
  </button>
}
