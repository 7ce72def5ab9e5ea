// Where a keeper pledges for the sellers' shares, or passes.
import calls
import widgets/dialog
import ../../share/quote { quote }
import ../../src/answers
import ../../src/model/shares { Pledge }
import ../../src/model/terms { Money }
import ../../src/reports { Line, Report }
import ./ballot { answer_in }
import ./words

pub view PledgeCard(offer: Report, me: Line) {
  live decision = calls.deciding_on(answer_in(offer, me))

  fn pledge(count: Pledge) {
    if count > 0 and not await confirm_pledge(offer, count) { return }
    await Server.answers.pledge(@decision.seen, count)
  }

  fn set_passed(has_passed: Bool) {
    if has_passed and not await confirm_pass() { return }
    await Server.answers.set_passed(@decision.seen, has_passed)
  }

  <div class="card stack move">
    <h3>{heading(offer, me)}</h3>
    if me.has_passed {
      <p>"You've passed. If every keeper does, the sale goes ahead without waiting."</p>
      <div><button on.click={await set_passed(false)}>"Rejoin the buyout"</button></div>
    } else {
      <PledgeForm offer={offer} me={me} on.pledge={await pledge(value)}/>
      <footer class="row">
        <p class="muted">
          "You can change a pledge until the last share is covered."
          if me.least_pledge > 0 {
            " Since the default, it can't go below {words.shares(me.least_pledge)}. What you've paid counts toward it."
          }
        </p>
        if me.pledged > 0 and me.least_pledge == 0 {
          <button class="small" on.click={await pledge(0)}>"Take back my pledge"</button>
        }
        <button class="small" on.click={await set_passed(true)}>"Pass"</button>
      </footer>
    }
  </div>
}

fn heading(offer: Report, me: Line) -> Text {
  if me.pledged == 0 {
    return if me.has_passed { "You've pledged nothing" } else { "Will you buy the sellers out?" }
  }

  "You've pledged {words.money(me.cost, offer.terms.currency)} for {words.shares(me.pledged)}"
}

view PledgeForm(offer: Report, me: Line, on.pledge: Pledge) {
  var count: Pledge? = none
  live available = offer.buyout.uncovered + me.pledged
  live fair_part = min(@available, proportional_part(offer, me))

  <form
    on.submit={
      wanted = @count else fail calls.invalid("Enter a whole number of shares.", field: "count")
      if wanted > @available {
        fail calls.invalid("That's more than are left.", field: "count")
      }
      await on.pledge(wanted)
    }
  >
    <div class="row pledge-row">
      <div>
        <label>
          "Shares to take over, in all"
          <input name="count" inputmode="numeric" autocomplete="off" value={edit @count}/>
        </label>
      </div>
      <button type="button" on.click={@count = Pledge.of(@fair_part)}>
        "My proportion: {@fair_part.with_commas()}"
      </button>
      <button type="button" on.click={@count = Pledge.of(@available)}>
        "All I can: {@available.with_commas()}"
      </button>
      <button class="primary">"Pledge"</button>
    </div>
    <output>
      if @count is some(wanted) and wanted > 0 { {preview(offer, me, wanted)} }
    </output>
  </form>
}

// This is rounded up, so the sale is stopped if every keeper pledges theirs. After a default, it
// divides just the shares that the default left uncovered.
fn proportional_part(offer: Report, me: Line) -> Int {
  open = offer.tally.selling - offer.lines.sum(line => line.least_pledge)
  keeping =
    offer.lines.sum(line => if line.vote == :sell or line.has_defaulted { 0 } else { line.shares })
  me.least_pledge + (open * me.shares).ceil_div(max(1, keeping))
}

fn preview(offer: Report, me: Line, count: Int) -> Text {
  available = offer.buyout.uncovered + me.pledged
  if count > available { return "You can pledge for up to {words.shares(available)}." }
  if count < me.least_pledge {
    return "You can't pledge for fewer than {words.shares(me.least_pledge)}."
  }

  cost = cost_of(offer, count)
  owned = words.shares(me.shares + count)
  left = available - count
  effect = if left == 0 {
    "It stops the sale."
  } else {
    "It leaves {left.with_commas()} uncovered."
  }

  "That costs {cost}, and you'd own {owned}. {effect}"
}

// This is a part of what the sellers are owed, as the charge is, and not a part of the price.
fn cost_of(offer: Report, count: Int) -> Text {
  quoted = quote(offer.buyout.owed.units, offer.tally.selling, count)
  most = words.money(Money.units(quoted.most_cents), offer.terms.currency)
  if quoted.is_exact { most } else { "up to {most}" }
}

pub fn confirm_pledge(offer: Report, count: Int) -> Bool {
  cost = cost_of(offer, count)
  await dialog.confirm(
    "Pledge {cost} for {words.shares(count)}?",
    detail: "Once every share is covered, your pledge is final. If the buyout falls short, you pay nothing.",
    accept: "Confirm pledge",
  )
}

fn confirm_pass() -> Bool {
  await dialog.confirm(
    "Pledge no more?",
    detail: "What you've pledged stands. Once every keeper has passed, the sale goes ahead, and that can't be undone.",
    accept: "Yes, pass",
  )
}
