// Every owner's vote and pledge, and what each way of ending the offer would mean for them.
import extra/data_table
import extra/data_table { Column }
import ../../src/model/offer { Stage }
import ../../src/model/terms { Currency }
import ../../src/reports { Line, Report }
import ./owners { OwnerName }
import ./words

pub view StakesTable(offer: Report) {
  live currency = offer.terms.currency
  live columns = columns_for(offer.stage)
  live table = data_table.table(offer.lines, line => line.id, @columns, is_paged: false)

  <data_table.Table table={@table} label="Owners" class="stakes">
    view cell(line, field) {
      match field {
        "name" => <OwnerName name={line.name} is_me={line.is_me}/>
        "vote" => <VoteBadge line={line}/>
        "shares" => "{line.shares.with_commas()}"
        "pledged" => "{pledge_of(line)}"
        "proceeds" => "{words.exact_money(line.proceeds, @currency)}"
        "buyout" => "{in_buyout(line, @currency)}"
        else => "{shares_after_buyout(line).with_commas()}"
      }
    }
  </data_table.Table>
}

fn columns_for(stage: Stage) -> List<Column> {
  basics: List<Column> = [
    data_table.column("name", "Owner"),
    data_table.column("vote", "Vote"),
    figure("shares", "Shares"),
  ]

  basics + match stage {
    :voting => [figure("proceeds", "Proceeds if sold")]
    :buyout => [
      figure("pledged", "Pledged"),
      figure("proceeds", "Proceeds if sold"),
      worked_out("buyout", "If bought out"),
    ]
    :decided(:sold) => [figure("proceeds", "Proceeds")]
    :decided(:bought_out) => [
      figure("pledged", "Pledged"),
      worked_out("after", "Shares after"),
      worked_out("buyout", "Payment"),
    ]
    :decided(_) => []
  }
}

fn figure(field: Str, label: Str) -> Column { data_table.column(field, label, numeric: true) }

fn worked_out(field: Str, label: Str) -> Column {
  data_table.column(field, label, sortable: false, numeric: true, has_data: false)
}

fn pledge_of(line: Line) -> Text {
  if line.has_defaulted { return "Defaulted" }
  if line.pledged == 0 {
    return if line.has_passed { "Passed" } else { "–" }
  }

  "{line.pledged.with_commas()}{if line.has_passed { ", passed" } else { "" }}"
}

fn in_buyout(line: Line, currency: Currency) -> Text {
  if line.vote == :sell { return "Gets {words.exact_money(line.proceeds, currency)}" }
  if line.pledged == 0 { "–" } else { "Pays {words.exact_money(line.cost, currency)}" }
}

fn shares_after_buyout(line: Line) -> Int {
  if line.vote == :sell { 0 } else { line.shares + line.pledged }
}

view VoteBadge(line: Line) {
  match line.vote {
    some(:sell) => <span class="badge sell">"Sell"</span>
    some(:keep) => <span class="badge keep">"Keep"</span>
    none => <span class="muted">"Not voted"</span>
  }
}
