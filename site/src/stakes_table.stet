// Every owner's vote, and what each way of ending the offer would mean for them.
import extra/data_table
import ../../src/reports { Line, Report }
import ./owners { OwnerName }
import ./words

pub view StakesTable(offer: Report) {
  live currency = offer.terms.currency
  live columns = [
    data_table.column("name", "Owner"),
    data_table.column("vote", "Vote"),
    data_table.column("shares", "Shares", numeric: true),
    data_table.column("proceeds", "If it's sold", numeric: true),
  ]
  live table = data_table.table(offer.lines, line => line.id, @columns, is_paged: false)

  <data_table.Table table={@table} label="Owners" class="stakes">
    view cell(line, field) {
      match field {
        "name" => <OwnerName name={line.name} is_me={line.is_me}/>
        "vote" => <VoteBadge line={line}/>
        "shares" => "{line.shares.with_commas()}"
        else => "{words.money(line.proceeds, @currency)}"
      }
    }
  </data_table.Table>
}

view VoteBadge(line: Line) {
  match line.vote {
    some(:sell) => <span class="badge sell">"Sell"</span>
    some(:keep) => <span class="badge keep">"Keep"</span>
    none => <span class="muted">"Not voted"</span>
  }
}
