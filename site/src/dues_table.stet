// What each payer owes on the call that stands.
import extra/data_table
import extra/data_table { Column }
import ../../src/model/payment { Party }
import ../../src/reports { Report }
import ./owners { OwnerName }
import ./viewer { Viewer }
import ./words

pub view DuesTable(offer: Report, viewer: Viewer, on.choose: Party) {
  live currency = offer.terms.currency
  live columns = columns_for(viewer)
  live table =
    data_table.table(offer.payments.dues, due => row_id(due.payer), @columns, is_paged: false)

  <data_table.Table table={@table} label="Payers" class="amounts dues">
    view cell(due, field) {
      match field {
        "name" => <OwnerName
          name={due.name}
          is_me={due.is_me}
          address={viewer.address_of(due.payer)}
        />
        "charge" => "{words.exact_money(due.charge, @currency)}"
        "paid" => "{words.exact_money(due.paid, @currency)}"
        "left" => "{words.exact_money(due.left, @currency)}"
        else => if due.left > 0 {
          <button
            class="small"
            aria-label="Add a receipt from {viewer.full_name(due.payer, due.name)}"
            on.click={on.choose(due.payer)}
          >
            "Add a receipt"
          </button>
        }
      }
    }
  </data_table.Table>
}

fn columns_for(viewer: Viewer) -> List<Column> {
  var columns: List<Column> = [
    data_table.column("name", "Payer"),
    data_table.column("charge", "Cost", numeric: true),
    data_table.column("paid", "Received", numeric: true),
    data_table.column("left", "Still owed", numeric: true),
  ]

  if viewer.is_director {
    columns.push(data_table.actions_column("Receipts", width: 130))
  }

  columns
}

table row_id(payer: Party) -> Text {
  :buyer     => "buyer"
  :owner(id) => id
}
