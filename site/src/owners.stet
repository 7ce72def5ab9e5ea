// Who owns an artwork.
import avatar { Avatar }
import extra/data_table
import ../../src/artworks { Owner }
import ./words

pub view OwnersTable(owners: List<Owner>) {
  live total = owners.sum(owner => owner.shares)
  live columns = [
    data_table.column("name", "Owner"),
    data_table.column("part", "Part of the whole", sortable: false, has_data: false),
    data_table.column("shares", "Shares", numeric: true),
  ]
  live table = data_table.table(owners, owner => owner.id, @columns, is_paged: false)

  <data_table.Table table={@table} label="Owners" class="owners" cards={false}>
    view cell(owner, field) {
      match field {
        "name" => <OwnerName name={owner.name} is_me={owner.is_me}/>
        "part" => <Part shares={owner.shares} total={@total}/>
        else => "{owner.shares.with_commas()}"
      }
    }
  </data_table.Table>
}

view Part(shares: Int, total: Int) {
  <span class="part">
    <span class="track"><span style.width="{F64(shares) * 100.0 / F64(total)}%"></span></span>
    {words.percent(shares, total)}
  </span>
}

pub view OwnerName(name: Str, is_me: Bool, address: Text? = none) {
  <span class="owner-name">
    <Avatar name={name} aria-hidden="true"/>
    <span>
      {name} if is_me { <span class="muted">" (you)"</span> }
      if address is some(email) { <small class="address">{email}</small> }
    </span>
  </span>
}
