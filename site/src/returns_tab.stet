// The table of whose things have to go home with whom.
import fields
import extra/data_table { column }
import ../../share/alphabet
import ../../src/gear { Contact, Gear }
import ../../src/plan
import ../../src/returns
import ../../src/trips { ListedTrip }
import ./parts { PhoneLink }

// A name would sort as in English, so the table sorts by the two keys.
data Row {
  id: Text,
  name: Text,
  label: Text,
  carrier: Contact,
  carrier_key: Text,
  lender: Contact,
  lender_key: Text,
  is_returned: Bool,
}

Row is fields.Fields

// Gear that its own family carried or has goes home by itself.
fn row_for(item: Gear) -> Row? {
  holder = try item.holder
  if holder.family.id == item.lender.id { return none }
  Gear { id, name, label, lender, is_returned, .. } = item
  Row {
    id,
    name,
    label,
    carrier: Contact { ..holder.family, name: holder.name },
    carrier_key: alphabet.sort_key(holder.name),
    lender,
    lender_key: alphabet.sort_key(lender.name),
    is_returned,
  }
}

pub view ReturnsTab(trip: ListedTrip) {
  live loaded = Server.plan.of_trip(trip.id)
  live rows = @loaded.map(visible => visible.gear.filter_map(row_for))
  live columns = [
    column("name", "Gear"),
    column("carrier_key", "Carried by"),
    column("lender_key", "Goes home with"),
    column("is_returned", "Returned"),
  ]
  live table = data_table.table(@rows, row => row.id, @columns, default_sort: "lender_key")

  <data_table.Table
    table={@table}
    label="Gear to return"
    class="returns"
    empty="Nothing has to change hands."
  >
    view cell(row, field) {
      match field {
        "name" => <div><b>{row.name}</b><small>{row.label}</small></div>
        "carrier_key" => <ContactCell contact={row.carrier}/>
        "lender_key" => <ContactCell contact={row.lender}/>
        else => <ReturnedBox row={row}/>
      }
    }
  </data_table.Table>
  if @table.page_count > 1 { <data_table.Footer table={@table}/> }
}

view ContactCell(contact: Contact) {
  <div><b>{contact.name}</b><PhoneLink number={contact.phone}/></div>
}

view ReturnedBox(row: Row) {
  live is_returned =
    Server.returns.set_returned.pending_for(row.id)?.is_returned else row.is_returned

  <input
    type="checkbox"
    aria-label="{row.name} is back with {row.lender.name}"
    checked={@is_returned}
    on.change={Server.returns.set_returned(row.id, checked)}
  />
}
