// The leader's table of hikers, where limits are set.
import fields
import icons { Icon }
import extra/data_table { column }
import ../../share/alphabet
import ../../share/weights { kg }
import ../../src/packs { ListedPack }
import ../../src/trips { ListedTrip }
import ./pack_forms { ComingSwitch, WeightForm }
import ./pack_parts { RoomLeft }

// A name would sort as in English, and a Weight as its text does, so the table sorts by these.
data Row { pack: ListedPack, name_key: Text, limit: Int?, own: Int? }

Row is fields.Fields

pub view LimitsTab(trip: ListedTrip) {
  live loaded = Server.packs.list(trip.id)
  live rows = @loaded.map(all => all.map(pack => Row {
    pack,
    name_key: alphabet.sort_key(pack.name),
    limit: pack.limit?.grams,
    own: pack.own?.grams,
  }))

  live columns = [
    column("name_key", "Hiker", also_shows: ["pack.name", "pack.family"]),
    column("pack.is_coming", "Coming"),
    column("limit", "Limit"),
    column("own", "Own pack"),
    column("pack.shared_grams", "Shared gear"),
    column("pack.room", "Room"),
  ]
  live table = data_table.table(@rows, row => row.pack.hiker_id, @columns)

  <div class="row">
    <p class="muted hint">
      <Icon name={icons.lock}/>
      "A limit includes the hiker's own pack. Only leaders and that hiker's parents see it."
    </p>
    <div class="end"><data_table.Search table={@table}/></div>
  </div>
  <data_table.Table table={@table} label="Hikers" class="limits" empty="Add hikers under Families.">
    view cell(row, field) {
      pack = row.pack
      match field {
        "name_key" => {
          <span class="hiker-name">"{pack.name} {pack.family}"</span>
          if pack.age is :adult { <span class="badge">"Adult"</span> }
        }
        "pack.is_coming" => <ComingSwitch trip={trip} pack={pack}/>
        "limit" => <WeightForm trip={trip} pack={pack} figure={:limit}/>
        "own" => <WeightForm trip={trip} pack={pack} figure={:own}/>
        "pack.shared_grams" => <span class="shared">{kg(pack.shared_grams)}</span>
        else => <RoomLeft pack={pack}/>
      }
    }
  </data_table.Table>
  if @table.page_count > 1 { <data_table.Footer table={@table}/> }
}
