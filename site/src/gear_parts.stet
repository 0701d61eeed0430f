// Where an item is, and its row in a list. The methods in src/rows.stet stay on the server, so the
// page asks these.
import ../../share/weights { kg }
import ../../src/gear { Gear, Holder }
import ../../src/packs { ListedPack }
import ./parts { AdultsOnly }

// Whether it needs a carrier. `is_unplaced` is only true of it once the gear has been shared out.
pub fn is_waiting(item: Gear) -> Bool { item.holder is none and not item.is_returned }

// Whether "a family has it", so that it's in nobody's pack.
pub fn is_family(holder: Holder) -> Bool { holder.hiker_id is none }

pub fn carried_by(pack: ListedPack, all: [Gear]) -> List<Gear> {
  all.filter(item => item.holder?.hiker_id == pack.hiker_id)
}

pub view GearRow(item: Gear, children: view()) {
  <li>
    <div>
      <b>{item.name}</b> <AdultsOnly is_marked={item.is_adults_only}/>
      <small>
        "From {item.lender.name}" if not item.label.is_blank() { " · {item.label}" }
      </small>
    </div>
    <span class="number">{kg(item.grams)}</span>
    children()
  </li>
}
