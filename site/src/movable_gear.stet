// A list of gear in which each item has a menu for moving it.
import calls
import icons { Icon }
import widgets/menus
import ../../share/weights { kg }
import ../../src/families { ListedFamily }
import ../../src/gear { Gear }
import ../../src/packs { ListedPack }
import ../../src/plan
import ./gear_parts { GearRow }

// Gear can go to a hiker who is coming. It can also go to nobody until its trip has left, and to a
// family after that.
pub data Destinations { coming: List<ListedPack>, families: List<ListedFamily>, has_left: Bool }

// `warning` is drawn beside each item's menu.
pub view MovableGear(items: List<Gear>, destinations: Destinations, warning: view(Gear)) {
  <ul class="list">
    for item in items {
      <GearRow item={item}>
        warning(item)
        <MoveMenu item={item} destinations={destinations}/>
      </GearRow>
    }
  </ul>
}

view MoveMenu(item: Gear, destinations: Destinations) {
  live decision = calls.deciding_on(item)

  Destinations { coming, families, has_left } = destinations

  if item.is_returned or (coming.is_empty() and not has_left) { return }
  <menus.Menu
    class="ghost icon small no-print"
    aria-label="Move {item.name} from {item.lender.name}"
  >
    view label() { <Icon name={icons.arrow_right_left}/> }
    if has_left {
      <menus.Submenu>
        view label() { "A family has it" }
        for family in families {
          <menus.MenuItem on.click={await Server.plan.leave_with(@decision.seen, family.id)}>
            {family.details.name}
          </menus.MenuItem>
        }
      </menus.Submenu>
    }
    for pack in coming if pack.hiker_id != item.holder?.hiker_id {
      is_too_young = item.is_adults_only and pack.age is :child
      <menus.MenuItem
        disabled={is_too_young or pack.room < item.grams}
        on.click={await Server.plan.hand_over(@decision.seen, pack.hiker_id)}
      >
        if is_too_young {
          "{pack.name} {pack.family} · a child, and this is for adults only"
        } else {
          "{pack.name} {pack.family} · {kg(pack.room)} to spare"
        }
      </menus.MenuItem>
    }
    if item.holder is not none and not has_left {
      <menus.MenuItem on.click={await Server.plan.take_off(@decision.seen)}>
        "Nobody for now"
      </menus.MenuItem>
    }
  </menus.Menu>
}
