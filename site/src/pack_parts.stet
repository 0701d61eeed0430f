// What's in a hiker's pack, and how full it is.
import ../../share/weights { kg }
import ../../src/packs { ListedPack }

pub view RoomLeft(pack: ListedPack) {
  match (pack.limit?.grams, pack.own?.grams) {
    _ if not pack.is_coming => <span class="status room">"Staying home"</span>
    (none, _) => <span class="status room warning">"No limit set yet"</span>
    (_, none) => <span class="status room warning">"Pack not weighed"</span>
    (some(limit), some(own)) if own > limit => <span class="status room danger">
      "{kg(own - limit)} over the limit"
    </span>
    else => <span class="status room success">"{kg(pack.room)} to spare"</span>
  }
}

pub view PackHeading(pack: ListedPack) {
  (limit, own) = (pack.limit?.grams else 0, pack.own?.grams else 0)
  total = own + pack.shared_grams

  <div class="card-title">
    <Rucksack own={percent(own, limit)} total={percent(total, limit)}/>
    <div>
      <h3>"{pack.name} {pack.family}"</h3>
      if pack.is_coming and pack.limit is not none {
        if pack.own is none {
          <p class="total">"May carry {kg(limit)}"</p>
        } else {
          <p class="total"><b>{kg(total)}</b>" of {kg(limit)}"</p>
          <small class="key">
            <span>"Own {kg(own)}"</span> <span>"Shared {kg(pack.shared_grams)}"</span>
          </small>
        }
      }
      <RoomLeft pack={pack}/>
    </div>
  </div>
}

fn percent(grams: Int, limit: Int) -> Int {
  if limit == 0 { 0 } else { min(100, grams * 100 / limit) }
}

// The bag is full at the hiker's limit. Their own things are at the bottom, under the shared gear.
view Rucksack(own: Int, total: Int) {
  <svg class="rucksack" viewBox="-14 -16 104 120" aria-hidden="true">
    <path
      class="seam"
      d="M26 0v-4q0-9 12-9t12 9v4M0 52h-4q-7 0-7 8v18q0 8 7 8h4M76 52h4q7 0 7 8v18q0 8-7 8h-4"
    />
    <g class="contents">
      <rect class="empty-fill" width="76" height="100"/>
      <rect class="shared-fill" y={100 - total} width="76" height={total}/>
      <rect class="own-fill" y={100 - own} width="76" height={own}/>
    </g>
    <rect class="seam" width="76" height="100" rx="16"/>
    <path class="seam" d="M18 62h40v18q0 6-6 6H24q-6 0-6-6zM38 62v9"/>
  </svg>
}
