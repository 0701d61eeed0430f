// How full a hiker's pack is.
import ../../share/weights { kg }
import ../../src/packs { ListedPack }

pub view RoomLeft(pack: ListedPack) {
  match (pack.limit?.grams, pack.own?.grams) {
    _ if not pack.is_coming => <span class="status room">"Staying home"</span>
    (none, _) => <span class="status room warning">"No limit set yet"</span>
    (_, none) => <span class="status room warning">"Pack not weighed"</span>
    (some(limit), some(own)) if own > limit => <span class="status room danger">
      "{kg(own - limit)} over the limit"
    </span>
    else => <span class="status room success">"{kg(pack.room)} to spare"</span>
  }
}
