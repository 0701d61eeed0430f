// The gear that has no carrier, and why it doesn't fit.
import ../../share/weights { kg }
import ../../src/gear { Gear }
import ../../src/trips { Stage }
import ./movable_gear { Destinations, MovableGear }

pub view WaitingGear(stage: Stage, waiting: List<Gear>, destinations: Destinations) {
  coming = destinations.coming
  most_room = coming.map(pack => pack.room).max() else 0
  adults_room = coming.filter(pack => pack.age is :adult).map(pack => pack.room).max() else 0

  <div class="card stack waiting" class.attention={stage is not :gathering}>
    <h2>
      if stage is :gathering { "Not shared out yet" } else { "Unplaced" }
    </h2>
    <MovableGear items={waiting} destinations={destinations}>
      view warning(item) {
        if item.is_adults_only and item.grams > adults_room {
          <span class="badge warning">"No adult has room"</span>
        } else if item.grams > most_room {
          <span class="badge warning">"Doesn't fit"</span>
        }
      }
    </MovableGear>
    <p class="muted">
      "The most that anyone has to spare is {kg(most_room)}."
      if waiting.any(item => item.is_adults_only) { " For an adult, it's {kg(adults_room)}." }
    </p>
  </div>
}
