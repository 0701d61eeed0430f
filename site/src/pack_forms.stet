// The controls for one hiker's pack. Each saves as soon as it's changed.
import editing { Draft }
import widgets/dialog
import widgets/toasts
import ../../src/packs { ListedPack }
import ../../src/trips { ListedTrip }

pub table Figure | title: Str {
  limit          | "Limit"
  own            | "Own pack"
}

pub view WeightForm(trip: ListedTrip, pack: ListedPack, figure: Figure) {
  var draft = Draft.of(if figure is :limit { pack.limit } else { pack.own })
  live name: Text = "{figure.title} for {pack.name}"

  // allow(form-timing): The form has just one field, and its Edit can't replace a newer save.
  <form
    class="weight-form"
    edits={edit @draft}
    key={pack.hiker_id}
    on.change={form.submit()}
    on.submit={
      match figure {
        :limit => await Server.packs.set_limit(pack.hiker_id, trip.id, form)
        :own => await Server.packs.set_own_weight(pack.hiker_id, trip.id, form)
      }
      toasts.show("{@name} saved.", kind: :success, duration: 2s)
    }
  >
    <div class="input">
      <input
        aria-label={@name}
        inputmode="decimal"
        value={edit @draft}
        disabled={not trip.is_open}
      />
      <span>"kg"</span>
    </div>
  </form>
}

pub view ComingSwitch(trip: ListedTrip, pack: ListedPack) {
  live is_coming = Server.packs.set_coming.pending_for(pack.hiker_id)?.is_coming else pack.is_coming

  // Switching back doesn't bring their gear back, so a slip of the thumb has to be confirmed.
  action choose(will_come: Bool) {
    skip if running

    if not will_come and pack.shared_grams > 0 {
      question: Text = "Is {pack.name} staying home?"
      detail = "A leader will have to place their shared gear again. "
        + "If they've already set off with it, cancel, or nobody will be reminded to return it."
      if not await dialog.confirm(question, detail: detail, accept: "Stay home") { return }
    }

    Server.packs.set_coming(pack.hiker_id, trip.id, will_come)
  }

  <input
    type="checkbox"
    role="switch"
    aria-label="{pack.name} is coming"
    checked={@is_coming}
    disabled={not trip.is_open}
    on.change={choose(checked)}
  />
}
