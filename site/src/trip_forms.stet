// The dialogs in which a leader plans a trip or edits one.
import editing { Draft }
import locale
import router
import ../../src/trips { ListedTrip, TripDetails }
import ./forms { FormButtons, FormDialog }
import ./layout { Field }

pub view NewTrip(others: List<ListedTrip>, on.close) {
  var draft = Draft<TripDetails>.blank()

  <FormDialog title="New trip" on.close={on.close()}>
    <form
      edits={edit @draft}
      key={1}
      on.submit={
        id = await Server.trips.add(form)
        router.push("/trips/{id}")
      }
    >
      <TripFields trip={edit @draft}/>
      <label hidden={others.is_empty()}>
        "Copy the gear list and limits from"
        <select name="model_id">
          <option value="">"Nothing, start afresh"</option>
          for other in others.reversed() {
            <option value={other.id}>
              "{other.details.name}, {locale.date(other.details.starts_on)}"
            </option>
          }
        </select>
      </label>
      <FormButtons on.cancel={on.close()}/>
    </form>
  </FormDialog>
}

pub view TripEditor(trip: ListedTrip, on.close) {
  var draft = Draft.of(trip.details)

  <FormDialog title="Edit trip" on.close={on.close()}>
    <form
      edits={edit @draft}
      key={trip.id}
      on.submit={
        await Server.trips.change(trip.id, form)
        on.close()
      }
    >
      <TripFields trip={edit @draft}/>
      <FormButtons on.cancel={on.close()}/>
    </form>
  </FormDialog>
}

view TripFields(edit trip: Draft<TripDetails>) {
  <Field label="Where to" value={edit @trip.name} required autofocus/>
  <div class="field-pair">
    <Field label="First day" type="date" value={edit @trip.starts_on} required/>
    <Field label="Nights" type="number" value={edit @trip.nights} required/>
  </div>
  <label>"Message to the families" <textarea value={edit @trip.message}></textarea></label>
}
